import test_tabs { BrowserTab, css }
import ../pages { bay, open_workshop }
import ../rules/helpers { offcut, sides, workshop_with }

with test_tabs

fn refusals(tab: BrowserTab) -> List<Text> { tab.texts(css("dialog .field-error")) }

const size_rule = "Enter whole millimetres, from 1 to 10,000."

test "a length that's refused says what's allowed, until it's put right" {
  tab = open_workshop(workshop_with([sides(7)]))
  tab.click("Add offcut")
  tab.type("Width in mm", "600")
  for length in ["720.5", "0", "10001"] {
    tab.type("Length in mm", length)
    tab.click("Add to the rack")
    expect refusals(tab) == [size_rule] and tab.is_focused("Length in mm")
  }

  tab.type("Length in mm", "10000")
  expect refusals(tab) == []
  tab.click("Add to the rack")
  expect bay(tab, "queue") == "1"
}

// What a field has to say, some entries that it refuses, and those at its limits, which it takes.
fn rule_for(label: Str) -> (Str, List<Str>, List<Str>) {
  match label {
    "Length in mm" | "Width in mm" => (size_rule, ["720.5", "0", "10001"], ["1", "10000"])
    "Quantity" => ("Enter a whole number, from 1 to 200.", ["2.5", "0", "201"], ["1", "200"])
    "Thickness in mm" => (
      "Enter millimetres from 0.1 to 300, with at most one decimal place.",
      ["18.25", "0", "300.1"],
      ["0.1", "300"],
    )
    "Price of one" => (
      "Enter a price from 0 to 100,000, with at most two decimal places.",
      ["9.9999", "-1", "100000.01"],
      ["0", "100000"],
    )
    else => panic("no rule is known for {label}")
  }
}

test "in every form, each number that's refused says what's allowed, and its limits are taken" {
  set_time_limit(120s)
  (screen, button) =
    each(("Offcuts", "Edit this offcut"), ("Kitchens", "Edit Side"), ("Workshop", "Edit 6 mm ply"))
  tab = open_workshop(workshop_with([sides(1)], [offcut(800, 600)]))
  tab.click(screen)
  tab.click(button)
  labels = tab.texts(css("dialog label:has([inputmode])"))
  expect labels.size >= 2
  for label in labels {
    (rule, refused, taken) = rule_for(label)
    for entry in refused + ["lots", ""] {
      tab.type(label, entry)
      tab.press("enter")
      expect refusals(tab) == [rule]
    }

    for entry in taken {
      tab.type(label, entry)
      tab.press("enter")
      expect tab.count(css("dialog")) == 0
      tab.click(if screen == "Workshop" { css("tbody tr:last-of-type button") } else { button })
    }
  }
}

test "so does a number in a pasted list" {
  tab = open_workshop(workshop_with([sides(1)]))
  tab.click("Kitchens")
  tab.click("Paste a list")
  tab.type("Lines", "Side, 2.5, 720, 560\nSide, 2, 720.5, 560")
  expect tab.texts(css(".problems p")) == [
    "Line 1 needs a quantity from 1 to 200, as a whole number.",
    "Line 2 needs sizes in whole millimetres, from 1 to 10,000.",
  ]
}

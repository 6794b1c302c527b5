import test_tabs { BrowserTab, css }
import ../pages { bay, open_workshop }
import ../rules/helpers { workshop_with }

with test_tabs

fn refusals(tab: BrowserTab) -> List<Text> { tab.texts(css("dialog .field-error")) }

const size_rule = "Enter whole millimetres, from 1 to 10,000."

test "a length that's refused says what's allowed, until it's put right" {
  tab = open_workshop(workshop_with(7, []))
  tab.click("Add offcut")
  tab.type("Width in mm", "600")
  for length in ["720.5", "0", "10001"] {
    tab.type("Length in mm", length)
    tab.click("Add to the rack")
    expect refusals(tab) == [size_rule] and tab.is_focused("Length in mm")
  }

  tab.type("Length in mm", "10000")
  expect refusals(tab) == []
  tab.click("Add to the rack")
  expect bay(tab, "queue") == "1"
}

import test_tabs { BrowserTab, css }
import ../pages { advice_shown, bay, open_workshop, pick }
import ../rules/helpers { offcut, sides, workshop_with }

with test_tabs

fn measure(tab: BrowserTab, length: Str, width: Str) {
  tab.type("Length in mm", length)
  tab.type("Width in mm", width)
}

test "a new offcut gets the next number, and goes on the bench" {
  tab = open_workshop(workshop_with([sides(7)], [offcut(800, 600)]))
  tab.click("Add offcut")
  tab.type("Material", "6 mm ply")
  measure(tab, "900", "650")
  tab.type("Note", "Behind the lathe")
  tab.click("Add to the rack")
  expect tab.texts(css(".bench header")) == ["No. 2 6 mm ply, 900 × 650 Behind the lathe"]
  expect tab.count(css("dialog")) == 0
}

test "several can be added in a row, and a second Enter adds nothing" {
  tab = open_workshop(workshop_with([sides(7)]))
  tab.click("Add offcut")
  tab.click("I have more to add")
  for length in ["800", "900"] {
    measure(tab, length, "600")
    tab.press("enter")
    tab.press("enter")
  }

  expect tab.is_focused("Length in mm") and bay(tab, "queue") == "1 2"
}

test "a size that's missing or impossible isn't taken, and typing sets off no shortcut" {
  tab = open_workshop(workshop_with([sides(7)], [offcut(800, 600)]))
  tab.click("Add offcut")
  for length in ["", "0", "-5", "10001", "72.5", "long"] {
    measure(tab, length, "600")
    tab.click("Add to the rack")
  }

  tab.press_in("Note", "s")
  tab.press_in("Close", "s")
  tab.click("Close")
  expect bay(tab, "queue") == "1"
}

test "measuring a reserved offcut again releases it, and says so" {
  tab = open_workshop(workshop_with([sides(7)], [offcut(800, 600)]))
  tab.click("Reserve")
  pick(tab, 1)
  tab.click("Edit this offcut")
  expect tab.value("Length in mm") == "800"
  tab.type("Length in mm", "719")
  tab.click("Save")
  expect tab.is_visible("That released No. 1, now back in the queue.")
  expect tab.texts(css(".quote .cost"))[0] == "£192.00" and advice_shown(tab)[0] == "Worth keeping"
}

test "an offcut that's removed can be had back" {
  tab = open_workshop(workshop_with([sides(7)], [offcut(800, 600)]))
  tab.click("Edit this offcut")
  tab.click("Remove")
  expect tab.is_visible("The rack is empty")
  tab.click("Undo")
  expect bay(tab, "queue") == "1"
}

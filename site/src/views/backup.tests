import json
import test_tabs { BrowserTab, css, open_tab }
import ../pages { bay, open_workshop, rows, saved_in }
import ../rules/helpers { offcut, part, sides, workshop_with }

with test_tabs

fn choose_backup(tab: BrowserTab, text: Str) {
  tab.add_file("offcuts.json", "application/json", text.bytes)
  tab.type(css("input[type=file]"), "offcuts.json")
}

test "the sample makes way for an empty rack, which keeps the materials" {
  tab = open_tab("/")
  tab.click("Start my own")
  tab.click("Remove them")
  expect tab.is_visible("The rack is empty") and not tab.is_visible("Start my own")
  expect tab.count(css(".quote")) == 0

  tab.click("Add offcut")
  tab.type("Material", "20 mm oak")
  tab.type("Length in mm", "900")
  tab.type("Width in mm", "90")
  tab.press("enter")
  expect tab.is_visible("Added. Chalk a 1 on it.")
}

test "starting afresh keeps the saw, the currency and the prices, through a reload" {
  tab = open_workshop(workshop_with([sides(7)], [offcut(800, 600)]))
  tab.click("Workshop")
  tab.type("Width of the saw's cut", "4 mm")
  tab.type("Currency", "Dollars ($)")
  for button in ["Start afresh", "Remove them"] { tab.click(button) }
  tab.reload()
  expect tab.is_visible("The rack is empty")
  expect tab.has_text(css("aside"), "There are no kitchens to try the offcuts against yet.")

  tab.click("Workshop")
  expect tab.value("Width of the saw's cut") == "4"
  expect rows(tab)[0] == "18 mm ply 2440 × 1220 sheet $96.00"
}

test "a backup brings back the reservations" {
  tab = open_workshop(workshop_with([sides(7)], [offcut(800, 600)]))
  tab.click("Reserve")
  tab.click("Workshop")
  tab.click("Back up")
  backup = tab.downloads()[0].text()
  tab.click("Start afresh")
  tab.click("Remove them")

  choose_backup(tab, backup)
  expect tab.is_visible("It has 2 kitchens and 1 offcut, and replaces everything that's here.")
  tab.click("Replace")
  tab.click("Offcuts")
  expect bay(tab, "reserved") == "1" and tab.texts(css(".total strong")) == ["£96.00"]
}

test "some other file isn't taken for a backup" {
  tab = open_tab("/")
  tab.click("Workshop")
  choose_backup(tab, each("\{}", "Side, 2, 720, 560"))
  expect tab.is_visible("That isn't a backup of a workshop, so nothing was changed.")
}

test "a backup whose numbering leaves no room to go on is refused, and nothing changes" {
  shop = workshop_with([sides(7)], [offcut(800, 600)])
  backup = json.encode(workshop_with([sides(7)]))
  (name, number) = each(("next_offcut", 1), ("next_id", 9))
  tab = open_workshop(shop)
  tab.click("Workshop")
  choose_backup(tab, backup.replace("\"{name}\":{number}", "\"{name}\":9223372036854775807"))
  expect tab.is_visible("That isn't a backup of a workshop, so nothing was changed.")
  expect tab.count(css("dialog")) == 0 and saved_in(tab) == shop

  choose_backup(tab, backup)
  tab.click("Replace")
  expect saved_in(tab) == workshop_with([sides(7)])
}

test "once he adds a kitchen, the page stops calling his work a sample" {
  tab = open_tab("/")
  expect tab.is_visible("Start my own")
  tab.click("Kitchens")
  tab.click("New kitchen")
  tab.type("Name", "Vicarage")
  tab.press("enter")
  tab.click("Offcuts")
  expect not tab.is_visible("Start my own")
}

test "an offcut that he has measured isn't offered as a sample to throw away" {
  tab = open_tab("/")
  tab.click("Add offcut")
  tab.type("Length in mm", "900")
  tab.type("Width in mm", "90")
  tab.press("enter")
  expect not tab.is_visible("Start my own")
}

type Entry = new_offcut | offcut | new_part | part | pasted_list | new_kitchen | kitchen

// The screen, the buttons that open the form, and what he types in it.
fn steps_for(entry: Entry) -> (Str, List<Str>, List<(Str, Str)>) {
  size: List<(Str, Str)> = [("Length in mm", "900"), ("Width in mm", "90")]
  name: List<(Str, Str)> = [("Name", "Mine")]
  match entry {
    :new_offcut => ("Offcuts", ["Add offcut"], size)
    :offcut => ("Offcuts", ["Edit this offcut"], size)
    :new_part => ("Kitchens", ["Add part"], name + size)
    :part => ("Kitchens", ["Edit Wall side"], size)
    :pasted_list => ("Kitchens", ["Paste a list"], [("Lines", "Mine, 1, 900, 90")])
    :new_kitchen => ("Kitchens", ["New kitchen"], name)
    :kitchen => ("Kitchens", ["More for this kitchen", "Rename"], name)
  }
}

test "it's a sample while he only tries it out, and no longer once he enters anything" {
  set_time_limit(120s)
  tab = open_tab("/")
  for key in ["r", "k", "s"] { tab.press(key) }
  tab.click("Empty the scrap pile")
  if tab.count(css("dialog")) > 0 { tab.click("Empty it") }
  expect tab.is_visible("Start my own")

  (screen, buttons, typed) = steps_for(Entry.all[each(0..Entry.all.size)])
  tab.click(screen)
  for button in buttons { tab.click(button) }
  for (field, text) in typed { tab.type(field, text) }
  tab.click(css("dialog .primary"))
  tab.click("Offcuts")
  expect not tab.is_visible("Start my own")
}

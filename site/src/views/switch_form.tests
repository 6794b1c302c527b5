// Switching a kitchen's material, read back from the page.
import test_tabs { BrowserTab, css, open_tab }
import ../pages { advice_shown, bay, open_workshop, pick, rows, save_elsewhere, saved_in }
import ../rules/helpers {
  forge, mdf, mill, oak, offcut, panels_and_stile, part, ply, reserve, saw, set_quantity, sides,
  thin_ply, walnut, workshop_with,
}
import ../rules/records { Part }

with test_tabs

fn open_form(tab: BrowserTab) {
  for button in ["Kitchens", "More for this kitchen", "Switch material"] { tab.click(button) }
}

fn choices(tab: BrowserTab) -> List<List<Text>> {
  ["first", "last"].map(it => tab.texts(css("dialog label:{it}-of-type option")))
}

fn outlook(tab: BrowserTab) -> List<Text> { tab.texts(css(".outlook dd, .outlook p")) }
fn cost(tab: BrowserTab) -> List<Text> { tab.texts(css(".quote .cost, .quote .warning")) }

test "he sees the cost in MDF and cancels, then switches, and one Undo puts it back" {
  set_time_limit(120s)
  tab = open_workshop(panels_and_stile())
  open_form(tab)
  expect choices(tab)
    == [["18 mm ply", "20 mm oak"], ["18 mm MDF", "20 mm oak", "20 mm walnut", "6 mm ply"]]
  expect tab.texts(css(".outlook dl > div")) == ["Now £230.00", "After the switch £118.00"]
  tab.click("Cancel")
  expect cost(tab) == ["£230.00"] and tab.is_disabled("Undo")

  open_form(tab)
  tab.click("Switch")
  expect rows(tab) == [
    "Panel 2 1500 1220 18 mm MDF Along",
    "Shelf 1 900 300 18 mm MDF Along",
    "Stile 1 1800 70 20 mm oak Along",
  ]
  expect cost(tab) == ["£118.00"] and tab.count(css("dialog")) == 0
  expect tab.is_visible("Switched to 18 mm MDF. Mill is now £118.00.")

  tab.click("Undo")
  expect saved_in(tab) == panels_and_stile() and cost(tab) == ["£230.00"]
  expect tab.is_disabled("Undo")
}

test "another kitchen stays in ply, and the shopping list has both after a reload" {
  var shop = panels_and_stile()
  _ = shop.add_part(part("Door", 1, 2000, 1220, kitchen: forge))
  tab = open_workshop(shop)
  open_form(tab)
  tab.click("Switch")
  tab.reload()
  for button in ["Kitchens", "Forge"] { tab.click(button) }
  expect rows(tab) == ["Door 1 2000 1220 18 mm ply Along"] and cost(tab) == ["£96.00"]
  tab.click("Shopping list")
  expect tab.texts(css(".order tbody tr:has(td + td), .order .sum")).sorted() == [
    "18 mm MDF 2440 × 1220 2 sheets £40.00 £80.00",
    "18 mm ply 2440 × 1220 1 sheet £96.00 £96.00",
    "20 mm oak 2400 × 150 1 board £38.00 £38.00",
    "Total £214.00",
  ]
}

test "parts share a sheet with those already in the new material, and move back with them" {
  tab = open_workshop(workshop_with([
    part("Panel", 1, 1500, 1220),
    part("End", 1, 900, 1220, material: mdf),
  ]))
  open_form(tab)
  expect outlook(tab) == ["£136.00", "£40.00"]
  tab.click("Switch")
  expect rows(tab) == ["Panel 1 1500 1220 18 mm MDF Along", "End 1 900 1220 18 mm MDF Along"]

  open_form(tab)
  expect choices(tab) == [["18 mm MDF"], ["18 mm ply", "20 mm oak", "20 mm walnut", "6 mm ply"]]
  tab.click("Switch")
  expect saved_in(tab).parts.all((_, it) => it.material == ply) and cost(tab) == ["£96.00"]
}

test "he's told that a plinth is too big for walnut, and can still switch" {
  tab = open_workshop(workshop_with([
    part("Plinth", 1, 2200, 140, material: oak),
    part("Rail", 1, 900, 70, material: oak),
  ]))
  open_form(tab)
  tab.type("To", "20 mm walnut")
  expect outlook(tab) == [
    "£76.00",
    "£60.00",
    "Leaves out 1 part",
    "1 part would be too big for a new board of 20 mm walnut, and is left out of that cost.",
  ]
  tab.click("Switch")
  expect rows(tab) == ["Plinth 1 2200 140 20 mm walnut Along", "Rail 1 900 70 20 mm walnut Along"]
  expect cost(tab)
    == ["£60.00", "This leaves out 1 part too big to come from a new sheet or board."]

  open_form(tab)
  tab.type("To", "20 mm oak")
  expect outlook(tab) == ["£60.00", "Leaves out 1 part", "£76.00"]
}

test "the suggestions follow the switch" {
  var shop = panels_and_stile()
  for material in [ply, mdf] { _ = shop.add_offcut(offcut(1600, 1220, material: material)) }
  tab = open_workshop(shop)
  expect tab.texts(css(".tag")) == ["£96"] and advice_shown(tab)[0] == "Saves £96.00"
  pick(tab, 2)
  expect advice_shown(tab)[1]
    == "No kitchen has a part in 18 mm MDF. It's big enough to suit a later job."

  open_form(tab)
  for button in ["Switch", "Offcuts"] { tab.click(button) }
  expect tab.texts(css(".tag")) == ["£40"] and advice_shown(tab)[0] == "Saves £40.00"
  pick(tab, 1)
  expect advice_shown(tab)[1]
    == "No kitchen has a part in 18 mm ply. It's big enough to suit a later job."
}

test "it isn't offered for a kitchen with no parts, or in a workshop with one material" {
  var shop = workshop_with([sides(1)])
  (kitchen, has_two_materials) = each(("Mill", true), ("Forge", true), ("Mill", false))
  for id in [mdf, oak, walnut] { shop.remove_material(id) }
  if not has_two_materials { shop.remove_material(thin_ply) }
  tab = open_workshop(shop)
  for button in ["Kitchens", kitchen, "More for this kitchen"] { tab.click(button) }
  expect tab.is_visible("Rename")
  expect tab.is_visible("Switch material") == (kitchen == "Mill" and has_two_materials)
}

test "a material is never switched to itself" {
  tab = open_workshop(panels_and_stile())
  open_form(tab)
  tab.type("To", "20 mm oak")
  expect outlook(tab).last()
    == "3 parts would be too big for a new board of 20 mm oak, and are left out of that cost."
  tab.type("From", "20 mm oak")
  expect tab.value("To") == "{ply}" and outlook(tab) == ["£230.00", "£288.00"]
}

test "he's told which offcuts will be released, the cost allows for it, and Undo reserves them again" {
  var shop = panels_and_stile()
  _ = shop.add_offcut(offcut(1600, 1220))
  reserve(edit shop, 1, 1, "Panel")
  tab = open_workshop(shop)
  open_form(tab)
  expect outlook(tab) == ["£134.00", "£118.00", "This will release No. 1, back to the queue."]
  tab.click("Switch")
  expect cost(tab) == ["£118.00"] and tab.is_visible("That released No. 1, now back in the queue.")
  tab.click("Offcuts")
  expect (bay(tab, "queue"), bay(tab, "reserved")) == ("1", "")
  tab.click("Undo")
  expect saved_in(tab) == shop
}

test "he's told that cut parts can't be switched, and can switch another material" {
  var shop = panels_and_stile()
  saw(edit shop, :new(1))
  tab = open_workshop(shop)
  open_form(tab)
  expect outlook(tab) == [wording.refused(:cut_is_switched)] and tab.is_disabled("Switch")

  tab.type("From", "20 mm oak")
  tab.type("To", "20 mm walnut")
  expect outlook(tab) == ["£230.00", "£252.00"]
  tab.click("Switch")
  expect cost(tab) == ["£252.00"] and saved_in(tab).sawn == shop.sawn
}

test "the form keeps up with another tab" {
  set_time_limit(120s)
  tab = open_workshop(panels_and_stile())
  other = open_tab("/")
  open_form(tab)
  for button in ["Kitchens", "Edit Panel"] { other.click(button) }
  other.type("Quantity", "3")
  other.click("Save")
  expect outlook(tab) == ["£326.00", "£158.00"]
  tab.click("Switch")
  for each_tab in [tab, other] {
    expect rows(each_tab)[0] == "Panel 3 1500 1220 18 mm MDF Along"
      and cost(each_tab) == ["£158.00"]
  }
}

test "a cost that's out of date isn't confirmed, and he's shown the new one" {
  var shop = panels_and_stile()
  tab = open_workshop(shop)
  open_form(tab)
  set_quantity(edit shop, "Panel", 3)
  save_elsewhere(tab, shop, is_heard: false)
  expect outlook(tab) == ["£230.00", "£118.00"]
  tab.click("Switch")
  expect saved_in(tab) == shop and tab.is_visible(wording.refused(:not_as_previewed))
  expect outlook(tab) == ["£326.00", "£158.00"]
  tab.click("Switch")
  expect cost(tab) == ["£158.00"]
}

type Meanwhile = kitchen_removed | material_removed | switched | sawn

test "if another tab makes the switch impossible, nothing changes and he's told why" {
  set_time_limit(120s)
  var shop = panels_and_stile()
  tab = open_workshop(shop)
  open_form(tab)
  reason: Text = match Meanwhile.all[each(0..4)] {
    :kitchen_removed => {
      shop.remove_kitchen(mill)
      "Another tab has removed this kitchen."
    }
    :material_removed => {
      shop.remove_material(mdf)
      "Another tab has removed the material that you chose."
    }
    :switched => {
      shop.switch_material(Switch { kitchen: mill, from: ply, to: oak })
      "This kitchen no longer has any parts in that material, so there's nothing to switch."
    }
    :sawn => {
      saw(edit shop, :new(1))
      "Some of these parts are cut, so they can't all be switched. Edit each line that has none cut instead."
    }
  }

  is_heard = each(true, false)
  save_elsewhere(tab, shop, is_heard: is_heard)
  if not is_heard { tab.click("Switch") }
  expect outlook(tab) == [reason] and tab.is_disabled("Switch") and saved_in(tab) == shop
}

test "the form fits a phone" {
  tab = open_tab("/")
  tab.resize(360, 740)
  open_form(tab)
  tab.type("To", "20 mm oak")
  expect outlook(tab).size == 4 and not tab.overflows_horizontally(css("dialog"))
}

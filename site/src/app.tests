// The page as a whole. Each screen and form has its own tests, in views/.
import test_tabs { BrowserTab, css, open_tab }
import ./pages { bay, open_workshop }
import ./rules/helpers { offcut, part, ply, sides, workshop_with }
import ./rules/records { Material }

with test_tabs

test "a first visit opens on the sample, with its most valuable offcut drawn" {
  tab = open_tab("/")
  expect tab.texts(css(".bay h2")) == ["To decide 11", "Reserved 0", "Stock 1", "Scrap 1"]
  expect tab.texts(css(".bench h2")) == ["18 mm birch ply, 1310 × 720"]
  expect tab.count(css(".bench .part")) > 0
}

fn fill_in(tab: BrowserTab, fields: [(Str, Str)]) {
  for (label, entry) in fields { tab.type(label, entry) }
  tab.click(css("dialog .primary"))
}

test "the example in README.md comes out as it says" {
  set_time_limit(120s)
  tab = open_tab("/")
  for button in ["Start my own", "Remove them", "Kitchens", "New kitchen"] { tab.click(button) }
  fill_in(tab, [("Name", "Vicarage")])
  tab.click("Add part")
  fill_in(tab, [
    ("Name", "Side"), ("Quantity", "7"), ("Length in mm", "720"), ("Width in mm", "560"),
  ])
  expect tab.texts(css(".quote .cost, .quote .what")) == ["£192.00", "2 × 18 mm birch ply"]

  for button in ["Offcuts", "Add offcut"] { tab.click(button) }
  fill_in(tab, [("Length in mm", "1300"), ("Width in mm", "600")])
  expect tab.is_visible("Added. Chalk a 1 on it.")
  expect tab.texts(css(".bench .parts, .verdict h3")) == ["1 × Side (720 × 560)", "Saves £96.00"]
  tab.click("Reserve")
  expect tab.texts(css(".quote .cost")) == ["£96.00"]

  tab.click("Shopping list")
  expect tab.texts(css(".order tbody tr:has(td + td)"))
    == ["18 mm birch ply 2440 × 1220 1 sheet £96.00 £96.00"]
  expect tab.texts(css(".reserved .cuts b")) == ["Crosscut 720", "Rip 560"]
  for (board, chalked) in [
    ("Offcut No. 1", "No. 2, 577 × 600"),
    ("New sheet 1", "No. 3, 271 × 560, No. 4, 271 × 657"),
  ] {
    tab.click("Sawn: {board}, 18 mm birch ply, Vicarage")
    tab.click("It's sawn")
    expect tab.texts(css(".chalking .chalk, .chalking b")).join(", ") == chalked
    tab.click("Close")
  }

  expect tab.is_visible("There's nothing to buy.")
  expect tab.texts(css(".cutting-plan header strong")) == ["£96.00"]
}

test "the queue can be worked through with the keys" {
  tab = open_workshop(workshop_with([sides(1)], [offcut(800, 600), offcut(500, 500), offcut(9, 9)]))
  for key in ["r", "r", "k", "s"] { tab.press(key) }
  expect (bay(tab, "reserved"), bay(tab, "stock"), bay(tab, "scrap")) == ("1", "2", "3")
  tab.press("ctrl+z")
  expect bay(tab, "queue") == "3"
}

test "a tag shows any pence, and the keys reserve, undo and redo" {
  var shop = workshop_with([])
  backing = shop.add_material(Material { ..shop.materials[ply], thickness: 9, price: 41.50 })
  _ = shop.add_part(part("Back", 1, 700, 500, material: backing))
  _ = shop.add_offcut(offcut(750, 550, material: backing))
  tab = open_workshop(shop)
  expect tab.texts(css(".tag")) == ["£41.50"]
  for (keys, cost) in [("r", "£0.00"), ("ctrl+z", "£41.50"), ("ctrl+shift+z", "£0.00")] {
    tab.press(keys)
    expect tab.texts(css(".quote .cost"))[0] == cost
  }
}

test "every screen fits a phone" {
  tab = open_tab("/")
  tab.resize(360, 740)
  for title in ["Offcuts", "Kitchens", "Shopping list", "Workshop"] {
    tab.click(title)
    expect not tab.overflows_horizontally(css("html"))
  }
}

test "nothing that's pressed or typed at random breaks the page" {
  set_time_limit(180s)
  tab = open_tab("/")
  tab.run_random_steps(80)

  // Nor does it save anything where a browser that's killed could lose it.
  expect tab.stored_keys(:local) == [] and tab.stored_keys(:device) == []
}

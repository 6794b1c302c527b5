// The page as a whole. Each screen and form has its own tests, in views/.
import test_tabs { css, open_tab }
import ./pages { bay, open_workshop }
import ./rules/helpers { offcut, part, ply, sides, workshop_with }
import ./rules/records { Material }

with test_tabs

test "a first visit opens on the sample, with its most valuable offcut drawn" {
  tab = open_tab("/")
  expect tab.texts(css(".bay h2")) == ["To decide 11", "Reserved 0", "Stock 1", "Scrap 1"]
  expect tab.texts(css(".bench h2")) == ["18 mm birch ply, 1310 × 720"]
  expect tab.count(css(".bench .part")) > 0
}

test "the queue can be worked through with the keys" {
  tab = open_workshop(workshop_with([sides(1)], [offcut(800, 600), offcut(500, 500), offcut(9, 9)]))
  for key in ["r", "r", "k", "s"] { tab.press(key) }
  expect (bay(tab, "reserved"), bay(tab, "stock"), bay(tab, "scrap")) == ("1", "2", "3")
  tab.press("ctrl+z")
  expect bay(tab, "queue") == "3"
}

test "a tag shows any pence, and the keys reserve, undo and redo" {
  var shop = workshop_with([])
  backing = shop.add_material(Material { ..shop.materials[ply], thickness: 9, price: 41.50 })
  _ = shop.add_part(part("Back", 1, 700, 500, material: backing))
  _ = shop.add_offcut(offcut(750, 550, material: backing))
  tab = open_workshop(shop)
  expect tab.texts(css(".tag")) == ["£41.50"]
  for (keys, cost) in [("r", "£0.00"), ("ctrl+z", "£41.50"), ("ctrl+shift+z", "£0.00")] {
    tab.press(keys)
    expect tab.texts(css(".quote .cost"))[0] == cost
  }
}

test "every screen fits a phone" {
  tab = open_tab("/")
  tab.resize(360, 740)
  for title in ["Offcuts", "Kitchens", "Shopping list", "Workshop"] {
    tab.click(title)
    expect not tab.overflows_horizontally(css("html"))
  }
}

test "nothing that's pressed or typed at random breaks the page" {
  set_time_limit(180s)
  tab = open_tab("/")
  tab.run_random_steps(80)

  // Nor does it save anything where a browser that's killed could lose it.
  expect tab.stored_keys(:local) == [] and tab.stored_keys(:device) == []
}

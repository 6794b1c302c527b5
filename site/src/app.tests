// The page as a whole. Each screen and form has its own tests, in views/.
import test_tabs { css, open_tab }
import ./pages { bay, open_workshop }
import ./rules/helpers { offcut, sides, workshop_with }

with test_tabs

test "a first visit opens on the sample, with its most valuable offcut drawn" {
  tab = open_tab("/")
  expect tab.texts(css(".bay h2")) == ["To decide 11", "Reserved 0", "Stock 1", "Scrap 1"]
  expect tab.texts(css(".bench h2")) == ["18 mm birch ply, 1310 × 720"]
  expect tab.count(css(".bench .part")) > 0
}

test "the queue can be worked through with the keys" {
  tab = open_workshop(workshop_with([sides(1)], [offcut(800, 600), offcut(500, 500), offcut(9, 9)]))
  for key in ["r", "r", "k", "s"] { tab.press(key) }
  expect (bay(tab, "reserved"), bay(tab, "stock"), bay(tab, "scrap")) == ("1", "2", "3")
  tab.press("ctrl+z")
  expect bay(tab, "queue") == "3"
}

test "every screen fits a phone" {
  tab = open_tab("/")
  tab.resize(360, 740)
  for title in ["Offcuts", "Kitchens", "Shopping list", "Workshop"] {
    tab.click(title)
    expect not tab.overflows_horizontally(css("html"))
  }
}

test "nothing that's pressed or typed at random breaks the page" {
  set_time_limit(180s)
  tab = open_tab("/")
  tab.run_random_steps(80)

  // Nor does it save anything where a browser that's killed could lose it.
  expect tab.stored_keys(:local) == [] and tab.stored_keys(:device) == []
}

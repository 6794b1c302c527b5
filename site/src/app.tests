import test_tabs { css, open_tab }

with test_tabs

test "a first visit opens on the sample, with its most valuable offcut drawn" {
  tab = open_tab("/")
  expect tab.texts(css(".bay h2")) == ["To decide 11", "Reserved 0", "Stock 1", "Scrap 1"]
  expect tab.texts(css(".bench h2")) == ["No. 1 · 18 mm birch ply"]
  expect tab.count(css(".bench .part")) > 0
}

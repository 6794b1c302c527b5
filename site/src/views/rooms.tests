// Whether the style sheets still give a drawing about the room that it's arranged for.
import test_tabs { BrowserTab, css }
import ../pages { open_workshop }
import ../rules/helpers { oak, offcut, part, sides, workshop_with }

with test_tabs

fn check_scale(tab: BrowserTab, board: Str) {
  style = tab.attribute(css(board), "style") else panic("it has no style")
  (_, some(setting)) = style.cut_text("--length: ") else panic("it isn't arranged")
  arranged = setting.cut(';').0.to_float() else panic("its length isn't a number")
  expect 0.95 <= tab.bounding_box(css(board)).width / arranged <= 1.15
}

test "a long drawing on the bench gets its length, with or without columns beside it" {
  set_time_limit(120s)
  tab = open_workshop(workshop_with([sides(1)], [offcut(2400, 600)]))
  for width in [360, 540, 800, 900, 1120, 1200] {
    tab.resize(width, 900)
    check_scale(tab, ".measured .board")
  }
}

test "a tall drawing on the bench gets its height, with or without partners" {
  offcuts = List.filled(each(1, 2), offcut(730, 570))
  tab = open_workshop(workshop_with([sides(2)], offcuts))
  expect tab.count(css(".partners")) == offcuts.size - 1
  check_scale(tab, ".measured .board")
}

test "a sheet and a board in the plan get their columns, and a sheet its height on paper" {
  set_time_limit(120s)
  tab = open_workshop(workshop_with([sides(1), part("Stile", 1, 1800, 70, material: oak)]))
  tab.click("Shopping list")

  // In the wider windows, there's only just room for two columns.
  for (form, width) in [("sheet", 360), ("board", 360), ("sheet", 1030), ("board", 1220)] {
    tab.resize(width, 900)
    check_scale(tab, ".form-{form} .board")
  }

  tab.resize(718, 1000)
  tab.set_printing(true)
  check_scale(tab, ".form-sheet .board")
}

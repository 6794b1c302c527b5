// A board's drawing, and the parts and cuts that are listed beside it.
import test_tabs { BrowserTab, css, open_tab }
import ../pages { open_workshop, pick }
import ../rules/helpers { offcut, part, sides, workshop_with }

with test_tabs

test "the drawing and the cuts show where each part lies, with the blade between them" {
  tab = open_workshop(workshop_with([sides(2)], [offcut(2000, 800)]))
  expect tab.texts(css(".bench .part")) == ["Side 720 × 560", "Side 720 × 560"]
  expect tab.attribute(css(".bench .part:nth-child(2)"), "style")
    == "left: 36.15%; top: 0%; width: 36%; height: 70%;"
  expect tab.texts(css(".cuts li"))
    == ["Rip 560 from 2000 × 800", "Crosscut 720 from 2000 × 560", "Crosscut 720 from 1277 × 560"]
  expect tab.texts(css(".measure")) == ["800", "2000 along the grain"]

  tab.hover(css(".cuts li:nth-child(3)"))
  expect tab.texts(css(".cut.lit")) == ["3"]
}

test "a part that's turned says so, and is drawn that way round" {
  tab = open_workshop(
    workshop_with([sides(1), part("Back", 1, 500, 300, grain: :either_way)], [offcut(400, 1000)])
  )
  expect tab.texts(css(".bench .part")) == ["Back 500 × 300, turned"]
  expect tab.attribute(css(".bench .part"), "style")
    == "left: 0%; top: 0%; width: 75%; height: 50%;"
}

test "a later rip is measured from its own panel, and its blade is drawn where it cuts" {
  tab = open_workshop(workshop_with([sides(1), part("Shelf", 2, 400, 300)], [offcut(400, 1000)]))
  expect tab.texts(css(".cuts li")) == ["Rip 300 from 400 × 1000", "Rip 300 from 400 × 697"]
  expect tab.attribute(css(".bench .cut:last-child"), "style")
    == "left: 0%; top: 60.3%; width: 100%; height: 0.3%;"
}

test "parts that are too small to label are still named beside their drawing" {
  tab = open_workshop(workshop_with([sides(1), part("Cleat", 18, 120, 45)], [offcut(2400, 500)]))
  expect tab.texts(css(".bench .parts")) == ["18 × Cleat (120 × 45)"]
}

test "the arrow keys light up each cut, even where there are too many to number" {
  tab = open_workshop(workshop_with([sides(1), part("Cleat", 18, 120, 45)], [offcut(2400, 500)]))
  expect tab.count(css(".cut i")) == 0
  tab.press_in(css(".cuts"), "down")
  expect tab.texts(css(".cut.lit")) == ["2"]
  for _ in 0..2 { tab.press("up") }
  expect tab.texts(css(".cut.lit")) == ["1"]
  for _ in 0..20 { tab.press("down") }
  expect tab.texts(css(".cut.lit")) == ["19"]
  tab.press("tab")
  expect tab.count(css(".cut.lit")) == 0
}

// The parts that are drawn inside `holder`, as their tooltips name them.
fn parts_drawn(tab: BrowserTab, holder: Str) -> List<Text> {
  count = tab.count(css("{holder} .part"))
  List.filled_by(
    count,
    i => tab.attribute(css("{holder} .part:nth-child({i + 1})"), "data-tip") else "",
  )
}

fn check_parts_are_named(tab: BrowserTab, holder: Str) {
  tips = parts_drawn(tab, holder)
  expect not tips.is_empty()
  for tip in Set.of(tips) {
    (name, some(size)) = tip.cut_text(", ") else panic("a tooltip has a name and a size")
    expect tab.has_text(css(holder), "{tips.count(it => it == tip)} × {name} ({size})")
  }
}

test "whatever a drawing's tooltips say of its parts is also written beside it" {
  set_time_limit(120s)
  tab = open_tab("/")
  pick(tab, 4)
  for holder in [".plan > figure", ".partners li"] { check_parts_are_named(tab, holder) }
  tab.click("Reserve both")
  pick(tab, 4)
  check_parts_are_named(tab, ".plan > figure")

  tab.click("Shopping list")
  tab.click("Mill Cottage")
  for material in 1..=3 {
    figures = ".material:nth-of-type({material}) figure"
    for i in 1..=tab.count(css(figures)) { check_parts_are_named(tab, "{figures}:nth-child({i})") }
  }
}

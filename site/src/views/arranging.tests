// The numbers on a drawing's cuts.
import random
import test_tabs { BoundingBox, BrowserTab, css, open_tab }
import ../pages { open_workshop, pick }
import ../rules/helpers {
  board_of, extent, forge, mill, oak, offcut, part, ply, reserve, two_panels, workshop_with,
}
import ../rules/layout { Grain, Piece }
import ../rules/packing
import ../rules/records { Board }
import ../rules/workshop { Workshop }

type Medium = desktop | phone | paper

fn show_on(tab: BrowserTab, medium: Medium) {
  match medium {
    :desktop => {}
    :phone => tab.resize(360, 740)
    :paper => {
      tab.resize(718, 1000)
      tab.set_printing(true)
    }
  }
}

fn open_plan(tab: BrowserTab, medium: Medium) {
  tab.click("Shopping list")
  show_on(tab, medium)
}

// The page's one crowded drawing shows each number, clear of the others and of the parts' sizes.
fn check_numbers(tab: BrowserTab, cuts: Int, sizes: Int) {
  expect check_drawing(tab, "figure.crowded", cuts) == sizes
  expect not tab.overflows_horizontally(css("figure.crowded"))
}

// Returns how many sizes it shows.
fn check_drawing(tab: BrowserTab, figure: Str, cuts: Int) -> Int {
  expect tab.texts(css("{figure} .cut i")) == List.filled_by(cuts, i => "{i + 1}")
  check_nothing_is_covered(tab, figure)
}

// Each element that matches has to be showing.
fn boxes(tab: BrowserTab, selector: Str) -> List<BoundingBox> {
  count = tab.count(css(selector))
  found = if count == 0 { [] } else { tab.bounding_boxes(css(selector)) }
  expect found.size == count
  found
}

fn check_nothing_is_covered(tab: BrowserTab, holder: Str) -> Int {
  numbers = boxes(tab, "{holder} .cut i")
  labels = boxes(tab, "{holder} .board:has(.cut i) .part :not(.blank) > small")
  for i, number in numbers {
    (x, y, reach) =
      (number.x + number.width / 2.0, number.y + number.height / 2.0, number.width / 2.0)
    expect reach >= 7.0
    for other in numbers[..i] {
      expect (other.x - number.x).hypot(other.y - number.y) >= 2.0 * reach - 0.5
    }

    for label in labels {
      nearest = (x.clamp(label.x, label.x + label.width), y.clamp(label.y, label.y + label.height))
      expect (nearest.0 - x).hypot(nearest.1 - y) >= reach - 0.5
    }
  }

  labels.size
}

test "the sample's sheet of 22 cuts has all its numbers and sizes, on any screen and on paper"
    with test_tabs {
  set_time_limit(120s)
  tab = open_tab("/")
  for _ in 0..3 { tab.press("r") }
  for button in ["Shopping list", "Mill Cottage"] { tab.click(button) }
  medium = Medium.all[each(0..3)]
  open_plan(tab, medium)
  expect tab.texts(css("figure.crowded figcaption b")) == ["New sheet 2"]

  check_numbers(tab, 22, 17)
  if medium != :paper { expect not tab.overflows_horizontally(css("html")) }
}

test "a drawing has its numbers up to 40 cuts, and beyond that just the one that's lit"
    with test_tabs {
  set_time_limit(120s)

  cuts = each(16, 17, 40, 41)
  tab = open_workshop(workshop_with([part("Lipping", cuts, 2440, 20)]))
  open_plan(tab, :desktop)
  expect tab.count(css(".cuts li")) == cuts
  expect tab.count(css(".cut i")) == if cuts <= 40 { cuts } else { 0 }
  tab.hover(css(".cuts li:nth-child(9)"))
  expect tab.texts(css(".cut.lit")) == ["9"]
}

// Each has one board, and with it how many sizes there's room for.
fn awkward_lists() -> List<(Workshop, Int)> {
  var cleats = workshop_with([part("Cleat", 18, 120, 45)], [offcut(500, 300)])
  reserve(edit cleats, 1, 18, "Cleat")
  mixed = workshop_with([
    part("Drawer side with a long name", 10, 450, 140),
    part("Upright", 7, 70, 600),
    part("Tile", 5, 200, 200),
    part("Spacer", 2, 60, 500, grain: :either_way),
  ])
  [
    (workshop_with([part("Rail", 32, 564, 100)]), 32),
    (workshop_with([part("Door rail", 16, 276, 70, material: oak)]), 16),
    (workshop_with([part("Block", 24, 40, 40), part("Side", 2, 720, 560)]), 2),
    (mixed, 24),
    (cleats, 18),
  ]
}

test "thin, tiny and upright parts leave room for every number too" with test_tabs {
  set_time_limit(120s)
  (shop, sizes) = awkward_lists()[each(0..5)]
  tab = open_workshop(shop)
  open_plan(tab, :paper)
  check_numbers(tab, tab.count(css(".cuts li")), sizes)
}

// The scale is worked back from the drawing's length, which can be out in its last digit.
const rounding = 1e-9

fn check_any_board(seed: u64) {
  var rng = random.new(seed), pieces = List<Piece>()
  board = [extent(2440, 1220), extent(2400, 150), extent(600, 900)][rng.below(3)]
  for id in 0..1 + rng.below(8) {
    size = extent(20 + rng.below(board.length / 3), 20 + rng.below(board.width / 3))
    pieces.grow_by(1 + rng.below(6), Piece { part: id, extent: size, grain: :either_way })
  }

  drawn = packing.fill_best(board, 3, pieces).layout
  in_plan = rooms.in_plan(Board { ..board_of(two_panels(), :new(1)), layout: drawn }, 1280)
  expect (rooms.on_bench(drawn, 1280, false) is not none) == (drawn.cuts.size <= 16)
  expect in_plan?.is_crowded
    == if drawn.cuts.size <= 40 { some(drawn.cuts.size >= 17) } else { none }

  room = in_plan else return
  plain = Room { length: F64(64 + rng.below(480)), height: 224.0 }
  found = arrange(drawn, if room.is_crowded { room } else { plain })
  scale = found.length / F64(board.length)
  var centres = List<(F64, F64)>()
  for i, cut in drawn.cuts {
    (number, panel) = (found.numbers[i], cut.panel)
    (along, across, reach, x, y) = if cut.direction == :rip {
      (number.x, number.y, panel.right - panel.left, panel.left + panel.right, 2 * cut.at + 3)
    } else {
      (number.y, number.x, panel.bottom - panel.top, 2 * cut.at + 3, panel.top + panel.bottom)
    }

    expect number.is_off_cut
      or (across == 0.0 and along.abs() <= F64(reach) * scale / 2.0 + rounding)

    centre = (F64(x) * scale / 2.0 + number.x, F64(y) * scale / 2.0 + number.y)
    expect centres.all(it => (it.0 - centre.0).hypot(it.1 - centre.1) >= 15.0)
    centres.push(centre)
  }
}

test "on any board, a number is on its own cut unless a line leads there, and hides no other" (
  seed: u64,
) {
  check_any_board(seed)
}

test "a number at the very end of its cut is on it" { check_any_board(2463534242) }

test "The Old Forge's first sheet shows all ten numbers, on any screen and on paper"
    with test_tabs {
  set_time_limit(120s)
  tab = open_tab("/")
  for button in ["Shopping list", "The Old Forge"] { tab.click(button) }
  show_on(tab, Medium.all[each(0..3)])
  sheet = ".material:nth-of-type(1) figure:nth-child(1)"
  expect check_drawing(tab, sheet, 10) > 0
}

test "the numbers on thin strips and lippings can all be read" with test_tabs {
  set_time_limit(120s)
  tab = open_workshop(workshop_with([
    part("Side", 2, 2100, 560),
    part("Strip", 3, 2100, 25),
    part("Lipping", 5, 2400, 22, material: oak),
  ]))
  open_plan(tab, Medium.all[each(0..3)])
  expect check_drawing(tab, ".form-sheet", 10) == 2
  _ = check_drawing(tab, ".form-board", 5)
}

test "so can those on the bench" with test_tabs {
  set_time_limit(120s)
  tab = open_workshop(
    workshop_with([part("Lipping", 5, 2400, 22, material: oak)], [offcut(2400, 140, material: oak)])
  )
  show_on(tab, Medium.all[each(0..3)])
  _ = check_drawing(tab, ".bench", 5)
}

// Large, thin and tiny parts in ply and oak, and offcuts of any shape. Half of those are reserved.
fn any_workshop(seed: Int) -> Workshop {
  var rng = random.new(seed), shop = workshop_with([])
  for i in 0..16 {
    (material, broadest) = if i % 2 == 0 { (ply, 700) } else { (oak, 150) }
    (length, width) =
      (30 + rng.below([200, 2300][rng.below(2)]), 10 + rng.below([30, broadest - 10][rng.below(2)]))
    grain: Grain = if rng.below(3) == 0 { :either_way } else { :along }
    name = "A part with a long name, {i}"
    _ = shop.add_part(
      part(
        name,
        7,
        length,
        width,
        kitchen: [mill, forge][rng.below(2)],
        material: material,
        grain: grain,
      )
    )
    wood = shop.add_offcut(
      offcut(length * (1 + rng.below(3)) + 20, width * (1 + rng.below(3)) + 20, material: material)
    )
    if i % 4 < 2 { reserve(edit shop, wood, 4, name) }
  }

  shop
}

test "on any drawing, wherever it's shown, no number covers another or a part's size"
    with test_tabs {
  set_time_limit(120s)
  tab = open_workshop(any_workshop(each(1, 2, 3, 8)))
  for medium in Medium.all {
    show_on(tab, medium)
    if medium == :paper { tab.set_printing(false) }
    tab.click("Offcuts")
    for id in 1..=6 {
      pick(tab, id)
      _ = check_nothing_is_covered(tab, ".bench")
    }

    open_plan(tab, medium)
    expect check_nothing_is_covered(tab, ".screen") > 0
    if medium == :paper {
      expect boxes(tab, ".cut i").all(it => 0.0 <= it.x <= 718.0 - it.width)
    } else {
      expect not tab.overflows_horizontally(css("html"))
    }
  }
}

test "a drawing that has no room for its numbers is made larger" {
  pegs = List.filled(16, Piece { part: 1, extent: extent(20, 10), grain: :along })
  drawn = packing.fill_best(extent(400, 10), 3, pegs).layout
  found = arrange(drawn, Room { length: 64.0, height: 224.0 })
  expect found.numbers.size == 16 and 64.0 < found.length < 300.0
}

// A kitchen on its way through the saw, read back from the page.
import random
import test_tabs { BrowserTab, css, open_tab, wait }
import ../pages { advice_shown, bay, open_workshop, pick, rows, save_elsewhere, saved_in }
import ../rules/helpers {
  doors_and_shelves, forge, mill, oak, offcut, one_panel_cut, part, ply, saw, sides, two_panels,
  workshop_with,
}
import ../rules/quote
import ../rules/records { Material }

with test_tabs

fn press_sawn(tab: BrowserTab, board: Str) {
  tab.click("Shopping list")
  tab.click(css("button[aria-label^='Sawn: {board}']"))
}

fn offered(tab: BrowserTab) -> List<Text> { tab.texts(css(".leftovers label")) }
fn numbers_shown(tab: BrowserTab) -> List<Text> { tab.texts(css(".chalking li")) }

// The first kitchen's quote, the total to buy, and all that's saved.
fn money(tab: BrowserTab) -> List<Text> {
  tab.click("Shopping list")
  [".cutting-plan header strong", ".order .sum strong", ".total strong"].map(
    it => tab.texts(css(it))[0]
  )
}

fn boards_shown(tab: BrowserTab) -> List<Text> {
  tab.texts(css("figcaption b, figure > button, figure > .badge"))
}

test "a sheet is sawn, its leftover is chalked, and one Undo puts everything back" {
  set_time_limit(120s)
  tab = open_workshop(two_panels())
  expect money(tab) == ["£192.00", "Total £192.00", "£0.00"]
  expect tab.texts(css(".cuts li")) == List.filled(2, Text("Crosscut 1500 from 2440 × 1220"))

  press_sawn(tab, "New sheet 1")
  expect offered(tab) == ["937 × 1220 18 mm ply Left from sheet 1 of Mill"]
  expect tab.is_checked(css(".leftovers input"))
  tab.double_click("It's sawn")
  tab.press("enter")
  expect numbers_shown(tab) == ["No. 1 937 × 1220 18 mm ply Left from sheet 1 of Mill"]
  tab.click("Close")

  expect boards_shown(tab) == ["New sheet 1", "Already sawn", "New sheet 2", "Sawn"]
  expect money(tab) == ["£192.00", "Total £96.00", "£0.00"]
  expect tab.texts(css(".order tbody tr:has(td + td), .progress, .from-sawn")) == [
    "18 mm ply 2440 × 1220 1 sheet £96.00 £96.00",
    "1 of 2 boards sawn",
    "Already sawn: 1 sheet, £96.00",
  ]
  tab.click("Kitchens")
  expect tab.texts(css(".progress, tbody tr:has(button)"))
    == ["1 of 2 boards sawn", "Panel 2 1500 1220 18 mm ply Along 1 of 2"]
  expect tab.texts(css(".quote .what, .quote .price"))
    == ["1 × 18 mm ply", "£96.00", "1 sheet already sawn", "£96.00"]
  tab.click("Offcuts")
  expect bay(tab, "queue") == "1"

  tab.click("Undo")
  expect saved_in(tab) == two_panels() and tab.is_disabled("Undo")
}

test "he can cancel, or untick a leftover, and the chalk numbers wait for him" {
  tab = open_workshop(workshop_with([sides(1)], [offcut(9, 9)]))
  press_sawn(tab, "New sheet 1")
  tab.click(css(".leftovers label:last-child input"))
  tab.click("Cancel")
  expect tab.is_disabled("Undo")

  press_sawn(tab, "New sheet 1")
  expect tab.texts(css(".leftovers b")) == ["1717 × 1220", "720 × 657"]
  tab.click(css(".leftovers label:first-of-type input"))
  tab.click("It's sawn")
  wait(60s)
  expect numbers_shown(tab) == ["No. 2 720 × 657 18 mm ply Left from sheet 1 of Mill"]
  expect saved_in(tab).offcuts.map((_, it) => it.extent.label()) == ["9 × 9", "720 × 657"]
}

test "an offcut can save only the sheet that isn't sawn, and saves it still once it's sawn too" {
  set_time_limit(120s)
  var shop = one_panel_cut()
  for _ in 0..2 { _ = shop.add_offcut(offcut(1600, 1220)) }
  tab = open_workshop(shop)
  expect tab.texts(css(".tag")) == ["£96", "£96"]
  tab.click("Reserve")
  pick(tab, 3)
  expect tab.is_disabled("Reserve") and advice_shown(tab)[1].contains("is already cut or reserved.")
  expect money(tab) == ["£96.00", "Total £0.00", "£96.00"]

  press_sawn(tab, "Offcut No. 2")
  expect tab.is_visible("There are no new leftovers worth keeping.")
  tab.click("It's sawn")
  expect money(tab) == ["£96.00", "Total £0.00", "£96.00"]
  expect boards_shown(tab) == ["New sheet 1", "Already sawn", "Offcut No. 2", "Already sawn"]
  tab.click("Offcuts")
  expect (bay(tab, "queue"), bay(tab, "reserved")) == ("1 3", "")
  for _ in 0..2 { tab.click("Keep") }
  expect tab.is_visible("1 sawn offcut takes £96.00 off the quotes.")

  tab.click("Kitchens")
  tab.click("Edit Panel")
  tab.type("Quantity", "1")
  tab.click("Save")
  expect tab.is_visible("2 of these are cut, so the quantity can't be lower. Enter 2 or more.")
  tab.click("Close")
  expect rows(tab) == ["Panel 2 1500 1220 18 mm ply Along 2 of 2"]
}

test "once one of a pair is sawn, the other saves their sheet by itself" {
  set_time_limit(120s)
  tab = open_workshop(doors_and_shelves([offcut(1050, 650), offcut(1050, 650)]))
  tab.click("Reserve both")
  press_sawn(tab, "Offcut No. 1")
  expect offered(tab) == ["1050 × 247 18 mm ply Left from No. 1"]
  for button in ["It's sawn", "Close", "Offcuts", "Keep"] { tab.click(button) }
  expect bay(tab, "stock") == "3"
  expect tab.is_visible("2 reserved or sawn offcuts take £96.00 off the quotes.")

  pick(tab, 2)
  tab.click("Release")
  expect tab.texts(css(".quote .cost"))[0] == "£288.00"
  expect advice_shown(tab)
    == ["Saves £96.00", "Cut these parts from it, and Mill needs 1 sheet less."]
  tab.click("Reserve")
  expect tab.texts(css(".quote .cost"))[0] == "£192.00"
}

test "an oversize part that's cut is no longer left out of the quote, but a second copy is" {
  set_time_limit(120s)
  plinth = part("Plinth", 1, 2700, 140, material: oak)
  tab = open_workshop(workshop_with([plinth], [offcut(3500, 150, material: oak)]))
  tab.click("Reserve")
  press_sawn(tab, "Offcut No. 1")
  expect offered(tab) == ["797 × 150 20 mm oak Left from No. 1"]
  for button in ["It's sawn", "Close", "Kitchens"] { tab.click(button) }
  expect tab.texts(css(".quote .cost, .quote .warning")) == ["£0.00"]

  tab.click("Edit Plinth")
  expect tab.has_text(css("dialog"), "1 already cut, so only the name and quantity can change.")
  tab.type("Quantity", "2")
  tab.click("Save")
  expect tab.texts(css(".quote .cost, .quote .warning"))
    == ["£0.00", "This leaves out 1 part too big to come from a new sheet or board."]
}

test "a sawn sheet keeps its drawing and its price, whatever happens to the saw and the material" {
  var shop = one_panel_cut()
  shop.change_material(ply, Material { ..shop.materials[ply], price: 100, tone: :walnut })
  shop.set_kerf(4)
  tab = open_workshop(shop)
  expect money(tab) == ["£196.00", "Total £100.00", "£0.00"]
  expect [".sawn .tone-birch .cut", "figure:not(.sawn) .tone-walnut .cut"].map(
    it => tab.attribute(css(it), "style")
  )
    == [
      "left: 61.48%; top: 0%; width: 0.12%; height: 100%;",
      "left: 61.48%; top: 0%; width: 0.16%; height: 100%;",
    ]
}

test "two tabs that are both asked about one sheet only saw it once" {
  first = open_workshop(two_panels())
  second = open_tab("/")
  for tab in [first, second] { press_sawn(tab, "New sheet 1") }
  for tab in [first, second] { tab.click("It's sawn") }
  expect second.has_text(css(".toasts"), "Another tab has sawn or redrawn that")
  expect saved_in(second) == one_panel_cut()
    and numbers_shown(second) == []
    and numbers_shown(first).size == 1
}

type Meanwhile = sawn | redrawn | removed | other_sawn

test "work that this tab hasn't heard of holds a board up only if it has sawn or redrawn that one" {
  set_time_limit(120s)
  var shop = two_panels()
  tab = open_workshop(shop)
  press_sawn(tab, "New sheet 2")
  meanwhile = Meanwhile.all[each(0..4)]
  match meanwhile {
    :sawn => saw(edit shop, :new(2))
    :redrawn => shop.set_kerf(4)
    :removed => shop.remove_kitchen(mill)
    :other_sawn => saw(edit shop, :new(1))
  }

  save_elsewhere(tab, shop, is_heard: false)
  tab.click("It's sawn")
  if meanwhile == :other_sawn {
    expect numbers_shown(tab) == ["No. 2 937 × 1220 18 mm ply Left from sheet 2 of Mill"]
  } else {
    expect saved_in(tab) == shop and numbers_shown(tab) == []
  }
}

fn mark_as_built(tab: BrowserTab) {
  for button in ["Kitchens", "More for this kitchen", "Mark as built"] { tab.click(button) }
}

test "a kitchen that's built uses up its offcuts, and only the useful leftover comes back" {
  tab = open_workshop(workshop_with([sides(7)], [offcut(1300, 600), offcut(9, 9)]))
  tab.click("Reserve")
  tab.click("Kitchens")
  tab.click("More for this kitchen")
  tab.click("Mark as built")
  expect tab.is_visible(
    "Its quote and cutting list will go. Its 2 remaining boards will count as sawn. No. 1 will leave the rack."
  )
  expect tab.texts(css(".leftovers b")) == ["271 × 560", "271 × 657", "577 × 600"]
  for i in 1..=2 { tab.click(css(".leftovers label:nth-of-type({i}) input")) }
  tab.click("It's built")
  tab.click("Close")
  tab.click("Offcuts")
  expect (bay(tab, "queue"), bay(tab, "reserved")) == ("3 2", "")
  expect tab.texts(css(".bench header")) == ["No. 3 18 mm ply, 577 × 600 Left from No. 1"]
  expect tab.texts(css(".quote h3")) == ["Forge"]
}

test "a kitchen that's built offers only what its remaining boards leave, by today's saw" {
  var shop = one_panel_cut()
  shop.set_kerf(4)
  tab = open_workshop(shop)
  mark_as_built(tab)
  expect offered(tab) == ["936 × 1220 18 mm ply Left from sheet 2 of Mill"]
  tab.click("It's built")
  expect numbers_shown(tab) == ["No. 2 936 × 1220 18 mm ply Left from sheet 2 of Mill"]
  expect saved_in(tab).offcuts.map((_, it) => it.extent.label()) == ["937 × 1220", "936 × 1220"]
  tab.click("Close")
  tab.click("Undo")
  expect saved_in(tab) == shop
}

test "the leftovers of every material are in one list, and one that's kept can save another kitchen" {
  tab = open_workshop(workshop_with([
    part("Panel", 1, 2000, 1220),
    part("Plinth", 1, 1800, 150, material: oak),
    part("Shelf", 1, 400, 1000, kitchen: forge),
  ]))
  mark_as_built(tab)
  expect offered(tab) == [
    "437 × 1220 18 mm ply Left from sheet 1 of Mill",
    "597 × 150 20 mm oak Left from board 1 of Mill",
  ]
  tab.click(css(".leftovers label:last-child input"))
  tab.click("It's built")
  expect numbers_shown(tab) == ["No. 1 437 × 1220 18 mm ply Left from sheet 1 of Mill"]
  tab.click("Close")
  tab.click("Offcuts")
  expect bay(tab, "queue") == "1"
  expect advice_shown(tab)
    == ["Saves £96.00", "Cut these parts from it, and Forge needs 1 sheet less."]
}

test "a kitchen isn't built from a list that has a board which another tab has since sawn" {
  tab = open_workshop(two_panels())
  mark_as_built(tab)
  save_elsewhere(tab, one_panel_cut(), is_heard: each(true, false))
  tab.click("It's built")
  expect tab.has_text(css(".toasts"), "Another tab has sawn or redrawn that")
  expect saved_in(tab) == one_panel_cut()
}

// Everything that's written on or beside each drawing, and the three sums.
fn printout(tab: BrowserTab) -> List<Text> {
  tab.texts(css("figcaption, .part, .cuts, .cutting-plan header strong, .total strong"))
}

test "the sample's printout stays good until all is sawn, through a backup halfway" {
  set_time_limit(240s)
  var rng = random.new(7)
  tab = open_tab("/")
  for _ in 0..3 { tab.press("r") }
  tab.click("Shopping list")
  expect tab.texts(css(".cutting-plan header strong, .total strong"))
    == ["£230.00", "£389.00", "£347.50"]

  printed = printout(tab)
  var waiting = List<Text>()
  for board in boards.remaining(
    saved_in(tab),
    quote.quotes(saved_in(tab)).flat_map(it => it.lines),
  ) {
    waiting.push(
      "Sawn: {wording.board_name(board)}, {board.material.label()}, {saved_in(tab).kitchens[board.kitchen].name}"
    )
  }

  expect waiting.size == 16
  rng.shuffle(edit waiting)
  for done, button in waiting {
    if done == 8 {
      halfway = boards_shown(tab)
      for step in ["Workshop", "Back up", "Start afresh", "Remove them"] { tab.click(step) }
      tab.add_file("offcuts.json", "application/json", tab.downloads()[0].text().bytes)
      tab.type(css("input[type=file]"), "offcuts.json")
      for step in ["Replace", "Shopping list"] { tab.click(step) }
      expect boards_shown(tab) == halfway
    }

    tab.click(button)
    tab.click("It's sawn")
    if not numbers_shown(tab).is_empty() { tab.click("Close") }
    expect printout(tab) == printed and tab.count(css(".sawn")) == done + 1
  }

  expect tab.is_visible("There's nothing to buy.")
}

test "the plan and its questions fit a phone" {
  tab = open_tab("/")
  tab.resize(360, 740)
  press_sawn(tab, "New sheet 3, 18 mm birch ply, Mill Cottage")
  for button in ["It's sawn", "Close"] {
    expect not tab.overflows_horizontally(css("dialog"))
    tab.click(button)
  }

  expect tab.count(css(".sawn")) == 1 and not tab.overflows_horizontally(css("html"))
}

test "a sheet that has lost a shelf to an offcut isn't cut for it, and keeps its leftover whole" {
  set_time_limit(120s)
  shop =
    workshop_with([part("Door", 8, 950, 650), part("Shelf", 4, 1450, 400)], [offcut(1600, 600)])
  tab = open_workshop(shop)
  expect tab.texts(css(".bench .parts")) == ["1 × Shelf (1450 × 400)"]
  tab.click("Reserve")
  expect money(tab)[0] == "£384.00"

  last = "figure.new:nth-child(4)"
  expect tab.texts(css("{last} figcaption")) == ["New sheet 4, 42% used: 2 × Door (950 × 650)"]
  expect tab.count(css("{last} .cuts li")) <= 4
  press_sawn(tab, "New sheet 4")
  expect tab.texts(css(".leftovers b")).sorted() == ["1487 × 567", "534 × 650", "950 × 567"]
}

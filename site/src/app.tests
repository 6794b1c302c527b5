import test_tabs { BrowserTab, css, open_tab }
import ./pages { advice_shown, bay, open_workshop, pick, save_elsewhere }
import ./rules/helpers { forge, offcut, part, reserve, sides, thin_ply, workshop_with }

with test_tabs

test "a first visit opens on the sample, with its most valuable offcut drawn" {
  tab = open_tab("/")
  expect tab.texts(css(".bay h2")) == ["To decide 11", "Reserved 0", "Stock 1", "Scrap 1"]
  expect tab.texts(css(".bench h2")) == ["18 mm birch ply, 1310 × 720"]
  expect tab.count(css(".bench .part")) > 0
}

test "the drawing and the cuts show where each part lies, with the blade between them" {
  tab = open_workshop(workshop_with([sides(2)], [offcut(2000, 800)]))
  expect tab.texts(css(".bench .part")) == ["Side 720 × 560", "Side 720 × 560"]
  expect tab.attribute(css(".bench .part:nth-child(2)"), "style")
    == "left: 36.15%; top: 0%; width: 36%; height: 70%;"
  expect tab.texts(css(".cuts li"))
    == ["Rip 560 from 2000 × 800", "Crosscut 720 from 2000 × 560", "Crosscut 720 from 1277 × 560"]
  expect tab.texts(css(".measure")) == ["800", "2000 along the grain"]

  tab.hover(css(".cuts li:nth-child(3)"))
  expect tab.texts(css(".cut.lit")) == ["3"]
}

test "reserving one offcut changes the advice on the next, and releasing it changes that back" {
  tab = open_workshop(workshop_with([sides(7)], [offcut(800, 600), offcut(800, 600)]))
  expect tab.texts(css(".tag")) == ["£96", "£96"]
  expect advice_shown(tab)
    == ["Saves £96.00", "Cut these parts from it, and Mill needs 1 sheet less."]

  tab.click("Reserve")
  expect tab.is_visible("Reserved No. 1 for Mill, saving £96.00.")
  expect (bay(tab, "queue"), bay(tab, "reserved")) == ("2", "1") and tab.count(css(".tag")) == 0
  expect advice_shown(tab)
    == ["Saves nothing yet", "These parts fit, but Mill would still need just as many sheets."]

  pick(tab, 1)
  expect advice_shown(tab)
    == ["Mill", "Its parts are off the shopping list. Reserving it saved 1 sheet, worth £96.00."]
  tab.click("Release")
  expect tab.texts(css(".tag")) == ["£96", "£96"]
}

test "offcuts that only save together are reserved together, and undone together" {
  tab = open_workshop(workshop_with([sides(8)], [offcut(800, 600), offcut(800, 600)]))
  expect advice_shown(tab) == [
    "Saves £96.00",
    "It saves nothing alone. Reserve it with No. 2, and Mill needs 1 sheet less.",
  ]
  expect tab.texts(css(".partners p")) == ["With No. 2: 1 × Side (720 × 560)"]
  tab.click("Reserve both")
  expect bay(tab, "reserved") == "1 2"
  tab.click("Undo")
  expect bay(tab, "queue") == "1 2" and tab.is_disabled("Undo")
  tab.click("Redo")
  expect bay(tab, "reserved") == "1 2"
}

test "he can give an offcut to another kitchen than the one that's suggested" {
  tab = open_workshop(
    workshop_with([sides(6), part("Shelf", 1, 300, 200, kitchen: forge)], [offcut(800, 600)])
  )
  expect tab.texts(css(".options button")) == ["Forge saves £96", "Mill no saving"]
  expect tab.texts(css(".bench .part")) == ["Shelf 300 × 200"]

  tab.click("Mill no saving")
  expect tab.texts(css(".bench .part")) == ["Side 720 × 560"]
  tab.click("Reserve")
  expect tab.is_visible("Reserved No. 1 for Mill.")
}

test "offcuts that nothing fits are kept or scrapped, and stay put after a reload" {
  tab = open_workshop(
    workshop_with(
      [sides(1)],
      [offcut(100, 100), offcut(800, 600, material: thin_ply), offcut(600, 800)],
    )
  )
  expect advice_shown(tab)
    == ["Worth keeping", "No kitchen has a part in 6 mm ply. It's big enough to suit a later job."]
  expect tab.is_disabled("Reserve")
  tab.click("Keep")
  expect tab.has_text(css(".reason"), "its grain would run the wrong way")
  tab.click("Keep")
  expect advice_shown(tab)[0] == "Let it go"
  tab.click("Scrap")
  tab.reload()
  expect (bay(tab, "queue"), bay(tab, "stock"), bay(tab, "scrap")) == ("", "2 3", "1")
}

test "a useful offcut on the scrap pile still shows its worth, and can be rescued" {
  tab = open_workshop(workshop_with([sides(7)], [offcut(800, 600)]))
  tab.click("Scrap")
  expect tab.texts(css(".bay-scrap .tag")) == ["£96"]
  pick(tab, 1)
  tab.click("Back to the queue")
  tab.click("Reserve")
  expect bay(tab, "reserved") == "1"
}

test "a double click decides on one offcut, and not on the next as well" {
  tab = open_workshop(workshop_with([sides(1)], [offcut(100, 100), offcut(100, 100)]))
  tab.double_click("Scrap")
  expect (bay(tab, "queue"), bay(tab, "scrap")) == ("2", "1")
}

test "two tabs see each other's reservations, and Undo doesn't erase the other's" {
  first =
    open_workshop(workshop_with([sides(1)], [offcut(800, 600), offcut(800, 600), offcut(9, 9)]))
  second = open_tab("/")
  pick(second, 3)
  second.click("Scrap")
  pick(second, 2)
  first.click("Reserve")
  expect second.is_disabled("Reserve") and second.is_disabled("Undo")
  expect second.has_text(css(".reason"), "Every part in 18 mm ply is already reserved.")
}

test "a team is refused whole if another tab has just taken one of its offcuts" {
  var shop = workshop_with([sides(8)], [offcut(800, 600), offcut(800, 600)])
  tab = open_workshop(shop)

  // The page has yet to hear of this, so the bench still offers both.
  shop.move_offcut(2, :scrap)
  save_elsewhere(tab, shop, is_heard: false)
  tab.click("Reserve both")
  expect tab.is_visible("That layout no longer suits the offcut, so nothing was reserved.")
  expect bay(tab, "reserved") == ""
  tab.reload()
  expect (bay(tab, "queue"), bay(tab, "reserved"), bay(tab, "scrap")) == ("1", "", "2")
}

test "reservations keep their order through a reload, so the same offcut keeps the credit" {
  var shop = workshop_with([sides(8)], [offcut(800, 600), offcut(800, 600)])
  for id in [2, 1] { reserve(edit shop, id, 1, "Side") }
  tab = open_workshop(shop)
  tab.click("Workshop")
  tab.type("Currency", "Euros (€)")
  tab.reload()
  expect bay(tab, "reserved") == "2 1"
  pick(tab, 1)
  expect tab.has_text(css(".reason"), "Reserving it saved 1 sheet, worth €96.00.")
}

test "a quote's cost falls by whole sheets, and only that kitchen's does" {
  tab = open_workshop(
    workshop_with(
      [
        sides(7),
        part("Back", 1, 700, 500, material: thin_ply),
        part("Worktop", 1, 2400, 650, kitchen: forge),
      ],
      [offcut(800, 600), offcut(800, 600)],
    )
  )
  expect tab.texts(css(".quote .cost")) == ["£217.00", "£96.00"]
  expect tab.texts(css(".change b")) == ["2 sheets", "1 sheet"]
  expect tab.attribute(css(".change dd:first-of-type .meter"), "aria-label") == "Used: 82%, 14%"
  expect tab.attribute(css(".change dd:last-of-type .meter"), "aria-label") == "Used: 82%"

  tab.click("Reserve")
  tab.click("Reserve")
  expect tab.texts(css(".quote .cost")) == ["£121.00", "£96.00"]
  expect tab.texts(css(".quote .what")) == ["1 × 18 mm ply", "1 × 6 mm ply", "1 × 18 mm ply"]
  expect tab.texts(css(".quote .price")) == ["£96.00", "£25.00", "£96.00"]
  expect tab.texts(css(".quote .saving")) == ["Was £217.00. Offcuts save £96.00."]
  expect tab.count(css(".quote .saved")) == 1
  expect tab.texts(css(".total")) == ["£96.00 saved on open quotes"]
  expect tab.is_visible("2 reserved offcuts take £96.00 off the quotes.")
  tab.click("See what's left to buy")
  expect tab.is_visible("Total £217.00")
}

test "a quote says when it leaves out a part that's too big to price" {
  tab = open_workshop(workshop_with([sides(1), part("Worktop", 2, 3000, 600)]))
  expect tab.is_visible("The rack is empty")
  expect tab.texts(css(".quote .warning"))
    == ["This leaves out 2 parts too big to come from a new sheet or board."]
}

test "when the queue is clear, it points out stock that would save money" {
  tab = open_workshop(workshop_with([sides(7)], [offcut(800, 600)]))
  tab.click("Keep")
  expect tab.is_visible("Take another look at No. 1, which could still save money.")
}

test "the queue can be worked through with the keys" {
  tab = open_workshop(workshop_with([sides(1)], [offcut(800, 600), offcut(500, 500), offcut(9, 9)]))
  for key in ["r", "r", "k", "s"] { tab.press(key) }
  expect (bay(tab, "reserved"), bay(tab, "stock"), bay(tab, "scrap")) == ("1", "2", "3")
  tab.press("ctrl+z")
  expect bay(tab, "queue") == "3"
}

test "emptying the scrap pile asks first only if there's money on it" {
  tab = open_workshop(workshop_with([sides(7)], [offcut(800, 600), offcut(9, 9)]))
  pick(tab, 2)
  tab.click("Scrap")
  tab.click("Empty the scrap pile")
  expect (bay(tab, "queue"), bay(tab, "scrap")) == ("1", "")

  tab.click("Scrap")
  tab.click("Empty the scrap pile")
  expect tab.is_visible("No. 1 could still save money.")
  tab.click("Cancel")
  expect bay(tab, "scrap") == "1"
  tab.click("Empty the scrap pile")
  tab.click("Empty it")
  expect tab.is_visible("The rack is empty")
}

test "a part that's turned says so, and is drawn that way round" {
  tab = open_workshop(
    workshop_with([sides(1), part("Back", 1, 500, 300, grain: :either_way)], [offcut(400, 1000)])
  )
  expect tab.texts(css(".bench .part")) == ["Back 500 × 300, turned"]
  expect tab.attribute(css(".bench .part"), "style")
    == "left: 0%; top: 0%; width: 75%; height: 50%;"
}

test "a long row of sheets is cut short, and still adds up" {
  tab = open_workshop(workshop_with([sides(61)], [offcut(800, 600)]))
  expect tab.texts(css(".change b")) == ["11 sheets", "10 sheets"]
  expect tab.texts(css(".change .skipped")) == ["7 +", "7 +"]
  expect (tab.count(css(".change .sheet")), tab.count(css(".change .saved"))) == (8, 1)
}

test "every screen fits a phone" {
  tab = open_tab("/")
  tab.resize(360, 740)
  for title in ["Offcuts", "Kitchens", "Shopping list", "Workshop"] {
    tab.click(title)
    expect not tab.overflows_horizontally(css("html"))
  }
}

test "nothing that's pressed or typed at random breaks the page" {
  set_time_limit(180s)
  tab = open_tab("/")
  tab.run_random_steps(80)

  // Nor does it save anything where a browser that's killed could lose it.
  expect tab.stored_keys(:local) == [] and tab.stored_keys(:device) == []
}

test "a later rip is measured from its own panel, and its blade is drawn where it cuts" {
  tab = open_workshop(workshop_with([sides(1), part("Shelf", 2, 400, 300)], [offcut(400, 1000)]))
  expect tab.texts(css(".cuts li")) == ["Rip 300 from 400 × 1000", "Rip 300 from 400 × 697"]
  expect tab.attribute(css(".bench .cut:last-child"), "style")
    == "left: 0%; top: 60.3%; width: 100%; height: 0.3%;"
}

test "one offcut can save two sheets, and the total adds up every kitchen" {
  tab = open_workshop(
    workshop_with(
      [sides(7), part("Back", 1, 400, 400, kitchen: forge)],
      [offcut(3000, 1220), offcut(400, 400)],
    )
  )
  expect advice_shown(tab)
    == ["Saves £192.00", "Cut these parts from it, and Mill needs 2 sheets less."]
  tab.click("Reserve")
  tab.click("Reserve")
  expect tab.texts(css(".total strong")) == ["£288.00"]
  expect tab.texts(css(".quote .cost")) == ["£0.00", "£0.00"]
}

test "saving a form doesn't put back what another tab has corrected since it was opened" {
  first = open_workshop(workshop_with([sides(7)]))
  second = open_tab("/")
  for tab in [first, second] {
    tab.click("Kitchens")
    tab.click("Edit Side")
  }

  second.type("Quantity", "14")
  second.click("Save")
  first.type("Name", "End")
  first.click("Save")
  expect first.is_visible(
    "Another tab has changed that, so this wasn't saved. Close it and open it again."
  )
  expect second.texts(css(".quote .cost")) == ["£288.00"]
}

test "Undo doesn't erase an offcut that another tab has only just added" {
  var shop = workshop_with([sides(7)], [offcut(800, 600)])
  tab = open_workshop(shop)
  tab.click("Keep")

  shop.move_offcut(1, :stock)
  _ = shop.add_offcut(offcut(900, 600))
  save_elsewhere(tab, shop, is_heard: false)
  tab.click("Undo")
  tab.reload()
  expect (bay(tab, "queue"), bay(tab, "stock")) == ("2", "1")
}

test "Undo still works when the browser has no room to save" {
  tab = open_workshop(workshop_with([sides(7)], [offcut(800, 600)]))
  tab.set_storage_full(true)
  tab.click("Scrap")
  tab.click("Undo")
  expect bay(tab, "queue") == "1"
}

test "keeping an offcut that's reserved says that it's no longer reserved" {
  tab = open_workshop(workshop_with([sides(7)], [offcut(800, 600)]))
  tab.click("Reserve")
  pick(tab, 1)
  tab.click("Keep")
  expect tab.texts(css(".quote .cost"))[0] == "£192.00"
  expect tab.is_visible("That released No. 1, so its parts are back on the shopping list.")
}

test "whichever way a reserved offcut leaves the bench, he's told that its parts have to be bought" {
  tab = open_workshop(workshop_with([sides(7)], [offcut(800, 600), offcut(9, 9)]))
  tab.click("Reserve")
  pick(tab, each(1, 2))
  is_reserved = tab.count(css(".verdict .main", text: "Release")) == 1
  way = each("Keep", "Scrap", "Remove")
  if way == "Remove" { tab.click("Edit this offcut") }
  tab.click(way)
  expect (bay(tab, "reserved") == "") == is_reserved
  expect tab.has_text(css(".toasts"), "its parts are back on the shopping list") == is_reserved
}

test "parts that are too small to label are still named beside their drawing" {
  tab = open_workshop(workshop_with([sides(1), part("Cleat", 18, 120, 45)], [offcut(2400, 500)]))
  expect tab.texts(css(".bench .parts")) == ["18 × Cleat (120 × 45)"]
}

test "the arrow keys light up each cut, even where there are too many to number" {
  tab = open_workshop(workshop_with([sides(1), part("Cleat", 18, 120, 45)], [offcut(2400, 500)]))
  expect tab.count(css(".cut i")) == 0
  tab.press_in(css(".cuts"), "down")
  expect tab.texts(css(".cut.lit")) == ["2"]
  for _ in 0..2 { tab.press("up") }
  expect tab.texts(css(".cut.lit")) == ["1"]
  for _ in 0..20 { tab.press("down") }
  expect tab.texts(css(".cut.lit")) == ["19"]
  tab.press("tab")
  expect tab.count(css(".cut.lit")) == 0
}

// The parts that are drawn inside `holder`, as their tooltips name them.
fn parts_drawn(tab: BrowserTab, holder: Str) -> List<Text> {
  count = tab.count(css("{holder} .part"))
  List.filled_by(
    count,
    i => tab.attribute(css("{holder} .part:nth-child({i + 1})"), "data-tip") else "",
  )
}

fn check_parts_are_named(tab: BrowserTab, holder: Str) {
  tips = parts_drawn(tab, holder)
  expect not tips.is_empty()
  for tip in Set.of(tips) {
    (name, some(size)) = tip.cut_text(", ") else panic("a tooltip has a name and a size")
    expect tab.has_text(css(holder), "{tips.count(it => it == tip)} × {name} ({size})")
  }
}

test "whatever a drawing's tooltips say of its parts is also written beside it" {
  set_time_limit(120s)
  tab = open_tab("/")
  pick(tab, 4)
  for holder in [".plan > figure", ".partners li"] { check_parts_are_named(tab, holder) }
  tab.click("Reserve both")
  pick(tab, 4)
  check_parts_are_named(tab, ".plan > figure")

  tab.click("Shopping list")
  tab.click("Mill Cottage")
  for material in 1..=3 {
    figures = ".material:nth-of-type({material}) figure"
    for i in 1..=tab.count(css(figures)) { check_parts_are_named(tab, "{figures}:nth-child({i})") }
  }
}

test "emptying the scrap pile asks first if two offcuts on it would save a sheet together" {
  tab = open_workshop(workshop_with([sides(8)], [offcut(800, 600), offcut(800, 600)]))
  for _ in 0..2 { tab.press("s") }
  tab.click("Empty the scrap pile")
  expect tab.is_visible("No. 1 and No. 2 could still save money.")
}

test "the scrap pile is asked about just when the queue would show a price for something on it" {
  set_time_limit(120s)
  shop = workshop_with([sides(each(6, 7, 8, 9))], List.filled(3, offcut(800, 600)))
  scrapped = each(1, 2, 3)
  tab = open_workshop(shop)
  is_worth_money = tab.count(css(".plank[aria-label^='Offcut 1,'] .tag")) > 0
  for id in 1..=scrapped {
    pick(tab, id)
    tab.press("s")
  }

  tab.click("Empty the scrap pile")
  expect tab.count(css("dialog")) == Int(is_worth_money)
}

test "a quote has the shorter plan from the start, and no offcut gets a tag for it" {
  tab = open_workshop(
    workshop_with(
      [part("Side", 4, 700, 400), part("Top", 1, 1600, 500), part("Shelf", 1, 1000, 400)],
      [offcut(1600, 500)],
    )
  )
  expect tab.texts(css(".quote .what")) == ["1 × 18 mm ply"]
  expect advice_shown(tab)[0] == "Saves nothing yet" and tab.count(css(".tag")) == 0
}

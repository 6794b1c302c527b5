// What the bench offers for an offcut, and what its buttons do.
import test_tabs { BrowserTab, css }
import ../pages { advice_shown, bay, open_workshop, pick }
import ../rules/helpers {
  doors_and_shelves, forge, mill, oak, offcut, part, sides, thin_ply, workshop_with,
}
import ../rules/records { Offcut, Pile }
import ../rules/workshop { Workshop }

with test_tabs

// The Mill's quote, and the warnings on any quote.
fn quoted(tab: BrowserTab) -> (Text, List<Text>) {
  (tab.texts(css(".quote .cost"))[0], tab.texts(css(".quote .warning")))
}

// ---- One offcut

test "reserving one offcut changes the advice on the next, and releasing it changes that back" {
  tab = open_workshop(workshop_with([sides(7)], [offcut(800, 600), offcut(800, 600)]))
  expect tab.texts(css(".tag")) == ["£96", "£96"]
  expect advice_shown(tab)
    == ["Saves £96.00", "Cut these parts from it, and Mill needs 1 sheet less."]

  tab.click("Reserve")
  expect tab.is_visible("Reserved No. 1 for Mill, saving £96.00.")
  expect (bay(tab, "queue"), bay(tab, "reserved")) == ("2", "1") and tab.count(css(".tag")) == 0
  expect advice_shown(tab)
    == ["Saves nothing yet", "These parts fit, but Mill would still need just as many sheets."]

  pick(tab, 1)
  expect advice_shown(tab)
    == ["Mill", "Its parts are off the shopping list. Reserving it saved 1 sheet, worth £96.00."]
  tab.click("Release")
  expect tab.texts(css(".tag")) == ["£96", "£96"]
}

test "he can give an offcut to another kitchen than the one that's suggested" {
  tab = open_workshop(
    workshop_with([sides(6), part("Shelf", 1, 300, 200, kitchen: forge)], [offcut(800, 600)])
  )
  expect tab.texts(css(".options button")) == ["Forge saves £96", "Mill no saving"]
  expect tab.texts(css(".bench .part")) == ["Shelf 300 × 200"]

  tab.click("Mill no saving")
  expect tab.texts(css(".bench .part")) == ["Side 720 × 560"]
  tab.click("Reserve")
  expect tab.is_visible("Reserved No. 1 for Mill.")
}

test "offcuts that nothing fits are kept or scrapped, and stay put after a reload" {
  tab = open_workshop(
    workshop_with(
      [sides(1)],
      [offcut(100, 100), offcut(800, 600, material: thin_ply), offcut(600, 800)],
    )
  )
  expect advice_shown(tab)
    == ["Worth keeping", "No kitchen has a part in 6 mm ply. It's big enough to suit a later job."]
  expect tab.is_disabled("Reserve")
  tab.click("Keep")
  expect tab.has_text(css(".reason"), "its grain would run the wrong way")
  tab.click("Keep")
  expect advice_shown(tab)[0] == "Let it go"
  tab.click("Scrap")
  tab.reload()
  expect (bay(tab, "queue"), bay(tab, "stock"), bay(tab, "scrap")) == ("", "2 3", "1")
}

test "a double click decides on one offcut, and not on the next as well" {
  tab = open_workshop(workshop_with([sides(1)], [offcut(100, 100), offcut(100, 100)]))
  tab.double_click("Scrap")
  expect (bay(tab, "queue"), bay(tab, "scrap")) == ("2", "1")
}

test "keeping an offcut that's reserved says that it's no longer reserved" {
  tab = open_workshop(workshop_with([sides(7)], [offcut(800, 600)]))
  tab.click("Reserve")
  pick(tab, 1)
  tab.click("Keep")
  expect tab.texts(css(".quote .cost"))[0] == "£192.00"
  expect tab.is_visible("That released No. 1, so its parts are back on the shopping list.")
}

test "whichever way a reserved offcut leaves the bench, he's told that its parts have to be bought" {
  tab = open_workshop(workshop_with([sides(7)], [offcut(800, 600), offcut(9, 9)]))
  tab.click("Reserve")
  pick(tab, each(1, 2))
  is_reserved = tab.count(css(".verdict .main", text: "Release")) == 1
  way = each("Keep", "Scrap", "Remove")
  if way == "Remove" { tab.click("Edit this offcut") }
  tab.click(way)
  expect (bay(tab, "reserved") == "") == is_reserved
  expect tab.has_text(css(".toasts"), "its parts are back on the shopping list") == is_reserved
}

// ---- Teams

test "offcuts that only save together are reserved together, and undone together" {
  tab = open_workshop(workshop_with([sides(8)], [offcut(800, 600), offcut(800, 600)]))
  expect advice_shown(tab) == [
    "Saves £96.00",
    "It saves nothing alone. Reserve it with No. 2, and Mill needs 1 sheet less.",
  ]
  expect tab.texts(css(".partners p")) == ["With No. 2: 1 × Side (720 × 560)"]
  tab.click("Reserve both")
  expect bay(tab, "reserved") == "1 2"
  tab.click("Undo")
  expect bay(tab, "queue") == "1 2" and tab.is_disabled("Undo")
  tab.click("Redo")
  expect bay(tab, "reserved") == "1 2"
}

test "a team of three is reserved at once, and the one that empties the sheet gets the credit" {
  tab = open_workshop(workshop_with([sides(9)], List.filled(3, offcut(730, 570))))
  expect quoted(tab) == ("£192.00", [])
  expect tab.texts(css(".verdict .eyebrow")) == ["Better together"]
  tab.click("Reserve them all")
  expect quoted(tab) == ("£96.00", [])

  for (id, credit) in [
    (1, "It didn't empty a sheet by itself."),
    (2, "It didn't empty a sheet by itself."),
    (3, "Reserving it saved 1 sheet, worth £96.00."),
  ] {
    pick(tab, id)
    expect advice_shown(tab) == ["Mill", "Its parts are off the shopping list. {credit}"]
  }
}

test "two offcuts that could each hold a door are offered the shelves, which empties a sheet" {
  (length, pile) = each((1050, Pile.queue), (1850, Pile.stock))
  tab = open_workshop(doors_and_shelves([
    offcut(1050, 650),
    Offcut { ..offcut(length, 650), pile },
  ]))
  expect quoted(tab) == ("£288.00", [])
  expect tab.texts(css(".verdict .eyebrow, .verdict h3")) == ["Better together", "Saves £96.00"]
  expect tab.texts(css(".bench .parts, .partners p"))
    == ["1 × Shelf (1000 × 400)", "With No. 2: 1 × Shelf (1000 × 400)"]
  tab.click("Reserve both")
  tab.reload()
  expect quoted(tab) == ("£192.00", []) and bay(tab, "queue") == ""
}

test "one of those offcuts saves nothing alone" {
  tab = open_workshop(doors_and_shelves([offcut(1050, 650)]))
  expect advice_shown(tab)[0] == "Saves nothing yet"
}

// ---- Parts that are too big for new wood

const left_out: Text = "This leaves out 1 part too big to come from a new sheet or board."

fn plinth_and_stiles(plinth_for: Int) -> Workshop {
  workshop_with(
    [
      part("Plinth", 1, 2700, 140, kitchen: plinth_for, material: oak),
      part("Stile", 2, 2000, 70, material: oak),
    ],
    [offcut(2800, 150, material: oak)],
  )
}

test "the only wood that can make a plinth is offered for that first, and then for the stiles" {
  tab = open_workshop(plinth_and_stiles(each(mill, forge)))
  expect quoted(tab) == ("£38.00", [left_out])
  expect tab.texts(css(".bench .parts")) == ["1 × Plinth (2700 × 140)"]
  expect advice_shown(tab)[0] == "New wood won't do"
  expect tab.has_text(css(".reason"), "1 × Plinth (2700 × 140) can't come from new wood.")
  expect tab.texts(css(".options small")) == ["no saving", "saves £38"]
  tab.click("Reserve")
  expect quoted(tab) == ("£38.00", [])

  tab.click("Undo")
  tab.click("Mill saves £38")
  expect tab.texts(css(".bench .parts")) == ["2 × Stile (2000 × 70)"]
  expect advice_shown(tab)[0] == "Saves £38.00"
  tab.click("Reserve")
  expect quoted(tab) == ("£0.00", [left_out])
}

test "an offcut with room for the plinth and a rail is drawn with both, and saves the rail's board" {
  tab = open_workshop(
    workshop_with(
      [part("Plinth", 1, 2700, 140, material: oak), part("Rail", 1, 716, 70, material: oak)],
      [offcut(3500, 150, material: oak)],
    )
  )
  expect tab.texts(css(".bench .parts")) == ["1 × Plinth (2700 × 140), 1 × Rail (716 × 70)"]
  expect advice_shown(tab) == [
    "Saves £38.00",
    "1 × Plinth (2700 × 140) can't come from new wood. Cut these parts from it, and Mill needs 1 board less.",
  ]
  expect tab.count(css(".options")) == 0
  tab.click("Reserve")
  expect quoted(tab) == ("£0.00", [])
}

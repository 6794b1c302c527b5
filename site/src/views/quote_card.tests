// What each quote costs and saves, as its card shows it.
import test_tabs { css }
import ../pages { advice_shown, open_workshop }
import ../rules/helpers { forge, offcut, part, sides, thin_ply, workshop_with }

with test_tabs

test "a quote's cost falls by whole sheets, and only that kitchen's does" {
  tab = open_workshop(
    workshop_with(
      [
        sides(7),
        part("Back", 1, 700, 500, material: thin_ply),
        part("Worktop", 1, 2400, 650, kitchen: forge),
      ],
      [offcut(800, 600), offcut(800, 600)],
    )
  )
  expect tab.texts(css(".quote .cost")) == ["£217.00", "£96.00"]
  expect tab.texts(css(".change b")) == ["2 sheets", "1 sheet"]
  expect tab.attribute(css(".change dd:first-of-type .meter"), "aria-label") == "Used: 82%, 14%"
  expect tab.attribute(css(".change dd:last-of-type .meter"), "aria-label") == "Used: 82%"

  tab.click("Reserve")
  tab.click("Reserve")
  expect tab.texts(css(".quote .cost")) == ["£121.00", "£96.00"]
  expect tab.texts(css(".quote .what")) == ["1 × 18 mm ply", "1 × 6 mm ply", "1 × 18 mm ply"]
  expect tab.texts(css(".quote .price")) == ["£96.00", "£25.00", "£96.00"]
  expect tab.texts(css(".quote .saving")) == ["Was £217.00. Offcuts save £96.00."]
  expect tab.count(css(".quote .saved")) == 1
  expect tab.texts(css(".total")) == ["£96.00 saved on open quotes"]
  expect tab.is_visible("2 reserved offcuts take £96.00 off the quotes.")
  tab.click("See what's left to buy")
  expect tab.is_visible("Total £217.00")
}

test "one offcut can save two sheets, and the total adds up every kitchen" {
  tab = open_workshop(
    workshop_with(
      [sides(7), part("Back", 1, 400, 400, kitchen: forge)],
      [offcut(3000, 1220), offcut(400, 400)],
    )
  )
  expect advice_shown(tab)
    == ["Saves £192.00", "Cut these parts from it, and Mill needs 2 sheets less."]
  tab.click("Reserve")
  tab.click("Reserve")
  expect tab.texts(css(".total strong")) == ["£288.00"]
  expect tab.texts(css(".quote .cost")) == ["£0.00", "£0.00"]
}

test "a quote says when it leaves out a part that's too big to price" {
  tab = open_workshop(workshop_with([sides(1), part("Worktop", 2, 3000, 600)]))
  expect tab.is_visible("The rack is empty")
  expect tab.texts(css(".quote .warning"))
    == ["This leaves out 2 parts too big to come from a new sheet or board."]
}

test "a quote has the shorter plan from the start, and no offcut gets a tag for it" {
  tab = open_workshop(
    workshop_with(
      [part("Side", 4, 700, 400), part("Top", 1, 1600, 500), part("Shelf", 1, 1000, 400)],
      [offcut(1600, 500)],
    )
  )
  expect tab.texts(css(".quote .what")) == ["1 × 18 mm ply"]
  expect advice_shown(tab)[0] == "Saves nothing yet" and tab.count(css(".tag")) == 0
}

test "a long row of sheets is cut short, and still adds up" {
  tab = open_workshop(workshop_with([sides(61)], [offcut(800, 600)]))
  expect tab.texts(css(".change b")) == ["11 sheets", "10 sheets"]
  expect tab.texts(css(".change .skipped")) == ["7 +", "7 +"]
  expect (tab.count(css(".change .sheet")), tab.count(css(".change .saved"))) == (8, 1)
}

import test_tabs { BrowserTab, css }
import ../pages { open_workshop }
import ../rules/helpers { forge, offcut, part, reserve, sides, thin_ply, workshop_with }

with test_tabs

fn order(tab: BrowserTab) -> List<Text> {
  tab.texts(css(".order tbody tr:has(td + td), .order .sum"))
}

test "a reserved part leaves the shopping list, and the sheet goes with it" {
  tab = open_workshop(
    workshop_with(
      [
        sides(7),
        part("Back", 1, 700, 500, kitchen: forge, material: thin_ply),
        part("Worktop", 1, 2400, 650, kitchen: forge),
      ],
      [offcut(800, 600)],
    )
  )
  tab.click("Shopping list")
  expect order(tab) == [
    "18 mm ply 2440 × 1220 3 sheets £96.00 £288.00",
    "6 mm ply 2440 × 1220 1 sheet £25.00 £25.00",
    "Total £313.00",
  ]
  expect tab.texts(css(".from-new"))[0] == "From 2 sheets: 7 × Side (720 × 560)"

  tab.click("Offcuts")
  tab.click("Reserve")
  tab.click("Shopping list")
  expect order(tab)[2] == "Offcuts save £96.00. Total £217.00"

  tab.click("Mill")
  expect order(tab)
    == ["18 mm ply 2440 × 1220 1 sheet £96.00 £96.00", "Offcuts save £96.00. Total £96.00"]
  expect tab.texts(css(".from-new, figcaption")) == [
    "From 1 sheet: 6 × Side (720 × 560)",
    "New sheet 1, 82% used: 6 × Side (720 × 560)",
    "Offcut No. 1: 1 × Side (720 × 560)",
  ]
  expect (tab.count(css(".new .part")), tab.count(css(".reserved .part"))) == (6, 1)
}

test "there's nothing to buy when offcuts supply it all" {
  tab = open_workshop(workshop_with([sides(1)], [offcut(800, 600)]))
  tab.click("Reserve")
  tab.click("Shopping list")
  expect tab.is_visible("There's nothing to buy.")
}

test "a part that's too big to price is named" {
  tab = open_workshop(workshop_with([sides(1), part("Worktop", 2, 3000, 600)]))
  tab.click("Shopping list")
  expect tab.texts(css(".warning")) == [
    "This leaves out 2 parts too big to come from a new sheet or board.",
    "Too big for a new sheet, and not priced: 2 × Worktop (3000 × 600)",
  ]
  expect tab.texts(css(".from-new")) == ["From 1 sheet: 1 × Side (720 × 560)"]
}

test "the plan gives each board's cuts in order, and lights them up on that board alone" {
  var shop = workshop_with([sides(2), part("Panel", 1, 1500, 1220)], [offcut(800, 600)])
  reserve(edit shop, 1, 1, "Side")
  tab = open_workshop(shop)
  tab.click("Shopping list")
  expect tab.texts(css(".new .cuts li"))
    == ["Crosscut 1500 from 2440 × 1220", "Rip 560 from 937 × 1220", "Crosscut 720 from 937 × 560"]
  expect tab.texts(css(".reserved .cuts li"))
    == ["Crosscut 720 from 800 × 600", "Rip 560 from 720 × 600"]

  tab.hover(css(".reserved .cuts li:nth-child(2)"))
  expect tab.texts(css(".cut.lit")) == ["2"] and tab.count(css(".reserved .cut.lit")) == 1
}

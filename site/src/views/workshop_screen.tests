import test_tabs { BrowserTab, css }
import ../pages { bay, open_workshop, rows }
import ../rules/helpers { offcut, sides, workshop_with }

with test_tabs

// Two of Mill's eight sides are reserved from an offcut with just 3 mm to spare.
fn open_with_tight_fit() -> BrowserTab {
  tab = open_workshop(workshop_with([sides(8)], [offcut(1443, 560)]))
  tab.click("Reserve")
  tab.click("Workshop")
  tab
}

test "a new price and currency reach the quote and the saving" {
  tab = open_with_tight_fit()
  tab.click("Edit 18 mm ply")
  tab.type("Price of one", "72.35")
  tab.click("Save")
  tab.type("Currency", "Euros (€)")
  expect rows(tab) == [
    "18 mm ply 2440 × 1220 sheet €72.35",
    "18 mm MDF 2440 × 1220 sheet €40.00",
    "20 mm oak 2400 × 150 board €38.00",
    "20 mm walnut 2000 × 150 board €60.00",
    "6 mm ply 2440 × 1220 sheet €25.00",
  ]
  tab.click("Kitchens")
  expect tab.texts(css(".quote .saving")) == ["Was €144.70. Offcuts save €72.35."]
}

test "a wider saw releases an offcut whose parts no longer fit, and Undo brings both back" {
  tab = open_with_tight_fit()
  tab.type("Width of the saw's cut", "4 mm")
  expect tab.is_visible("That released No. 1, now back in the queue.")
  expect tab.texts(css(".total")) == ["£0.00 saved on open quotes"]
  tab.click("Undo")
  expect tab.value("Width of the saw's cut") == "3"
  tab.click("Offcuts")
  expect bay(tab, "reserved") == "1"
}

test "a material can be added, but not twice" {
  tab = open_with_tight_fit()
  tab.click("Add material")
  tab.type("Name", "Ply")
  tab.type("Thickness in mm", "6")
  tab.type("Price of one", "30")
  tab.click("Save")
  expect tab.is_visible("There's already a 6 mm Ply.")

  tab.type("Thickness in mm", "6.5")
  tab.type("Sold in", "boards")
  tab.type("Width in mm", "200")
  tab.click("Save")
  expect rows(tab).last() == "6.5 mm Ply 2440 × 200 board £30.00"
}

test "only a material that nothing is made of can be removed" {
  tab = open_with_tight_fit()
  tab.click("Edit 18 mm ply")
  tab.click("Remove")
  expect tab.is_visible("Some parts or offcuts are made of this, so it has to stay.")
  tab.click("Close")
  tab.click("Edit 6 mm ply")
  tab.click("Remove")
  expect rows(tab) == [
    "18 mm ply 2440 × 1220 sheet £96.00",
    "18 mm MDF 2440 × 1220 sheet £40.00",
    "20 mm oak 2400 × 150 board £38.00",
    "20 mm walnut 2000 × 150 board £60.00",
  ]
}

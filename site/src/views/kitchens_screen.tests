import test_tabs { BrowserTab, css }
import ../pages { advice_shown, bay, open_workshop, rows }
import ../rules/helpers { oak, offcut, one_panel_cut, sides, workshop_with }

with test_tabs

fn cost(tab: BrowserTab) -> List<Text> { tab.texts(css(".quote .cost")) }

// Mill needs seven sides, and one of them is reserved from offcut 1.
fn open_with_reservation() -> BrowserTab {
  tab = open_workshop(workshop_with([sides(7)], [offcut(800, 600)]))
  tab.click("Reserve")
  tab.click("Kitchens")
  tab
}

test "a new kitchen's part is priced, and an offcut is then tried against it" {
  tab = open_workshop(workshop_with([sides(1)], [offcut(300, 700)]))
  tab.click("Kitchens")
  tab.click("New kitchen")
  tab.type("Name", "Vicarage")
  tab.click("Save")
  expect tab.is_visible("No parts yet. Add one, or paste a whole list.")

  tab.click("Add part")
  tab.type("Name", "Shelf")
  tab.type("Length in mm", "600")
  tab.type("Width in mm", "250")
  tab.click("The grain may run either way")
  tab.click("Add to the list")
  expect rows(tab) == ["Shelf 1 600 250 18 mm ply Either way"] and cost(tab) == ["£96.00"]

  tab.click("Offcuts")
  expect advice_shown(tab)[1] == "Cut these parts from it, and Vicarage needs 1 sheet less."
}

test "with more to add, the form is cleared for the next part, but keeps its material and ticks" {
  ticks = ["The grain may run either way", "I have more to add"]
  tab = open_workshop(workshop_with([]))
  for button in ["Kitchens", "Add part"] { tab.click(button) }
  tab.type("Name", "Rail")
  tab.type("Quantity", "2")
  tab.type("Material", "20 mm oak")
  tab.type("Length in mm", "716")
  tab.type("Width in mm", "70")
  for tick in ticks { tab.click(tick) }
  tab.click("Add to the list")

  expect tab.is_visible("Added 2 × Rail.") and tab.is_focused("Name")
  expect ["Name", "Length in mm", "Width in mm", "Quantity", "Material"].map(it => tab.value(it))
    == ["", "", "", "1", "{oak}"]
  expect ticks.all(it => tab.is_checked(it))
  tab.click("Close")
  expect rows(tab) == ["Rail 2 716 70 20 mm oak Either way"]
}

test "a blank name or an impossible quantity isn't taken" {
  tab = open_with_reservation()
  tab.click("Edit Side")
  for (name, quantity) in [("  ", "7"), ("Side", "0"), ("Side", "201"), ("Side", "")] {
    tab.type("Name", name)
    tab.type("Quantity", quantity)
    tab.click("Save")
    expect tab.count(css("dialog")) == 1
  }

  tab.press("escape")
  expect rows(tab) == ["Side 7 720 560 18 mm ply Along 1 from No. 1"]
}

test "a new quantity keeps the reservation, and a new size releases it" {
  tab = open_with_reservation()
  tab.click("Edit Side")
  tab.type("Quantity", "14")
  tab.click("Save")
  expect rows(tab) == ["Side 14 720 560 18 mm ply Along 1 from No. 1"] and cost(tab) == ["£288.00"]

  tab.click("Edit Side")
  tab.type("Length in mm", "730")
  tab.click("Save")
  expect rows(tab) == ["Side 14 730 560 18 mm ply Along"]
  expect tab.is_visible("That released No. 1, now back in the queue.")
}

test "removing a part takes it off the quote" {
  tab = open_with_reservation()
  tab.click("Edit Side")
  tab.click("Remove")
  expect rows(tab).is_empty() and cost(tab) == ["£0.00"]
}

test "a quote that's lost gives its offcuts back, and the bench's keys do nothing here" {
  tab = open_with_reservation()
  tab.click("More for this kitchen")
  tab.click("Remove this quote")
  expect tab.texts(css(".panel h2")) == ["Forge"]
  tab.press("s")
  tab.click("Offcuts")
  expect bay(tab, "queue") == "1"
}

test "a kitchen can be renamed" {
  tab = open_with_reservation()
  tab.click("More for this kitchen")
  tab.click("Rename")
  tab.type("Name", "Old Mill")
  tab.press("enter")
  expect tab.texts(css("nav .pill")) == ["Old Mill", "Forge"]
}

test "a pasted list is added whole, once every line can be read, and is one step to undo" {
  tab = open_with_reservation()
  tab.click("Forge")
  tab.click("Paste a list")
  tab.type("Lines", "Shelf, 4, 564, 280\nBack, 2, 700, wide, 6 mm ply")
  expect tab.is_visible("Line 2 needs sizes in whole millimetres, from 1 to 10,000.")
  expect tab.is_disabled("Add 4 parts")

  tab.type("Lines", "Shelf, 4, 564, 280\nBack, 2, 700, 500, 6 mm ply")
  tab.click("Add 6 parts")
  expect rows(tab) == ["Shelf 4 564 280 18 mm ply Along", "Back 2 700 500 6 mm ply Along"]
  expect cost(tab) == ["£121.00"]
  tab.click("Undo")
  expect rows(tab).is_empty()
}

test "a panel that's cut can't be resized or removed, but its quantity can rise and fall" {
  tab = open_workshop(one_panel_cut())
  tab.click("Kitchens")
  tab.click("Edit Panel")
  tab.type("Length in mm", "1400")
  tab.click("Save")
  expect tab.has_text(
    css(".toasts"),
    "Some of these are cut, so their size, grain and material can't change. Lower",
  )
  tab.click("Remove")
  expect tab.has_text(css(".toasts"), "Some of these are cut, so the line has to stay. Lower")
  tab.click("Close")
  expect rows(tab) == ["Panel 2 1500 1220 18 mm ply Along 1 of 2"]

  for (quantity, quoted, to_buy) in [
    ("3", "£288.00", "Total £192.00"), ("1", "£96.00", "Total £0.00"),
  ] {
    tab.click("Kitchens")
    tab.click("Edit Panel")
    tab.type("Quantity", quantity)
    tab.click("Save")
    expect cost(tab) == [quoted]
    tab.click("Shopping list")
    expect tab.is_visible(to_buy)
  }
}

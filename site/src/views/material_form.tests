import test_tabs { BrowserTab, css }
import ../pages { bay, open_workshop, pick, rows, save_elsewhere, saved_in }
import ../rules/helpers {
  extent, offcut, one_panel_cut, ply, reserve, sides, thin_ply, two_panels, workshop_with,
}
import ../rules/workshop { Workshop }

with test_tabs

// One side is reserved from No. 1, and No. 2 is on the scrap pile.
fn booked() -> Workshop {
  var shop = workshop_with([sides(1)], [offcut(730, 570), offcut(300, 300)])
  reserve(edit shop, 1, 1, "Side")
  shop.move_offcut(2, :scrap)
  shop
}

fn save_ply(tab: BrowserTab, thickness: Str) {
  tab.click("Workshop")
  tab.click("Edit 18 mm ply")
  tab.type("Thickness in mm", thickness)
  tab.type("Price of one", "80")
  tab.click("Save")
}

fn ply_prices(tab: BrowserTab) -> List<Text> {
  tab.click("Workshop")
  rows(tab).filter(row => row.contains(" ply ")).map(row => row.replace(" 2440 × 1220 sheet", ""))
}

// Both offcuts and the side are of this material, the reservation stands, and it saves this much.
fn check_rack(tab: BrowserTab, label: Str, saved: Str) {
  tab.click("Offcuts")
  expect (bay(tab, "reserved"), bay(tab, "scrap")) == ("1", "2")
  for id in 1..=2 {
    pick(tab, id)
    expect tab.texts(css(".bench h2"))[0].starts_with("{label},")
  }

  expect tab.texts(css(".total strong")) == [saved]
  tab.click("Kitchens")
  expect tab.has_text(css("tbody tr:has(button)"), label)
}

const question = "The rack has 2 offcuts of 18 mm ply."
const different_stock = "It's different stock"
const mistake = "It was a mistake"

test "different stock is added as a new material, and the rack stays as it was" {
  set_time_limit(120s)
  tab = open_workshop(booked())
  save_ply(tab, "15")
  expect tab.has_text(css("dialog"), question)
  tab.click(different_stock)
  expect ply_prices(tab) == ["18 mm ply £96.00", "6 mm ply £25.00", "15 mm ply £80.00"]
  check_rack(tab, "18 mm ply", "£96.00")
  tab.click("Undo")
  expect ply_prices(tab) == ["18 mm ply £96.00", "6 mm ply £25.00"]
  expect tab.is_disabled("Undo")
}

test "a thickness that was a mistake is corrected everywhere, and the reservation stands" {
  set_time_limit(120s)
  tab = open_workshop(booked())
  save_ply(tab, "15")
  tab.click(mistake)
  expect ply_prices(tab) == ["15 mm ply £80.00", "6 mm ply £25.00"]
  check_rack(tab, "15 mm ply", "£80.00")
  tab.click("Undo")
  check_rack(tab, "18 mm ply", "£96.00")
  expect tab.is_disabled("Undo")
}

test "he can go back to the form, with nothing saved" {
  tab = open_workshop(booked())
  save_ply(tab, "15")
  tab.press(each("enter", "escape"))
  expect tab.count(css("dialog")) == 1 and tab.value("Thickness in mm") == "15"
  expect saved_in(tab) == booked()
}

test "nothing is asked about a price, or about a thickness that no offcut has" {
  var shop = booked()
  thickness = each("18", "15")
  if thickness == "15" {
    for id in 1..=2 { shop.change_offcut(id, thin_ply, extent(730, 570), "") }
  }

  tab = open_workshop(shop)
  save_ply(tab, thickness)
  expect tab.count(css("dialog")) == 0
  expect ply_prices(tab) == ["{thickness} mm ply £80.00", "6 mm ply £25.00"]
}

test "a name and thickness that another material has are refused, even if it has only just come" {
  var shop = booked()
  tab = open_workshop(shop)
  save_ply(tab, "15")
  _ = shop.add_material(Material { ..shop.materials[ply], thickness: 15 })
  save_elsewhere(tab, shop)
  tab.click(each(mistake, different_stock))
  expect tab.is_visible("There's already a 15 mm ply.")
  tab.click("Save")
  expect tab.count(css("dialog")) == 1 and saved_in(tab) == shop
}

test "an offcut that another tab has only just added isn't relabelled before he's told of it" {
  var shop = booked()
  is_asked = each(true, false)
  if not is_asked {
    for id in 1..=2 { shop.remove_offcut(id) }
  }

  tab = open_workshop(shop)
  _ = shop.add_offcut(offcut(900, 600))
  save_elsewhere(tab, shop, is_heard: false)
  save_ply(tab, "15")
  if is_asked { tab.click(mistake) }
  expect saved_in(tab) == shop

  tab.click("Save")
  expect tab.has_text(css("dialog"), if is_asked { "3 offcuts of" } else { "1 offcut of" })
}

test "he's asked about a thickness that only sawn boards have, even if another tab has just sawn them" {
  var shop = one_panel_cut()
  shop.remove_offcut(1)
  is_heard = each(true, false)
  tab = open_workshop(two_panels())
  save_elsewhere(tab, shop, is_heard: is_heard)
  save_ply(tab, "15")
  expect saved_in(tab) == shop
  if not is_heard { tab.click("Save") }
  expect tab.is_visible("You've sawn 1 board of 18 mm ply.")
  tab.click(mistake)
  expect ply_prices(tab)[0] == "15 mm ply £80.00" and saved_in(tab).sawn == shop.sawn
}

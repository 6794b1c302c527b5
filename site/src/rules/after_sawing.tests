// What offcuts are credited with, once a board is sawn and the line has changed.
import json
import ./helpers {
  advice_for, board_of, extent, figures, offcut, part, ply, reserve, saw, set_quantity, sides,
  workshop_with,
}
import ./records { Material, Source }
import ./workshop { Workshop }

// ---- The examples in quote_after_sawing.stet

test "an offcut whose part would have gone on a sawn sheet saves nothing after an edit either" {
  var shop = workshop_with([sides(6)], [offcut(730, 570)])
  reserve(edit shop, 1, 1, "Side")
  for source in each<List<Source>>([:new(1)], [:new(1), :offcut(1)], [:offcut(1), :new(1)]) {
    saw(edit shop, source)
  }

  shop.set_kerf(4)
  expect figures(shop) == "costs 96.00, saves 0.00, buys 0"

  // Twelve sides would have taken two sheets without it, and thirteen three.
  set_quantity(edit shop, "Side", 12)
  expect figures(shop) == "costs 192.00, saves 0.00, buys 1"
  set_quantity(edit shop, "Side", 13)
  expect figures(shop) == "costs 288.00, saves 0.00, buys 2"
}

test "a sawn offcut saves a sheet just when the list is one side over, as a reserved one does" {
  var shop = workshop_with([sides(12)], [offcut(730, 570)])
  reserve(edit shop, 1, 1, "Side")
  saw(edit shop, :new(1))
  if each(true, false) { saw(edit shop, :offcut(1)) }
  set_quantity(edit shop, "Side", 13)
  expect figures(shop) == "costs 192.00, saves 96.00, buys 1"
  set_quantity(edit shop, "Side", 14)
  expect figures(shop) == "costs 288.00, saves 0.00, buys 2"
}

test "a part that's remade from a leftover saves a sheet, and goes on saving it" {
  var shop = workshop_with([sides(1)])
  saw(edit shop, :new(1))
  set_quantity(edit shop, "Side", 2)
  expect figures(shop) == "costs 192.00, saves 0.00, buys 1"
  reserve(edit shop, 1, 1, "Side")
  saw(edit shop, :offcut(1))
  shop.set_kerf(4)
  expect figures(shop) == "costs 96.00, saves 96.00, buys 0"
}

// ---- Other changes

test "a sawn offcut's saving goes if its partner is released" {
  var shop = workshop_with([sides(2)], [offcut(730, 570), offcut(730, 570)])
  for id in 1..=2 { reserve(edit shop, id, 1, "Side") }
  (sawn, other) = each((1, 2), (2, 1))
  saw(edit shop, :offcut(sawn))
  expect figures(shop) == "costs 0.00, saves 96.00, buys 0"
  shop.move_offcut(other, :queue)
  expect figures(shop) == "costs 96.00, saves 0.00, buys 1"
  expect board_of(shop, :new(1)).layout.placements.size == 1
}

test "an offcut that's released and reserved again saves what it then shows" {
  var shop = workshop_with([sides(6)], [offcut(730, 570)])
  reserve(edit shop, 1, 1, "Side")
  saw(edit shop, :new(1))
  expect figures(shop) == "costs 96.00, saves 0.00, buys 0"
  shop.move_offcut(1, :queue)
  expect figures(shop) == "costs 192.00, saves 0.00, buys 1"
  suggested = advice_for(shop)[1].suggestions[0]
  suggested.reserve_in(edit shop)
  expect suggested.saving == 96 and figures(shop) == "costs 96.00, saves 96.00, buys 0"
}

test "a sheet that was saved stays saved when larger ones come to be sold" {
  var shop = workshop_with([part("Panel", 2, 1500, 1220)], [offcut(1600, 1220)])
  reserve(edit shop, 1, 1, "Panel")
  saw(edit shop, :new(1))
  shop.change_material(ply, Material { ..shop.materials[ply], extent: extent(3050, 1220) })
  expect figures(shop) == "costs 96.00, saves 96.00, buys 0"
}

test "a backup that's edited to credit an offcut with endless sheets has its saving worked out again" {
  var shop = workshop_with([sides(7)], [offcut(730, 570)])
  reserve(edit shop, 1, 1, "Side")
  saw(edit shop, :new(1))
  backup = json.encode(shop)
  expect backup.contains(`"sheets":1`)
  restored = workshop.from_backup(backup.replace(`"sheets":1`, `"sheets":72057594037927936`))
  expect restored.map(figures) == "costs 96.00, saves 96.00, buys 0"
}

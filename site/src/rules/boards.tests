// Sawing, in small workshops whose answers can be worked out by hand.
import json
import random
import ./advice
import ./helpers {
  board_of, extent, forge, id_of, mill, mill_ply, offcut, part, ply, reservation_of, reserve, saw,
  set_quantity, sides, thin_ply, two_panels, workshop_with,
}
import ./queueing
import ./quote
import ./records { Material, Part, Quantity }
import ./sample
import ./workshop { Refusal }

fn figures(shop: Workshop) -> Text {
  line = quote.line_for(shop, mill_ply)
  "costs {line.cost()}, saves {line.saving()}, buys {line.sheets()}"
}

fn rack(shop: Workshop) -> List<Text> {
  shop.offcuts.map((id, it) => "{id}: {it.extent.label()}, {it.note}")
}

fn still_to_saw(shop: Workshop) -> List<Source> {
  unsawn(shop, quote.line_for(shop, mill_ply)).map(it => it.source)
}

test "a sawn sheet stays in the cost, its leftover joins the queue, and the other keeps its number" {
  var shop = two_panels()
  (sawn, other) = each((1, 2), (2, 1))
  saw(edit shop, :new(sawn))
  expect figures(shop) == "costs 192.00, saves 0.00, buys 1"
  expect rack(shop) == ["1: 937 × 1220, Left from sheet {sawn} of Mill"]
  expect shop.cut_copies(id_of(shop, "Panel")) == 1 and still_to_saw(shop) == [:new(other)]
}

test "a board is refused once it's sawn or redrawn, but a new price is just taken" {
  var shop = two_panels()
  shown = board_of(shop, :new(1))
  shop.set_kerf(4)
  expect shop.saw(shown, []) fails Refusal.redrawn
  shop.set_kerf(3)
  shop.change_material(ply, Material { ..shop.materials[ply], price: 100 })
  shop.saw(shown, [0])
  expect shop.saw(shown, []) fails Refusal.redrawn
  expect figures(shop) == "costs 200.00, saves 0.00, buys 1" and rack(shop) == []
}

test "a sawn offcut leaves the rack and goes on saving, and its parts can't be reserved again" {
  var shop = workshop_with([sides(1)], [offcut(1300, 560), offcut(800, 600)])
  reserve(edit shop, 1, 1, "Side")
  saw(edit shop, :offcut(1))
  expect figures(shop) == "costs 0.00, saves 96.00, buys 0"
  expect rack(shop) == ["2: 800 × 600, ", "3: 577 × 560, Left from No. 1"]
  expect advice.advise(shop, quote.quotes(shop))[2].suggestions == []
  expect shop.reserve(2, reservation_of(shop, 2, 1, "Side")) fails Refusal.parts_taken
}

test "a quote that's removed takes its sawn boards with it, and leaves their leftovers" {
  var shop = two_panels()
  saw(edit shop, :new(1))
  shop.remove_kitchen(mill)
  expect shop.sawn == [] and rack(shop) == ["1: 937 × 1220, Left from sheet 1 of Mill"]
}

test "a backup keeps what's sawn, and is refused if a copy would be in two places" {
  var shop = two_panels()
  saw(edit shop, :new(1))
  _ = shop.add_offcut(offcut(1600, 1220))
  reserve(edit shop, 2, 1, "Panel")
  backup = json.encode(shop)
  expect workshop.from_backup(backup) == shop
  for (was, now) in [
    (`"quantity":2`, `"quantity":1`),
    (`{"new":1}`, `{"offcut":2}`),
    (`"material_id":1`, `"material_id":2`),
  ] {
    expect backup.contains(was) and workshop.from_backup(backup.replace(was, now)) is none
  }
}

test "a line with cut copies takes a new name or quantity, down to the number cut, and no more" {
  var shop = workshop_with([sides(9)], [offcut(800, 600), offcut(800, 600)])
  for number in 1..=2 { reserve(edit shop, number, 1, "Side") }
  saw(edit shop, :offcut(2))
  saw(edit shop, :new(1))
  (before, id, side) = (copy shop, id_of(shop, "Side"), sides(9))
  for changed in [
    Part { ..side, extent: extent(720, 500) },
    Part { ..side, grain: :either_way },
    Part { ..side, material: thin_ply },
    Part { ..side, kitchen: forge },
  ] {
    expect shop.change_part(id, changed) fails Refusal.cut_is_changed
  }

  expect set_quantity(edit shop, "Side", 6) fails Refusal.fewer_than_cut(7)
  expect shop.remove_part(id) fails Refusal.cut_is_removed
  expect shop == before

  shop.change_part(id, Part { ..side, name: "End", quantity: 8 })
  expect shop.reservations.keys() == [1]
  set_quantity(edit shop, "End", 7)
  expect shop.reservations.is_empty() and shop.sawn == before.sawn
}

test "a sawn offcut's saving goes if its partner is released" {
  var shop = workshop_with([sides(2)], [offcut(730, 570), offcut(730, 570)])
  for id in 1..=2 { reserve(edit shop, id, 1, "Side") }
  (sawn, other) = each((1, 2), (2, 1))
  saw(edit shop, :offcut(sawn))
  expect figures(shop) == "costs 0.00, saves 96.00, buys 0"
  shop.move_offcut(other, :queue)
  expect figures(shop) == "costs 96.00, saves 0.00, buys 1"
  expect board_of(shop, :new(1)).layout.placements.size == 1
}

test "an offcut that's released and reserved again saves what it then shows" {
  var shop = workshop_with([sides(6)], [offcut(730, 570)])
  reserve(edit shop, 1, 1, "Side")
  saw(edit shop, :new(1))
  expect figures(shop) == "costs 96.00, saves 0.00, buys 0"
  shop.move_offcut(1, :queue)
  expect figures(shop) == "costs 192.00, saves 0.00, buys 1"
  suggested = advice.advise(shop, quote.quotes(shop))[1].suggestions[0]
  suggested.reserve_in(edit shop)
  expect suggested.saving == 96 and figures(shop) == "costs 96.00, saves 96.00, buys 0"
}

fn plan_of(shop: Workshop) -> List<Board> {
  remaining(shop, quote.quotes(shop).flat_map(it => it.lines))
}

fn sums(shop: Workshop) -> List<Text> {
  quote.quotes(shop).map(it => "{it.cost()} after {it.saving()}")
}

test "the sample's boards can be sawn in any order, and no other drawing, number or sum changes" {
  set_time_limit(120s)
  var shop = sample.workshop(), rng = random.new(each(0..8))
  for _ in 0..3 {
    given = advice.advise(shop, quote.quotes(shop))
    given[queueing.queue(shop, given)[0]].suggestions[0].reserve_in(edit shop)
  }

  var plan = plan_of(shop)
  quoted = sums(shop)
  expect plan.size == 16
  while not plan.is_empty() {
    board = plan.remove(rng.below(plan.size))
    shop.saw(board, [])
    shop = workshop.from_backup(json.encode(shop)) else panic("its own backup is refused")
    expect plan_of(shop) == plan and sums(shop) == quoted and shop.sawn.last() == board
  }
}

test "a new price or name leaves the drawings as they were printed" {
  var shop = sample.workshop()
  shop.saw(plan_of(shop)[1], [])
  printed = plan_of(shop).map(it => (it.source, it.layout))
  birch_ply = shop.materials.keys()[0]
  shop.change_material(birch_ply, Material { ..shop.materials[birch_ply], price: 100 })
  for id in shop.parts.keys() {
    shop.change_part(id, Part { ..shop.parts[id], name: "Renamed" })
  }

  expect plan_of(shop).map(it => (it.source, it.layout)) == printed
}

test "an offcut whose part would have gone on a sawn sheet saves nothing after an edit either" {
  var shop = workshop_with([sides(6)], [offcut(730, 570)])
  reserve(edit shop, 1, 1, "Side")
  for source in each<List<Source>>([:new(1)], [:new(1), :offcut(1)], [:offcut(1), :new(1)]) {
    saw(edit shop, source)
  }

  shop.set_kerf(4)
  expect figures(shop) == "costs 96.00, saves 0.00, buys 0"

  // Twelve sides would have taken two sheets without it, and thirteen three.
  set_quantity(edit shop, "Side", 12)
  expect figures(shop) == "costs 192.00, saves 0.00, buys 1"
  set_quantity(edit shop, "Side", 13)
  expect figures(shop) == "costs 288.00, saves 0.00, buys 2"
}

test "a sawn offcut saves a sheet just when the list is one side over, as a reserved one does" {
  var shop = workshop_with([sides(12)], [offcut(730, 570)])
  reserve(edit shop, 1, 1, "Side")
  saw(edit shop, :new(1))
  if each(true, false) { saw(edit shop, :offcut(1)) }
  set_quantity(edit shop, "Side", 13)
  expect figures(shop) == "costs 192.00, saves 96.00, buys 1"
  set_quantity(edit shop, "Side", 14)
  expect figures(shop) == "costs 288.00, saves 0.00, buys 2"
}

test "a part that's remade from a leftover saves a sheet, and goes on saving it" {
  var shop = workshop_with([sides(1)])
  saw(edit shop, :new(1))
  set_quantity(edit shop, "Side", 2)
  expect figures(shop) == "costs 192.00, saves 0.00, buys 1"
  reserve(edit shop, 1, 1, "Side")
  saw(edit shop, :offcut(1))
  shop.set_kerf(4)
  expect figures(shop) == "costs 96.00, saves 96.00, buys 0"
}

test "a sheet that was saved stays saved when larger ones come to be sold" {
  var shop = workshop_with([part("Panel", 2, 1500, 1220)], [offcut(1600, 1220)])
  reserve(edit shop, 1, 1, "Panel")
  saw(edit shop, :new(1))
  shop.change_material(ply, Material { ..shop.materials[ply], extent: extent(3050, 1220) })
  expect figures(shop) == "costs 96.00, saves 96.00, buys 0"
}

test "a backup that's edited to credit an offcut with endless sheets has its saving worked out again" {
  var shop = workshop_with([sides(7)], [offcut(730, 570)])
  reserve(edit shop, 1, 1, "Side")
  saw(edit shop, :new(1))
  backup = json.encode(shop)
  expect backup.contains(`"sheets":1`)
  restored = workshop.from_backup(backup.replace(`"sheets":1`, `"sheets":72057594037927936`))
  expect restored.map(figures) == "costs 96.00, saves 96.00, buys 0"
}

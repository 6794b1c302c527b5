// Sawing, in small workshops whose answers can be worked out by hand.
import json
import random
import ./helpers {
  advice_for, board_of, extent, figures, forge, id_of, mill, mill_ply, offcut, ply, reservation_of,
  reserve, saw, set_quantity, sides, thin_ply, two_panels, workshop_with,
}
import ./queueing
import ./quote
import ./records { Material, Part }
import ./sample
import ./workshop { Refusal }

fn rack(shop: Workshop) -> List<Text> {
  shop.offcuts.map((id, it) => "{id}: {it.extent.label()}, {it.note}")
}

fn still_to_saw(shop: Workshop) -> List<Source> {
  unsawn(shop, quote.line_for(shop, mill_ply)).map(it => it.source)
}

test "a sawn sheet stays in the cost, its leftover joins the queue, and the other keeps its number" {
  var shop = two_panels()
  (sawn, other) = each((1, 2), (2, 1))
  saw(edit shop, :new(sawn))
  expect figures(shop) == "costs 192.00, saves 0.00, buys 1"
  expect rack(shop) == ["1: 937 × 1220, Left from sheet {sawn} of Mill"]
  expect shop.cut_copies(id_of(shop, "Panel")) == 1 and still_to_saw(shop) == [:new(other)]
}

test "a board is refused once it's sawn or redrawn, but a new price is just taken" {
  var shop = two_panels()
  shown = board_of(shop, :new(1))
  shop.set_kerf(4)
  expect shop.saw(shown, []) fails Refusal.redrawn
  shop.set_kerf(3)
  shop.change_material(ply, Material { ..shop.materials[ply], price: 100 })
  shop.saw(shown, [0])
  expect shop.saw(shown, []) fails Refusal.redrawn
  expect figures(shop) == "costs 200.00, saves 0.00, buys 1" and rack(shop) == []
}

test "a sawn offcut leaves the rack and goes on saving, and its parts can't be reserved again" {
  var shop = workshop_with([sides(1)], [offcut(1300, 560), offcut(800, 600)])
  reserve(edit shop, 1, 1, "Side")
  saw(edit shop, :offcut(1))
  expect figures(shop) == "costs 0.00, saves 96.00, buys 0"
  expect rack(shop) == ["2: 800 × 600, ", "3: 577 × 560, Left from No. 1"]
  expect advice_for(shop)[2].suggestions == []
  expect shop.reserve(2, reservation_of(shop, 2, 1, "Side")) fails Refusal.parts_taken
}

test "a quote that's removed takes its sawn boards with it, and leaves their leftovers" {
  var shop = two_panels()
  saw(edit shop, :new(1))
  shop.remove_kitchen(mill)
  expect shop.sawn == [] and rack(shop) == ["1: 937 × 1220, Left from sheet 1 of Mill"]
}

test "a backup keeps what's sawn, and is refused if a copy would be in two places" {
  var shop = two_panels()
  saw(edit shop, :new(1))
  _ = shop.add_offcut(offcut(1600, 1220))
  reserve(edit shop, 2, 1, "Panel")
  backup = json.encode(shop)
  expect workshop.from_backup(backup) == shop
  for (was, now) in [
    (`"quantity":2`, `"quantity":1`),
    (`{"new":1}`, `{"offcut":2}`),
    (`"material_id":1`, `"material_id":2`),
  ] {
    expect backup.contains(was) and workshop.from_backup(backup.replace(was, now)) is none
  }
}

test "a line with cut copies takes a new name or quantity, down to the number cut, and no more" {
  var shop = workshop_with([sides(9)], [offcut(800, 600), offcut(800, 600)])
  for number in 1..=2 { reserve(edit shop, number, 1, "Side") }
  saw(edit shop, :offcut(2))
  saw(edit shop, :new(1))
  (before, id, side) = (copy shop, id_of(shop, "Side"), sides(9))
  for changed in [
    Part { ..side, extent: extent(720, 500) },
    Part { ..side, grain: :either_way },
    Part { ..side, material: thin_ply },
    Part { ..side, kitchen: forge },
  ] {
    expect shop.change_part(id, changed) fails Refusal.cut_is_changed
  }

  expect set_quantity(edit shop, "Side", 6) fails Refusal.fewer_than_cut(7)
  expect shop.remove_part(id) fails Refusal.cut_is_removed
  expect shop == before

  shop.change_part(id, Part { ..side, name: "End", quantity: 8 })
  expect shop.reservations.keys() == [1]
  set_quantity(edit shop, "End", 7)
  expect shop.reservations.is_empty() and shop.sawn == before.sawn
}

fn plan_of(shop: Workshop) -> List<Board> {
  remaining(shop, quote.quotes(shop).flat_map(it => it.lines))
}

fn sums(shop: Workshop) -> List<Text> {
  quote.quotes(shop).map(it => "{it.cost()} after {it.saving()}")
}

test "the sample's boards can be sawn in any order, and no other drawing, number or sum changes" {
  set_time_limit(120s)
  var shop = sample.workshop(), rng = random.new(each(0..8))
  for _ in 0..3 {
    given = advice_for(shop)
    given[queueing.queue(shop, given)[0]].suggestions[0].reserve_in(edit shop)
  }

  var plan = plan_of(shop)
  quoted = sums(shop)
  expect plan.size == 16
  while not plan.is_empty() {
    board = plan.remove(rng.below(plan.size))
    shop.saw(board, [])
    shop = workshop.from_backup(json.encode(shop)) else panic("its own backup is refused")
    expect plan_of(shop) == plan and sums(shop) == quoted and shop.sawn.last() == board
  }
}

test "a new price or name leaves the drawings as they were printed" {
  var shop = sample.workshop()
  shop.saw(plan_of(shop)[1], [])
  printed = plan_of(shop).map(it => (it.source, it.layout))
  birch_ply = shop.materials.keys()[0]
  shop.change_material(birch_ply, Material { ..shop.materials[birch_ply], price: 100 })
  for id in shop.parts.keys() {
    shop.change_part(id, Part { ..shop.parts[id], name: "Renamed" })
  }

  expect plan_of(shop).map(it => (it.source, it.layout)) == printed
}

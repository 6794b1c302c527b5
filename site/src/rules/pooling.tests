// Teams, in small workshops whose answers can be worked out by hand.
import ./helpers { advice_for, offcut, part, sides, total_cost, workshop_with }

test "two offcuts that only empty a sheet together are offered together, unless one is scrap" {
  var shop = workshop_with([sides(8)], [offcut(730, 570), offcut(800, 600), offcut(720, 560)])
  team = advice_for(shop)[1].suggestions[0]
  expect team.supplies.keys() == [2, 1] and team.saving == 96
  expect advice_for(shop)[3].verdict == :only_fits

  shop.move_offcut(1, :scrap)
  shop.move_offcut(2, :scrap)
  expect advice_for(shop).all((_, advice) => advice.verdict == :only_fits)
}

test "a team doesn't use up an offcut that the saving can do without" {
  shop = workshop_with(
    [part("Shelf", 4, 300, 500), part("Plinth", 4, 1200, 200), part("Larder side", 4, 1800, 600)],
    [offcut(1500, 400), offcut(1100, 600), offcut(1300, 700)],
  )
  team = advice_for(shop)[1].suggestions[0]
  expect team.supplies.keys() == [3, 1] and team.saving == 96
  expect advice_for(shop)[2].verdict == :only_fits
}

test "if all the rest of its team were passengers, an offcut saves by itself" {
  shop = workshop_with(
    [
      part("Back", 4, 844, 560, grain: :either_way),
      part("Floor", 4, 364, 560),
      part("Plinth", 3, 1437, 100),
    ],
    [offcut(1106, 634), offcut(1231, 580)],
  )
  all_advice = advice_for(shop)
  expect all_advice.values().map(it => it.verdict) == [:saves, :only_fits]
  expect all_advice[1].suggestions.map(it => (it.supplies.keys(), it.sheets_saved)) == [([1], 1)]
}

test "each pair that can empty a sheet is offered, even if another pair is after the same one" {
  shop = workshop_with([part("Panel", 4, 1200, 1220)], List.filled(5, offcut(1210, 1220)))
  expect advice_for(shop).values().map(it => it.suggestions[0].supplies.keys())
    == [[1, 2], [1, 2], [3, 4], [3, 4], [5]]
}

test "a pair gets its saving even where packing afresh would scatter its sheet" {
  var shop = workshop_with(
    [
      part("Door", 3, 1050, 750),
      part("Side", 4, 1100, 550),
      part("Back", 4, 1550, 750, grain: :either_way),
      part("Shelf", 3, 1200, 350),
      part("Floor", 4, 900, 650),
      part("Top", 2, 1500, 350),
    ],
    [offcut(1218, 831), offcut(1011, 801)],
  )
  expect total_cost(shop) == 768
  advice_for(shop)[1].suggestions[0].reserve_in(edit shop)
  expect total_cost(shop) == 672 and shop.reservations.size == 2
}

test "a pair can share a sheet of more than four parts" {
  shop = workshop_with(
    [part("Panel", 2, 1500, 1220), part("Door", 4, 900, 600), part("Shelf", 8, 1000, 100)],
    [offcut(1050, 650), offcut(1050, 650)],
  )
  team = advice_for(shop)[1].suggestions[0]
  expect team.saving == 96 and team.supplies.values().map(it => it.layout.placements.size) == [6, 2]
}

test "three offcuts aren't used up where two can empty the sheet" {
  shop = workshop_with(
    [part("Side", 2, 500, 600), part("Shelf", 2, 600, 400)],
    List.filled(3, offcut(1200, 700)),
  )
  expect advice_for(shop).values().map(it => (it.suggestions[0].supplies.keys(), it.saving()))
    == [([1, 2], 96), ([1, 2], 96), ([3], 0)]
}

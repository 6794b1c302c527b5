import random
import ./helpers {
  advice_for, forge, mill, oak, offcut, part, reserve, sides, thin_ply, total_cost, workshop_with,
}
import ./layout { Grain }
import ./queueing
import ./quote

test "an offcut that takes the seventh side saves a sheet, and then the next one saves nothing" {
  var shop = workshop_with([sides(7)], [offcut(800, 600), offcut(800, 600)])
  best = advice_for(shop)[2].suggestions[0]
  expect best.sheets_saved == 1 and best.saving == 96

  best.reserve_in(edit shop)
  expect advice_for(shop).keys() == [1] and advice_for(shop)[1].verdict == :only_fits
}

test "the kitchen that saves a sheet is put before the one that fills the offcut" {
  shop = workshop_with([sides(6), part("Shelf", 1, 300, 200, kitchen: forge)], [offcut(800, 600)])
  suggestions = advice_for(shop)[1].suggestions
  expect suggestions.map(it => (it.kitchen, it.sheets_saved)) == [(forge, 1), (mill, 0)]
}

test "an offcut goes to the kitchen that no other offcut can help" {
  shop = workshop_with(
    [sides(7), part("Plinth", 1, 1000, 150, kitchen: forge)],
    [offcut(1000, 600), offcut(730, 570)],
  )
  expect advice_for(shop)[1].suggestions.map(it => (it.kitchen, it.sheets_saved))
    == [(forge, 1), (mill, 1)]
}

test "a small part that keeps a sheet on the list is preferred to a large one that doesn't" {
  shop = workshop_with(
    [part("Panel", 1, 2440, 950), part("Plinth", 1, 2440, 260), part("Shelf", 1, 300, 300)],
    [offcut(2440, 400)],
  )
  best = advice_for(shop)[1].suggestions[0]
  expect best.sheets_saved == 1
  expect best.supplies[1].layout.pieces().map(piece => piece.extent.label()) == ["300 × 300"]
}

test "when nothing fits, it says why, and keeps only what's big enough to be useful" {
  var shop = workshop_with(
    [sides(1)],
    [
      offcut(800, 600, material: thin_ply),
      offcut(600, 800),
      offcut(719, 560),
      offcut(399, 200),
      offcut(720, 560),
    ],
  )
  expect advice_for(shop).values()[..4].map(it => (it.verdict, it.miss)) == [
    (:keep, some(:not_needed)), (:keep, some(:wrong_grain)), (:keep, some(:too_small)),
    (:scrap, some(:too_small)),
  ]

  reserve(edit shop, 5, 1, "Side")
  expect advice_for(shop)[2].miss == some(:all_reserved)
}

type Step = Int where 1 <= it <= 12
data Wanted { length: Step, width: Step, quantity: Step, grain: Grain, is_for_forge: Bool }
type Few<T> = List<T> where it.size <= 6

fn generated(parts: [Wanted], offcuts: [(Step, Step)]) -> Workshop {
  var shop =
    workshop_with([sides(1)], offcuts.map(((length, width)) => offcut(length * 130, width * 90)))
  for wanted in parts {
    kitchen = if wanted.is_for_forge { forge } else { mill }
    _ = shop.add_part(
      part(
        "Part",
        wanted.quantity.ceil_div(3),
        wanted.length * 110,
        wanted.width * 70,
        kitchen: kitchen,
        grain: wanted.grain,
      )
    )
  }

  shop
}

fn check_promises(shop: Workshop, id: Int, advice: Advice) {
  for suggested in advice.suggestions {
    var after = copy shop
    suggested.reserve_in(edit after)
    expect total_cost(shop) - total_cost(after) == suggested.saving
  }

  if advice.verdict == :saves_in_team {
    expect advice.suggestions[0].is_team() and advice.saving() > 0
  }

  extent = shop.offcuts[id].extent
  can_supply = shop.parts.any(
    (part_id, listed) => shop.reserved_copies(part_id) < listed.quantity
      and listed.piece(part_id).fits_on(extent)
  )
  expect advice.suggestions.is_empty() == not can_supply
}

test "all through the queue, every suggestion can be reserved and saves just what it promised" (
  parts: Few<Wanted>,
  offcuts: Few<(Step, Step)>,
) {
  var shop = generated(parts, offcuts)
  for next in 1..=offcuts.size {
    // It may have been reserved along with an earlier one.
    if shop.reservations.has(next) { continue }

    all_advice = advice_for(shop)
    for id, advice in all_advice { check_promises(shop, id, advice) }
    if all_advice[next].suggestions.first() is some(best) { best.reserve_in(edit shop) }
  }
}

test "a busy workshop of a thousand parts keeps its promises too" {
  var rng = random.new(1)
  parts = List.filled_by(400, _ => Wanted {
    length: 1 + rng.below(12),
    width: 1 + rng.below(12),
    quantity: 1 + rng.below(12),
    grain: :along,
    is_for_forge: rng.below(2) == 0,
  })

  shop = generated(parts, [(12, 12), (12, 9), (9, 9), (7, 8), (5, 6), (1, 1)])
  all_advice = advice_for(shop)
  expect all_advice.any((_, advice) => advice.saving() > 0)
  for id, advice in all_advice { check_promises(shop, id, advice) }
}

test "an offcut with room for all that's on the only sheet saves that sheet" {
  shop = workshop_with(
    [part("Shelf", 1, 600, 300), part("Plinth", 2, 1500, 100), part("Rail", 2, 1100, 100)],
    [offcut(2300, 405)],
  )
  expect advice_for(shop)[1].saving() == 96
}

test "any offcut that the last sheet's drawing fits on saves a sheet" (
  parts: Few<Wanted>,
  first: (Step, Step)?,
  margin: (Step, Step),
) {
  var shop = generated(parts, if first is some(size) { [size] } else { [] })

  // A reservation may leave gaps in the drawing.
  if advice_for(shop).get(1)?.suggestions.first() is some(it) { it.reserve_in(edit shop) }

  for line in quote.quotes(shop).flat_map(it => it.lines) {
    drawn = (line.purchase.sheets.last() else continue).placements
    length = (drawn.map(it => it.rect.right).max() else 0) + margin.0 - 1
    width = (drawn.map(it => it.rect.bottom).max() else 0) + margin.1 - 1
    id = shop.add_offcut(offcut(length, width))
    expect advice_for(shop)[id].suggestions
      .any(it => it.kitchen == line.id.kitchen and not it.is_team() and it.sheets_saved > 0)
  }
}

test "an offcut saves a sheet if a search can close the gaps that its parts leave" {
  shop = workshop_with(
    [
      part("Back", 6, 845, 560, grain: :either_way),
      part("Floor", 6, 564, 560),
      part("Plinth", 3, 1587, 100),
    ],
    [offcut(1168, 562), offcut(1302, 752)],
  )
  all_advice = advice_for(shop)
  expect all_advice.values().map(it => (it.verdict, it.saving())) == [(:saves, 96), (:saves, 96)]
  for id, advice in all_advice { check_promises(shop, id, advice) }
}

test "an offcut isn't credited with a sheet that better packing saves anyway" {
  shop = workshop_with(
    [part("Top", 1, 1600, 500), part("Shelf", 1, 1000, 400), part("Side", 4, 700, 400)],
    [offcut(1600, 500)],
  )
  expect total_cost(shop) == 96
  expect advice_for(shop)[1].verdict == :only_fits and advice_for(shop)[1].saving() == 0
}

fn drawn_first(advice: Advice, id: Int) -> List<Text> {
  advice.suggestions[0].supplies[id].layout.pieces().map(piece => piece.extent.label())
}

test "wood that holds an oversize part leads the queue, and isn't taken for a team" {
  var shop = workshop_with(
    [part("Stile", 2, 2000, 70, material: oak), part("Panel", 1, 1500, 1220)],
    [offcut(1500, 1220), offcut(2000, 70, material: oak), offcut(2800, 100, material: oak)],
  )
  expect advice_for(shop).values().map(it => it.verdict) == [:saves, :saves_in_team, :saves_in_team]

  _ = shop.add_part(part("Cornice", 1, 2700, 100, kitchen: forge, material: oak))
  expect advice_for(shop).values().map(it => it.verdict) == [:saves, :only_fits, :makes_oversize]
  expect queueing.queue(shop, advice_for(shop)) == [3, 1, 2]
}

test "an offcut goes to the oversize part that no other offcut can make" {
  shop = workshop_with(
    [part("Plinth", 1, 2700, 140, material: oak), part("Cornice", 1, 3400, 70, material: oak)],
    [offcut(3500, 150, material: oak), offcut(2800, 150, material: oak)],
  )
  expect [1, 2].map(id => drawn_first(advice_for(shop)[id], id)) == [["3400 × 70"], ["2700 × 140"]]
}

test "two oversize parts come before one of them with a saving, which he can still choose" {
  shop = workshop_with(
    [part("Cornice", 2, 2700, 70, material: oak), part("Stile", 1, 2000, 70, material: oak)],
    [offcut(2800, 150, material: oak)],
  )
  expect advice_for(shop)[1].suggestions.map(
    it => (it.supplies[1].layout.pieces().map(piece => shop.parts[piece.part].name), it.saving)
  ) == [(["Cornice", "Cornice"], 0), (["Stile", "Cornice"], 38)]
}

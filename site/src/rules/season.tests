// A season in the workshop: decisions and edits at random, with three materials and any saw. After
// each one, all that the page would show is checked against plain sums from the brief. Those share
// no geometry or counting with the rules, and mustn't be merged with them.
import json
import random { Rng }
import ./advice { Advice }
import ./boards
import ./geometry { Cut, Extent, Kerf }
import ./helpers { extent }
import ./layout { Layout }
import ./purchase { Purchase }
import ./quote { Line, Quote }
import ./records { Board, Material, Money, Offcut, Part, Pile, Reservation, Switch, Thickness }
import ./sharing
import ./shopping
import ./suggestions { Suggestion }
import ./switching { Preview }
import ./workshop { Refusal, Workshop }

// ---- What happens

fn one_of(edit rng: Rng, ids: [Int]) -> Int? {
  if ids.is_empty() { none } else { ids[rng.below(ids.size)] }
}

// Sizes lie near a coarse grid, so that the blade's width often decides whether a part fits.
fn any_extent(edit rng: Rng, steps: Int) -> Extent {
  extent(200 * (1 + rng.below(steps)) - rng.below(8), 100 * (1 + rng.below(steps)) - rng.below(8))
}

fn any_material(edit rng: Rng) -> Material {
  Material {
    name: "ply",
    thickness: if rng.below(2) == 0 { 6 } else { 18 },
    form: if rng.below(2) == 0 { :sheet } else { :board },
    extent: extent(600 + 200 * rng.below(3), 300 + 100 * rng.below(3)),
    price: Money.units(if rng.below(8) == 0 { 0 } else { rng.below(9999) }),
    tone: :birch,
  }
}

fn any_part(edit rng: Rng, shop: Workshop) -> Part? {
  Part {
    kitchen: try one_of(edit rng, shop.kitchens.keys()),
    name: "Part",
    material: try one_of(edit rng, shop.materials.keys()),
    extent: any_extent(edit rng, if rng.below(8) == 0 { 5 } else { 2 }),
    grain: if rng.below(3) == 0 { :either_way } else { :along },
    quantity: 1 + rng.below(5),
  }
}

fn any_offcut(edit rng: Rng, shop: Workshop) -> Offcut? {
  Offcut { material: try one_of(edit rng, shop.materials.keys()), extent: any_extent(edit rng, 4) }
}

fn stock_up(edit rng: Rng, edit shop: Workshop, count: Int) {
  for _ in 0..count {
    if any_part(edit rng, shop) is some(part) { _ = shop.add_part(part) }
    if any_offcut(edit rng, shop) is some(offcut) { _ = shop.add_offcut(offcut) }
  }
}

type Event =
  | reserve
  | move_offcut
  | stock_up
  | change_quantity
  | change_part
  | remove_part
  | change_offcut
  | remove_offcut
  | change_material
  | correct_material
  | set_kerf
  | finish_kitchen
  | remove_kitchen
  | empty_scrap_pile
  | switch_material
  | saw

// About half are reservations, so that the other events have some to upset.
fn any_event(edit rng: Rng, does_saw: Bool) -> Event {
  others = Event.all.filter(it => it != :saw)
  event: Event = if rng.below(2) == 0 { :reserve } else { others[rng.below(others.size)] }
  if does_saw and rng.below(4) == 0 { :saw } else { event }
}

// Returns the offcuts that should be reserved afterwards, in order.
fn happen(event: Event, edit rng: Rng, edit shop: Workshop) -> List<Int> {
  before = copy shop
  held = before.reservations.keys()
  offcut_id = one_of(edit rng, shop.offcuts.keys()) else return held
  part_id = one_of(edit rng, shop.parts.keys()) else return held
  kitchen = shop.parts[part_id].kitchen
  cut = shop.sawn.sum(it => drawn(it.layout, part_id))
  match event {
    :reserve => {
      options = advice.advise(shop, quote.quotes(shop)).get(offcut_id)?.suggestions else []
      if options.is_empty() or shop.offcuts[offcut_id].pile == :scrap { return held }
      chosen = options[rng.below(options.size)]
      chosen.reserve_in(edit shop)
      held + chosen.supplies.keys()
    }
    :saw => {
      plan = helpers.remaining_of(shop, kitchen)
      if plan.is_empty() { return held }
      board = plan[rng.below(plan.size)]
      shop.saw(board, [])
      check_sawing(before, shop, board)
      held.filter(id => board.source != :offcut(id))
    }
    :move_offcut => {
      shop.move_offcut(offcut_id, Pile.all[rng.below(3)])
      held.filter(id => id != offcut_id)
    }
    :stock_up => {
      stock_up(edit rng, edit shop, 2)
      held
    }
    :change_quantity => {
      quantity = 1 + rng.below(4)
      shop.change_part(part_id, Part { ..before.parts[part_id], quantity }) catch _ {
        expect quantity < cut and shop == before
        return held
      }

      expect quantity >= cut
      var kept = List<Int>()
      for id in held {
        if (kept + [id]).sum(it => drawn(before.reservations[it].supply.layout, part_id))
            <= quantity - cut {
          kept.push(id)
        }
      }

      kept
    }
    :change_part => {
      changed = any_part(edit rng, shop) else return held
      shop.change_part(part_id, Part {
        ..changed,
        quantity: before.parts[part_id].quantity,
      }) catch _ {
        expect cut > 0 and shop == before
      }

      is_same = shop.parts[part_id] == before.parts[part_id]
      expect is_same or cut == 0
      held.filter(id => is_same or drawn(before.reservations[id].supply.layout, part_id) == 0)
    }
    :remove_part => {
      shop.remove_part(part_id) catch _ {
        expect cut > 0 and shop == before
        return held
      }

      expect cut == 0
      held.filter(id => drawn(before.reservations[id].supply.layout, part_id) == 0)
    }
    :change_offcut => {
      was = before.offcuts[offcut_id]
      other = any_offcut(edit rng, shop) else return held
      size = if rng.below(2) == 0 { was.extent } else { other.extent }
      shop.change_offcut(offcut_id, other.material, size, "Measured again")
      held.filter(id => id != offcut_id or (other.material == was.material and size == was.extent))
    }
    :remove_offcut => {
      shop.remove_offcut(offcut_id)
      held.filter(id => id != offcut_id)
    }
    :change_material => {
      shop.change_material(before.parts[part_id].material, any_material(edit rng)) catch refusal {
        expect refusal == :would_relabel and shop == before
      }

      held
    }
    :correct_material => {
      shop.correct_material(before.parts[part_id].material, any_material(edit rng))
      held
    }
    :set_kerf => {
      shop.set_kerf(1 + rng.below(12))
      held.filter(
        id => has_room_for_blade(before.reservations[id].supply.layout, shop.kerf)
          or shop.reservations.has(id)
      )
    }
    :finish_kitchen | :remove_kitchen => {
      if event == :finish_kitchen {
        helpers.finish(edit shop, kitchen)
      } else {
        shop.remove_kitchen(kitchen)
      }

      check_rack_after(
        before,
        shop,
        if event == :finish_kitchen { helpers.remaining_of(before, kitchen) } else { [] },
      )
      _ = shop.add_kitchen("Next")
      stock_up(edit rng, edit shop, 3)
      held.filter(id => before.reservations[id].kitchen != kitchen)
    }
    :empty_scrap_pile => {
      shop.empty_scrap_pile()
      held
    }
    :switch_material => {
      from = before.parts[part_id].material
      to = one_of(edit rng, shop.materials.keys().filter(id => id != from)) else return held
      moved = before.parts.keys()
        .filter(id => before.parts[id].kitchen == kitchen and before.parts[id].material == from)
      is_any_cut = moved.any(id => before.sawn.any(it => drawn(it.layout, id) > 0))
      shown = switching.preview(shop, Switch { kitchen, from, to }) catch _ {
        expect is_any_cut
        return held
      }

      expect not is_any_cut
      switching.confirm(edit shop, Switch { kitchen, from, to }, shown)
      check_switch(before, shop, kitchen, moved, to)
      check_preview(shop, kitchen, to, shown)
      expect shown.released == held.filter(id => not shop.reservations.has(id))
      held.filter(id => moved.all(it => drawn(before.reservations[id].supply.layout, it) == 0))
    }
  }
}

// ---- What has to hold

fn drawn(layout: Layout, part: Int) -> Int { layout.placements.count(it => it.piece.part == part) }

// The copies that are neither reserved nor cut.
fn still_to_buy(shop: Workshop, part: Int) -> Int {
  shop.parts[part].quantity
    - shop.reservations.values().sum(it => drawn(it.supply.layout, part))
    - shop.sawn.sum(it => drawn(it.layout, part))
}

fn thickness_of_each_offcut(shop: Workshop) -> Map<Int, Thickness> {
  Map.of(shop.offcuts.keys(), id => (id, shop.materials[shop.offcuts[id].material].thickness))
}

fn may_lie_in(part: Part, length: Int, width: Int) -> Bool {
  (a, b) = (part.extent.length, part.extent.width)
  (a <= length and b <= width) or (part.grain == :either_way and b <= length and a <= width)
}

// Any layout has room for a thinner blade, and a single part for any.
fn has_room_for_blade(layout: Layout, kerf: Kerf) -> Bool {
  kerf <= layout.kerf or layout.placements.size == 1
}

// Follows the cuts as they're listed beside a drawing, by the fence's setting alone, and returns
// the pieces on the floor. Each has its left, top, length and width.
fn saw_up(layout: Layout, board: Extent, kerf: Int) -> List<(Int, Int, Int, Int)> {
  var floor: List<(Int, Int, Int, Int)> = [(0, 0, board.length, board.width)]
  for cut in layout.cuts {
    panel = cut.panel
    index = floor.find((panel.left, panel.top, panel.right - panel.left, panel.bottom - panel.top))
    (x, y, length, width) = floor.remove(index else panic("a cut's panel isn't on the floor"))
    fence = cut.measure()
    if cut.direction == :rip {
      floor.extend([(x, y, length, fence), (x, y + fence + kerf, length, width - fence - kerf)])
    } else {
      floor.extend([(x, y, fence, width), (x + fence + kerf, y, length - fence - kerf, width)])
    }
  }

  floor.filter(it => it.2 > 0 and it.3 > 0)
}

// Whether the cut gives some part one of its edges. Any other cut only chops up spare wood, or cuts
// around a part that isn't there.
fn makes_an_edge(cut: Cut, layout: Layout) -> Bool {
  panel = cut.panel
  layout.placements.map(it => it.rect).any(rect => if cut.direction == :rip {
    rect.bottom == cut.at and panel.left <= rect.left < panel.right
  } else {
    rect.right == cut.at and panel.top <= rect.top < panel.bottom
  })
}

// Returns what's left on the floor once the parts have been picked up.
fn check_drawing(
  shop: Workshop,
  layout: Layout,
  board: Extent,
  kitchen: Int,
  material: Int,
) -> List<(Int, Int, Int, Int)> {
  var floor = saw_up(layout, board, shop.kerf)
  expect not layout.placements.is_empty()
  expect layout.cuts.filter(cut => not makes_an_edge(cut, layout)) == []
  for placed in layout.placements {
    part = shop.parts[placed.piece.part]
    index = floor.find_where(it => it.0 == placed.rect.left and it.1 == placed.rect.top)
    (_, _, length, width) = floor.remove(index else panic("a part isn't on the floor"))
    expect may_lie_in(part, length, width)
      and length * width == part.extent.length * part.extent.width
    expect part.kitchen == kitchen and part.material == material
  }

  floor
}

fn check_on_offcut(
  shop: Workshop,
  id: Int,
  layout: Layout,
  kitchen: Int,
) -> List<(Int, Int, Int, Int)> {
  check_drawing(shop, layout, shop.offcuts[id].extent, kitchen, shop.offcuts[id].material)
}

// `sawn` has the boards that have just gone through the saw, with all their leftovers ticked.
fn check_rack_after(before: Workshop, shop: Workshop, sawn: [Board]) {
  var rack = List<(Int, Int, Int)>()
  for id, offcut in before.offcuts {
    if sawn.all(it => it.source != :offcut(id)) {
      rack.push((offcut.material, offcut.extent.length, offcut.extent.width))
    }
  }

  for board in sawn {
    material = before.materials[board.material_id]
    size = if board.source is :offcut(id) { before.offcuts[id].extent } else { material.extent }
    for (_, _, length, width) in check_drawing(
      before, board.layout, size, board.kitchen, board.material_id,
    ) {
      is_useful = if material.form == :sheet {
        min(length, width) >= 200 and max(length, width) >= 400
      } else {
        length >= 400 and width >= 40
      }

      if is_useful { rack.push((board.material_id, length, width)) }
    }
  }

  expect shop.offcuts
      .map((_, it) => (it.material, Int(it.extent.length), Int(it.extent.width)))
      .sorted()
    == rack.sorted()
}

fn plan_and_money(shop: Workshop) -> (List<Board>, List<(Money, Money)>) {
  quotes = quote.quotes(shop)
  plan = quotes.flat_map(it => it.lines).flat_map(line => boards.all(shop, line))
  (plan, quotes.map(it => (it.cost(), it.saving())))
}

fn check_sawing(before: Workshop, shop: Workshop, board: Board) {
  expect plan_and_money(shop) == plan_and_money(before)
  expect shop.sawn == before.sawn + [board] and board.material == shop.materials[board.material_id]
  check_rack_after(before, shop, [board])

  var again = copy shop
  expect again.saw(board, []) fails Refusal.redrawn
}

fn check_switch(before: Workshop, shop: Workshop, kitchen: Int, moved: [Int], to: Int) {
  expect shop.parts.keys() == before.parts.keys() and shop.offcuts == before.offcuts
  for id, part in before.parts {
    expect shop.parts[id] == if moved.has(id) { Part { ..part, material: to } } else { part }
  }

  expect quote.quotes(shop).filter(it => it.kitchen != kitchen)
    == quote.quotes(before).filter(it => it.kitchen != kitchen)
}

// `shop` is the workshop once he has confirmed.
fn check_preview(shop: Workshop, kitchen: Int, to: Int, shown: Preview) {
  var too_big = 0, unpriced = 0
  for id, part in shop.parts {
    sheet = shop.materials[part.material].extent
    if part.kitchen != kitchen or may_lie_in(part, sheet.length, sheet.width) { continue }
    unpriced += still_to_buy(shop, id)
    if part.material == to { too_big += still_to_buy(shop, id) }
  }

  expect (shown.too_big, shown.unpriced) == (too_big, unpriced)
  expect quote.quotes(shop).filter(it => it.kitchen == kitchen).map(it => it.cost()) == [shown.cost]
}

// A saving is whole sheets, and no more than he'd have to add if the offcuts' parts went back on
// the list. With nothing sawn, it's just that many.
fn check_saving(shop: Workshop, line: Line) {
  var pieces = line.purchase.pieces(), on_offcuts = 0
  for board in boards.all(shop, line) {
    if not board.is_new() {
      pieces.extend(board.layout.pieces())
      on_offcuts += 1
    }
  }

  most = Purchase(line.material.extent, shop.kerf, pieces).sheets.size - line.sheets()
  expect line.saving() == line.material.price * line.sheets_saved()
  expect line.credits.size == on_offcuts
  if line.sawn.is_empty() {
    expect line.sheets_saved() == most
  } else {
    expect line.sheets_saved() <= max(0, most)
  }
}

fn check_quotes(shop: Workshop, quotes: [Quote]) {
  expect quotes.map(it => it.kitchen) == shop.kitchens.keys()
  lines = quotes.flat_map(it => it.lines)
  for id, part in shop.parts {
    sheet = shop.materials[part.material].extent
    priced = lines.sum(line => line.purchase.sheets.sum(it => drawn(it, id)))
    unpriced = lines.sum(line => line.purchase.oversize.count(it => it.part == id))
    left = still_to_buy(shop, id)
    expect left >= 0
    expect (priced, unpriced)
      == if may_lie_in(part, sheet.length, sheet.width) { (left, 0) } else { (0, left) }
  }

  var bare = copy shop, to_buy: Money = 0
  for id in shop.reservations.keys() { bare.move_offcut(id, :queue) }
  full_prices = quote.quotes(bare)
  for i, given in quotes {
    var cost: Money = 0
    sawn = shop.sawn.filter(it => it.kitchen == given.kitchen)
    for line in given.lines {
      check_saving(shop, line)
      material = shop.materials[line.id.material]
      for sheet in line.purchase.sheets {
        _ = check_drawing(shop, sheet, material.extent, given.kitchen, line.id.material)
        cost += material.price
      }
    }

    to_buy += cost
    for board in sawn {
      if board.source is :new(_) { cost += board.material.price }
    }

    expect given.cost() == cost
    if sawn.is_empty() { expect given.saving() == full_prices[i].cost() - cost }
  }

  expect shopping.items(quotes).sum(it => it.material.price * it.sheets) == to_buy
}

fn check_suggestion(shop: Workshop, quotes: [Quote], suggestion: Suggestion) {
  var after = copy shop
  for id, supply in suggestion.supplies {
    _ = check_on_offcut(shop, id, supply.layout, suggestion.kitchen)
    if suggestion.is_team() { expect shop.offcuts[id].pile != :scrap }
    after.move_offcut(id, :queue)
  }

  suggestion.reserve_in(edit after)
  later = quote.quotes(after)
  expect later.map(it => it.cost() + it.saving()) == quotes.map(it => it.cost() + it.saving())
  expect later.map(it => it.cost()) == quotes.map(it => if it.kitchen == suggestion.kitchen {
    it.cost() - suggestion.saving
  } else {
    it.cost()
  })
}

fn check_advice(shop: Workshop, quotes: [Quote], all_advice: Map<Int, Advice>) {
  expect all_advice.keys() == shop.offcuts.keys().filter(id => not shop.reservations.has(id))
  for id, given in all_advice {
    offcut = shop.offcuts[id]
    sheet = shop.materials[offcut.material].extent
    fitting = shop.parts
      .filter(
        (part_id, part) => part.material == offcut.material
          and still_to_buy(shop, part_id) > 0
          and may_lie_in(part, offcut.extent.length, offcut.extent.width)
      )
      .map((_, part) => (part.kitchen, not may_lie_in(part, sheet.length, sheet.width)))

    // A kitchen has one suggestion, and a second only if that saves more than its oversize parts
    // do.
    for kitchen in shop.kitchens.keys() {
      own = given.suggestions.filter(it => it.kitchen == kitchen and not it.is_team())
      if fitting.has((kitchen, true)) {
        expect own[0].supplies[id].layout.placements.any(
          it => not may_lie_in(shop.parts[it.piece.part], sheet.length, sheet.width)
        )
        expect own.size == 1 or (own.size == 2 and own[1].sheets_saved > own[0].sheets_saved)
      } else {
        expect own.size == Int(fitting.has((kitchen, false)))
      }
    }

    holds_oversize = fitting.any(it => it.1)
    expect (given.verdict == :makes_oversize) == holds_oversize
    expect (given.verdict == :saves_in_team) == (given.suggestions.first()?.is_team() else false)
    rivals = given.suggestions.filter(it => it.is_for_oversize == holds_oversize)
    expect given.saving() == (rivals.map(it => it.saving).max() else 0)
    for suggestion in given.suggestions { check_suggestion(shop, quotes, suggestion) }
  }
}

// Returns the kinds of thing that came up.
fn run_season(seed: u64, event_count: Int, does_saw: Bool) -> Set<Text> {
  var rng = random.new(seed), shop = Workshop(), seen = Set<Text>()
  shop.set_kerf(1 + rng.below(12))
  for _ in 0..3 { _ = shop.add_material(any_material(edit rng)) }
  for name in ["Mill", "Forge"] { _ = shop.add_kitchen(name) }
  stock_up(edit rng, edit shop, 9)

  for _ in 0..event_count {
    event = any_event(edit rng, does_saw)
    sawn = copy shop.sawn
    held = shop.reservations.size
    thicknesses = thickness_of_each_offcut(shop)
    expected = happen(event, edit rng, edit shop)
    if event is not (:change_offcut | :correct_material) {
      for id, now in thickness_of_each_offcut(shop) { expect (thicknesses.get(id) else now) == now }
    }

    if event != :saw {
      expect shop.sawn == sawn.filter(it => shop.kitchens.has(it.kitchen))
    }

    expect shop.reservations.keys() == expected
    for id, it in shop.reservations { _ = check_on_offcut(shop, id, it.supply.layout, it.kitchen) }

    quotes = quote.quotes(shop)
    all_advice = advice.advise(shop, quotes)
    check_quotes(shop, quotes)
    check_advice(shop, quotes, all_advice)
    sharing.check_no_team_is_missed(shop, quotes, all_advice)

    if expected.size < held { seen.add("released by {event.name}") }
    if quotes.any(it => it.unpriced() > 0) { seen.add("unpriced") }
    for _, given in all_advice { seen.add(given.verdict.name) }
  }

  expect quote.quotes(json.decode<Workshop>(json.encode(shop))) == quote.quotes(shop)
  seen
}

test "through any decisions and edits, the drawings, quotes and advice all add up" (seed: u64) {
  set_time_limit(120s)
  _ = run_season(seed, 25, false)
}

test "they add up as boards are sawn too, and sawing one changes no other, nor any quote" (
  seed: u64,
) {
  set_time_limit(120s)
  _ = run_season(seed, 25, true)
}

test "those seasons reach every verdict, and every way to lose a reservation" {
  set_time_limit(120s)
  var seen = Set<Text>()
  for seed in 0..40 {
    for kind in run_season(u64(seed), 40, seed % 2 == 0) { seen.add(kind) }
  }

  losses = [
    "move_offcut", "change_quantity", "change_part", "remove_part", "change_offcut",
    "remove_offcut", "set_kerf", "finish_kitchen", "remove_kitchen", "switch_material", "saw",
  ]
  wanted = [
    "makes_oversize", "saves", "saves_in_team", "only_fits", "keep", "scrap", "unpriced",
  ].map(it => Text(it)) + losses.map(it => "released by {it}")
  expect wanted.filter(it => not seen.has(it)) == []
}

// Looking for a saving among the idle offcuts, whose own trials found none. There are two searches.
// What they find is usually a team, but may be one offcut with a better drawing.
import ./layout { Piece }
import ./purchase as purchasing { Supply }
import ./quote { Line }
import ./sharing
import ./suggestions { Suggestion, are_drawn_for }
import ./trial { Trials }
import ./workshop { Workshop }

// Whether it's a sound way to save a sheet with some of these offcuts.
pub spec fn is_saving_from(found: Suggestion, offcuts: [Int], shop: Workshop, line: Line) -> Bool {
  found.is_sound(shop, line)
    and found.sheets_saved > 0
    and not found.is_for_oversize
    and every id, _ in found.supplies { offcuts.has(id) }
}

spec fn are_free_for(offcuts: [Int], shop: Workshop, line: Line) -> Bool {
  (every id in offcuts {
    shop.offcuts.get(id)?.material == line.id.material and not shop.reservations.has(id)
  })
    and every i in 0..offcuts.size {
      every j in 0..i { offcuts[i] != offcuts[j] }
    }
}

// Filling in turn takes more parts off the list, so it's preferred unless sharing a sheet saves as
// much with fewer offcuts.
pub fn by_either_search(
  shop: Workshop,
  line: Line,
  offcuts: [Int],
  edit trials: Trials,
) -> Suggestion? {
  proved require are_free_for(offcuts, shop, line)
  claim if result is some(found) { is_saving_from(found, offcuts, shop, line) }

  found = without_passengers(try by_filling_in_turn(shop, line, offcuts, edit trials), shop, line)
  if found.is_team()
      and by_sharing_a_sheet(shop, line, offcuts) is some(smaller)
      and smaller.supplies.size < found.supplies.size
      and smaller.sheets_saved >= found.sheets_saved {
    return smaller
  }

  found
}

// Any number of the offcuts. Each in turn is filled with what suits it best, until a sheet leaves
// the list, and so some of them may be passengers.
fn by_filling_in_turn(
  shop: Workshop,
  line: Line,
  offcuts: [Int],
  edit trials: Trials,
) -> Suggestion? {
  proved require are_free_for(offcuts, shop, line)
  claim if result is some(found) {
    found.is_honest(shop, line) and found.sheets_saved > 0 and not found.is_for_oversize
  }

  claim if result is some(found) {
    every id, _ in found.supplies { offcuts.has(id) }
  }

  var purchase = copy line.purchase, supplies = Map<Int, Supply>()
  for done, id in offcuts {
    invariant every other, _ in supplies { offcuts[..done].has(other) }
    invariant are_drawn_for(supplies, shop, line)
    invariant line.purchase.after(supplies.values()) == purchase
    invariant purchase.kerf == line.purchase.kerf
      and purchase.sheets.size == line.purchase.sheets.size
    invariant every piece: Piece {
      supplies.values().sum(it => it.layout.copies(piece)) + purchase.copies(piece)
        == line.purchase.copies(piece)
    }

    tried = trials.best(shop.offcuts[id].extent, purchase) else continue
    spec earlier = supplies.values()
    supplies[id] = Supply { layout: tried.layout }
    prove supplies.values() == earlier + [Supply { layout: tried.layout }]
    proof purchasing.after_both(line.purchase, earlier, [Supply { layout: tried.layout }])
    if tried.sheets_saved > 0 { return Suggestion(line, supplies, tried.sheets_saved) }
    purchase = purchase.without(tried.layout.pieces())
  }

  none
}

// One or two of the offcuts, drawn with just the parts of the sheet that they save.
pub fn by_sharing_a_sheet(shop: Workshop, line: Line, offcuts: [Int]) -> Suggestion? {
  proved require are_free_for(offcuts, shop, line)
  claim if result is some(found) { is_saving_from(found, offcuts, shop, line) }

  supplies = try sharing.drawings_for_a_sheet(
    line.purchase,
    Map.of(offcuts, id => (id, shop.offcuts[id].extent)),
  )
  without_passengers(Suggestion.tried_on(line, supplies), shop, line)
}

// An offcut that joined a team early may not be needed once the later ones have.
fn without_passengers(take found: Suggestion, shop: Workshop, line: Line) -> Suggestion {
  proved require found.is_honest(shop, line)
    and found.sheets_saved > 0
    and not found.is_for_oversize
  claim result.is_sound(shop, line) and result.sheets_saved >= found.sheets_saved
  claim not result.is_for_oversize
  claim every id, _ in result.supplies { found.supplies.has(id) }

  var lean = copy found
  loop {
    invariant lean.is_honest(shop, line)
      and lean.sheets_saved >= found.sheets_saved
      and not lean.is_for_oversize

    passenger = lean.supplies.keys()
        .first_where(id => lean.less(id, shop, line).sheets_saved >= lean.sheets_saved)
      else return lean
    lean = lean.less(passenger, shop, line)
  }
}

// Looking for a saving among the offcuts that have none of their own.
import ./layout { Layout, Piece }
import ./purchase as purchasing { Supply }
import ./quote { Line }
import ./sharing { Sharing }
import ./suggestions { Suggestion, are_drawn_for, priced }
import ./trial { Trials }
import ./workshop { Workshop }

// Whether it's a sound way to save a sheet with some of these offcuts.
pub spec fn is_team_from(team: Suggestion, offcuts: [Int], shop: Workshop, line: Line) -> Bool {
  team.is_sound(shop, line)
    and team.sheets_saved > 0
    and not team.is_for_oversize
    and every id, _ in team.layouts { offcuts.has(id) }
}

spec fn are_free_for(offcuts: [Int], shop: Workshop, line: Line) -> Bool {
  (every id in offcuts {
    shop.offcuts.get(id)?.material == line.material_id and not shop.reservations.has(id)
  })
    and every i in 0..offcuts.size {
      every j in 0..i { offcuts[i] != offcuts[j] }
    }
}

// Offcuts that are filled right up take more off the list, so they're preferred unless fewer will
// do.
pub fn first_team(shop: Workshop, line: Line, offcuts: [Int], edit trials: Trials) -> Suggestion? {
  proved require are_free_for(offcuts, shop, line)
  claim if result is some(team) { is_team_from(team, offcuts, shop, line) }

  team = without_passengers(try find_team(shop, line, offcuts, edit trials), shop, line)
  if team.is_team()
      and team_for_one_sheet(shop, line, offcuts) is some(smaller)
      and smaller.layouts.size < team.layouts.size
      and smaller.sheets_saved >= team.sheets_saved {
    return smaller
  }

  team
}

// One or two of the offcuts, drawn with just the parts of one sheet.
pub fn team_for_one_sheet(shop: Workshop, line: Line, offcuts: [Int]) -> Suggestion? {
  proved require are_free_for(offcuts, shop, line)
  claim if result is some(team) { is_team_from(team, offcuts, shop, line) }

  Sharing { sheet: index, layouts } =
    try sharing.find(line.purchase, Map.of(offcuts, id => (id, shop.offcuts[id].extent)))
  team = Suggestion { ..priced(line, layouts, 0), from_sheet: index }.repriced(line)
  proof purchasing.emptying_saves_a_sheet(line.purchase, index, team.supplies())
  without_passengers(team, shop, line)
}

// Reserves the offcuts one after another, on paper, until a sheet leaves the list.
fn find_team(shop: Workshop, line: Line, offcuts: [Int], edit trials: Trials) -> Suggestion? {
  proved require are_free_for(offcuts, shop, line)
  claim if result is some(team) {
    team.is_honest(shop, line) and team.sheets_saved > 0 and not team.is_for_oversize
  }

  claim if result is some(team) {
    every id, _ in team.layouts { offcuts.has(id) }
  }

  var purchase = copy line.purchase, layouts = Map<Int, Layout>()
  for done, id in offcuts {
    invariant every other, _ in layouts { offcuts[..done].has(other) }
    invariant are_drawn_for(layouts, shop, line)
    invariant line.purchase.after(layouts.values().map(layout => Supply { layout })) == purchase
    invariant purchase.kerf == line.purchase.kerf
      and purchase.sheets.size == line.purchase.sheets.size
    invariant every piece: Piece {
      layouts.values().sum(it => it.copies(piece)) + purchase.copies(piece)
        == line.purchase.copies(piece)
    }

    tried = trials.best(shop.offcuts[id].extent, purchase) else continue
    spec earlier = layouts.values().map(layout => Supply { layout })
    layouts[id] = tried.layout
    prove layouts.values().map(layout => Supply { layout })
      == earlier + [Supply { layout: tried.layout }]
    proof purchasing.after_both(line.purchase, earlier, [Supply { layout: tried.layout }])
    if tried.sheets_saved > 0 { return priced(line, layouts, tried.sheets_saved) }
    purchase = purchase.without(tried.layout.pieces())
  }

  none
}

// An offcut that joined a team early may not be needed once the later ones have.
fn without_passengers(take team: Suggestion, shop: Workshop, line: Line) -> Suggestion {
  proved require team.is_honest(shop, line) and team.sheets_saved > 0 and not team.is_for_oversize
  claim result.is_sound(shop, line) and result.sheets_saved >= team.sheets_saved
  claim not result.is_for_oversize
  claim every id, _ in result.layouts { team.layouts.has(id) }

  var lean = copy team
  loop {
    invariant lean.is_honest(shop, line)
      and lean.sheets_saved >= team.sheets_saved
      and not lean.is_for_oversize

    passenger = lean.layouts.keys()
        .first_where(id => lean.less(id, shop, line).sheets_saved >= lean.sheets_saved)
      else return lean
    lean = lean.less(passenger, shop, line)
  }
}

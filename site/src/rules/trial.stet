// Trying one offcut against one kitchen's shopping list.
import ./geometry { Extent }
import ./layout { Layout, Piece }
import ./packing { Habit, Order }
import ./purchase { Purchase }

pub data Trial { layout: Layout, sheets_saved: Int }

// Whether the layout is for this offcut and this saw.
fn is_drawn_for(layout: Layout, offcut: Extent, purchase: Purchase) -> Bool {
  layout.board == offcut and layout.kerf == purchase.kerf
}

// Whether any sheets that the trial promises would really leave the estimate.
fn is_honest(trial: Trial, purchase: Purchase) -> Bool {
  trial.sheets_saved == 0
    or purchase.without(trial.layout.pieces()).sheets.size
      == purchase.sheets.size - trial.sheets_saved
}

// The layout that saves the most sheets, and of those the one that uses the most of the offcut.
// It's none if no part fits.
pub fn best(offcut: Extent, purchase: Purchase) -> Trial? {
  claim if result is some(trial) { is_drawn_for(trial.layout, offcut, purchase) }
  claim if result is some(trial) { is_honest(trial, purchase) }

  var found: Trial? = none
  for layout in candidates(offcut, purchase).sorted_by(it => (-it.used_area(), it.cuts.size)) {
    // Packing is slow, so it's only done for a layout that stands a chance of winning.
    most = most_sheets_saved(purchase, layout)
    if found is some(leader) and most <= leader.sheets_saved { break }

    sheets_saved = if most == 0 {
      0
    } else {
      purchase.sheets.size - purchase.without(layout.pieces()).sheets.size
    }

    if sheets_saved > (found?.sheets_saved else -1) { found = Trial { layout, sheets_saved } }
  }

  found
}

// What would be saved if the other parts could be packed with no waste at all.
fn most_sheets_saved(purchase: Purchase, layout: Layout) -> Int {
  area_left = purchase.sheets.sum(sheet => sheet.used_area()) - layout.used_area()
  purchase.sheets.size - max(0, area_left).ceil_div(purchase.board.area())
}

// Layouts that each take a different set of parts.
fn candidates(offcut: Extent, purchase: Purchase) -> List<Layout> {
  claim every layout in result { is_drawn_for(layout, offcut, purchase) }

  var by_parts = Map<List<Int>, Layout>()
  for pieces in orders_to_try(offcut, purchase) {
    for habit in packing.habits_for(pieces) {
      layout = packing.fill(offcut, purchase.kerf, pieces, habit).layout
      if layout.placements.is_empty() { continue }

      parts = layout.placements.map(placed => placed.piece.part).sorted()
      if by_parts.get(parts) is some(rival) and rival.cuts.size <= layout.cuts.size { continue }
      by_parts[parts] = layout
    }
  }

  by_parts.values()
}

// The biggest parts use an offcut best, but it's those on the emptiest sheet that keep it on the
// shopping list. So both get a turn at going first.
fn orders_to_try(offcut: Extent, purchase: Purchase) -> List<List<Piece>> {
  fitting = purchase.pieces().filter(piece => piece.fits_on(offcut))
  emptiest_first = purchase.sheets
    .sorted_by(sheet => sheet.used_area())
    .flat_map(sheet => packing.in_order(sheet.pieces(), :largest))
    .filter(piece => piece.fits_on(offcut))
  Order.all.map(order => packing.in_order(fitting, order)) + [emptiest_first]
}

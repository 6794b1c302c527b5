// Trying one offcut against one kitchen's shopping list.
import ./geometry { Extent }
import ./layout { Layout, Piece }
import ./packing { Habit, Order, copies_in }
import ./purchase as purchasing { Purchase, Supply }

pub data Trial { layout: Layout, sheets_saved: Int }

// Whether the layout is for this offcut and this saw.
fn is_drawn_for(layout: Layout, offcut: Extent, purchase: Purchase) -> Bool {
  layout.board == offcut and layout.kerf == purchase.kerf
}

// Whether the layout has some parts, and no more copies of any than are still to be bought.
pub spec fn is_still_needed(layout: Layout, purchase: Purchase) -> Bool {
  not layout.placements.is_empty()
    and every piece: Piece { layout.copies(piece) <= purchase.copies(piece) }
}

// Whether taking the trial's parts out of the estimate removes just the sheets that it promises.
spec fn is_honest(trial: Trial, purchase: Purchase) -> Bool {
  rest = purchase.after([Supply { layout: trial.layout }]) else return true
  rest.sheets.size == purchase.sheets.size - trial.sheets_saved
}

pub spec fn has_part_for(offcut: Extent, purchase: Purchase) -> Bool {
  any piece: Piece { purchase.copies(piece) > 0 and piece.fits_on(offcut) }
}

pub spec fn has_oversize_for(offcut: Extent, purchase: Purchase) -> Bool {
  purchase.oversize.any(piece => piece.fits_on(offcut))
}

pub spec fn has_oversize(layout: Layout, sheet: Extent) -> Bool {
  layout.placements.any(placed => not placed.piece.fits_on(sheet))
}

spec fn Trial.is_sound(self, offcut: Extent, purchase: Purchase) -> Bool {
  is_drawn_for(@layout, offcut, purchase)
    and is_still_needed(@layout, purchase)
    and @sheets_saved >= 0
    and is_honest(self, purchase)
}

pub spec fn is_outcome(found: Trial?, offcut: Extent, purchase: Purchase) -> Bool {
  if found is some(trial) {
    trial.is_sound(offcut, purchase) and has_part_for(offcut, purchase)
  } else {
    not has_part_for(offcut, purchase)
  }
}

// The layout that saves the most sheets, and of those the one that uses the most of the offcut.
// It's none if no part fits.
fn best(offcut: Extent, purchase: Purchase) -> Trial? {
  claim is_outcome(result, offcut, purchase)

  orders = orders_to_try(offcut, purchase).map(pieces => pieces + purchase.oversize)
  most_saving(candidates(offcut, purchase, orders), purchase)
}

// What `best` has found so far. A reservation changes one line, so the others needn't be tried
// again.
pub type Trials { made: Map<Purchase, Map<Extent, Trial?>> }
  claim every purchase, by_offcut in @made {
    every offcut, found in by_offcut { is_outcome(found, offcut, purchase) }
  }

pub fn Trials.new() -> Trials { Trials { made: Map() } }

pub fn Trials.best(edit self, offcut: Extent, purchase: Purchase) -> Trial? {
  claim is_outcome(result, offcut, purchase)

  edit by_offcut = @made.get_or_insert(purchase, Map())
  if by_offcut.get(offcut) is some(found) { return found }
  tried = best(offcut, purchase)
  by_offcut[offcut] = tried
  tried
}

// Like `best`, once the parts that are too big for a new sheet have had their pick of the offcut.
// Those that the fewest offcuts on the rack could make go first. It's none if no such part fits.
pub fn best_for_oversize(offcut: Extent, purchase: Purchase, rack: [Extent]) -> Trial? {
  claim if result is some(trial) { trial.is_sound(offcut, purchase) }
  claim if result is some(trial) { has_oversize(trial.layout, purchase.board) }
  claim (result is none) == not has_oversize_for(offcut, purchase)

  oversize = those_that_fit(offcut, purchase.oversize)
    .sorted_by(piece => (rack.count(it => piece.fits_on(it)), -piece.extent.area()))
  if oversize.is_empty() { return none }

  bare = packing.fill(offcut, purchase.kerf, oversize, :thrifty).layout
  orders = orders_to_try(offcut, purchase).map(pieces => oversize + pieces)
  topped_up = candidates(offcut, purchase, orders)
    .filter(it => it.too_big_for(purchase.board).size >= bare.placements.size)
  prove bare.copies(bare.placements[0].piece) > 0
  prove purchase.oversize.has(bare.placements[0].piece)
  prove has_oversize(bare, purchase.board)
  prove every it in topped_up { has_oversize(it, purchase.board) }
  most_saving(topped_up + [bare], purchase)
}

fn most_saving(layouts: [Layout], purchase: Purchase) -> Trial? {
  claim if result is some(trial) { layouts.has(trial.layout) }
  claim if result is some(trial) { trial.sheets_saved >= 0 and is_honest(trial, purchase) }
  claim (result is none) == layouts.is_empty()

  var found: Trial? = none
  for layout in layouts.sorted_by(it => (-it.used_area(), it.cuts.size)) {
    // Packing is slow, so it's only done for a layout that stands a chance of winning.
    most = most_sheets_saved(purchase, layout)
    if found is some(leader) and most <= leader.sheets_saved { break }

    sheets_saved = if most == 0 {
      0
    } else {
      purchase.sheets.size - purchase.without(layout.pieces()).sheets.size
    }

    if sheets_saved > (found?.sheets_saved else -1) { found = Trial { layout, sheets_saved } }
  }

  found
}

// What would be saved if the other parts could be packed with no waste at all.
fn most_sheets_saved(purchase: Purchase, layout: Layout) -> Int {
  claim result >= 0
  claim if purchase.after([Supply { layout }]) is some(rest) {
    0 <= purchase.sheets.size - rest.sheets.size <= result
  }

  area_left = purchase.sheets.sum(sheet => sheet.used_area()) - layout.used_area()
  proof purchasing.sheets_hold_their_parts(purchase)
  prove if purchase.after([Supply { layout }]) is some(rest) {
    rest.sheets.size <= purchase.sheets.size
      and area_left <= rest.sheets.size * purchase.board.area()
  } by {
    if purchase.after([Supply { layout }]) is some(it) { purchasing.sheets_hold_their_parts(it) }
  }

  purchase.sheets.size - max(0, area_left).ceil_div(purchase.board.area())
}

// Layouts that each take a different set of parts.
fn candidates(offcut: Extent, purchase: Purchase, orders: [List<Piece>]) -> List<Layout> {
  proved require every pieces in orders {
    every piece: Piece { copies_in(pieces, piece) <= purchase.copies(piece) }
  }

  proved require if has_part_for(offcut, purchase) {
    orders.size > 0 and orders[0].any(piece => piece.fits_on(offcut))
  }

  claim every layout in result { is_drawn_for(layout, offcut, purchase) }
  claim every layout in result { is_still_needed(layout, purchase) }
  claim result.is_empty() == not has_part_for(offcut, purchase)

  var by_parts = Map<List<Int>, Layout>()
  spec can_start = has_part_for(offcut, purchase)
  for orders_tried, pieces in orders {
    invariant every _, it in by_parts {
      is_drawn_for(it, offcut, purchase) and is_still_needed(it, purchase)
    }

    for habits_tried, habit in packing.habits_for(pieces) {
      invariant if can_start and orders_tried + habits_tried > 0 { not by_parts.is_empty() }

      layout = packing.fill(offcut, purchase.kerf, pieces, habit).layout
      if layout.placements.is_empty() { continue }

      prove is_still_needed(layout, purchase)
      parts = layout.placements.map(placed => placed.piece.part).sorted()
      if by_parts.get(parts) is some(rival) and rival.cuts.size <= layout.cuts.size { continue }
      by_parts[parts] = layout
    }
  }

  // The rules of thumb can miss a layout that they found for a new sheet.
  if last_sheet_on(offcut, purchase) is some(layout) {
    parts = layout.placements.map(placed => placed.piece.part).sorted()
    if not by_parts.has(parts) { by_parts[parts] = layout }
  }

  by_parts.values()
}

fn last_sheet_on(offcut: Extent, purchase: Purchase) -> Layout? {
  claim if result is some(it) {
    is_drawn_for(it, offcut, purchase) and is_still_needed(it, purchase)
  }

  (try purchase.sheets.last()).sawn_again(offcut, purchase.kerf)
}

// The parts that are on new sheets. The biggest use an offcut best, but it's those on the emptiest
// sheet that keep it on the shopping list. So both get a turn at going first.
fn orders_to_try(offcut: Extent, purchase: Purchase) -> List<List<Piece>> {
  claim result.size > 0
  claim every pieces in result {
    every piece: Piece {
      copies_in(pieces, piece)
        == if piece.fits_on(offcut) { purchase.sheets.sum(it => it.copies(piece)) } else { 0 }
    }
  }

  fitting = those_that_fit(offcut, emptiest_first(purchase))
  Order.all.map(order => packing.in_order(fitting, order)) + [fitting]
}

fn those_that_fit(offcut: Extent, pieces: [Piece]) -> List<Piece> {
  claim every piece in result { piece.fits_on(offcut) }
  claim every piece: Piece {
    copies_in(result, piece) == if piece.fits_on(offcut) { copies_in(pieces, piece) } else { 0 }
  }

  pieces.filter(piece => piece.fits_on(offcut))
}

fn emptiest_first(purchase: Purchase) -> List<Piece> {
  claim every piece: Piece {
    copies_in(result, piece) == purchase.sheets.sum(it => it.copies(piece))
  }

  sheets = purchase.sheets.sorted_by(sheet => sheet.used_area())
  var pieces = List<Piece>()
  for done, sheet in sheets {
    invariant every piece: Piece {
      copies_in(pieces, piece) == sheets[..done].sum(it => it.copies(piece))
    }

    ordered = packing.in_order(sheet.pieces(), :largest)
    prove every piece: Piece { copies_in(ordered, piece) == sheet.copies(piece) }
    pieces.extend(ordered)
  }

  pieces
}

// Finding one offcut, or two, to hold all the parts of a new sheet. The other sheets can then stay
// as they're drawn, so the saving doesn't depend on luck in packing them again.
import ./geometry { Direction, Extent, Kerf }
import ./layout { Layout, Piece, Spot }
import ./packing { Filled, Order, accounts_for, copies_in }
import ./purchase as purchasing { Purchase, Supply }

// Up to this many parts, every way to share them out and lay them is tried.
const most_parts_for_certain = 4

spec fn are_drawn_on(supplies: Map<Int, Supply>, offcuts: Map<Int, Extent>, kerf: Kerf) -> Bool {
  every id, supply in supplies {
    layout = supply.layout
    offcuts.get(id) == layout.board and layout.kerf == kerf and not layout.placements.is_empty()
  }
}

// Whether they have between them just the parts of the sheet at this position, and say so.
spec fn take_over(supplies: Map<Int, Supply>, purchase: Purchase, index: Size) -> Bool {
  index < purchase.sheets.size
    and (every it in supplies.values() { it.from_sheet == index })
    and every piece: Piece {
      supplies.values().sum(it => it.layout.copies(piece)) == purchase.sheets[index].copies(piece)
    }
}

// The drawings go by the offcuts' ids.
pub fn drawings_for_a_sheet(purchase: Purchase, offcuts: Map<Int, Extent>) -> Map<Int, Supply>? {
  claim if result is some(it) {
    are_drawn_on(it, offcuts, purchase.kerf)
      and any index in 0..purchase.sheets.size { take_over(it, purchase, index) }
  }

  claim if result is some(it) and purchase.after(it.values()) is some(rest) {
    rest.sheets.size < purchase.sheets.size
  }

  // The last sheets are the emptiest.
  for index in reverse 0..purchase.sheets.size {
    supplies = on_one(purchase, index, offcuts) else continue
    proof purchasing.emptying_saves_a_sheet(purchase, index, supplies.values())
    return supplies
  }

  var hopeless = Set<List<Piece>>()
  for index in reverse 0..purchase.sheets.size {
    supplies = on_two(purchase, index, offcuts, edit hopeless) else continue
    proof purchasing.emptying_saves_a_sheet(purchase, index, supplies.values())
    return supplies
  }

  none
}

fn on_one(purchase: Purchase, index: Size, offcuts: Map<Int, Extent>) -> Map<Int, Supply>? {
  proved require index < purchase.sheets.size
  claim if result is some(it) {
    are_drawn_on(it, offcuts, purchase.kerf) and take_over(it, purchase, index)
  }

  sheet = purchase.sheets[index]
  pieces = sheet.pieces()
  for id, offcut in offcuts {
    layout = with_all(offcut, sheet.kerf, pieces) else continue
    var supplies = Map<Int, Supply>()
    supplies[id] = Supply { layout, from_sheet: index }
    return supplies
  }

  none
}

// `hopeless` has the heaps of parts that no offcut holds, since the same ones come up again and
// again.
fn on_two(
  purchase: Purchase,
  index: Size,
  offcuts: Map<Int, Extent>,
  edit hopeless: Set<List<Piece>>,
) -> Map<Int, Supply>? {
  proved require index < purchase.sheets.size
  claim if result is some(it) {
    are_drawn_on(it, offcuts, purchase.kerf) and take_over(it, purchase, index)
  }

  sheet = purchase.sheets[index]
  pieces = sheet.pieces()
  least_area = sheet.used_area() - (offcuts.map((_, it) => it.area()).max() else 0)
  for id, offcut in offcuts {
    if offcut.area() < least_area { continue }
    for share in shares(offcut, sheet.kerf, pieces) {
      if share.layout.placements.is_empty() or hopeless.has(share.left_over) { continue }
      for partner, other in offcuts {
        if partner == id { continue }
        rest = with_all(other, sheet.kerf, share.left_over) else continue
        var supplies = Map<Int, Supply>()
        supplies[id] = Supply { layout: share.layout, from_sheet: index }
        supplies[partner] = Supply { layout: rest, from_sheet: index }
        return supplies
      }

      if with_all(offcut, sheet.kerf, share.left_over) is none { hopeless.add(share.left_over) }
    }
  }

  none
}

// Ways to put some of the pieces on the offcut.
fn shares(offcut: Extent, kerf: Kerf, pieces: [Piece]) -> List<Filled> {
  claim every it in result {
    it.layout.board == offcut and it.layout.kerf == kerf and accounts_for(it, pieces)
  }

  if pieces.size > most_parts_for_certain {
    return Order.all.map(
      order => packing.fill(offcut, kerf, packing.in_order(pieces, order), :thrifty)
    )
  }

  var found = List<Filled>()
  for (mine, left_over) in splits(pieces) {
    if with_all(offcut, kerf, mine) is some(layout) { found.push(Filled { layout, left_over }) }
  }

  found
}

// Every way to deal the pieces into two heaps.
fn splits(pieces: [Piece]) -> List<(List<Piece>, List<Piece>)> {
  claim every it in result {
    every piece: Piece {
      copies_in(it.0, piece) + copies_in(it.1, piece) == copies_in(pieces, piece)
    }
  }

  last = pieces.last() else return [([], [])]
  earlier = splits(pieces[..pieces.size - 1])
  earlier.map(it => (it.0 + [last], it.1)) + earlier.map(it => (it.0, it.1 + [last]))
}

// A drawing of the offcut with every one of the pieces, of which there have to be some.
fn with_all(offcut: Extent, kerf: Kerf, pieces: [Piece]) -> Layout? {
  claim if result is some(it) {
    it.board == offcut
      and it.kerf == kerf
      and not it.placements.is_empty()
      and every piece: Piece { it.copies(piece) == copies_in(pieces, piece) }
  }

  if pieces.is_empty() or not pieces.all(piece => piece.fits_on(offcut)) { return none }
  if pieces.sum(piece => piece.extent.area()) > offcut.area() { return none }
  if pieces.size <= most_parts_for_certain { return completed(Layout(offcut, kerf), pieces) }

  filled = packing.fill_best(offcut, kerf, pieces)
  if filled.left_over.is_empty() { filled.layout } else { none }
}

// Tries each piece next, in every spot. With so few parts, that misses no way to fit them that
// edge-to-edge cuts could make.
fn completed(layout: Layout, pieces: [Piece]) -> Layout? {
  claim if result is some(it) {
    it.board == layout.board
      and it.kerf == layout.kerf
      and it.placements.size == layout.placements.size + pieces.size
      and every piece: Piece {
        it.copies(piece) == layout.copies(piece) + copies_in(pieces, piece)
      }
  }

  if pieces.is_empty() { return layout }
  if pieces.any(piece => spots_for(layout, piece).is_empty()) { return none }

  for i, piece in pieces {
    if pieces[..i].has(piece) { continue }
    var rest: List<Piece> = pieces
    _ = rest.remove(i)
    for spot in spots_for(layout, piece) {
      var next = copy layout
      next.place(piece, spot)
      if completed(next, rest) is some(done) { return done }
    }
  }

  none
}

fn spots_for(layout: Layout, piece: Piece) -> List<Spot> {
  claim every spot in result { layout.has_room_for(piece, spot) }

  var spots = List<Spot>()
  for spare, rect in layout.spares {
    for extent in [piece.extent, piece.extent.turned()] {
      if not piece.may_lie_as(extent) or not rect.extent().holds(extent) { continue }
      for first_cut in Direction.all { spots.push(Spot { spare, extent, first_cut }) }
    }
  }

  spots
}

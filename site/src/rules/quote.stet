// What each kitchen's material costs, and what the reserved offcuts have taken off that.
import ./geometry { Kerf }
import ./heaps
import ./layout { Piece }
import ./packing { copies_in }
import ./purchase as purchasing { Purchase, Supply }
import ./records { Board, Booking, LineId, Material, Money, Part, Switch }
import ./workshop { Workshop }

part quote_after_sawing
part quote_basis
part quote_proofs

// The whole sheets that left the estimate when one offcut was reserved. It's often none.
pub data Credit { offcut: Int, sheets: Size }

// One material of one kitchen's quote. Kitchens never share a sheet, since any quote may be lost.
pub type Line {
  pub readonly id: LineId,
  pub readonly material: Material,
  pub readonly sawn: List<Board>,
  // These two leave out the sheets that are sawn.
  pub readonly sheets_without_offcuts: Size,
  pub readonly purchase: Purchase,
  pub readonly credits: List<Credit>,
}
  // Every sheet that's credited to an offcut has left the estimate, and none is credited twice.
  claim @sheets_without_offcuts == @purchase.sheets.size + @credits.sum(credit => credit.sheets)
  claim @purchase.board == @material.extent

pub fn Line.sheets(self) -> Size { @purchase.sheets.size }
pub fn Line.sheets_saved(self) -> Int { @sheets_without_offcuts - @sheets() }

pub fn Line.sheets_sawn(self) -> Int { @sawn.count(board => board.is_new()) }

pub fn Line.cost_to_buy(self) -> Money {
  claim result.units == @material.price.units * @purchase.sheets.size

  @material.price * @sheets()
}

// Each new sheet that's sawn counts at the price that it had then.
pub spec fn Line.pennies_sawn(self) -> Int {
  @sawn.sum(board => if board.source is :new(_) { board.material.price.units } else { 0 })
}

pub fn Line.cost_sawn(self) -> Money {
  claim result.units == @pennies_sawn()

  @sawn.sum(board => board.cost())
}

pub fn Line.cost(self) -> Money {
  claim result.units == @material.price.units * @purchase.sheets.size + @pennies_sawn()

  @cost_to_buy() + @cost_sawn()
}

pub fn Line.saving(self) -> Money {
  claim result.units == @material.price.units * (@sheets_without_offcuts - @purchase.sheets.size)
  claim 0 <= result.units <= @material.price.units * @sheets_without_offcuts

  @material.price * @sheets_saved()
}

// Takes a reserved offcut's parts off the shopping list.
fn Line.credit(edit self, booking: Booking) {
  claim identical(self, Line { ..old self, purchase: @purchase, credits: @credits })
  claim @purchase.kerf == old @purchase.kerf
  claim (old @purchase).after([booking.supply]) == @purchase
  claim @credits.map(it => it.offcut) == (old @credits).map(it => it.offcut) + [booking.offcut]
  claim every piece: Piece {
    @purchase.copies(piece)
      == max(0, (old @purchase).copies(piece) - booking.supply.layout.copies(piece))
  }

  Booking { offcut, supply, .. } = booking
  rest = @purchase.without(supply.layout.pieces(), from_sheet: supply.from_sheet)
  @credits.push(Credit { offcut, sheets: @purchase.sheets.size - rest.sheets.size })
  @purchase = rest
}

fn Line.credit_all(edit self, offcuts: [Booking]) {
  claim identical(self, Line { ..old self, purchase: @purchase, credits: @credits })
  claim @purchase.kerf == old @purchase.kerf
  claim (old @purchase).after(offcuts.map(it => it.supply)) == @purchase
  claim @credits.map(it => it.offcut)
    == (old @credits).map(it => it.offcut) + offcuts.map(it => it.offcut)
  claim every piece: Piece {
    @purchase.copies(piece) == max(0, (old @purchase).copies(piece) - copies_on(offcuts, piece))
  }

  claim if offcuts.is_empty() { self == old self }

  for done, booking in offcuts {
    invariant (old @purchase).after(offcuts[..done].map(it => it.supply)) == @purchase

    @credit(booking)
  }
}

// How many of this piece the kitchen's cutting list has, in this wood and thickness.
pub spec fn copies_listed(parts: Map<Int, Part>, line_id: LineId, piece: Piece) -> Int {
  part = parts.get(piece.part) else return 0
  is_here = part.kitchen == line_id.kitchen and part.material == line_id.material
  if is_here and part.extent == piece.extent and part.grain == piece.grain {
    part.quantity
  } else {
    0
  }
}

// What the kitchen would buy of this material if nothing were reserved or sawn.
pub spec fn full_estimate(shop: Workshop, line_id: LineId) -> Purchase? {
  sheet = (try shop.materials.get(line_id.material)).extent
  if not (Purchase(sheet, shop.kerf, pieces_needed(shop.parts, line_id)) returns _) { return none }

  Purchase(sheet, shop.kerf, pieces_needed(shop.parts, line_id))
}

pub spec fn copies_to_buy(shop: Workshop, line_id: LineId, piece: Piece) -> Int {
  listed = copies_listed(shop.parts, line_id, piece)
  if listed == 0 { 0 } else { listed - shop.copies_taken(piece.part) }
}

// What it has to buy, once its new reservations have been taken out in the order that they were
// made.
pub spec fn estimate(shop: Workshop, line_id: LineId) -> Purchase? {
  (try starting_line(shop, line_id)).purchase.after(unprinted(shop, line_id).map(it => it.supply))
}

// Whether it's the whole list's estimate, with each reservation taken out in turn.
spec fn Line.is_replayed_from(self, shop: Workshop) -> Bool {
  booked = shop.booked(@id)
  full_estimate(shop, @id) is some(full)
    and full.sheets.size == @sheets_without_offcuts
    and full.after(booked.map(it => it.supply)) == @purchase
    and @credits.map(it => it.offcut) == booked.map(it => it.offcut)
}

// Whether the line is for today's sheet, price and saw, and has the parts of its own kitchen and
// material that aren't reserved or cut, and nothing else. Only its own offcuts get any credit.
pub spec fn Line.is_true_to(self, shop: Workshop) -> Bool {
  shop.materials.get(@id.material) == @material
    and @purchase.kerf == shop.kerf
    and @sawn == shop.sawn_on(@id)
    and starting_line(shop, @id)?.sheets_without_offcuts == @sheets_without_offcuts
    and estimate(shop, @id) == @purchase
    and (not @sawn.is_empty() or @is_replayed_from(shop))
    and (every credit in @credits { shop.uses_offcut(@id, credit.offcut) })
    and every piece: Piece { @purchase.copies(piece) == copies_to_buy(shop, @id, piece) }
}

// New reservations are replayed in order, so one never raises the estimate.
pub fn line_for(shop: Workshop, line_id: LineId) -> Line {
  // Nobody runs short or buys twice: each copy of a part is on the list, reserved or cut.
  claim every id, part in shop.parts {
    if part.kitchen == line_id.kitchen and part.material == line_id.material {
      result.purchase.copies(part.piece(id)) + shop.copies_taken(id) == part.quantity
    }
  }

  claim result.id == line_id
  claim result.is_true_to(shop)

  // A printout stands for as long as it's true.
  claim if shop.printouts.get(line_id) is some(it) and it.is_true_to(shop, line_id) {
    result.purchase == it.purchase and result.credits == it.credits
  }

  basis = basis_of(shop, line_id)
  var line = basis.line()
  newer = shop.bookings_for(line_id).filter(it => not is_printed(it, basis.printout))
  prove newer == unprinted(shop, line_id)
  prove every piece: Piece {
    if copies_listed(shop.parts, line_id, piece) > 0 {
      shop.copies_taken(piece.part) == copies_on_boards(shop, line_id, piece)
    }
  } by {
    every_copy_is_counted(shop, line_id, piece)
  }

  proof every_offcut_is_found(shop, line_id)
  prove every piece: Piece {
    max(0, basis.copies_left(piece) - copies_on(newer, piece))
      == copies_to_buy(shop, line_id, piece)
  }

  prove if basis.sawn.is_empty() { basis.printout is none }
  prove if basis.printout is none { basis.reserved == [] and newer == shop.booked(line_id) }

  prove if basis.printout is some(it) and it.is_true_to(shop, line_id) {
    newer == [] and basis.is_drawn_on(it)
  } by {
    filter_none(shop.booked(line_id), other => not is_printed(other, basis.printout))
    prove newer.size == 0
  }

  prove starting_line(shop, line_id) == line
  line.credit_all(newer)
  line
}

spec fn pieces_of(id: Int, part: Part, line_id: LineId) -> [Piece] {
  if part.kitchen != line_id.kitchen or part.material != line_id.material { return [] }
  List.filled(part.quantity, part.piece(id))
}

fn pieces_needed(parts: Map<Int, Part>, line_id: LineId) -> List<Piece> {
  claim result == parts.entry_list().flat_map(it => pieces_of(it.key, it.value, line_id))
  claim every piece: Piece {
    copies_in(result, piece) == copies_listed(parts, line_id, piece)
  }

  var pieces = List<Piece>()
  for id, part in parts {
    invariant every piece: Piece {
      copies_in(pieces, piece)
        == if _rest.has(piece.part) { 0 } else { copies_listed(parts, line_id, piece) }
    }

    if part.line_id() == line_id { pieces.grow_by(part.quantity, part.piece(id)) }
  }

  pieces
}

pub data Quote { key kitchen: Int, name: Text, lines: List<Line> }

pub fn Quote.cost(self) -> Money {
  claim result.units == @lines.sum(
    line => line.material.price.units * line.purchase.sheets.size + line.pennies_sawn()
  )

  @lines.sum(line => line.cost())
}

pub fn Quote.saving(self) -> Money {
  claim result.units
    == @lines.sum(line => line.material.price.units * line.credits.sum(credit => credit.sheets))

  @lines.sum(line => line.saving())
}

pub fn Quote.unpriced(self) -> Int { @lines.sum(line => line.purchase.oversize.size) }

// Whether the quote has one true line for each material that its kitchen needs, and no other.
pub spec fn Quote.is_true_to(self, shop: Workshop) -> Bool {
  (every line in @lines { line.id.kitchen == @kitchen and line.is_true_to(shop) })
    and (every i in 0..@lines.size {
      every j in 0..i { @lines[i].id.material != @lines[j].id.material }
    })
    and (every _, part in shop.parts {
      part.kitchen != @kitchen or any line in @lines { line.id.material == part.material }
    })
    and (every line in @lines {
      any _, part in shop.parts {
        part.kitchen == @kitchen and part.material == line.id.material
      }
    })
}

pub fn quotes(shop: Workshop) -> List<Quote> {
  claim result.map(quote => quote.kitchen) == shop.kitchens.keys()
  claim every quote in result { quote.is_true_to(shop) }
  claim every quote in result { quote.lines == lines_for(shop, quote.kitchen) }
  claim every quote in result {
    quote.lines.map(it => it.id.material) == materials_needed(shop, quote.kitchen)
  }

  shop.kitchens.map((id, kitchen) => Quote {
    kitchen: id,
    name: kitchen.name,
    lines: lines_for(shop, id),
  })
}

pub spec fn materials_needed(shop: Workshop, kitchen: Int) -> [Int] {
  shop.materials.keys().filter(material => needs(shop, LineId { kitchen, material }))
}

pub fn lines_for(shop: Workshop, kitchen: Int) -> List<Line> {
  claim (Quote { kitchen, name: "", lines: result }).is_true_to(shop)
  claim result.map(it => it.id.material) == materials_needed(shop, kitchen)

  materials = shop.materials.keys().filter(material => needs(shop, LineId { kitchen, material }))
  prove every i in 0..materials.size {
    every j in 0..i { materials[i] != materials[j] }
  }

  lines = materials.map(material => line_for(shop, LineId { kitchen, material }))
  lines
}

fn needs(shop: Workshop, line_id: LineId) -> Bool {
  shop.parts.any((_, part) => part.line_id() == line_id)
}

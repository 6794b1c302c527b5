// Gathering what a line is worked out from, and checking a printout against that.
// quote_after_sawing.stet has the rule that uses it.
part of quote

// All that a line depends on, but for the reservations that are newer than its printout.
data Basis {
  id: LineId,
  material: Material,
  kerf: Kerf,
  listed: List<Piece>,
  sawn: List<Board>,
  reserved: List<Booking>,
  printout: Printout?,
}

spec fn copies_on(offcuts: [Booking], piece: Piece) -> Int {
  offcuts.sum(it => it.supply.layout.copies(piece))
}

spec fn Basis.copies_left(self, piece: Piece) -> Int {
  taken = @sawn.sum(board => board.layout.copies(piece)) + copies_on(@reserved, piece)
  max(0, copies_in(@listed, piece) - taken)
}

spec fn Basis.has_offcut(self, id: Int) -> Bool {
  @sawn.any(board => board.source == :offcut(id)) or @reserved.any(it => it.offcut == id)
}

// Whether the printout is for today's sheet, saw and offcuts, and has just the parts that are left.
spec fn Basis.is_drawn_on(self, printout: Printout) -> Bool {
  printout.purchase.board == @material.extent
    and printout.purchase.kerf == @kerf
    and (every credit in printout.credits { @has_offcut(credit.offcut) })
    and every piece: Piece { printout.purchase.copies(piece) == @copies_left(piece) }
}

// An offcut that's released and then reserved again is a new reservation, and isn't on it.
fn is_printed(booking: Booking, printout: Printout?) -> Bool {
  printout is some(it) and booking.made_at < it.made_at
}

pub spec fn printed(shop: Workshop, line_id: LineId) -> [Booking] {
  shop.booked(line_id).filter(it => is_printed(it, shop.printouts.get(line_id)))
}

pub spec fn unprinted(shop: Workshop, line_id: LineId) -> [Booking] {
  shop.booked(line_id).filter(it => not is_printed(it, shop.printouts.get(line_id)))
}

// The line before any reservation that's newer than its printout.
pub spec fn starting_line(shop: Workshop, line_id: LineId) -> Line? {
  if not (basis_of(shop, line_id) returns _) { return none }
  basis = basis_of(shop, line_id)
  if not (basis.line() returns _) { return none }
  basis.line()
}

fn basis_of(shop: Workshop, line_id: LineId) -> Basis {
  claim result.id == line_id and result.kerf == shop.kerf
  claim shop.materials.get(line_id.material) == result.material
  claim result.listed == pieces_needed(shop.parts, line_id)
  claim every piece: Piece {
    copies_in(result.listed, piece) == copies_listed(shop.parts, line_id, piece)
  }

  claim result.sawn == shop.sawn_on(line_id)
  claim result.reserved == printed(shop, line_id)
  claim result.printout == shop.printouts.get(line_id)

  printout = copy shop.printouts.get(line_id)
  Basis {
    id: line_id,
    material: shop.materials[line_id.material],
    kerf: shop.kerf,
    listed: pieces_needed(shop.parts, line_id),
    sawn: shop.sawn_for(line_id),
    reserved: shop.bookings_for(line_id).filter(it => is_printed(it, printout)),
    printout,
  }
}

// The copies that were cut from new sheets, or else those from offcuts.
spec fn copies_from(sawn: [Board], piece: Piece, is_new: Bool) -> Int {
  sawn.sum(board => if board.is_new() == is_new { board.layout.copies(piece) } else { 0 })
}

// A sawn offcut counts as a reserved one does.
fn Basis.offcuts(self) -> List<Booking> {
  claim every id: Int { result.any(it => it.offcut == id) == @has_offcut(id) }
  claim every piece: Piece {
    copies_on(result, piece) == copies_from(@sawn, piece, false) + copies_on(@reserved, piece)
  }

  claim if @sawn.is_empty() { result == @reserved }

  var found = List<Booking>()
  for done, board in @sawn {
    invariant every piece: Piece {
      copies_on(found, piece) == copies_from(@sawn[..done], piece, false)
    }

    if board.source is :offcut(id) {
      found.push(Booking { offcut: id, supply: Supply { layout: board.layout } })
    }
  }

  found + @reserved
}

// The parts that haven't been cut from a new sheet.
fn Basis.wanted(self) -> List<Piece> {
  claim every piece: Piece {
    copies_in(result, piece) == max(0, copies_in(@listed, piece) - copies_from(@sawn, piece, true))
  }

  claim if @sawn.is_empty() { result == @listed }

  var cut = List<Piece>()
  for done, board in @sawn {
    invariant every piece: Piece {
      copies_in(cut, piece) == copies_from(@sawn[..done], piece, true)
    }

    if board.is_new() { cut.extend(board.layout.pieces()) }
  }

  heaps.less(@listed, cut)
}

fn Basis.agrees_with(self, printout: Printout) -> Bool {
  claim result == @is_drawn_on(printout)

  offcuts = @offcuts()
  to_buy = heaps.less(@wanted(), pieces_on(offcuts))
  drawn = printout.purchase.pieces()
  proof sheets_and_offcuts_are_all(@sawn)
  printout.purchase.board == @material.extent
    and printout.purchase.kerf == @kerf
    and printout.credits.all(credit => offcuts.any(it => it.offcut == credit.offcut))
    and heaps.is_among(to_buy, drawn)
    and heaps.is_among(drawn, to_buy)
}

fn pieces_on(offcuts: [Booking]) -> List<Piece> {
  claim every piece: Piece { copies_in(result, piece) == copies_on(offcuts, piece) }

  offcuts.flat_map(it => it.supply.layout.pieces())
}

fn Basis.line_with(self, purchase: Purchase, credits: [Credit]) -> Line {
  proved require purchase.board == @material.extent

  Line {
    id: @id,
    material: @material,
    sawn: @sawn,
    sheets_without_offcuts: purchase.sheets.size + credits.sum(credit => credit.sheets),
    purchase,
    credits,
  }
}

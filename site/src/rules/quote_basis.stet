// Where a line of a quote starts from, once some of its boards are sawn.
part of quote

// What was left of a line's plan when its latest board was sawn. Packing the remaining parts afresh
// would seldom give the same drawings, so these stand for as long as they're true.
pub data Printout {
  made_at: Int,
  purchase: Purchase,
  credits: List<Credit>,
  // The offcuts that were already spoken for when the latest new sheet was sawn.
  early: List<Int>,
}

// Whether it has just what the line has to buy today, and no offcut has been reserved or released.
pub spec fn Printout.is_true_to(self, shop: Workshop, line_id: LineId) -> Bool {
  shop.materials.get(line_id.material)?.extent == @purchase.board
    and shop.kerf == @purchase.kerf
    and (every it in shop.booked(line_id) { it.made_at < @made_at })
    and (every credit in @credits { shop.uses_offcut(line_id, credit.offcut) })
    and every piece: Piece {
      @purchase.copies(piece) == copies_to_buy(shop, line_id, piece)
    }
}

// An offcut that's released and then reserved again is a new reservation, and isn't on it.
fn is_printed(booking: Booking, printout: Printout?) -> Bool {
  printout is some(it) and booking.made_at < it.made_at
}

// All that a line depends on, but for the reservations that are newer than its printout.
data Basis {
  id: LineId,
  material: Material,
  kerf: Kerf,
  listed: List<Piece>,
  sawn: List<Board>,
  reserved: List<Booking>,
  printout: Printout?,
}

spec fn copies_on(offcuts: [Booking], piece: Piece) -> Int {
  offcuts.sum(it => it.supply.layout.copies(piece))
}

spec fn Basis.copies_left(self, piece: Piece) -> Int {
  taken = @sawn.sum(board => board.layout.copies(piece)) + copies_on(@reserved, piece)
  max(0, copies_in(@listed, piece) - taken)
}

spec fn Basis.has_offcut(self, id: Int) -> Bool {
  @sawn.any(board => board.source == :offcut(id)) or @reserved.any(it => it.offcut == id)
}

// Whether the printout is for today's sheet, saw and offcuts, and has just the parts that are left.
spec fn Basis.is_drawn_on(self, printout: Printout) -> Bool {
  printout.purchase.board == @material.extent
    and printout.purchase.kerf == @kerf
    and (every credit in printout.credits { @has_offcut(credit.offcut) })
    and every piece: Piece { printout.purchase.copies(piece) == @copies_left(piece) }
}

pub spec fn printed(shop: Workshop, line_id: LineId) -> [Booking] {
  shop.booked(line_id).filter(it => is_printed(it, shop.printouts.get(line_id)))
}

pub spec fn unprinted(shop: Workshop, line_id: LineId) -> [Booking] {
  shop.booked(line_id).filter(it => not is_printed(it, shop.printouts.get(line_id)))
}

// The line before any reservation that's newer than its printout.
pub spec fn starting_line(shop: Workshop, line_id: LineId) -> Line? {
  if not (basis_of(shop, line_id) returns _) { return none }
  basis = basis_of(shop, line_id)
  if not (basis.line() returns _) { return none }
  basis.line()
}

fn basis_of(shop: Workshop, line_id: LineId) -> Basis {
  claim result.id == line_id and result.kerf == shop.kerf
  claim shop.materials.get(line_id.material) == result.material
  claim result.listed == pieces_needed(shop.parts, line_id)
  claim every piece: Piece {
    copies_in(result.listed, piece) == copies_listed(shop.parts, line_id, piece)
  }

  claim result.sawn == shop.sawn_on(line_id)
  claim result.reserved == printed(shop, line_id)
  claim result.printout == shop.printouts.get(line_id)

  printout = copy shop.printouts.get(line_id)
  Basis {
    id: line_id,
    material: shop.materials[line_id.material],
    kerf: shop.kerf,
    listed: pieces_needed(shop.parts, line_id),
    sawn: shop.sawn_for(line_id),
    reserved: shop.bookings_for(line_id).filter(it => is_printed(it, printout)),
    printout,
  }
}

// The copies that were cut from new sheets, or else those from offcuts.
spec fn copies_from(sawn: [Board], piece: Piece, is_new: Bool) -> Int {
  sawn.sum(board => if board.is_new() == is_new { board.layout.copies(piece) } else { 0 })
}

proof fn sheets_and_offcuts_are_all(sawn: [Board]) {
  claim every piece: Piece {
    copies_from(sawn, piece, true) + copies_from(sawn, piece, false)
      == sawn.sum(board => board.layout.copies(piece))
  }

  if sawn.size > 0 { sheets_and_offcuts_are_all(sawn[..sawn.size - 1]) }
}

// A sawn offcut counts as a reserved one does.
fn Basis.offcuts(self) -> List<Booking> {
  claim every id: Int { result.any(it => it.offcut == id) == @has_offcut(id) }
  claim every piece: Piece {
    copies_on(result, piece) == copies_from(@sawn, piece, false) + copies_on(@reserved, piece)
  }

  claim if @sawn.is_empty() { result == @reserved }

  var found = List<Booking>()
  for done, board in @sawn {
    invariant every piece: Piece {
      copies_on(found, piece) == copies_from(@sawn[..done], piece, false)
    }

    if board.source is :offcut(id) {
      found.push(Booking { offcut: id, supply: Supply { layout: board.layout } })
    }
  }

  found + @reserved
}

// The parts that haven't been cut from a new sheet.
fn Basis.wanted(self) -> List<Piece> {
  claim every piece: Piece {
    copies_in(result, piece) == max(0, copies_in(@listed, piece) - copies_from(@sawn, piece, true))
  }

  claim if @sawn.is_empty() { result == @listed }

  var cut = List<Piece>()
  for done, board in @sawn {
    invariant every piece: Piece {
      copies_in(cut, piece) == copies_from(@sawn[..done], piece, true)
    }

    if board.is_new() { cut.extend(board.layout.pieces()) }
  }

  less(@listed, cut)
}

fn Basis.is_early(self, offcut: Int) -> Bool { @printout is some(it) and it.early.has(offcut) }

// Which of the offcuts that are reserved or sawn were spoken for before a new sheet was sawn.
pub fn early_offcuts(shop: Workshop, line_id: LineId) -> List<Int> {
  basis = basis_of(shop, line_id)
  basis.offcuts().map(it => it.offcut).filter(id => basis.is_early(id))
}

fn Basis.line(self) -> Line {
  claim result.id == @id and result.material == @material
  claim result.sawn == @sawn and result.purchase.kerf == @kerf
  claim every piece: Piece { result.purchase.copies(piece) == @copies_left(piece) }
  claim every credit in result.credits { @has_offcut(credit.offcut) }
  claim if @printout is some(it) and @is_drawn_on(it) {
    result.purchase == it.purchase and result.credits == it.credits
  }

  claim if @sawn.is_empty() and @reserved.is_empty() and @printout is none {
    result.purchase == Purchase(@material.extent, @kerf, @listed) and result.credits == []
  }

  if @printout is some(it) and @agrees_with(it) { return @line_with(it.purchase, it.credits) }

  var line = @line_with(Purchase(@material.extent, @kerf, @wanted()), [])
  offcuts = @offcuts()
  line.credit_all(offcuts.filter(it => @is_early(it.offcut)))
  line.limit_saving(@real_saving(line))
  line.credit_all(offcuts.filter(it => not @is_early(it.offcut)))
  proof sheets_and_offcuts_are_all(@sawn)
  prove every piece: Piece { line.purchase.copies(piece) == @copies_left(piece) } by {
    filter_sum(offcuts, it => @is_early(it.offcut), it => it.supply.layout.copies(piece))
  }

  line
}

// Without the early offcuts, their parts might have gone on sheets that are now sawn, and needed
// none of their own. So they only save more than they did on the printout if the whole list, from
// new wood alone, would have taken that many more sheets than are sawn or still to buy.
fn Basis.real_saving(self, line: Line) -> Size {
  earlier = (@printout?.credits else [])
    .filter(it => line.credits.any(credit => credit.offcut == it.offcut))
    .sum(it => it.sheets)
  if line.sheets_saved() <= earlier { return earlier }

  otherwise = Purchase(@material.extent, @kerf, @listed).sheets.size
  max(earlier, otherwise - line.sheets_sawn() - line.sheets())
}

// The latest offcuts lose their credit first.
fn Line.limit_saving(edit self, most: Size) {
  claim identical(self, Line {
    ..old self,
    credits: @credits,
    sheets_without_offcuts: @sheets_without_offcuts,
  })

  claim @credits.map(it => it.offcut) == (old @credits).map(it => it.offcut)
  claim @sheets_saved() == min(most, (old self).sheets_saved())

  var limited = List<Credit>(), left = most
  for done, credit in @credits {
    invariant limited.sum(it => it.sheets)
      == most - left
      == min(most, @credits[..done].sum(it => it.sheets))

    sheets = min(credit.sheets, left)
    limited.push(Credit { ..credit, sheets })
    left -= sheets
  }

  @credits = limited
  @sheets_without_offcuts = @purchase.sheets.size + most - left
}

fn Basis.agrees_with(self, printout: Printout) -> Bool {
  claim result == @is_drawn_on(printout)

  offcuts = @offcuts()
  to_buy = less(@wanted(), pieces_on(offcuts))
  drawn = printout.purchase.pieces()
  proof sheets_and_offcuts_are_all(@sawn)
  printout.purchase.board == @material.extent
    and printout.purchase.kerf == @kerf
    and printout.credits.all(credit => offcuts.any(it => it.offcut == credit.offcut))
    and is_among(to_buy, drawn)
    and is_among(drawn, to_buy)
}

fn pieces_on(offcuts: [Booking]) -> List<Piece> {
  claim every piece: Piece { copies_in(result, piece) == copies_on(offcuts, piece) }

  offcuts.flat_map(it => it.supply.layout.pieces())
}

fn is_among(pieces: [Piece], others: [Piece]) -> Bool {
  claim result == every piece: Piece { copies_in(pieces, piece) <= copies_in(others, piece) }

  extra = less(pieces, others)
  prove extra.is_empty() or copies_in(extra, extra[0]) > 0
  extra.is_empty()
}

fn Basis.line_with(self, purchase: Purchase, credits: [Credit]) -> Line {
  proved require purchase.board == @material.extent

  Line {
    id: @id,
    material: @material,
    sawn: @sawn,
    sheets_without_offcuts: purchase.sheets.size + credits.sum(credit => credit.sheets),
    purchase,
    credits,
  }
}

fn less(pieces: [Piece], taken: [Piece]) -> List<Piece> {
  claim every it: Piece {
    copies_in(result, it) == max(0, copies_in(pieces, it) - copies_in(taken, it))
  }

  claim if taken.is_empty() { result == pieces }

  var to_skip = shopping.count_copies(taken), rest = List<Piece>()
  for done, piece in pieces {
    invariant every it: Piece {
      surplus = copies_in(pieces[..done], it) - copies_in(taken, it)
      copies_in(rest, it) == max(0, surplus) and (to_skip.get(it) else 0) == max(0, -surplus)
    }

    invariant if taken.is_empty() { rest == pieces[..done] }

    if (to_skip.get(piece) else 0) > 0 { to_skip[piece] -= 1 } else { rest.push(piece) }
  }

  rest
}

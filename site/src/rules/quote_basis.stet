// Where a line of a quote starts from, once some of its boards are sawn.
part of quote

// What was left of a line's plan when its latest board was sawn. Packing the remaining parts afresh
// would seldom give the same drawings, so these stand for as long as they're true.
pub data Printout {
  made_at: Int,
  purchase: Purchase,
  credits: List<Credit>,
  // The offcuts that were already spoken for when the latest new sheet was sawn.
  early: List<Int>,
}

// An offcut that's released and then reserved again is a new reservation, and isn't on it.
fn is_printed(reservation: Reservation, printout: Printout?) -> Bool {
  printout is some(it) and reservation.made_at < it.made_at
}

// All that a line depends on, but for the reservations that are newer than its printout.
data Basis {
  kitchen: Int,
  material_id: Int,
  material: Material,
  kerf: Kerf,
  listed: List<Piece>,
  sawn: List<Board>,
  reserved: List<(Int, Layout)>,
  printout: Printout?,
}

fn basis_of(shop: Workshop, kitchen: Int, material_id: Int) -> Basis {
  printout = copy shop.printouts.get((kitchen, material_id))
  Basis {
    kitchen,
    material_id,
    material: shop.materials[material_id],
    kerf: shop.kerf,
    listed: pieces_needed(shop.parts, kitchen, material_id),
    sawn: shop.sawn_for(kitchen, material_id),
    reserved: shop.reservations_for(kitchen, material_id)
      .filter(it => is_printed(it.1, printout))
      .map(it => (it.0, it.1.layout)),
    printout,
  }
}

// A sawn offcut counts as a reserved one does.
fn Basis.offcuts(self) -> List<(Int, Layout)> {
  var found = List<(Int, Layout)>()
  for board in @sawn {
    if board.source is :offcut(id) { found.push((id, board.layout)) }
  }

  found + @reserved
}

// The parts that haven't been cut from a new sheet.
fn Basis.wanted(self) -> List<Piece> {
  less(@listed, @sawn.filter(board => board.is_new()).flat_map(board => board.layout.pieces()))
}

fn Basis.is_early(self, offcut: Int) -> Bool { @printout is some(it) and it.early.has(offcut) }

// Which of the offcuts that are reserved or sawn were spoken for before a new sheet was sawn.
pub fn early_offcuts(shop: Workshop, kitchen: Int, material_id: Int) -> List<Int> {
  basis = basis_of(shop, kitchen, material_id)
  basis.offcuts().map(it => it.0).filter(id => basis.is_early(id))
}

fn Basis.line(self) -> Line {
  if @printout is some(it) and @agrees_with(it) { return @line_with(it.purchase, it.credits) }

  var line = @line_with(Purchase(@material.extent, @kerf, @wanted()), [])
  offcuts = @offcuts()
  line.credit_all(offcuts.filter(it => @is_early(it.0)))
  line.limit_saving(@real_saving(line))
  line.credit_all(offcuts.filter(it => not @is_early(it.0)))
  line
}

// Without the early offcuts, their parts might have gone on sheets that are now sawn, and needed
// none of their own. So they only save more than they did on the printout if the whole list, from
// new wood alone, would have taken that many more sheets than are sawn or still to buy.
fn Basis.real_saving(self, line: Line) -> Size {
  printed = (@printout?.credits else [])
    .filter(it => line.credits.any(credit => credit.offcut == it.offcut))
    .sum(it => it.sheets)
  if line.sheets_saved() <= printed { return printed }

  otherwise = Purchase(@material.extent, @kerf, @listed).sheets.size
  max(printed, otherwise - line.sheets_sawn() - line.sheets())
}

// The latest offcuts lose their credit first.
fn Line.limit_saving(edit self, most: Size) {
  var left = most
  for edit credit in @credits {
    credit.sheets = min(credit.sheets, left)
    left -= credit.sheets
  }

  @sheets_without_offcuts = @purchase.sheets.size + most - left
}

// Whether it's for today's sheet, saw and offcuts, and has just the parts that those leave to buy.
fn Basis.agrees_with(self, printout: Printout) -> Bool {
  offcuts = @offcuts()
  to_buy = less(@wanted(), offcuts.flat_map(it => it.1.pieces()))
  drawn = printout.purchase.pieces()
  printout.purchase.board == @material.extent
    and printout.purchase.kerf == @kerf
    and printout.credits.all(credit => offcuts.any(it => it.0 == credit.offcut))
    and less(to_buy, drawn).is_empty()
    and less(drawn, to_buy).is_empty()
}

fn Basis.line_with(self, purchase: Purchase, credits: [Credit]) -> Line {
  Line {
    kitchen: @kitchen,
    material_id: @material_id,
    material: @material,
    sawn: @sawn,
    sheets_without_offcuts: purchase.sheets.size + credits.sum(credit => credit.sheets),
    purchase,
    credits,
  }
}

fn less(pieces: [Piece], taken: [Piece]) -> List<Piece> {
  var to_skip = shopping.count_copies(taken), rest = List<Piece>()
  for piece in pieces {
    if (to_skip.get(piece) else 0) > 0 { to_skip[piece] -= 1 } else { rest.push(piece) }
  }

  rest
}

// What a line has to buy, and what its offcuts have saved, once some of its boards are sawn.
//
// Sawing keeps the rest of the line's plan as a printout, which stands until an edit makes it
// untrue. Then the line is drawn afresh, without the parts that were cut from new sheets. That can
// flatter an *early* offcut, which is one that was reserved before a new sheet was sawn, since its
// parts might have gone on that sheet. So the early offcuts' saving is limited, and no other's is.
//
// Six sides come from a sheet, and No. 1 holds one. after_sawing.tests has these three examples.
//
// 1. A kitchen needs 6. He reserves No. 1, saws a sheet of 5, and then changes the saw. Drawn
//    afresh, the sixth side takes a sheet of its own, and No. 1 seems to save that. But new wood
//    alone would have taken 1 sheet, and 1 is sawn. So No. 1 saves nothing.
// 2. A kitchen needs 12. He reserves No. 1, saws a sheet of 6, and then raises the quantity to 13.
//    New wood alone would take 3 sheets, where 1 is sawn and 1 is to buy. So No. 1 saves a sheet.
// 3. A kitchen needs 1. He saws a sheet for it, raises the quantity to 2, and only then reserves
//    No. 1. That isn't early, so it keeps the sheet that it takes off the shopping list, though
//    both sides would have come from one.
part of quote

// What was left of a line's plan when its latest board was sawn. Packing the remaining parts afresh
// would seldom give the same drawings, so these stand for as long as they're true.
pub data Printout {
  made_at: Int,
  purchase: Purchase,
  credits: List<Credit>,
  // The offcuts that were already reserved or sawn when the latest new sheet was sawn.
  early: List<Int>,
}

// Whether it has just what the line has to buy today, and no offcut has been reserved or released.
pub spec fn Printout.is_true_to(self, shop: Workshop, line_id: LineId) -> Bool {
  shop.materials.get(line_id.material)?.extent == @purchase.board
    and shop.kerf == @purchase.kerf
    and (every it in shop.booked(line_id) { it.made_at < @made_at })
    and (every credit in @credits { shop.uses_offcut(line_id, credit.offcut) })
    and every piece: Piece {
      @purchase.copies(piece) == copies_to_buy(shop, line_id, piece)
    }
}

// With nothing sawn there's no printout and no early offcut, so this is the whole list's estimate.
fn Basis.line(self) -> Line {
  claim result.id == @id and result.material == @material
  claim result.sawn == @sawn and result.purchase.kerf == @kerf
  claim every piece: Piece { result.purchase.copies(piece) == @copies_left(piece) }
  claim every credit in result.credits { @has_offcut(credit.offcut) }
  claim if @printout is some(it) and @is_drawn_on(it) {
    result.purchase == it.purchase and result.credits == it.credits
  }

  claim if @sawn.is_empty() and @reserved.is_empty() and @printout is none {
    result.purchase == Purchase(@material.extent, @kerf, @listed) and result.credits == []
  }

  if @printout is some(it) and @agrees_with(it) { return @line_with(it.purchase, it.credits) }

  var line = @line_with(Purchase(@material.extent, @kerf, @wanted()), [])
  offcuts = @offcuts()
  line.credit_all(offcuts.filter(it => @is_early(it.offcut)))
  line.limit_saving(@most_saved_early(line))
  line.credit_all(offcuts.filter(it => not @is_early(it.offcut)))
  proof sheets_and_offcuts_are_all(@sawn)
  prove every piece: Piece { line.purchase.copies(piece) == @copies_left(piece) } by {
    filter_sum(offcuts, it => @is_early(it.offcut), it => it.supply.layout.copies(piece))
  }

  line
}

fn Basis.is_early(self, offcut: Int) -> Bool { @printout is some(it) and it.early.has(offcut) }

// The most sheets that the early offcuts may be credited with. `line` has had just their parts
// taken out. They can keep what the printout gave them, or have as many as they've really saved.
fn Basis.most_saved_early(self, line: Line) -> Size {
  on_printout = (@printout?.credits else [])
    .filter(it => line.credits.any(credit => credit.offcut == it.offcut))
    .sum(it => it.sheets)

  // Packing the whole list is slow, and here it could make no difference.
  if line.sheets_saved() <= on_printout { return on_printout }

  from_new_wood_alone = Purchase(@material.extent, @kerf, @listed).sheets.size
  max(on_printout, from_new_wood_alone - line.sheets_sawn() - line.sheets())
}

// The latest offcuts lose their credit first.
fn Line.limit_saving(edit self, most: Size) {
  claim identical(self, Line {
    ..old self,
    credits: @credits,
    sheets_without_offcuts: @sheets_without_offcuts,
  })

  claim @credits.map(it => it.offcut) == (old @credits).map(it => it.offcut)
  claim @sheets_saved() == min(most, (old self).sheets_saved())

  var limited = List<Credit>(), left = most
  for done, credit in @credits {
    invariant limited.sum(it => it.sheets)
      == most - left
      == min(most, @credits[..done].sum(it => it.sheets))

    sheets = min(credit.sheets, left)
    limited.push(Credit { ..credit, sheets })
    left -= sheets
  }

  @credits = limited
  @sheets_without_offcuts = @purchase.sheets.size + most - left
}

// Those that are still reserved or sawn. One that has been released is early no longer.
pub fn early_offcuts(shop: Workshop, line_id: LineId) -> List<Int> {
  basis = basis_of(shop, line_id)
  basis.offcuts().map(it => it.offcut).filter(id => basis.is_early(id))
}

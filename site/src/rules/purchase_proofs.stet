// The lemmas that the proofs about estimates need.
part of purchase

pub proof fn sheets_hold_their_parts(purchase: Purchase) {
  claim purchase.area_on_sheets()
    <= purchase.sheets.size * (purchase.board.length * purchase.board.width)
}

// Every copy of a part that fits is on a sheet that's paid for, and no other part is.
pub proof fn prices_just_what_fits(purchase: Purchase, piece: Piece) {
  claim purchase.sheets.sum(sheet => sheet.copies(piece))
    == if piece.fits_on(purchase.board) { purchase.copies(piece) } else { 0 }
}

pub spec fn Purchase.has_on_sheet(self, index: Size, pieces: [Piece]) -> Bool {
  index < @sheets.size
    and every piece: Piece { copies_in(pieces, piece) <= @sheets[index].copies(piece) }
}

pub spec fn Purchase.has_lost_from(self, before: Purchase, index: Size, taken: [Piece]) -> Bool {
  index < @sheets.size == before.sheets.size and every piece: Piece {
    @sheets[index].copies(piece) == before.sheets[index].copies(piece) - copies_in(taken, piece)
  }
}

pub proof fn after_both(purchase: Purchase, first: [Supply], second: [Supply]) {
  claim purchase.after(first + second)
    == if purchase.after(first) is some(it) { it.after(second) } else { none }

  if second.size > 0 { after_both(purchase, first, second[..second.size - 1]) }
}

// Offcuts that have all the parts of one sheet between them, and say which, always save a sheet.
pub proof fn emptying_saves_a_sheet(purchase: Purchase, index: Size, supplies: [Supply]) {
  require index < purchase.sheets.size and every it in supplies { it.from_sheet == index }
  require every piece: Piece {
    supplies.sum(it => it.layout.copies(piece)) == purchase.sheets[index].copies(piece)
  }

  claim if purchase.after(supplies) is some(rest) { rest.sheets.size < purchase.sheets.size }

  takes_from_its_sheet(purchase, index, supplies)
  prove if purchase.after(supplies) is some(rest) and index < rest.sheets.size {
    rest.sheets[index].copies(rest.sheets[index].placements[0].piece) > 0
  }
}

proof fn takes_from_its_sheet(purchase: Purchase, index: Size, supplies: [Supply]) {
  require index < purchase.sheets.size and every it in supplies { it.from_sheet == index }
  require every piece: Piece {
    supplies.sum(it => it.layout.copies(piece)) <= purchase.sheets[index].copies(piece)
  }

  claim if purchase.after(supplies) is some(rest) {
    rest.sheets.size < purchase.sheets.size
      or (rest.sheets.size == purchase.sheets.size and every piece: Piece {
        rest.sheets[index].copies(piece) + supplies.sum(it => it.layout.copies(piece))
          == purchase.sheets[index].copies(piece)
      })
  }

  if supplies.size > 0 {
    takes_from_its_sheet(purchase, index, supplies[..supplies.size - 1])
  }
}

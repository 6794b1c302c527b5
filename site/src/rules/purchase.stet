// The purchase estimate: the new sheets or boards that one kitchen needs of one material. It's a
// list of real layouts, so it only ever changes by whole sheets.
import ./geometry { Extent, Kerf }
import ./layout { Layout, Piece }
import ./packing { copies_in }

pub type Purchase {
  pub readonly board: Extent,
  pub readonly kerf: Kerf,
  pub readonly sheets: List<Layout>,
  // The pieces that are too big for a new sheet, which the estimate can't price.
  pub readonly oversize: List<Piece>,
}
  claim every sheet in @sheets { sheet.board == @board and sheet.kerf == @kerf }
  // Nobody is told to buy a sheet that has nothing on it.
  claim every sheet in @sheets { not sheet.placements.is_empty() }

pub spec fn Purchase.copies(self, piece: Piece) -> Int {
  @sheets.sum(sheet => sheet.copies(piece)) + copies_in(@oversize, piece)
}

// Fills one sheet after another, each as full as it will go.
pub fn Purchase.new(board: Extent, kerf: Kerf, pieces: [Piece]) -> Purchase {
  claim result.board == board and result.kerf == kerf
  claim every piece: Piece { result.copies(piece) == copies_in(pieces, piece) }

  var sheets = List<Layout>(), waiting: List<Piece> = pieces
  while not waiting.is_empty() {
    filled = packing.fill_best(board, kerf, waiting)
    if filled.layout.placements.is_empty() { break }
    sheets.push(filled.layout)
    waiting = filled.left_over
  }

  Purchase { board, kerf, sheets, oversize: waiting }
}

pub fn Purchase.pieces(self) -> List<Piece> {
  claim every piece: Piece { copies_in(result, piece) == @copies(piece) }

  @sheets.flat_map(sheet => sheet.pieces()) + @oversize
}

// The estimate once these pieces have come from somewhere else. Packing fewer pieces afresh can,
// by bad luck, take more sheets. The old layouts are then kept, with gaps where the pieces were.
pub fn Purchase.without(self, taken: [Piece]) -> Purchase {
  claim result.board == @board and result.kerf == @kerf
  claim result.sheets.size <= @sheets.size
  claim every piece: Piece {
    result.copies(piece) == max(0, @copies(piece) - copies_in(taken, piece))
  }

  var struck = copy self
  for piece in taken { struck.strike(piece) }

  repacked = Purchase(@board, @kerf, struck.pieces())
  if repacked.sheets.size <= struck.sheets.size { repacked } else { struck }
}

// Takes one copy off the last sheet that has one, since later sheets are nearer to being empty.
fn Purchase.strike(edit self, piece: Piece) {
  if @sheets.find_last_where(sheet => sheet.copies(piece) > 0) is some(index) {
    _ = @sheets[index].strike(piece)
    if @sheets[index].placements.is_empty() { _ = @sheets.remove(index) }
  } else if @oversize.find(piece) is some(index) {
    _ = @oversize.remove(index)
  }
}

// The purchase estimate: the new sheets or boards that one kitchen needs of one material. It's a
// list of real layouts, so it only ever changes by whole sheets.
import json { Json }
import ./geometry { Extent, Kerf }
import ./layout { Layout, Piece }
import ./packing { area_of, copies_in }
import ./squeeze

part purchase_proofs

// Each offcut is tried in many ways, and packing a large kitchen afresh for each would take
// seconds.
const most_sheets_repacked = 8

// How many parts the search for a shorter plan may move. That's counted and not timed, so an
// estimate is the same on any device. It's 40,000, or less for a short list, which has few ways to
// be laid out.
fn effort_for_quote(piece_count: Size) -> Size {
  counted = min(piece_count, 20)
  100 * counted * counted
}

// This search is made hundreds of times for each decision, and a long list has no time for it.
const effort_for_gaps = 400
const most_parts_searched = 100

// An offcut's drawing, whose parts leave the estimate. If it's helping to empty one new sheet, this
// has that sheet's position.
pub data Supply { layout: Layout, from_sheet: Size? = none }

pub type Purchase {
  pub readonly board: Extent,
  pub readonly kerf: Kerf,
  pub readonly sheets: List<Layout>,
  // The pieces that are too big for a new sheet, which the estimate can't price.
  pub readonly oversize: List<Piece>,
}
  claim every sheet in @sheets { sheet.board == @board and sheet.kerf == @kerf }
  // Nobody is told to buy a sheet that has nothing on it.
  claim every sheet in @sheets { not sheet.placements.is_empty() }
  claim every sheet in @sheets { sheet.area_of_parts() <= @board.length * @board.width }
  // A part is left unpriced just when it can't come from a new sheet.
  claim every piece in @oversize { not piece.fits_on(@board) }

pub Purchase is Json

pub spec fn Purchase.copies(self, piece: Piece) -> Int {
  @sheets.sum(sheet => sheet.copies(piece)) + copies_in(@oversize, piece)
}

pub spec fn Purchase.area_on_sheets(self) -> Int { @sheets.sum(sheet => sheet.area_of_parts()) }

pub fn Purchase.new(board: Extent, kerf: Kerf, pieces: [Piece]) -> Purchase {
  claim result.board == board and result.kerf == kerf
  claim every piece: Piece { result.copies(piece) == copies_in(pieces, piece) }
  claim result.area_on_sheets() + area_of(result.oversize) == area_of(pieces)
  claim result.sheets.size <= Purchase.sheet_by_sheet(board, kerf, pieces).sheets.size
  claim terminates
  claim never panics except [prelude.Slice.sum]

  var purchase = Purchase.sheet_by_sheet(board, kerf, pieces)
  purchase.shorten(effort_for_quote(pieces.size))
  purchase
}

// Fills one sheet after another, each as full as it will go.
fn Purchase.sheet_by_sheet(board: Extent, kerf: Kerf, pieces: [Piece]) -> Purchase {
  claim result.board == board and result.kerf == kerf
  claim every piece: Piece { result.copies(piece) == copies_in(pieces, piece) }
  claim result.area_on_sheets() + area_of(result.oversize) == area_of(pieces)

  var sheets = List<Layout>(), waiting: List<Piece> = pieces
  while not waiting.is_empty() {
    decreases area_of(waiting)

    filled = packing.fill_best(board, kerf, waiting)
    if filled.layout.placements.is_empty() { break }
    sheets.push(filled.layout)
    waiting = filled.left_over
  }

  Purchase { board, kerf, sheets, oversize: waiting }
}

fn Purchase.shorten(edit self, effort: Size) {
  claim identical(self, Purchase { ..old self, sheets: @sheets })
    and @sheets.size <= old @sheets.size
  claim @area_on_sheets() == (old self).area_on_sheets()
  claim every piece: Piece { @copies(piece) == (old self).copies(piece) }

  if squeeze.fewer_sheets(@board, @kerf, @sheets, effort) is some(fewer) { @sheets = fewer }
}

pub fn Purchase.pieces(self) -> List<Piece> {
  claim every piece: Piece { copies_in(result, piece) == @copies(piece) }
  claim area_of(result) == @area_on_sheets() + area_of(@oversize)

  @sheets.flat_map(sheet => sheet.pieces()) + @oversize
}

// The estimate once these pieces have come from somewhere else. Packing the rest afresh would
// scatter a sheet that a team has begun to empty. So if they're all on `from_sheet`, they just come
// off that one, unless packing afresh takes fewer sheets.
pub fn Purchase.without(self, taken: [Piece], from_sheet: Size? = none) -> Purchase {
  claim result.board == @board and result.kerf == @kerf
  claim terminates
  claim never panics except [prelude.Slice.sum]
  claim result.sheets.size <= @sheets.size
  claim result.area_on_sheets() >= @area_on_sheets() - area_of(taken)
  claim every piece: Piece {
    result.copies(piece) == max(0, @copies(piece) - copies_in(taken, piece))
  }

  claim if from_sheet is some(index) and @has_on_sheet(index, taken) {
    result.sheets.size < @sheets.size or result.has_lost_from(self, index, taken)
  }

  var struck = copy self
  for done, piece in taken {
    invariant struck.area_on_sheets() >= @area_on_sheets() - area_of(taken[..done])

    struck.strike(piece)
  }

  struck.close_gaps()
  if from_sheet is some(index)
      and @lifted_from(index, taken) is some(lifted)
      and lifted.sheets.size <= struck.sheets.size {
    struck = lifted
  }

  struck.drop_idle_cuts()
  struck
}

// Takes one copy off the last sheet that has one, since later sheets are nearer to being empty.
fn Purchase.strike(edit self, piece: Piece) {
  claim @board == old @board and @kerf == old @kerf and @sheets.size <= old @sheets.size
  claim every it: Piece {
    @copies(it) == max(0, (old self).copies(it) - Int(it == piece))
  }

  claim @area_on_sheets() >= (old self).area_on_sheets() - piece.area()

  if @sheets.find_last_where(sheet => sheet.copies(piece) > 0) is some(index) {
    _ = @sheets[index].strike(piece)
    if @sheets[index].placements.is_empty() { _ = @sheets.remove(index) }
  } else if @oversize.find(piece) is some(index) {
    _ = @oversize.remove(index)
  }
}

// Packs the emptiest sheets afresh. By bad luck that can take more sheets than before, and then the
// search for a shorter plan starts from the old layouts, gaps and all.
fn Purchase.close_gaps(edit self) {
  claim @board == old @board and @kerf == old @kerf
  claim @sheets.size <= old @sheets.size
  claim @area_on_sheets() == (old self).area_on_sheets()
  claim every piece: Piece { @copies(piece) == (old self).copies(piece) }

  @sheets.sort_by(sheet => -sheet.used_area())
  settled = max(0, @sheets.size - most_sheets_repacked)
  loose = Purchase { ..self, sheets: @sheets[settled..], oversize: [] }
  repacked = Purchase.sheet_by_sheet(@board, @kerf, loose.pieces())
  prove every piece in repacked.oversize { false } by {
    prices_just_what_fits(loose, piece)
    prove copies_in(repacked.oversize, piece) > 0
  }

  var best = if repacked.sheets.size <= loose.sheets.size { repacked } else { loose }
  if @sheets.sum(sheet => sheet.placements.size) <= most_parts_searched {
    best.shorten(effort_for_gaps)
  }

  @sheets.truncate(settled)
  @sheets.extend(best.sheets)
  @oversize.extend(best.oversize)
}

// The other sheets stay just as they are. It's none unless this one has all of the pieces.
fn Purchase.lifted_from(self, index: Size, taken: [Piece]) -> Purchase? {
  claim if result is some(rest) {
    rest.board == @board
      and rest.kerf == @kerf
      and rest.area_on_sheets() == @area_on_sheets() - area_of(taken)
      and every piece: Piece {
        rest.copies(piece) == @copies(piece) - copies_in(taken, piece)
      }
  }

  claim (result is none) == not @has_on_sheet(index, taken)
  claim if result is some(rest) {
    rest.sheets.size < @sheets.size or rest.has_lost_from(self, index, taken)
  }

  var sheet = try @sheets.get(index)
  for done, piece in taken {
    invariant sheet.area_of_parts() == @sheets[index].area_of_parts() - area_of(taken[..done])
    invariant every it: Piece {
      sheet.copies(it) == @sheets[index].copies(it) - copies_in(taken[..done], it)
    }

    if not sheet.strike(piece) { return none }
  }

  var rest = copy self
  if sheet.placements.is_empty() {
    _ = rest.sheets.remove(index)
  } else {
    rest.sheets[index] = sheet
  }

  rest
}

// A sheet that wasn't packed afresh still has the cuts for the parts that it has lost.
fn Purchase.drop_idle_cuts(edit self) {
  claim identical(self, Purchase { ..old self, sheets: @sheets })
    and @sheets.size == old @sheets.size
  claim @area_on_sheets() == (old self).area_on_sheets()
  claim every piece: Piece { @copies(piece) == (old self).copies(piece) }
  claim every i, sheet in @sheets { packing.has_same_pieces(sheet, (old @sheets)[i]) }

  for i in 0..@sheets.size {
    invariant every j, sheet in @sheets { packing.has_same_pieces(sheet, (old @sheets)[j]) }
    invariant @area_on_sheets() == (old self).area_on_sheets()
    invariant every piece: Piece { @copies(piece) == (old self).copies(piece) }

    if @sheets[i].has_idle_cut() and @sheets[i].sawn_again(@board, @kerf) is some(redrawn) {
      @sheets[i] = redrawn
    }
  }
}

// The estimate once this sheet has been sawn. The others stay just as they're drawn.
pub fn Purchase.without_sheet(self, index: Size) -> Purchase {
  require index < @sheets.size
  claim result.board == @board and result.kerf == @kerf
  claim result.sheets == @sheets.without(index)
  claim every piece: Piece {
    result.copies(piece) == @copies(piece) - @sheets[index].copies(piece)
  }

  var rest = copy self
  _ = rest.sheets.remove(index)
  rest
}

// The estimate once these offcuts' parts have been taken out, one offcut after another. It's none
// only if `without` panics or never ends.
pub spec fn Purchase.after(self, supplies: [Supply]) -> Purchase? {
  last = supplies.last() else return self
  before = try @after(supplies[..supplies.size - 1])
  if not (before.without(last.layout.pieces(), from_sheet: last.from_sheet) returns _) {
    return none
  }

  before.without(last.layout.pieces(), from_sheet: last.from_sheet)
}

pub fn Purchase.without_each(self, supplies: [Supply]) -> Purchase {
  claim @after(supplies) == result
  claim result.sheets.size <= @sheets.size

  var rest = copy self
  for done, supply in supplies {
    invariant @after(supplies[..done]) == rest

    rest = rest.without(supply.layout.pieces(), from_sheet: supply.from_sheet)
  }

  rest
}

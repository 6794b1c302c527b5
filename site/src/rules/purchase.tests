import ./layout { Grain }

const sheet = Extent { length: 2440, width: 1220 }

fn pieces(count: Size, length: Int, width: Int, grain: Grain = :along) -> List<Piece> {
  List.filled(count, Piece { part: length, extent: Extent { length, width }, grain })
}

fn sheets_for(wanted: [Piece], kerf: Kerf = 3) -> Int { Purchase(sheet, kerf, wanted).sheets.size }

test "six cabinet sides come from a sheet, and a seventh takes another" {
  expect sheets_for([]) == 0
  expect sheets_for(pieces(6, 720, 560)) == 1
  expect sheets_for(pieces(7, 720, 560)) == 2
}

test "parts that may be turned can need fewer sheets" {
  expect sheets_for(pieces(3, 1200, 800)) == 2
  expect sheets_for(pieces(3, 1200, 800, grain: :either_way)) == 1
}

test "six backs that may be turned come from one sheet, whichever way round they're written" {
  expect sheets_for(pieces(6, 716, 596, grain: :either_way)) == 1
  expect sheets_for(pieces(6, 596, 716, grain: :either_way)) == 1
}

test "the blade's width decides whether two halves come from one sheet" {
  expect sheets_for(pieces(2, 2440, 610)) == 2
  expect sheets_for(pieces(2, 2440, 608), kerf: 4) == 1
  expect sheets_for(pieces(2, 2440, 608), kerf: 5) == 2
}

test "a part that's too big for a sheet is set aside, and the rest are still counted" {
  purchase = Purchase(sheet, 3, pieces(1, 1000, 1300) + pieces(2, 720, 560))
  expect purchase.sheets.size == 1 and purchase.oversize == pieces(1, 1000, 1300)
}

test "taking parts away saves nothing until a whole sheet is empty" {
  purchase = Purchase(sheet, 3, pieces(8, 720, 560))
  expect purchase.without(pieces(1, 720, 560)).sheets.size == 2
  expect purchase.without(pieces(2, 720, 560)).sheets.size == 1
}

type Side = Int where 1 <= it <= 30

test "a piece is oversize just when it can't come from a sheet" (sizes: List<(Side, Side, Grain)>) {
  wanted = sizes.flat_map(((length, width, grain)) => pieces(2, length * 100, width * 50, grain))
  purchase = Purchase(sheet, 3, wanted)
  expect purchase.oversize.size == wanted.count(piece => not piece.fits_on(sheet))
  expect purchase.pieces().size == wanted.size
}

test "a piece that doesn't fit is no reason to skip a different one" {
  purchase = Purchase(sheet, 3, pieces(1, 100, 1250) + pieces(1, 100, 50))
  expect purchase.sheets.size == 1 and purchase.oversize.size == 1
}

test "28 stiles and rails come from three boards, if each strip has the right mix" {
  lengths = [(14, 716), (2, 376), (4, 326), (6, 276), (2, 176)]
  wanted = lengths.flat_map(((count, length)) => pieces(count, length, 70))
  expect Purchase(Extent { length: 2400, width: 150 }, 4, wanted).sheets.size == 3
}

test "a sheet that isn't there, or that lacks the parts, makes no difference" {
  purchase = Purchase(sheet, 3, pieces(8, 720, 560))
  taken = pieces(3, 720, 560)
  expect purchase.without(taken, from_sheet: each(1, 2)) == purchase.without(taken)
}

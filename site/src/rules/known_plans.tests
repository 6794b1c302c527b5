// Cutting lists for which a short plan is known, since each was made by sawing up that many sheets.
// The sawing shares nothing with the rules, and mustn't be merged with them.
import random { Rng }
import ./geometry { Extent }
import ./helpers { extent }
import ./layout { Grain, Piece }
import ./purchase { Purchase }
import ./squeeze

const kerf = 3

data Known { board: Extent, sheets: Int, pieces: List<Piece> }

fn ply_part(edit rng: Rng, part: Int) -> Piece {
  width = [100, 280, 300, 400, 540, 560][rng.below(6)]
  grain: Grain = if rng.below(4) == 0 { :either_way } else { :along }
  Piece { part, extent: extent(364 + 50 * rng.below(18), width), grain }
}

fn oak_part(edit rng: Rng, part: Int) -> Piece {
  width = if rng.below(6) == 0 { 140 } else { 70 }
  Piece { part, extent: extent(176 + 30 * rng.below(25), width), grain: :along }
}

// Takes any of the parts from the corner of a panel, and goes on with both remainders.
fn saw_up(edit rng: Rng, length: Int, width: Int, parts: [Piece]) -> List<Piece> {
  fitting = parts.filter(it => it.extent.length <= length and it.extent.width <= width)
  piece = rng.choice(fitting) else return []
  (a, b) = (piece.extent.length, piece.extent.width)
  is_ripped = width - b < 100 or rng.below(2) == 0
  end = saw_up(edit rng, length - a - kerf, if is_ripped { b } else { width }, parts)
  strip = saw_up(edit rng, if is_ripped { length } else { a }, width - b - kerf, parts)
  end + strip + [piece]
}

fn known_plan(seed: Int) -> Known {
  var rng = random.new(seed), parts = List<Piece>(), pieces = List<Piece>()
  is_oak = seed % 3 == 0
  board = if is_oak { extent(2400, 150) } else { extent(2440, 1220) }
  for id in 0..4 + rng.below(6) {
    parts.push(if is_oak { oak_part(edit rng, id) } else { ply_part(edit rng, id) })
  }

  sheets = 1 + rng.below(6)
  for _ in 0..sheets {
    pieces.extend(saw_up(edit rng, board.length, board.width, parts))
  }

  Known { board, sheets, pieces }
}

test "hardly any estimate is longer than a plan that's known" {
  set_time_limit(120s)
  too_long = List.filled_by(300, known_plan)
    .count(known => Purchase(known.board, kerf, known.pieces).sheets.size > known.sheets)
  expect too_long <= 3
}

test "the search is never called off above a plan that's known" (seed: u32) {
  known = known_plan(seed)
  expect squeeze.fewest_possible(known.board, kerf, known.pieces) <= known.sheets
}

test "the same parts get the same plan, however they're listed" (seed: u32) {
  known = known_plan(seed)
  expect Purchase(known.board, kerf, known.pieces)
    == Purchase(known.board, kerf, known.pieces.reversed())
}

test "few estimates are too long once a part has been taken out of them" {
  set_time_limit(120s)
  too_long = List.filled_by(300, known_plan).count(known => {
    extra = Piece { part: 99, extent: extent(1500, min(600, known.board.width)), grain: :along }
    rest = Purchase(known.board, kerf, known.pieces + [extra]).without([extra])
    rest.sheets.size > known.sheets
  })

  expect too_long <= 7
}

test "any sheet is saved if its parts leave in two lots, and each lot says which sheet it's from" (
  seed: u32,
) {
  known = known_plan(seed)
  purchase = Purchase(known.board, kerf, known.pieces)
  index = Int(seed) % purchase.sheets.size
  pieces = purchase.sheets[index].pieces()
  rest = purchase
    .without(pieces[..pieces.size / 2], from_sheet: index)
    .without(pieces[pieces.size / 2..], from_sheet: index)
  expect rest.sheets.size < purchase.sheets.size
}

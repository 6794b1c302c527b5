// Counting and comparing heaps of pieces, in which only the number of copies matters.
import ./layout { Piece }
import ./packing { copies_in }

// How many copies there are of each part, in the order of the cutting list.
pub fn count_copies(pieces: [Piece]) -> Map<Piece, Int> {
  claim every piece: Piece { (result.get(piece) else 0) == copies_in(pieces, piece) }

  ordered = pieces.sorted_by(it => it.part)
  var counts = Map<Piece, Int>()
  for done, piece in ordered {
    invariant every it: Piece { (counts.get(it) else 0) == copies_in(ordered[..done], it) }

    counts.get_or_insert(piece, 0) += 1
  }

  counts
}

// The pieces that are left, in their order, once one has gone for each that's taken.
pub fn less(pieces: [Piece], taken: [Piece]) -> List<Piece> {
  claim every it: Piece {
    copies_in(result, it) == max(0, copies_in(pieces, it) - copies_in(taken, it))
  }

  claim if taken.is_empty() { result == pieces }

  var to_skip = count_copies(taken), rest = List<Piece>()
  for done, piece in pieces {
    invariant every it: Piece {
      surplus = copies_in(pieces[..done], it) - copies_in(taken, it)
      copies_in(rest, it) == max(0, surplus) and (to_skip.get(it) else 0) == max(0, -surplus)
    }

    invariant if taken.is_empty() { rest == pieces[..done] }

    if (to_skip.get(piece) else 0) > 0 { to_skip[piece] -= 1 } else { rest.push(piece) }
  }

  rest
}

pub fn is_among(pieces: [Piece], others: [Piece]) -> Bool {
  claim result == every piece: Piece { copies_in(pieces, piece) <= copies_in(others, piece) }

  extra = less(pieces, others)
  prove extra.is_empty() or copies_in(extra, extra[0]) > 0
  extra.is_empty()
}

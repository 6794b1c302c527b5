// The rules of the saw, said a second time in terms of the wood itself, one square millimetre at a
// time. Layout's claims are written with the same geometry that does the sawing, so a slip in that
// would change both. The spec functions here call none of it, and mustn't be merged with it.
import ./geometry { Cut, Extent, Kerf, Offset, Rect }
import ./layout { Layout, Piece }

// The square millimetre whose top left corner is here.
data Square { x: Offset, y: Offset }

spec fn covers(rect: Rect, square: Square) -> Bool {
  rect.left <= square.x < rect.right and rect.top <= square.y < rect.bottom
}

spec fn is_on(board: Extent, square: Square) -> Bool {
  square.x < board.length and square.y < board.width
}

// How far the square lies past the line that the blade follows.
spec fn past_line(cut: Cut, square: Square) -> Int {
  (if cut.direction == :rip { square.y } else { square.x }) - cut.at
}

spec fn is_dust(cut: Cut, kerf: Kerf, square: Square) -> Bool {
  covers(cut.panel, square) and 0 <= past_line(cut, square) < kerf
}

// Whether at least `kerf` millimetres of other wood lie between the two.
spec fn are_apart(a: Square, b: Square, kerf: Kerf) -> Bool {
  a.x - b.x > kerf or b.x - a.x > kerf or a.y - b.y > kerf or b.y - a.y > kerf
}

// Each square of the panel goes to the near piece, the dust or the far piece, and no other does.
pub proof fn a_cut_divides_its_panel(cut: Cut, kerf: Kerf, square: Square) {
  claim covers(cut.near(), square) == (covers(cut.panel, square) and past_line(cut, square) < 0)
  claim (cut.far(kerf) is some(far) and covers(far, square))
    == (covers(cut.panel, square) and past_line(cut, square) >= kerf)
}

// The fence's setting is the size of the near piece.
pub proof fn the_fence_measures_the_near_piece(cut: Cut) {
  claim if cut.direction == :rip {
    cut.measure() == cut.near().bottom - cut.near().top
  } else {
    cut.measure() == cut.near().right - cut.near().left
  }
}

pub proof fn a_cut_frees_just_its_two_pieces(cut: Cut, kerf: Kerf, rect: Rect) {
  claim cut.frees(rect, kerf) == (rect == cut.near() or some(rect) == cut.far(kerf))
}

pub proof fn clear_means_room_for_the_blade(a: Rect, b: Rect, kerf: Kerf) {
  claim a.is_clear_of(b, kerf) == every p: Square {
    every q: Square {
      if covers(a, p) and covers(b, q) { are_apart(p, q, kerf) }
    }
  }

  // These are the two squares that come closest.
  spec p = Square { x: b.left.clamp(a.left, a.right - 1), y: b.top.clamp(a.top, a.bottom - 1) }
  spec q = Square { x: p.x.clamp(b.left, b.right - 1), y: p.y.clamp(b.top, b.bottom - 1) }
  prove covers(a, p) and covers(b, q) and a.is_clear_of(b, kerf) == are_apart(p, q, kerf)
}

// A cut that misses takes no wood from `rect`. Within its panel, the reverse is true too.
pub proof fn missed_means_untouched(cut: Cut, kerf: Kerf, rect: Rect) {
  spec is_untouched = every square: Square {
    not (covers(rect, square) and is_dust(cut, kerf, square))
  }

  claim if cut.misses(rect, kerf) { is_untouched }
  claim if cut.panel.contains(rect) and is_untouched { cut.misses(rect, kerf) }

  spec nearest = if cut.direction == :rip {
    Square { x: rect.left, y: max(rect.top, cut.at) }
  } else {
    Square { x: max(rect.left, cut.at), y: rect.top }
  }

  prove if cut.panel.contains(rect) and not cut.misses(rect, kerf) {
    covers(rect, nearest) and is_dust(cut, kerf, nearest)
  }
}

// Whether a piece may be `length` along the board's grain, and `width` across it.
spec fn respects_grain(piece: Piece, length: Int, width: Int) -> Bool {
  (length == piece.extent.length and width == piece.extent.width)
    or (piece.grain == :either_way
      and length == piece.extent.width
      and width == piece.extent.length)
}

pub proof fn fitting_respects_grain(piece: Piece, board: Extent) {
  claim piece.fits_on(board) == any lying: Extent {
    respects_grain(piece, lying.length, lying.width)
      and lying.length <= board.length
      and lying.width <= board.width
  }

  prove respects_grain(piece, piece.extent.length, piece.extent.width)

  spec turned = Extent { length: piece.extent.width, width: piece.extent.length }
  prove if piece.grain == :either_way { respects_grain(piece, turned.length, turned.width) }
}

// What must never happen to a carpenter who follows a drawing.
pub proof fn no_part_is_spoiled(layout: Layout) {
  // No part comes out the wrong size, or with its grain the wrong way.
  claim every placed in layout.placements {
    rect = placed.rect
    respects_grain(placed.piece, rect.right - rect.left, rect.bottom - rect.top)
  }

  // No part counts on wood that isn't there, or that the blade will take.
  claim every placed in layout.placements {
    every square: Square {
      if covers(placed.rect, square) {
        is_on(layout.board, square)
          and every cut in layout.cuts { not is_dust(cut, layout.kerf, square) }
      }
    }
  }

  // No two parts share any wood, or lie too close for the blade to pass.
  claim every i, a in layout.placements {
    every j, b in layout.placements {
      every p: Square {
        every q: Square {
          if i != j and covers(a.rect, p) and covers(b.rect, q) { are_apart(p, q, layout.kerf) }
        }
      }
    }
  }
}

// A leftover that goes back to the rack is wood that's still there once the parts have been cut.
pub proof fn no_spare_is_imaginary(layout: Layout, square: Square) {
  claim every i, spare in layout.spares {
    if covers(spare, square) {
      is_on(layout.board, square)
        and (every cut in layout.cuts { not is_dust(cut, layout.kerf, square) })
        and (every placed in layout.placements { not covers(placed.rect, square) })
        and (every j, other in layout.spares { i == j or not covers(other, square) })
    }
  }
}

// No cut has to stop partway, since its panel is still in one piece when its turn comes.
pub proof fn each_panel_is_whole(layout: Layout, square: Square) {
  claim every i, cut in layout.cuts {
    if covers(cut.panel, square) {
      is_on(layout.board, square)
        and every j in 0..i { not is_dust(layout.cuts[j], layout.kerf, square) }
    }
  }
}

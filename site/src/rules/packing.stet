// Choosing which pieces to take from a board, and where. These are rules of thumb, which look for a
// good layout and not the best one. Whatever they choose, Layout keeps it fit to saw.
import ./geometry { Direction, Extent, Kerf, max_mm }
import ./layout { Layout, Piece, Spot }

// A board that has been filled, and the pieces that it had no room for.
pub data Filled { layout: Layout, left_over: List<Piece> }

// Which cut to make first, when a piece needs two.
pub type Opening = keep_largest_spare | rip_first | crosscut_first

// Which way to lay a piece that may be turned.
pub type Turning = snuggest | most_copies

pub table Habit | opening: Opening    | turning: Turning {
  thrifty       | :keep_largest_spare | :snuggest
  in_strips     | :rip_first          | :snuggest
  in_lengths    | :crosscut_first     | :snuggest
  in_grids      | :keep_largest_spare | :most_copies
}

// If no piece may be turned, the last habit would only repeat the first.
pub fn habits_for(pieces: [Piece]) -> List<Habit> {
  claim not result.is_empty()

  may_turn = pieces.any(piece => piece.grain == :either_way)
  Habit.all.filter(habit => may_turn or habit != :in_grids)
}

pub type Order = largest | longest | widest

pub spec fn copies_in(pieces: [Piece], piece: Piece) -> Int {
  pieces.count(other => other == piece)
}

// Whether each piece is on the board or left over, and none has been made up.
pub spec fn accounts_for(filled: Filled, pieces: [Piece]) -> Bool {
  every piece: Piece {
    filled.layout.copies(piece) + copies_in(filled.left_over, piece) == copies_in(pieces, piece)
  }
}

pub spec fn area_of(pieces: [Piece]) -> Int { pieces.sum(piece => piece.area()) }

// Whether the pieces have the area that they had, and those on the board have no more than it does.
pub spec fn conserves_area(filled: Filled, pieces: [Piece]) -> Bool {
  layout = filled.layout
  layout.area_of_parts() + area_of(filled.left_over) == area_of(pieces)
    and layout.area_of_parts() <= layout.board.length * layout.board.width
}

pub fn in_order(pieces: [Piece], order: Order) -> List<Piece> {
  claim is_permutation(result, pieces)

  pieces.sorted_by(piece => rank(piece, order))
}

// The part's id breaks ties, so that the same pieces pack the same way however they're listed.
fn rank(piece: Piece, order: Order) -> (Int, Int, Int) {
  extent = piece.extent
  match order {
    :largest => (-extent.area(), -extent.length, piece.part)
    :longest => (-extent.length, -extent.width, piece.part)
    :widest => (-extent.width, -extent.length, piece.part)
  }
}

// Takes the pieces in the order given, and skips any that no longer fit.
pub fn fill(board: Extent, kerf: Kerf, pieces: [Piece], habit: Habit) -> Filled {
  claim result.layout.board == board and result.layout.kerf == kerf
  claim accounts_for(result, pieces)
  claim conserves_area(result, pieces)
  claim result.layout.placements.is_empty() == pieces.all(piece => not piece.fits_on(board))

  var layout = Layout(board, kerf), left_over = List<Piece>()
  for done, piece in pieces {
    invariant layout.area_left() <= board.length * board.width
    invariant layout.area_of_parts() + area_of(left_over) == area_of(pieces[..done])
    invariant if layout.placements.is_empty() {
      layout.spares == [board.rect()] and left_over.all(it => not it.fits_on(board))
    }

    // Copies of a part come in runs, and if there was no room for one there's none for the next.
    is_hopeless = left_over.last() is some(last) and last == piece
    if not is_hopeless and snuggest_spot(layout, piece, habit) is some(spot) {
      layout.place(piece, spot)
    } else {
      left_over.push(piece)
    }
  }

  Filled { layout, left_over }
}

// Tries every order and habit, and keeps whichever uses the most of the board.
pub fn fill_best(board: Extent, kerf: Kerf, pieces: [Piece]) -> Filled {
  claim result.layout.board == board and result.layout.kerf == kerf
  claim accounts_for(result, pieces)
  claim conserves_area(result, pieces)
  claim result.layout.placements.is_empty() == pieces.all(piece => not piece.fits_on(board))

  var best = Filled { layout: Layout(board, kerf), left_over: pieces }
  spec can_start = pieces.any(piece => piece.fits_on(board))
  for orders_tried, order in Order.all {
    ordered = in_order(pieces, order)
    for habits_tried, habit in habits_for(pieces) {
      invariant can_start or best.layout.placements.is_empty()
      invariant if can_start and orders_tried + habits_tried > 0 {
        not best.layout.placements.is_empty()
      }

      filled = fill(board, kerf, ordered, habit)
      proof parts_have_area(filled.layout)
      if filled.layout.used_area() > best.layout.used_area() { best = filled }
    }
  }

  best
}

proof fn parts_have_area(layout: Layout) {
  claim if layout.placements.is_empty() {
    layout.area_of_parts() == 0
  } else {
    layout.area_of_parts() > 0
  }
}

pub spec fn has_same_pieces(a: Layout, b: Layout) -> Bool {
  every piece: Piece { a.copies(piece) == b.copies(piece) }
}

// The same pieces on the same board, for another saw, if they all still fit.
pub fn relaid(layout: Layout, kerf: Kerf) -> Layout? {
  claim if result is some(it) {
    it.board == layout.board and it.kerf == kerf and has_same_pieces(it, layout)
  }

  claim terminates
  claim never panics except [prelude.Slice.sum]

  pieces = layout.pieces()
  for habit in habits_for(pieces) {
    filled = fill(layout.board, kerf, pieces, habit)
    if filled.left_over.is_empty() { return filled.layout }
  }

  best = fill_best(layout.board, kerf, pieces)
  if best.left_over.is_empty() { return best.layout }

  // The rules of thumb can miss a layout that they found for the old saw, even with more room.
  layout.sawn_again(layout.board, kerf)
}

// The spare that the piece comes closest to filling, along either of its sides.
pub fn snuggest_spot(layout: Layout, piece: Piece, habit: Habit) -> Spot? {
  claim (result is none) == layout.spares.all(spare => not piece.fits_on(spare.extent()))
  claim if result is some(spot) { layout.has_room_for(piece, spot) }

  var best: Spot? = none, least_slack = max_mm
  for index, spare in layout.spares {
    invariant if best is none { least_slack == max_mm }

    room = spare.extent()
    if not piece.fits_on(room) { continue }

    extent = lay(piece, room, layout.kerf, habit.turning)
    if slack(room, extent) < least_slack {
      best = Spot { spare: index, extent, first_cut: first_cut(habit.opening, room, extent) }
      least_slack = slack(room, extent)
    }
  }

  best
}

// Which way round to lay a piece that fits in `room`.
fn lay(piece: Piece, room: Extent, kerf: Kerf, turning: Turning) -> Extent {
  (straight, turned) = (piece.extent, piece.extent.turned())
  if piece.grain == :along or not room.holds(turned) { return straight }
  if not room.holds(straight) { return turned }

  is_better_turned = match turning {
    :snuggest => slack(room, turned) < slack(room, straight)
    :most_copies => copies_to_fill(room, turned, kerf) > copies_to_fill(room, straight, kerf)
  }

  if is_better_turned { turned } else { straight }
}

pub fn slack(room: Extent, extent: Extent) -> Int {
  min(room.length - extent.length, room.width - extent.width)
}

fn copies_to_fill(room: Extent, extent: Extent, kerf: Kerf) -> Int {
  ((room.length + kerf) / (extent.length + kerf)) * ((room.width + kerf) / (extent.width + kerf))
}

fn first_cut(opening: Opening, room: Extent, extent: Extent) -> Direction {
  match opening {
    :rip_first => :rip
    :crosscut_first => :crosscut
    :keep_largest_spare => {
      strip = room.length * (room.width - extent.width)
      end = (room.length - extent.length) * room.width
      if strip >= end { :rip } else { :crosscut }
    }
  }
}

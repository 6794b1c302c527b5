// How one board is sawn into parts. A Layout can only be made by sawing, and its claims are the
// rules of the saw, so whatever chooses the cuts can't break them.
import json { Json }
import ./geometry { Cut, Direction, Extent, Kerf, Mm, Rect }

// Whether a part's length has to follow the grain.
pub type Grain = along | either_way

// One copy of a line in a cutting list. `part` is that line's id.
pub data Piece { part: Int, extent: Extent, grain: Grain }

// The ways that the piece may lie on a board.
pub fn Piece.may_lie_as(self, extent: Extent) -> Bool {
  extent == @extent or (@grain == :either_way and extent == @extent.turned())
}

pub fn Piece.fits_on(self, board: Extent) -> Bool {
  board.holds(@extent) or (@grain == :either_way and board.turned().holds(@extent))
}

pub data Placement { piece: Piece, rect: Rect }

pub fn Placement.is_turned(self) -> Bool { @rect.extent() != @piece.extent }

// Whether `rect` is the board itself, or falls free at one of these cuts.
fn is_sawn_free(rect: Rect, board: Extent, cuts: [Cut], kerf: Kerf) -> Bool {
  rect == board.rect() or cuts.any(cut => cut.frees(rect, kerf))
}

fn comes_out_whole(rect: Rect, board: Extent, cuts: [Cut], kerf: Kerf) -> Bool {
  is_sawn_free(rect, board, cuts, kerf)
    and board.rect().contains(rect)
    and cuts.all(cut => cut.misses(rect, kerf))
}

pub type Layout {
  pub readonly board: Extent,
  pub readonly kerf: Kerf,
  pub readonly cuts: List<Cut>,
  pub readonly placements: List<Placement>,
  pub readonly spares: List<Rect>,
}
  // Each cut goes right through the board, or through a panel that an earlier cut set free and that
  // no other has touched since.
  // allow(slow-guard): one offcut has few cuts.
  claim every i in 0..@cuts.size { comes_out_whole(@cuts[i].panel, @board, @cuts[..i], @kerf) }
  // Each part is the size on its cutting list, and its grain runs the right way.
  claim every placed in @placements { placed.piece.may_lie_as(placed.rect.extent()) }
  // Those cuts set each part free. It doesn't hang off the board, and the blade never nicks it.
  // allow(slow-guard): one offcut has few parts.
  claim every placed in @placements { comes_out_whole(placed.rect, @board, @cuts, @kerf) }
  // No part is within a kerf of another.
  // allow(slow-guard): one offcut has few parts.
  claim every i in 0..@placements.size {
    every j in 0..i { @placements[i].rect.is_clear_of(@placements[j].rect, @kerf) }
  }
  // The same is true of the spare wood, which is where the next part will come from.
  // allow(slow-guard): one offcut has few spares.
  claim every i in 0..@spares.size {
    comes_out_whole(@spares[i], @board, @cuts, @kerf)
      and (every placed in @placements { @spares[i].is_clear_of(placed.rect, @kerf) })
      and (every j in 0..i { @spares[i].is_clear_of(@spares[j], @kerf) })
  }

// A saved layout is tested against those claims as it's read.
pub Layout is Json

pub fn Layout.new(board: Extent, kerf: Kerf) -> Layout {
  Layout { board, kerf, cuts: [], placements: [], spares: [board.rect()] }
}

pub fn Layout.pieces(self) -> List<Piece> { @placements.map(placed => placed.piece) }

pub fn Layout.copies(self, piece: Piece) -> Int {
  @placements.count(placed => placed.piece == piece)
}

// `part` is the id of a line in a cutting list.
pub fn Layout.copies_of(self, part: Int) -> Int {
  @placements.count(placed => placed.piece.part == part)
}

pub fn Layout.has_part(self, part: Int) -> Bool {
  claim result == (@copies_of(part) > 0)

  @placements.any(placed => placed.piece.part == part)
}

// The parts on it that couldn't come from this new sheet or board.
pub fn Layout.too_big_for(self, sheet: Extent) -> List<Piece> {
  claim result.is_empty() == @placements.all(placed => placed.piece.fits_on(sheet))

  @pieces().filter(piece => not piece.fits_on(sheet))
}

pub fn Layout.used_area(self) -> Int {
  claim result == @area_of_parts()

  @placements.sum(placed => placed.piece.extent.area())
}

pub spec fn Piece.area(self) -> Int { @extent.length * @extent.width }
pub spec fn Layout.area_of_parts(self) -> Int { @placements.sum(placed => placed.piece.area()) }

spec fn area_of(rect: Rect) -> Int { (rect.right - rect.left) * (rect.bottom - rect.top) }

// All the wood that hasn't turned to dust.
pub spec fn Layout.area_left(self) -> Int { @area_of_parts() + @spares.sum(area_of) }

// It's rounded up, so that a sheet with anything on it never looks empty.
pub fn Layout.percent_used(self) -> Int { (@used_area() * 100).ceil_div(@board.area()) }

// Where to take a piece from: which spare, lying which way, and with which cut first.
pub data Spot { spare: Size, extent: Extent, first_cut: Direction }

// Whether `place` can take the piece from there.
pub spec fn Layout.has_room_for(self, piece: Piece, spot: Spot) -> Bool {
  spot.spare < @spares.size
    and @spares[spot.spare].extent().holds(spot.extent)
    and piece.may_lie_as(spot.extent)
}

// Saws the piece from the top left corner of a spare, in two cuts at most.
pub fn Layout.place(edit self, piece: Piece, spot: Spot) {
  require spot.spare < @spares.size and @spares[spot.spare].extent().holds(spot.extent)
  require piece.may_lie_as(spot.extent)
  claim @board == old @board and @kerf == old @kerf
  claim @pieces() == old @pieces() + [piece]
  claim every it: Piece { @copies(it) == (old self).copies(it) + Int(it == piece) }
  claim @area_of_parts() == (old self).area_of_parts() + piece.area()
  claim @area_left() <= (old self).area_left()

  if spot.first_cut == :rip { @trim(spot.spare, :rip, spot.extent.width) }
  @trim(spot.spare, :crosscut, spot.extent.length)
  @trim(spot.spare, :rip, spot.extent.width)
  prove @spares[spot.spare].extent() == spot.extent
  prove area_of(@spares[spot.spare]) == piece.area()
  @placements.push(Placement { piece, rect: @spares.remove(spot.spare) })
}

// Cuts a spare down to `measure`, if it's larger. What comes off becomes another spare.
fn Layout.trim(edit self, index: Size, direction: Direction, measure: Mm) {
  require index < @spares.size
  claim @spares.sum(area_of) <= (old @spares).sum(area_of)

  panel = @spares[index]
  (start, end) = if direction == :rip {
    (panel.top, panel.bottom)
  } else {
    (panel.left, panel.right)
  }

  if start + measure >= end { return }

  cut = Cut { panel, direction, at: start + measure }
  prove area_of(cut.near()) + (cut.far(@kerf).map(area_of) else 0) <= area_of(panel)

  @cuts.push(cut)
  @spares[index] = cut.near()
  if cut.far(@kerf) is some(rest) { @spares.push(rest) }
}

// Whether some cut gives no part an edge. Only striking a part out leaves one.
pub fn Layout.has_idle_cut(self) -> Bool {
  @cuts.any(cut => not @placements.any(placed => cut.runs_along(placed.rect)))
}

// The parts in the same order on another board or with another blade, with any gaps closed up and
// no idle cut. It's none if they no longer fit, which takes a smaller board or a wider blade.
pub fn Layout.sawn_again(self, board: Extent, kerf: Kerf) -> Layout? {
  claim if result is some(it) {
    it.board == board and it.kerf == kerf and it.pieces() == @pieces()
  }

  needs = try @room_needed(kerf)

  // For each of the new spares, this has the panel that it stands for in the old layout.
  var again = Layout(board, kerf), origins: List<Rect?> = [@board.rect()]
  for cut in @cuts {
    invariant origins.size == again.spares.size

    index = origins.find(cut.panel) else continue
    if needs.get(cut.near()) is some(near) {
      again.trim(index, cut.direction, if cut.direction == :rip { near.width } else { near.length })
      origins[index] = cut.near()
      if again.spares.size > origins.size { origins.push(cut.far(@kerf)) }
    } else {
      // There's nothing to cut off, so whatever lay beyond the blade moves up.
      origins[index] = cut.far(@kerf)
    }
  }

  for placed in @placements {
    invariant origins.size <= again.spares.size

    spot = Spot {
      spare: try origins.find(placed.rect),
      extent: placed.rect.extent(),
      first_cut: :rip,
    }

    if not again.spares[spot.spare].extent().holds(spot.extent) { return none }
    again.place(placed.piece, spot)
    _ = origins.remove(spot.spare)
  }

  again
}

// For each panel that has parts on it, the least wood that they'd take with this blade.
fn Layout.room_needed(self, kerf: Kerf) -> Map<Rect, Extent>? {
  var needs = Map.of(@placements, placed => (placed.rect, placed.rect.extent()))
  for cut in reverse @cuts {
    sides = [some(cut.near()), cut.far(@kerf)].filter_map(side => needs.get(try side))
    match sides {
      [near, far] => needs[cut.panel] = try near.joined(far, cut.direction, kerf)
      [only] => needs[cut.panel] = only
      else => {}
    }
  }

  needs
}

// Turns one copy of the piece back into spare wood, and leaves its cuts for `sawn_again` to drop.
// Returns false if there's none here.
pub fn Layout.strike(edit self, piece: Piece) -> Bool {
  index = @placements.find_where(placed => placed.piece == piece) else return false
  @spares.push(@placements.remove(index).rect)
  true
}

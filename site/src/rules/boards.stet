// The boards of a cutting plan, and what will be left of them.
import ./geometry { Extent }
import ./layout { Layout }
import ./quote { Line }
import ./records { Board, Offcut, Source }
import ./workshop { Workshop }

// First the new sheets, and then the reserved offcuts.
pub fn unsawn(shop: Workshop, line: Line) -> List<Board> {
  sheets = line.purchase.sheets
  numbers = free_numbers(line.sawn, sheets.size)
  List.filled_by(sheets.size, i => drawn(line, :new(numbers[i]), sheets[i]))
    + line.credits.filter_map(
      it => drawn(line, :offcut(it.offcut), (try shop.reservations.get(it.offcut)).layout)
    )
}

// A board keeps its place in the plan when it's sawn.
pub fn all(shop: Workshop, line: Line) -> List<Board> {
  (line.sawn + unsawn(shop, line)).sorted_by(board => match board.source {
    :new(number) => (0, number)
    :offcut(id) => (1, line.credits.find_where(it => it.offcut == id) else line.credits.size)
  })
}

// The boards that a kitchen has still to saw.
pub fn remaining(shop: Workshop, lines: [Line]) -> List<Board> {
  lines.flat_map(line => unsawn(shop, line))
}

// The lowest that no sawn sheet has. So when one more is sawn, the others keep theirs.
fn free_numbers(sawn: [Board], count: Size) -> List<Int> {
  var numbers = List<Int>(), next = 1
  while numbers.size < count {
    if sawn.all(board => board.source != :new(next)) { numbers.push(next) }
    next += 1
  }

  numbers
}

fn drawn(line: Line, source: Source, layout: Layout) -> Board {
  Board {
    kitchen: line.kitchen,
    material_id: line.material_id,
    material: line.material,
    source,
    layout,
  }
}

pub fn are_drawn_alike(plan: [Board], shown: [Board]) -> Bool {
  if plan.size != shown.size { return false }
  for i, board in plan {
    if not board.is_drawn_as(shown[i]) { return false }
  }

  true
}

// The material and size of each spare in a board's drawing that's worth keeping.
spec fn useful_spares(board: Board) -> [(Int, Extent)] {
  board.layout.spares
    .map(spare => spare.extent())
    .filter(extent => board.material.form.is_worth_keeping(extent))
    .map(extent => (board.material_id, extent))
}

// Each of these boards' useful spares, once, unless he has unticked it.
pub spec fn kept_from(boards: [Board], unticked: [Int]) -> [(Int, Extent)] {
  offered = boards.flat_map(useful_spares)
  range_list(0, offered.size).filter(i => not unticked.has(i)).map(i => offered[i])
}

// The pieces that will be worth keeping, once these boards have been cut as drawn.
pub fn leftovers(shop: Workshop, boards: [Board]) -> List<Offcut> {
  boards.flat_map(board => {
    note = "Left from {origin(shop, board)}"
    board.layout.spares
      .map(spare => spare.extent())
      .filter(extent => board.material.form.is_worth_keeping(extent))
      .map(extent => Offcut { material: board.material_id, extent, note })
  })
}

fn origin(shop: Workshop, board: Board) -> Text {
  match board.source {
    :new(number) => "{board.material.form.one} {number} of {shop.kitchens[board.kitchen].name}"
    :offcut(id) => "No. {id}"
  }
}

pub fn ticked(offered: [Offcut], unticked: [Int]) -> List<Offcut> {
  var kept = List<Offcut>()
  for i, leftover in offered {
    if not unticked.has(i) { kept.push(leftover) }
  }

  kept
}

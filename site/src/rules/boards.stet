// The boards of a cutting plan, and what will be left of them.
import ./geometry { Extent }
import ./layout { Layout }
import ./quote { Line, Quote }
import ./records { Board, Offcut, Source }
import ./workshop { Workshop }

pub spec fn is_from(board: Board, line: Line) -> Bool {
  board.kitchen == line.id.kitchen
    and board.material_id == line.id.material
    and board.material == line.material
}

// Whether `rest` has the same drawings as `sheets`, in the same order, but for this board's.
pub spec fn is_all_but(rest: [Layout], sheets: [Layout], board: Board) -> Bool {
  if not board.is_new() { return rest == sheets }
  any i, sheet in sheets { sheet == board.layout and rest == sheets.without(i) }
}

// Whether it's this sheet of the line's estimate, under a number that no sawn sheet has.
pub spec fn is_sheet(board: Board, line: Line, index: Int) -> Bool {
  board.is_new()
    and line.purchase.sheets.get(index) == board.layout
    and line.sawn.all(it => it.source != board.source)
}

pub spec fn is_reserved(board: Board, shop: Workshop) -> Bool {
  board.source is :offcut(id)
    and shop.reservations.get(id) is some(reservation)
    and reservation.kitchen == board.kitchen
    and reservation.supply.layout == board.layout
    and shop.offcuts.get(id)?.material == board.material_id
}

// The material and drawing of each new sheet.
pub spec fn sheets_in(plan: [Board]) -> [(Int, Layout)] {
  plan.filter(it => it.is_new()).map(it => (it.material_id, it.layout))
}

pub spec fn sheets_to_buy(line: Line) -> [(Int, Layout)] {
  line.purchase.sheets.map(sheet => (line.id.material, sheet))
}

spec fn is_booked_for(id: Int, shop: Workshop, line: Line) -> Bool {
  shop.reservations.get(id)?.kitchen == line.id.kitchen
    and shop.offcuts.get(id)?.material == line.id.material
}

// First the new sheets, and then the reserved offcuts.
pub fn unsawn(shop: Workshop, line: Line) -> List<Board> {
  claim sheets_in(result) == sheets_to_buy(line)
  claim every id: Int {
    result.count(it => it.source == :offcut(id)) == Int(is_booked_for(id, shop, line))
  }

  claim result.size == line.purchase.sheets.size + shop.booked(line.id).size
  claim every i, it in shop.booked(line.id) {
    result[line.purchase.sheets.size + i].source == :offcut(it.offcut)
  }

  claim every i, board in result {
    is_from(board, line)
      and if i < line.purchase.sheets.size {
        is_sheet(board, line, i)
      } else {
        is_reserved(board, shop)
      }
  }

  numbers = free_numbers(line.sawn, line.sheets())
  var plan = List<Board>()
  for i, sheet in line.purchase.sheets { plan.push(drawn(line, :new(numbers[i]), sheet)) }
  reserved = shop.bookings_for(line.id)
  for done, booking in reserved {
    invariant every other: Int {
      plan.count(it => it.source == :offcut(other))
        == reserved[..done].count(it => it.offcut == other)
    }

    plan.push(drawn(line, :offcut(booking.offcut), booking.supply.layout))
  }

  prove every id: Int {
    reserved.count(it => it.offcut == id) == Int(is_booked_for(id, shop, line))
  }

  plan
}

// A board keeps its place in the plan when it's sawn.
pub fn all(shop: Workshop, line: Line) -> List<Board> {
  (line.sawn + unsawn(shop, line)).sorted_by(board => match board.source {
    :new(number) => (0, number)
    :offcut(id) => (1, line.credits.find_where(it => it.offcut == id) else line.credits.size)
  })
}

// The boards that a kitchen has still to saw.
pub fn remaining(shop: Workshop, lines: [Line]) -> List<Board> {
  claim every board in result { lines.any(line => is_from(board, line)) }
  claim sheets_in(result) == lines.flat_map(sheets_to_buy)
  claim every id: Int {
    result.count(it => it.source == :offcut(id))
      == lines.count(line => is_booked_for(id, shop, line))
  }

  claim every board in result {
    if board.is_new() {
      lines.any(line => is_from(board, line) and line.sawn.all(it => it.source != board.source))
    } else {
      is_reserved(board, shop)
    }
  }

  lines.flat_map(line => unsawn(shop, line))
}

// A quote has one line for the material of each of its kitchen's reservations.
pub proof fn each_reservation_has_one_line(shop: Workshop, quote: Quote, id: Int) {
  require quote.is_true_to(shop)
  claim quote.lines.count(line => is_booked_for(id, shop, line))
    == Int(shop.reservations.get(id)?.kitchen == quote.kitchen)
}

// The lowest that no sawn sheet has. So when one more is sawn, the others keep theirs.
fn free_numbers(sawn: [Board], count: Size) -> List<Int> {
  claim result.size == count
  claim every number in result { sawn.all(board => board.source != :new(number)) }

  var numbers = List<Int>(), next = 1
  while numbers.size < count {
    if sawn.all(board => board.source != :new(next)) { numbers.push(next) }
    next += 1
  }

  numbers
}

fn drawn(line: Line, source: Source, layout: Layout) -> Board {
  Board {
    kitchen: line.id.kitchen,
    material_id: line.id.material,
    material: line.material,
    source,
    layout,
  }
}

pub fn are_drawn_alike(plan: [Board], shown: [Board]) -> Bool {
  claim result
    == (plan.size == shown.size and every i, board in plan { board.is_drawn_as(shown[i]) })

  if plan.size != shown.size { return false }
  for i, board in plan {
    if not board.is_drawn_as(shown[i]) { return false }
  }

  true
}

// The material and size of each spare in a board's drawing that's worth keeping.
pub spec fn useful_spares(board: Board) -> [(Int, Extent)] {
  board.layout.spares
    .map(spare => spare.extent())
    .filter(extent => board.material.form.is_worth_keeping(extent))
    .map(extent => (board.material_id, extent))
}

// Each of these boards' useful spares, once, unless he has unticked it.
pub spec fn kept_from(boards: [Board], unticked: [Int]) -> [(Int, Extent)] {
  without(boards.flat_map(useful_spares), unticked)
}

spec fn without(offered: [(Int, Extent)], unticked: [Int]) -> [(Int, Extent)] {
  last = offered.last() else return []
  without(offered[..offered.size - 1], unticked)
    + if unticked.has(offered.size - 1) { [] } else { [last] }
}

pub proof fn alike_boards_leave_the_same(plan: [Board], shown: [Board]) {
  require plan.size == shown.size and every i, board in plan { board.is_drawn_as(shown[i]) }
  claim plan.flat_map(useful_spares) == shown.flat_map(useful_spares)

  if plan.size > 0 {
    alike_boards_leave_the_same(plan[..plan.size - 1], shown[..shown.size - 1])
  }
}

// The pieces that will be worth keeping, once these boards have been cut as drawn.
pub fn leftovers(shop: Workshop, boards: [Board]) -> List<Offcut> {
  claim result.map(it => (it.material, it.extent)) == boards.flat_map(useful_spares)
  claim every it in result {
    it.pile == :queue and boards.any(board => board.material_id == it.material)
  }

  var found = List<Offcut>()
  for done, board in boards {
    invariant found.map(it => (it.material, it.extent)) == boards[..done].flat_map(useful_spares)

    note = "Left from {origin(shop, board)}"
    useful = board.layout.spares
      .map(spare => spare.extent())
      .filter(extent => board.material.form.is_worth_keeping(extent))
    found.extend(useful.map(extent => Offcut { material: board.material_id, extent, note }))
  }

  found
}

fn origin(shop: Workshop, board: Board) -> Text {
  match board.source {
    :new(number) => "{board.material.form.one} {number} of {shop.kitchens[board.kitchen].name}"
    :offcut(id) => "No. {id}"
  }
}

pub fn ticked(offered: [Offcut], unticked: [Int]) -> List<Offcut> {
  claim result.map(it => (it.material, it.extent))
    == without(offered.map(it => (it.material, it.extent)), unticked)
  claim every it in result { offered.has(it) }

  var kept = List<Offcut>()
  for i, leftover in offered {
    if not unticked.has(i) { kept.push(leftover) }
  }

  kept
}

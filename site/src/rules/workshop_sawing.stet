// Marking boards as sawn, and racking what's left of them.
part of workshop

pub fn Workshop.sawn_for(self, kitchen: Int, material: Int) -> List<Board> {
  @sawn.filter(board => board.kitchen == kitchen and board.material_id == material)
}

// `shown` is the board as he saw it in the plan, and `unticked` has the positions of those of its
// leftovers that he doesn't want.
pub fn Workshop.saw(edit self, shown: Board, unticked: [Int]) {
  if not @materials.has(shown.material_id) { fail Refusal.redrawn }

  line = quote.line_for(self, shown.kitchen, shown.material_id)
  plan = boards.unsawn(self, line)
  index = plan.find_where(it => it.is_drawn_as(shown)) else fail Refusal.redrawn
  board = plan[index]
  kept = boards.ticked(boards.leftovers(self, [board]), unticked)

  early = if board.is_new() {
    line.credits.map(it => it.offcut)
  } else {
    quote.early_offcuts(self, board.kitchen, board.material_id)
  }

  @next_id += 1
  @printouts[(board.kitchen, board.material_id)] = Printout {
    made_at: @next_id,
    purchase: if board.is_new() { line.purchase.without_sheet(index) } else { line.purchase },
    credits: line.credits,
    early,
  }

  if board.source is :offcut(id) { @remove_offcut(id) }
  @sawn.push(board)
  @rack(kept)
}

fn Workshop.rack(edit self, leftovers: [Offcut]) {
  for leftover in leftovers { _ = @add_offcut(leftover) }
}

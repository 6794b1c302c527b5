// Marking boards as sawn, and racking what's left of them.
part of workshop

pub fn Workshop.sawn_for(self, kitchen: Int, material: Int) -> List<Board> {
  @sawn.filter(board => board.kitchen == kitchen and board.material_id == material)
}

// `shown` is the board as he saw it in the plan, and `unticked` has the positions of those of its
// leftovers that he doesn't want.
pub fn Workshop.saw(edit self, shown: Board, unticked: [Int]) {
  if not @materials.has(shown.material_id) { fail Refusal.redrawn }

  line = quote.line_for(self, shown.kitchen, shown.material_id)
  board =
    boards.unsawn(self, line).first_where(it => it.is_drawn_as(shown)) else fail Refusal.redrawn
  kept = boards.ticked(boards.leftovers(self, [board]), unticked)
  if board.source is :offcut(id) { @remove_offcut(id) }
  @sawn.push(board)
  @rack(kept)
}

fn Workshop.rack(edit self, leftovers: [Offcut]) {
  for leftover in leftovers { _ = @add_offcut(leftover) }
}

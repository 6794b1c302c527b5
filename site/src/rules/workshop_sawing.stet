// Marking boards as sawn, and racking what's left of them.
part of workshop

pub fn Workshop.sawn_for(self, kitchen: Int, material: Int) -> List<Board> {
  @sawn.filter(board => board.kitchen == kitchen and board.material_id == material)
}

// `shown` is the board as he saw it in the plan, and `unticked` has the positions of those of its
// leftovers that he doesn't want.
pub fn Workshop.saw(edit self, shown: Board, unticked: [Int]) {
  if not @materials.has(shown.material_id) { fail Refusal.redrawn }

  line = quote.line_for(self, shown.kitchen, shown.material_id)
  plan = boards.unsawn(self, line)
  index = plan.find_where(it => it.is_drawn_as(shown)) else fail Refusal.redrawn
  board = plan[index]
  kept = boards.ticked(boards.leftovers(self, [board]), unticked)

  early = if board.is_new() {
    line.credits.map(it => it.offcut)
  } else {
    quote.early_offcuts(self, board.kitchen, board.material_id)
  }

  @next_id += 1
  @printouts[(board.kitchen, board.material_id)] = Printout {
    made_at: @next_id,
    purchase: if board.is_new() { line.purchase.without_sheet(index) } else { line.purchase },
    credits: line.credits,
    early,
  }

  if board.source is :offcut(id) { @remove_offcut(id) }
  @sawn.push(board)
  @rack(kept)
}

// The kitchen has been built, so all its remaining boards are taken as sawn. `shown` has those as
// he saw them, and `unticked` the positions of the leftovers that he doesn't want.
pub fn Workshop.finish_kitchen(edit self, id: Int, shown: [Board], unticked: [Int]) {
  claim if fails { identical(self, old self) } else { @has_lost_just_kitchen(old self, id) }
  claim identical(@materials, old @materials) and @kerf == old @kerf

  // Its own offcuts leave the rack, and no others are touched.
  claim if succeeds {
    every key: Int {
      is_used = (old @reservations).get(key)?.kitchen == id
      key >= old @next_offcut
        or @offcuts.get(key) == if is_used { none } else { (old @offcuts).get(key) }
    }
  }

  claim if succeeds {
    @has_racked(old @next_offcut, boards.kept_from(shown, unticked))
  }

  if not @kitchens.has(id) { fail Refusal.gone }

  plan = boards.remaining(self, quote.lines_for(self, id))
  if not boards.are_drawn_alike(plan, shown) { fail Refusal.redrawn }

  kept = boards.ticked(boards.leftovers(self, plan), unticked)
  used = @reserved_for(id)
  for done, offcut in used {
    invariant every key: Int {
      is_gone = used[..done].has(key)
      @offcuts.get(key) == (if is_gone { none } else { (old @offcuts).get(key) })
        and @reservations.get(key) == (if is_gone { none } else { (old @reservations).get(key) })
    }

    @remove_offcut(offcut)
  }

  @remove_kitchen(id)
  prove @has_lost_just_kitchen(old self, id)
  @rack(kept)
}

pub fn Workshop.reserved_for(self, kitchen: Int) -> List<Int> {
  claim every id: Int {
    result.has(id) == (@reservations.get(id)?.kitchen == kitchen)
  }

  claim every i in 0..result.size {
    every j in 0..i { result[i] != result[j] }
  }

  @reservations.keys().filter(id => @reservations[id].kitchen == kitchen)
}

// Whether the offcuts from this number on are just these materials and sizes, all in the queue.
spec fn Workshop.has_racked(self, first: Int, pieces: [(Int, Extent)]) -> Bool {
  @next_offcut == first + pieces.size and every i, piece in pieces {
    @offcuts.get(first + i) is some(it) and (it.material, it.extent) == piece and it.pile == :queue
  }
}

fn Workshop.rack(edit self, leftovers: [Offcut]) {
  for done, leftover in leftovers {
    invariant @next_offcut == old @next_offcut + done
    invariant every i in 0..done { @offcuts.get(old @next_offcut + i) == leftovers[i] }

    _ = @add_offcut(leftover)
  }
}

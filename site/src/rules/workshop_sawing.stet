// Marking boards as sawn, and racking what's left of them.
part of workshop

// The boards of a line that are sawn, in the order that they were.
pub spec fn Workshop.sawn_on(self, line_id: LineId) -> [Board] {
  @sawn.filter(it => it.kitchen == line_id.kitchen and it.material_id == line_id.material)
}

pub fn Workshop.sawn_for(self, line_id: LineId) -> List<Board> {
  claim result == @sawn_on(line_id)

  @sawn.filter(board => board.line_id() == line_id)
}

// Whether this board has joined those that are sawn, at today's price. No other reservation has
// changed, nor any other line's printout.
pub spec fn Workshop.has_sawn_just(self, before: Workshop, board: Board) -> Bool {
  identical(@parts, before.parts)
    and identical(@materials, before.materials)
    and identical(@kitchens, before.kitchens)
    and @kerf == before.kerf
    and @materials.get(board.material_id) is some(material)
    and @sawn == before.sawn + [Board { ..board, material }]
    and every line: LineId {
      if line != board.line_id() {
        @printouts.get(line) == before.printouts.get(line) and @booked(line) == before.booked(line)
      }
    }
}

// Whether the board's line now has a true printout, which is `line` without that board.
pub spec fn Workshop.keeps_rest_of(self, line: Line, board: Board) -> Bool {
  @printouts.get(board.line_id()) is some(printout)
    and printout.is_true_to(self, board.line_id())
    and printout.credits == line.credits
    and boards.is_all_but(printout.purchase.sheets, line.purchase.sheets, board)
}

// `shown` is the board as he saw it in the plan, and `unticked` has the positions of those of its
// leftovers that he doesn't want.
pub fn Workshop.saw(edit self, shown: Board, unticked: [Int]) {
  spec line_id = shown.line_id()

  // It's refused just if it isn't in the plan as he saw it, and always if it's already sawn.
  claim succeeds
    == ((old @materials).has(line_id.material)
      and boards.unsawn(old self, quote.line_for(old self, line_id))
        .any(it => it.is_drawn_as(shown)))
  claim if (old @sawn).any(it => it.has_place_of(shown)) { fails }
  claim if fails { identical(self, old self) } else { @has_sawn_just(old self, shown) }
  claim if succeeds { @keeps_rest_of(quote.line_for(old self, line_id), shown) }

  // If it's an offcut it leaves the rack, and nothing else does.
  claim if succeeds {
    every id: Int {
      id >= old @next_offcut
        or @offcuts.get(id)
          == if shown.source == :offcut(id) { none } else { (old @offcuts).get(id) }
    }
  }

  claim if succeeds {
    @has_racked(old @next_offcut, boards.kept_from([shown], unticked))
  }

  if not @materials.has(shown.material_id) { fail Refusal.redrawn }

  line = quote.line_for(self, shown.line_id())
  plan = boards.unsawn(self, line)
  index = plan.find_where(it => it.is_drawn_as(shown)) else fail Refusal.redrawn
  board = plan[index]
  kept = boards.ticked(boards.leftovers(self, [board]), unticked)

  match board.source {
    :new(_) => @saw_sheet(board, line, index)
    :offcut(id) => @saw_offcut(board, line, id)
  }

  spec sawn = self
  @rack(kept)
  proof racking_keeps_printouts(sawn, self, line_id)
}

fn Workshop.saw_sheet(edit self, board: Board, line: Line, index: Size) {
  proved require line.is_true_to(self)
    and boards.is_from(board, line)
    and boards.is_sheet(board, line, index)
  claim @has_sawn_just(old self, board) and @keeps_rest_of(line, board)
  claim identical(@offcuts, old @offcuts) and @next_offcut == old @next_offcut

  purchase = line.purchase.without_sheet(index)
  proof sheet_is_still_needed(self, line, index)

  // Every offcut that the line has so far becomes early.
  @record_sawn(board, purchase, line.credits, early: line.credits.map(it => it.offcut))
  prove every part: Int {
    @copies_taken(part) == (old self).copies_taken(part) + board.layout.copies_of(part)
  }
}

fn Workshop.saw_offcut(edit self, board: Board, line: Line, id: Int) {
  proved require line.is_true_to(self) and boards.is_from(board, line)
  proved require board.source == :offcut(id) and boards.is_reserved(board, self)
  claim @has_sawn_just(old self, board) and @keeps_rest_of(line, board)
  claim @next_offcut == old @next_offcut
  claim every other: Int {
    @offcuts.get(other) == if other == id { none } else { (old @offcuts).get(other) }
  }

  // Sawing an offcut uses no new wood, so it makes no other early.
  early = quote.early_offcuts(self, board.line_id())
  @remove_offcut(id)
  proof removal_frees_one(old self, self, id)
  prove every key: LineId {
    if key != board.line_id() { @booked(key) == (old self).booked(key) }
  } by {
    if key != board.line_id() { filter_all((old self).booked(key), it => it.offcut != id) }
  }

  @record_sawn(board, line.purchase, line.credits, early: early)
  prove every part: Int { @copies_taken(part) == (old self).copies_taken(part) }
}

// Keeps the board, and the rest of its line's plan as the printout.
fn Workshop.record_sawn(edit self, board: Board, rest: Purchase, credits: [Credit], early: [Int]) {
  proved require @could_have_sawn(board)

  // The clock moves on, so the printout is later than every reservation so far.
  @next_id += 1
  @printouts[board.line_id()] = Printout { made_at: @next_id, purchase: rest, credits, early }
  @sawn.push(board)
}

// The kitchen has been built, so all its remaining boards are taken as sawn. `shown` has those as
// he saw them, and `unticked` the positions of the leftovers that he doesn't want.
pub fn Workshop.finish_kitchen(edit self, id: Int, shown: [Board], unticked: [Int]) {
  claim succeeds
    == ((old @kitchens).has(id)
      and boards.are_drawn_alike(boards.remaining(old self, quote.lines_for(old self, id)), shown))
  claim if fails { identical(self, old self) } else { @has_lost_just_kitchen(old self, id) }
  claim identical(@materials, old @materials) and @kerf == old @kerf

  // Its own offcuts leave the rack, and no others are touched.
  claim if succeeds {
    every key: Int {
      is_used = (old @reservations).get(key)?.kitchen == id
      key >= old @next_offcut
        or @offcuts.get(key) == if is_used { none } else { (old @offcuts).get(key) }
    }
  }

  claim if succeeds {
    @has_racked(old @next_offcut, boards.kept_from(shown, unticked))
  }

  if not @kitchens.has(id) { fail Refusal.gone }

  plan = boards.remaining(self, quote.lines_for(self, id))
  if not boards.are_drawn_alike(plan, shown) { fail Refusal.redrawn }

  kept = boards.ticked(boards.leftovers(self, plan), unticked)
  proof boards.alike_boards_leave_the_same(plan, shown)
  used = @reserved_for(id)
  for done, offcut in used {
    invariant every key: Int {
      is_gone = used[..done].has(key)
      @offcuts.get(key) == (if is_gone { none } else { (old @offcuts).get(key) })
        and @reservations.get(key) == (if is_gone { none } else { (old @reservations).get(key) })
    }

    @remove_offcut(offcut)
  }

  @remove_kitchen(id)
  prove @has_lost_just_kitchen(old self, id)
  @rack(kept)
}

pub fn Workshop.reserved_for(self, kitchen: Int) -> List<Int> {
  claim every id: Int {
    result.has(id) == (@reservations.get(id)?.kitchen == kitchen)
  }

  claim every i in 0..result.size {
    every j in 0..i { result[i] != result[j] }
  }

  @reservations.keys().filter(id => @reservations[id].kitchen == kitchen)
}

// Whether the offcuts from this number on are just these materials and sizes, all in the queue.
spec fn Workshop.has_racked(self, first: Int, pieces: [(Int, Extent)]) -> Bool {
  @next_offcut == first + pieces.size and every i, piece in pieces {
    @offcuts.get(first + i) is some(it) and (it.material, it.extent) == piece and it.pile == :queue
  }
}

fn Workshop.rack(edit self, leftovers: [Offcut]) {
  proved require every it in leftovers { it.pile == :queue and @materials.has(it.material) }
  claim succeeds
  claim identical(self, Workshop { ..old self, offcuts: @offcuts, next_offcut: @next_offcut })
  claim every id: Int {
    id >= old @next_offcut or @offcuts.get(id) == (old @offcuts).get(id)
  }

  claim @has_racked(old @next_offcut, leftovers.map(it => (it.material, it.extent)))

  for done, leftover in leftovers {
    invariant @next_offcut == old @next_offcut + done
    invariant every i in 0..done { @offcuts.get(old @next_offcut + i) == leftovers[i] }

    _ = @add_offcut(leftover)
  }
}

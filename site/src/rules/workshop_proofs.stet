// The spec functions and lemmas that the proofs about the workshop need.
part of workshop

// ---- Reserving and editing

pub spec fn Workshop.differs_only_in_rack(self, before: Workshop) -> Bool {
  identical(self, Workshop { ..before, offcuts: @offcuts, reservations: @reservations })
}

// Whether the rack has the same offcuts, and the same ones are scrap.
pub spec fn Workshop.has_same_wood(self, before: Workshop) -> Bool {
  every id: Int {
    (now, was) = (@offcuts.get(id), before.offcuts.get(id))
    now?.material == was?.material
      and now?.extent == was?.extent
      and (now?.pile == :scrap) == (was?.pile == :scrap)
  }
}

// Whether it no longer suits its offcut, or has a part of which there were too many in `all`, and
// for which there's now no room.
spec fn Workshop.has_reason_to_release(
  self,
  id: Int,
  reservation: Reservation,
  all: Map<Int, Reservation>,
) -> Bool {
  offcut = @offcuts.get(id) else return true
  reservation.made_at > @next_id
    or not suits(reservation, offcut, @parts, @kerf)
    or any part_id, part in @parts {
      reservation.supply.layout.copies_of(part_id) > 0
        and copies_reserved(all, part_id) + copies_cut(@sawn, part_id) > part.quantity
        and @copies_taken(part_id) + reservation.supply.layout.copies_of(part_id) > part.quantity
    }
}

proof fn redrawing_keeps_parts(
  before: Reservation,
  now: Reservation,
  offcut: Offcut,
  parts: Map<Int, Part>,
) {
  require suits(before, offcut, parts, before.supply.layout.kerf)
  require now.kitchen == before.kitchen and now.supply.layout.board == before.supply.layout.board
  require packing.has_same_pieces(now.supply.layout, before.supply.layout)
  claim suits(now, offcut, parts, now.supply.layout.kerf)
  claim every id, _ in parts {
    now.supply.layout.copies_of(id) == before.supply.layout.copies_of(id)
  }

  prove every placed in now.supply.layout.placements {
    is_listed(placed.piece, offcut.line_in(now.kitchen), parts)
  }

  prove every id, part in parts {
    now.supply.layout.copies_of(id) == now.supply.layout.copies(part.piece(id))
  }
}

proof fn booking_comes_last(before: Workshop, now: Workshop, id: Int, reservation: Reservation) {
  require now.has_same_wood(before) and now.offcuts.has(id)
  require now.reservations.entry_list()
    == before.reservations.entry_list() + [MapEntry { key: id, value: reservation }]
  claim now.books_just(before, now.offcuts[id].line_in(reservation.kitchen), [
    reservation.booking(id),
  ])

  prove every key: LineId {
    is_here = key == now.offcuts[id].line_in(reservation.kitchen)
    now.booked(key) == before.booked(key) + if is_here { [reservation.booking(id)] } else { [] }
  } by {
    filter_same(
      before.reservations.entry_list(),
      it => it.value.kitchen == key.kitchen
        and before.offcuts.get(it.key)?.material == key.material,
      it => it.value.kitchen == key.kitchen and now.offcuts.get(it.key)?.material == key.material,
    )
  }
}

// ---- Counting the copies on a line

pub proof fn cut_from_its_own_boards(shop: Workshop, line_id: LineId, piece: Piece) {
  require is_listed(piece, line_id, shop.parts)
  claim copies_cut(shop.sawn, piece.part)
    == shop.sawn_on(line_id).sum(it => it.layout.copies(piece))

  sum_same(
    shop.sawn,
    it => it.layout.copies_of(piece.part),
    it => if it.line_id() == line_id { it.layout.copies(piece) } else { 0 },
  )
}

pub proof fn reserved_from_its_own_boards(shop: Workshop, line_id: LineId, piece: Piece) {
  require is_listed(piece, line_id, shop.parts)
  claim copies_reserved(shop.reservations, piece.part)
    == shop.booked(line_id).sum(it => it.supply.layout.copies(piece))

  spec entries = shop.reservations.entry_list()
  sum_same(
    entries,
    it => it.value.supply.layout.copies_of(piece.part),
    it => if it.value.kitchen == line_id.kitchen
        and shop.offcuts.get(it.key)?.material == line_id.material {
      it.value.supply.layout.copies(piece)
    } else {
      0
    },
  )
}

// ---- Sawing

// Whether the workshop's claims would still hold with this among its sawn boards.
spec fn Workshop.could_have_sawn(self, board: Board) -> Bool {
  has_listed_parts(board.layout, board.line_id(), @parts)
    and (every it in @sawn { not board.has_place_of(it) })
    and (if board.source is :offcut(id) { id < @next_offcut and not @offcuts.has(id) })
    and every id, part in @parts {
      @copies_taken(id) + board.layout.copies_of(id) <= part.quantity
    }
}

proof fn sheet_is_still_needed(shop: Workshop, line: Line, index: Size) {
  require line.is_true_to(shop) and index < line.purchase.sheets.size

  spec sheet = line.purchase.sheets[index]
  claim has_listed_parts(sheet, line.id, shop.parts)
  claim every id, part in shop.parts {
    copies = sheet.placements.count(placed => placed.piece.part == id)
    copies == sheet.copies(part.piece(id)) and shop.copies_taken(id) + copies <= part.quantity
  }

  prove every piece: Piece { sheet.copies(piece) <= line.purchase.copies(piece) }
  prove every placed in sheet.placements { line.purchase.copies(placed.piece) > 0 }
  prove every placed in sheet.placements { is_listed(placed.piece, line.id, shop.parts) }
}

proof fn removal_frees_one(before: Workshop, now: Workshop, id: Int) {
  require before.reservations.has(id)
  require now.reservations.entry_list()
    == before.reservations.entry_list().filter(it => it.key != id)
  require every other: Int {
    other == id or now.offcuts.get(other) == before.offcuts.get(other)
  }

  claim every part: Int {
    copies_reserved(now.reservations, part)
      == copies_reserved(before.reservations, part)
        - before.reservations[id].supply.layout.copies_of(part)
  }

  claim every line: LineId {
    now.booked(line) == before.booked(line).filter(it => it.offcut != id)
  }

  prove every line: LineId {
    now.booked(line) == before.booked(line).filter(it => it.offcut != id)
  } by {
    removal_keeps_order(before.reservations.entry_list(), before, now, id, line)
  }
}

proof fn removal_keeps_order(
  entries: [MapEntry<Int, Reservation>],
  before: Workshop,
  now: Workshop,
  id: Int,
  line: LineId,
) {
  require every other: Int {
    other == id or now.offcuts.get(other) == before.offcuts.get(other)
  }

  claim entries
      .filter(it => it.key != id)
      .filter(
        it => it.value.kitchen == line.kitchen
          and now.offcuts.get(it.key)?.material == line.material
      )
      .map(it => it.value.booking(it.key))
    == entries
      .filter(
        it => it.value.kitchen == line.kitchen
          and before.offcuts.get(it.key)?.material == line.material
      )
      .map(it => it.value.booking(it.key))
      .filter(it => it.offcut != id)

  if entries.size > 0 {
    removal_keeps_order(entries[..entries.size - 1], before, now, id, line)
  }
}

proof fn racking_keeps_printouts(before: Workshop, now: Workshop, line_id: LineId) {
  require identical(now, Workshop { ..before, offcuts: now.offcuts, next_offcut: now.next_offcut })
  require every id: Int {
    id >= before.next_offcut or now.offcuts.get(id) == before.offcuts.get(id)
  }

  claim every line: LineId { now.booked(line) == before.booked(line) }
  claim if before.printouts.get(line_id) is some(it) and it.is_true_to(before, line_id) {
    it.is_true_to(now, line_id)
  }

  prove every line: LineId { now.booked(line) == before.booked(line) } by {
    filter_same(
      before.reservations.entry_list(),
      it => it.value.kitchen == line.kitchen
        and before.offcuts.get(it.key)?.material == line.material,
      it => it.value.kitchen == line.kitchen and now.offcuts.get(it.key)?.material == line.material,
    )
  }
}

// ---- Switching

pub proof fn switch_keeps_bookings(
  entries: [MapEntry<Int, Reservation>],
  shop: Workshop,
  switch: Switch,
  line: LineId,
) {
  require line.kitchen != switch.kitchen
  claim entries
      .filter(
        it => it.value.kitchen != switch.kitchen
          or shop.offcuts.get(it.key)?.material != switch.from
      )
      .filter(
        it => it.value.kitchen == line.kitchen
          and shop.offcuts.get(it.key)?.material == line.material
      )
    == entries.filter(
      it => it.value.kitchen == line.kitchen and shop.offcuts.get(it.key)?.material == line.material
    )

  if entries.size > 0 {
    switch_keeps_bookings(entries[..entries.size - 1], shop, switch, line)
  }
}

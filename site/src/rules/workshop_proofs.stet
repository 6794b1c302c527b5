// What the proofs about edits need, and nothing else does.
part of workshop

// Whether the rack has the same offcuts, and the same ones are scrap.
pub spec fn Workshop.has_same_wood(self, before: Workshop) -> Bool {
  every id: Int {
    (now, was) = (@offcuts.get(id), before.offcuts.get(id))
    now?.material == was?.material
      and now?.extent == was?.extent
      and (now?.pile == :scrap) == (was?.pile == :scrap)
  }
}

// Whether it no longer suits its offcut, or has a part of which there were too many in `all`, and
// for which there's now no room.
spec fn Workshop.has_reason_to_release(
  self,
  id: Int,
  reservation: Reservation,
  all: Map<Int, Reservation>,
) -> Bool {
  offcut = @offcuts.get(id) else return true
  reservation.made_at > @next_id
    or not suits(reservation, offcut, @parts, @kerf)
    or any part_id, part in @parts {
      reservation.copies_of(part_id) > 0
        and copies_reserved(all, part_id) + copies_cut(@sawn, part_id) > part.quantity
        and @copies_taken(part_id) + reservation.copies_of(part_id) > part.quantity
    }
}

proof fn redrawing_keeps_parts(
  before: Reservation,
  now: Reservation,
  offcut: Offcut,
  parts: Map<Int, Part>,
) {
  require suits(before, offcut, parts, before.layout.kerf)
  require now.kitchen == before.kitchen and now.layout.board == before.layout.board
  require packing.has_same_pieces(now.layout, before.layout)
  claim suits(now, offcut, parts, now.layout.kerf)
  claim every id, _ in parts { now.copies_of(id) == before.copies_of(id) }

  prove every placed in now.layout.placements {
    is_listed(placed.piece, now.kitchen, offcut.material, parts)
  }

  prove every id, part in parts { now.copies_of(id) == now.layout.copies(part.piece(id)) }
  prove every id, part in parts { before.copies_of(id) == before.layout.copies(part.piece(id)) }
}

proof fn booking_comes_last(before: Workshop, now: Workshop, id: Int, reservation: Reservation) {
  require now.has_same_wood(before) and now.offcuts.has(id)
  require now.reservations.entry_list()
    == before.reservations.entry_list() + [MapEntry { key: id, value: reservation }]
  claim now.books_just(before, reservation.kitchen, now.offcuts[id].material, [(id, reservation)])

  prove every key: (Int, Int) {
    is_here = key == (reservation.kitchen, now.offcuts[id].material)
    now.booked(key.0, key.1)
      == before.booked(key.0, key.1) + if is_here { [(id, reservation)] } else { [] }
  } by {
    filter_same(
      before.reservations.entry_list(),
      it => it.value.kitchen == key.0 and before.offcuts.get(it.key)?.material == key.1,
      it => it.value.kitchen == key.0 and now.offcuts.get(it.key)?.material == key.1,
    )
  }
}

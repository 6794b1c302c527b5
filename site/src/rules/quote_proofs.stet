// The lemmas that the proofs about quotes need.
part of quote

spec fn copies_on_boards(shop: Workshop, line_id: LineId, piece: Piece) -> Int {
  shop.sawn_on(line_id).sum(it => it.layout.copies(piece))
    + copies_on(printed(shop, line_id), piece)
    + copies_on(unprinted(shop, line_id), piece)
}

// A line's own boards have every copy of its parts that's reserved or cut.
proof fn every_copy_is_counted(shop: Workshop, line_id: LineId, piece: Piece) {
  require copies_listed(shop.parts, line_id, piece) > 0
  claim shop.copies_taken(piece.part) == copies_on_boards(shop, line_id, piece)

  workshop.cut_from_its_own_boards(shop, line_id, piece)

  // So the copies that are cut are all on this line's sawn boards.
  prove workshop.copies_cut(shop.sawn, piece.part)
    == shop.sawn_on(line_id).sum(it => it.layout.copies(piece))

  workshop.reserved_from_its_own_boards(shop, line_id, piece)

  // And those that are reserved are all on its offcuts.
  prove workshop.copies_reserved(shop.reservations, piece.part)
    == shop.booked(line_id).sum(it => it.supply.layout.copies(piece))

  printed_or_not(shop.booked(line_id), shop.printouts.get(line_id), piece)
}

proof fn printed_or_not(booked: [Booking], printout: Printout?, piece: Piece) {
  claim booked.sum(it => it.supply.layout.copies(piece))
    == copies_on(booked.filter(it => is_printed(it, printout)), piece)
      + copies_on(booked.filter(it => not is_printed(it, printout)), piece)

  if booked.size > 0 { printed_or_not(booked[..booked.size - 1], printout, piece) }
}

proof fn every_offcut_is_found(shop: Workshop, line_id: LineId) {
  spec sawn = shop.sawn_on(line_id)
  claim every id: Int {
    shop.uses_offcut(line_id, id)
      == (sawn.any(board => board.source == :offcut(id))
        or printed(shop, line_id).any(it => it.offcut == id)
        or unprinted(shop, line_id).any(it => it.offcut == id))
  }
}

// A line starts from the same place while its list, its sawn boards and its printout stay the same.
pub proof fn starts_the_same(before: Workshop, now: Workshop, line_id: LineId) {
  require identical(now.parts, before.parts)
    and identical(now.materials, before.materials)
    and now.kerf == before.kerf
  require now.printouts.get(line_id) == before.printouts.get(line_id)
  require now.sawn_on(line_id) == before.sawn_on(line_id)
  require printed(now, line_id) == printed(before, line_id)
  require starting_line(now, line_id) is not none and starting_line(before, line_id) is not none
  claim starting_line(now, line_id) == starting_line(before, line_id)
}

// A reservation that's made now isn't on any printout.
pub proof fn new_ones_come_last(
  before: Workshop,
  now: Workshop,
  line_id: LineId,
  added: [Booking],
) {
  require identical(now.printouts, before.printouts)
  require now.booked(line_id) == before.booked(line_id) + added
  require every it in added {
    it == before.new_reservation(line_id.kitchen, it.supply).booking(it.offcut)
  }

  claim printed(now, line_id) == printed(before, line_id)
  claim unprinted(now, line_id) == unprinted(before, line_id) + added

  spec printout = before.printouts.get(line_id)
  filter_all(added, it => not is_printed(it, printout))
}

// A switch leaves every line of another kitchen as it was.
proof fn stays_through_switch(
  before: Workshop,
  now: Workshop,
  switch: Switch,
  was: Line,
  line: Line,
) {
  require now.has_switched_just(before, switch) and line.id.kitchen != switch.kitchen
  require was.id == line.id
  require was.is_true_to(before) and line.is_true_to(now)
  claim line == Line { ..was, credits: line.credits }

  spec line_id = line.id
  workshop.switch_keeps_bookings(before.reservations.entry_list(), before, switch, line_id)
  prove now.booked(line_id) == before.booked(line_id)
  flat_map_same(
    now.parts.entry_list(),
    it => pieces_of(it.key, it.value, line_id),
    before.parts.entry_list(),
    it => pieces_of(it.key, it.value, line_id),
  )
  prove starting_line(now, line_id) == starting_line(before, line_id)
}

pub proof fn quote_stays_through_switch(
  before: Workshop,
  now: Workshop,
  switch: Switch,
  was: Quote,
  quote: Quote,
) {
  require now.has_switched_just(before, switch)
    and was.kitchen == quote.kitchen
    and quote.kitchen != switch.kitchen
  require was.is_true_to(before) and quote.is_true_to(now)
  require was.lines.map(it => it.id.material) == materials_needed(before, was.kitchen)
  require quote.lines.map(it => it.id.material) == materials_needed(now, quote.kitchen)
  claim quote.lines.size == was.lines.size
  claim every i, line in quote.lines { line == Line { ..was.lines[i], credits: line.credits } }

  filter_same(
    before.materials.keys(),
    it => needs(before, LineId { kitchen: was.kitchen, material: it }),
    it => needs(now, LineId { kitchen: was.kitchen, material: it }),
  )
  prove quote.lines.map(it => it.id.material) == was.lines.map(it => it.id.material)
  prove every i, line in quote.lines { line == Line { ..was.lines[i], credits: line.credits } } by {
    stays_through_switch(before, now, switch, was.lines[i], line)
  }
}

proof fn sheets_and_offcuts_are_all(sawn: [Board]) {
  claim every piece: Piece {
    copies_from(sawn, piece, true) + copies_from(sawn, piece, false)
      == sawn.sum(board => board.layout.copies(piece))
  }

  if sawn.size > 0 { sheets_and_offcuts_are_all(sawn[..sawn.size - 1]) }
}

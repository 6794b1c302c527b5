// The lemmas that the proofs about quotes need.
part of quote

spec fn copies_on_boards(shop: Workshop, kitchen: Int, material: Int, piece: Piece) -> Int {
  shop.sawn
      .filter(it => it.kitchen == kitchen and it.material_id == material)
      .sum(it => it.layout.copies(piece))
    + copies_on(printed(shop, kitchen, material), piece)
    + copies_on(unprinted(shop, kitchen, material), piece)
}

// A line's own boards have every copy of its parts that's reserved or cut.
proof fn every_copy_is_counted(shop: Workshop, kitchen: Int, material: Int, piece: Piece) {
  require copies_listed(shop.parts, kitchen, material, piece) > 0
  claim shop.copies_taken(piece.part) == copies_on_boards(shop, kitchen, material, piece)

  prove piece == shop.parts[piece.part].piece(piece.part)

  workshop.cut_from_its_own_boards(shop, kitchen, material, piece)
  prove workshop.copies_cut(shop.sawn, piece.part)
    == shop.sawn
      .filter(it => it.kitchen == kitchen and it.material_id == material)
      .sum(it => it.layout.copies(piece))
  workshop.reserved_from_its_own_boards(shop, kitchen, material, piece)
  prove workshop.copies_reserved(shop.reservations, piece.part)
    == shop.booked(kitchen, material).sum(it => it.1.layout.copies(piece))
  printed_or_not(shop.booked(kitchen, material), shop.printouts.get((kitchen, material)), piece)
}

proof fn printed_or_not(booked: [(Int, Reservation)], printout: Printout?, piece: Piece) {
  claim booked.sum(it => it.1.layout.copies(piece))
    == copies_on(
      booked.filter(it => is_printed(it.1, printout)).map(it => (it.0, it.1.supply())),
      piece,
    )
      + copies_on(
        booked.filter(it => not is_printed(it.1, printout)).map(it => (it.0, it.1.supply())),
        piece,
      )

  if booked.size > 0 { printed_or_not(booked[..booked.size - 1], printout, piece) }
}

proof fn every_offcut_is_found(shop: Workshop, kitchen: Int, material: Int) {
  spec sawn = shop.sawn.filter(it => it.kitchen == kitchen and it.material_id == material)
  claim every id: Int {
    shop.uses_offcut(kitchen, material, id)
      == (sawn.any(board => board.source == :offcut(id))
        or printed(shop, kitchen, material).any(it => it.0 == id)
        or unprinted(shop, kitchen, material).any(it => it.0 == id))
  }
}

// A line starts from the same place while its list, its sawn boards and its printout stay the same.
pub proof fn starts_the_same(before: Workshop, now: Workshop, kitchen: Int, material: Int) {
  require identical(now.parts, before.parts)
    and identical(now.materials, before.materials)
    and now.kerf == before.kerf
  require now.printouts.get((kitchen, material)) == before.printouts.get((kitchen, material))
  require now.sawn.filter(it => it.kitchen == kitchen and it.material_id == material)
    == before.sawn.filter(it => it.kitchen == kitchen and it.material_id == material)
  require printed(now, kitchen, material) == printed(before, kitchen, material)
  require starting_line(now, kitchen, material) is not none
    and starting_line(before, kitchen, material) is not none
  claim starting_line(now, kitchen, material) == starting_line(before, kitchen, material)
}

// A reservation that's made now isn't on any printout.
pub proof fn new_ones_come_last(
  before: Workshop,
  now: Workshop,
  kitchen: Int,
  material: Int,
  added: [(Int, Reservation)],
) {
  require identical(now.printouts, before.printouts)
  require now.booked(kitchen, material) == before.booked(kitchen, material) + added
  require every it in added {
    it.1 == before.new_reservation(it.1.kitchen, it.1.layout, it.1.from_sheet)
  }

  claim printed(now, kitchen, material) == printed(before, kitchen, material)
  claim unprinted(now, kitchen, material)
    == unprinted(before, kitchen, material) + added.map(it => (it.0, it.1.supply()))

  spec printout = before.printouts.get((kitchen, material))
  filter_none(added, it => is_printed(it.1, printout))
  filter_all(added, it => not is_printed(it.1, printout))
}

// A switch leaves every line of another kitchen as it was.
proof fn stays_through_switch(
  before: Workshop,
  now: Workshop,
  switch: Switch,
  was: Line,
  line: Line,
) {
  require now.has_switched_just(before, switch) and line.kitchen != switch.kitchen
  require was.kitchen == line.kitchen and was.material_id == line.material_id
  require was.is_true_to(before) and line.is_true_to(now)
  claim line == Line { ..was, credits: line.credits }

  spec kitchen = line.kitchen
  spec material = line.material_id
  workshop.switch_keeps_bookings(
    before.reservations.entry_list(),
    before,
    switch,
    (kitchen, material),
  )
  prove now.booked(kitchen, material) == before.booked(kitchen, material)
  flat_map_same(
    now.parts.entry_list(),
    it => pieces_of(it.key, it.value, kitchen, material),
    before.parts.entry_list(),
    it => pieces_of(it.key, it.value, kitchen, material),
  )
  prove starting_line(now, kitchen, material) == starting_line(before, kitchen, material)
}

pub proof fn quote_stays_through_switch(
  before: Workshop,
  now: Workshop,
  switch: Switch,
  was: Quote,
  quote: Quote,
) {
  require now.has_switched_just(before, switch)
    and was.kitchen == quote.kitchen
    and quote.kitchen != switch.kitchen
  require was.is_true_to(before) and quote.is_true_to(now)
  require was.lines.map(it => it.material_id) == materials_needed(before, was.kitchen)
  require quote.lines.map(it => it.material_id) == materials_needed(now, quote.kitchen)
  claim quote.lines.size == was.lines.size
  claim every i, line in quote.lines { line == Line { ..was.lines[i], credits: line.credits } }

  filter_same(
    before.materials.keys(),
    it => needs(before, was.kitchen, it),
    it => needs(now, was.kitchen, it),
  )
  prove quote.lines.map(it => it.material_id) == was.lines.map(it => it.material_id)
  prove every i, line in quote.lines { line == Line { ..was.lines[i], credits: line.credits } } by {
    stays_through_switch(before, now, switch, was.lines[i], line)
  }
}

// Everything that the page saves. Other files change it only through these methods, and each of
// them has to keep the claims, so no screen can book a part twice or keep a stale reservation.
import json { Json }
import ./geometry { Extent, Kerf }
import ./boards
import ./layout { Layout, Piece }
import ./packing
import ./purchase { Purchase, Supply }
import ./quote { Credit, Line, Printout }
import ./records {
  Board, Booking, Currency, Kitchen, LineId, Material, Offcut, Part, Pile, Reservation, Switch,
  Thickness, max_quantity,
}

part workshop_edits
part workshop_proofs
part workshop_sawing

pub type Refusal =
  | gone
  | changed
  | in_use
  | would_relabel
  | already_reserved
  | unsuitable
  | parts_taken
  | redrawn
  | cut_is_changed
  | cut_is_removed
  | fewer_than_cut(Int)
  | nothing_to_switch
  | cut_is_switched
  | not_as_previewed

// A form saves its whole record, which would undo any change that was made since it was opened.
pub fn ensure_unchanged<T: Equal>(now: T?, opened: T?) {
  if now is none { fail Refusal.gone }
  if now != opened { fail Refusal.changed }
}

pub type Workshop {
  pub readonly kerf: Kerf,
  pub currency: Currency,
  pub readonly materials: Map<Int, Material>,
  pub readonly kitchens: Map<Int, Kitchen>,
  pub readonly parts: Map<Int, Part>,
  // An offcut's id is the number to chalk on it.
  pub readonly offcuts: Map<Int, Offcut>,
  // These go by the offcut's id, and are in the order that they were made.
  pub readonly reservations: Map<Int, Reservation>,
  // These are in the order that they were sawn.
  pub readonly sawn: List<Board> = [],
  pub readonly printouts: Map<LineId, Printout> = Map(),
  // The id of the next material, kitchen or part. Since it only ever rises, it's also the clock
  // that a reservation's and a printout's `made_at` are read from.
  next_id: Int,
  pub readonly next_offcut: Int,
  // Whether it began as the sample.
  pub is_sample: Bool,
}
  // No copy of a part is in two places: those that are reserved or cut are never more than it
  // needs.
  // allow(slow-guard): a rack has tens of reservations, and a kitchen tens of boards.
  claim every id, part in @parts {
    copies_reserved(@reservations, id) + copies_cut(@sawn, id) <= part.quantity
  }
  // A reservation is drawn for its offcut as it is now, and for today's saw. It's never on scrap.
  // allow(slow-guard): this looks once at each reserved part.
  claim every id, reservation in @reservations {
    @offcuts.get(id) is some(offcut) and suits(reservation, offcut, @parts, @kerf)
  }
  // What has been cut is still on its cutting list, as it was cut.
  // allow(slow-guard): this looks once at each part that's cut.
  claim every board in @sawn { has_listed_parts(board.layout, board.line_id(), @parts) }
  // No board is sawn twice, and an offcut that's sawn is never on the rack again.
  // allow(slow-guard): a kitchen has tens of boards.
  claim every i in 0..@sawn.size {
    every j in 0..i { not @sawn[i].has_place_of(@sawn[j]) }
  }
  claim every board in @sawn {
    if board.source is :offcut(id) { id < @next_offcut and not @offcuts.has(id) }
  }
  claim every _, part in @parts {
    @kitchens.has(part.kitchen) and @materials.has(part.material)
  }
  claim every _, offcut in @offcuts { @materials.has(offcut.material) }
  claim every id, _ in @materials { id < @next_id }
  claim every id, _ in @kitchens { id < @next_id }
  claim every id, _ in @parts { id < @next_id }
  claim every id, _ in @offcuts { id < @next_offcut }
  claim every _, reservation in @reservations { reservation.made_at <= @next_id }
  // allow(slow-guard): a workshop has tens of printouts.
  claim every line, printout in @printouts {
    printout.made_at <= @next_id and @sawn.any(board => board.line_id() == line)
  }

pub Workshop is Json

pub spec fn copies_reserved(reservations: Map<Int, Reservation>, part: Int) -> Int {
  reservations.values().sum(reservation => reservation.supply.layout.copies_of(part))
}

pub spec fn copies_cut(sawn: [Board], part: Int) -> Int {
  sawn.sum(board => board.layout.copies_of(part))
}

fn suits(reservation: Reservation, offcut: Offcut, parts: Map<Int, Part>, kerf: Kerf) -> Bool {
  layout = reservation.supply.layout
  offcut.pile != :scrap
    and layout.board == offcut.extent
    and layout.kerf == kerf
    and has_listed_parts(layout, offcut.line_in(reservation.kitchen), parts)
}

fn has_listed_parts(layout: Layout, line_id: LineId, parts: Map<Int, Part>) -> Bool {
  not layout.placements.is_empty()
    and layout.placements.all(placed => is_listed(placed.piece, line_id, parts))
}

// Whether the kitchen's cutting list has just this piece, in this wood and thickness.
fn is_listed(piece: Piece, line_id: LineId, parts: Map<Int, Part>) -> Bool {
  parts.get(piece.part) is some(part)
    and part.line_id() == line_id
    and part.extent == piece.extent
    and part.grain == piece.grain
}

// What must never happen at the saw, said without the helpers that `reserve` decides by.
pub proof fn no_reservation_misleads(shop: Workshop) {
  // No part is cut from wood of another kind or thickness.
  claim every id, reservation in shop.reservations {
    every placed in reservation.supply.layout.placements {
      shop.parts.get(placed.piece.part) is some(part)
        and shop.offcuts.get(id) is some(offcut)
        and shop.materials[part.material] == shop.materials[offcut.material]
        and placed.piece
          == Piece { part: placed.piece.part, extent: part.extent, grain: part.grain }
    }
  }

  // No part is cut more often than it's wanted.
  claim every id, part in shop.parts {
    shop.reservations.values()
          .sum(it => it.supply.layout.placements.count(placed => placed.piece.part == id))
        + shop.sawn.sum(it => it.layout.placements.count(placed => placed.piece.part == id))
      <= part.quantity
  }
}

pub fn Workshop.new() -> Workshop {
  Workshop {
    kerf: 3,
    currency: :pound,
    materials: Map(),
    kitchens: Map(),
    parts: Map(),
    offcuts: Map(),
    reservations: Map(),
    next_id: 1,
    next_offcut: 1,
    is_sample: false,
  }
}

// That's one new record a second for thirty years.
const numbers_to_spare = 1_000_000_000

// This asks more than the type does, since a workshop that's already saved has to open regardless.
pub fn from_backup(text: Str) -> Workshop? {
  // Whatever is restored, he can go on adding to it.
  claim if result is some(shop) {
    max(shop.next_id, shop.next_offcut) + numbers_to_spare <= Int.max_value()
  }

  var shop = try json.try_decode<Workshop>(text)

  // No list has more sheets than parts, so only one that was edited by hand is lost here.
  most_sheets = shop.parts.size * max_quantity
  shop.printouts.retain((_, it) => it.credits.all(credit => credit.sheets <= most_sheets))
  if max(shop.next_id, shop.next_offcut) > Int.max_value() - numbers_to_spare { none } else { shop }
}

pub fn Workshop.reserved_copies(self, part: Int) -> Int {
  claim result == copies_reserved(@reservations, part)

  @reservations.values().sum(reservation => reservation.supply.layout.copies_of(part))
}

pub fn Workshop.cut_copies(self, part: Int) -> Int {
  claim result == copies_cut(@sawn, part)

  @sawn.sum(board => board.layout.copies_of(part))
}

// Whether `now` has this value under this id, and is otherwise as it was.
spec fn is_replaced<T: Equal + Copy>(
  now: Map<Int, T>,
  before: Map<Int, T>,
  id: Int,
  value: T,
) -> Bool {
  every key: Int {
    now.get(key) == if key == id { some(value) } else { before.get(key) }
  }
}

// Whether `now` is `before` with one more entry at its end.
spec fn is_added<T: Equal + Copy>(
  now: Map<Int, T>,
  before: Map<Int, T>,
  id: Int,
  value: T,
) -> Bool {
  now.keys() == before.keys() + [id] and is_replaced(now, before, id, value)
}

pub fn Workshop.add_material(edit self, material: Material) -> Int {
  claim identical(self, Workshop { ..old self, materials: @materials, next_id: @next_id })
  claim is_added(@materials, old @materials, result, material)

  @next_id += 1
  @materials[@next_id - 1] = material
  @next_id - 1
}

pub fn Workshop.add_kitchen(edit self, name: Str) -> Int {
  claim identical(self, Workshop { ..old self, kitchens: @kitchens, next_id: @next_id })
  claim is_added(@kitchens, old @kitchens, result, Kitchen { name })

  @next_id += 1
  @kitchens[@next_id - 1] = Kitchen { name }
  @next_id - 1
}

pub fn Workshop.add_part(edit self, part: Part) -> Int {
  claim succeeds == ((old @kitchens).has(part.kitchen) and (old @materials).has(part.material))
  claim identical(self, Workshop { ..old self, parts: @parts, next_id: @next_id })
  claim if succeeds { is_added(@parts, old @parts, result, part) }

  if not @kitchens.has(part.kitchen) or not @materials.has(part.material) { fail Refusal.gone }
  @next_id += 1
  @parts[@next_id - 1] = part
  @next_id - 1
}

pub fn Workshop.add_offcut(edit self, offcut: Offcut) -> Int {
  claim succeeds == (old @materials).has(offcut.material)
  claim identical(self, Workshop { ..old self, offcuts: @offcuts, next_offcut: @next_offcut })
  claim if succeeds { result == old @next_offcut and @next_offcut == result + 1 }
  claim if succeeds { is_added(@offcuts, old @offcuts, result, offcut) }

  if not @materials.has(offcut.material) { fail Refusal.gone }
  @next_offcut += 1
  @offcuts[@next_offcut - 1] = offcut
  @next_offcut - 1
}

// The offcuts that are reserved for a line, oldest first.
pub spec fn Workshop.booked(self, line_id: LineId) -> [Booking] {
  @reservations.entry_list()
    .filter(
      it => it.value.kitchen == line_id.kitchen
        and @offcuts.get(it.key)?.material == line_id.material
    )
    .map(it => Booking { offcut: it.key, supply: it.value.supply, made_at: it.value.made_at })
}

pub fn Workshop.bookings_for(self, line_id: LineId) -> List<Booking> {
  claim result == @booked(line_id)

  var found = List<Booking>()
  for done, id in @reservations.keys() {
    invariant found
      == @reservations.entry_list()[..done]
        .filter(
          it => it.value.kitchen == line_id.kitchen
            and @offcuts.get(it.key)?.material == line_id.material
        )
        .map(it => it.value.booking(it.key))

    reservation = @reservations[id]
    if @offcuts[id].line_in(reservation.kitchen) == line_id { found.push(reservation.booking(id)) }
  }

  found
}

// Whether the offcut is reserved or sawn for this line.
pub spec fn Workshop.uses_offcut(self, line_id: LineId, id: Int) -> Bool {
  @booked(line_id).any(it => it.offcut == id)
    or @sawn_on(line_id).any(it => it.source == :offcut(id))
}

// Whether these have been booked for this line, and nothing else has changed hands.
pub spec fn Workshop.books_just(self, before: Workshop, line_id: LineId, added: [Booking]) -> Bool {
  every key: LineId {
    @booked(key) == before.booked(key) + if key == line_id { added } else { [] }
  }
}

// Whether the offcut is free, the reservation suits it, and all of its parts are still needed.
pub spec fn Workshop.would_accept(self, id: Int, reservation: Reservation) -> Bool {
  @offcuts.get(id) is some(offcut)
    and not @reservations.has(id)
    and reservation.made_at <= @next_id
    and suits(reservation, offcut, @parts, @kerf)
    and every part_id, part in @parts {
      @copies_taken(part_id) + reservation.supply.layout.copies_of(part_id) <= part.quantity
    }
}

// The copies of a part that don't have to be bought.
pub spec fn Workshop.copies_taken(self, part: Int) -> Int {
  copies_reserved(@reservations, part) + copies_cut(@sawn, part)
}

pub fn Workshop.new_reservation(self, kitchen: Int, supply: Supply) -> Reservation {
  Reservation { kitchen, supply, made_at: @next_id }
}

pub fn Workshop.reserve(edit self, id: Int, reservation: Reservation) {
  claim succeeds == (old self).would_accept(id, reservation)
  claim if fails { identical(self, old self) } else { @reservations.get(id) == reservation }
  claim every other, kept in old @reservations { @reservations.get(other) == kept }
  claim identical(self, Workshop { ..old self, offcuts: @offcuts, reservations: @reservations })
  claim @has_same_wood(old self)
  claim if succeeds { is_added(@reservations, old @reservations, id, reservation) }
  claim if succeeds {
    every part: Int {
      copies_reserved(@reservations, part)
        == copies_reserved(old @reservations, part) + reservation.supply.layout.copies_of(part)
    }
  }

  claim if succeeds {
    @books_just(old self, @offcuts[id].line_in(reservation.kitchen), [reservation.booking(id)])
  }

  offcut = @offcuts.get(id) else fail Refusal.gone
  if @reservations.has(id) { fail Refusal.already_reserved }
  if reservation.made_at > @next_id or not suits(reservation, offcut, @parts, @kerf) {
    fail Refusal.unsuitable
  }

  if @parts.any(
    (part_id, part) => reservation.supply.layout.has_part(part_id)
      and @reserved_copies(part_id)
          + @cut_copies(part_id)
          + reservation.supply.layout.copies_of(part_id)
        > part.quantity
  ) {
    fail Refusal.parts_taken
  }

  // If it's ever released, it needs a new decision.
  @offcuts[id].pile = :queue
  @reservations[id] = reservation
  proof booking_comes_last(old self, self, id, reservation)
}

// Whether this offcut is now free, and every other reservation is as it was.
spec fn Workshop.releases_only(self, before: Workshop, id: Int) -> Bool {
  every other: Int {
    @reservations.get(other) == if other == id { none } else { before.reservations.get(other) }
  }
}

// Moving an offcut that's reserved puts its parts back on the shopping list.
pub fn Workshop.move_offcut(edit self, id: Int, pile: Pile) {
  claim succeeds == (old @offcuts).has(id)
  claim identical(self, Workshop { ..old self, offcuts: @offcuts, reservations: @reservations })
  claim if succeeds {
    is_replaced(@offcuts, old @offcuts, id, Offcut { ..(old @offcuts)[id], pile })
  }

  claim @releases_only(old self, id)

  if not @offcuts.has(id) { fail Refusal.gone }
  @reservations.retain((other, _) => other != id)
  @offcuts[id].pile = pile
}

import ./helpers {
  advice_for, doors_and_shelves, extent, finish, forge, id_of, mdf, mill, oak, offcut, part, ply,
  remaining_of, reservation_of, reserve, saw, set_quantity, sides, thin_ply, walnut, workshop_with,
}
import ./records { Source }

test "a part can't be reserved from a second offcut until the first lets it go" {
  var shop = workshop_with([sides(3)], [offcut(1500, 600), offcut(1500, 600)])
  reserve(edit shop, 1, 2, "Side")
  expect shop.reserve(2, reservation_of(shop, 2, 2, "Side")) fails Refusal.parts_taken
  shop.move_offcut(1, :stock)
  reserve(edit shop, 2, 2, "Side")
  reserve(edit shop, 1, 1, "Side")
  expect shop.reserved_copies(id_of(shop, "Side")) == 3
}

test "an offcut can't be reserved twice" {
  var shop = workshop_with([sides(3)], [offcut(800, 600)])
  reservation = reservation_of(shop, 1, 1, "Side")
  shop.reserve(1, reservation)
  expect shop.reserve(1, reservation) fails Refusal.already_reserved
}

test "a reservation has to suit the offcut's thickness, size and pile, and the part's kitchen" {
  var shop = workshop_with(
    [sides(3)],
    [offcut(800, 600), offcut(800, 600, material: thin_ply), offcut(700, 600)],
  )
  reservation = reservation_of(shop, 1, 1, "Side")
  expect shop.reserve(2, reservation) fails Refusal.unsuitable
  expect shop.reserve(3, reservation) fails Refusal.unsuitable
  expect shop.reserve(1, Reservation { ..reservation, kitchen: forge }) fails Refusal.unsuitable
  expect shop.reserve(9, reservation) fails Refusal.gone
  shop.move_offcut(1, :scrap)
  expect shop.reserve(1, reservation) fails Refusal.unsuitable
}

// Two sides are reserved from offcut 1, with just 3 mm between them, and then one from offcut 2.
fn booked() -> Workshop {
  var shop = workshop_with([sides(4)], [offcut(1443, 600), offcut(800, 600)])
  reserve(edit shop, 1, 2, "Side")
  reserve(edit shop, 2, 1, "Side")
  shop
}

test "a part keeps its offcuts through a new name, and loses them with a new size or thickness" {
  side = sides(4)
  for (changed, kept) in [
    (Part { ..side, name: "End panel" }, 2),
    (Part { ..side, extent: extent(700, 560) }, 0),
    (Part { ..side, material: thin_ply }, 0),
    (Part { ..side, grain: :either_way }, 0),
  ] {
    var shop = booked()
    shop.change_part(id_of(shop, "Side"), changed)
    expect shop.reservations.size == kept
  }
}

test "a lower quantity releases the latest offcuts, and no more than it has to" {
  var shop = booked()
  set_quantity(edit shop, "Side", 3)
  expect shop.reservations.keys() == [1, 2]
  set_quantity(edit shop, "Side", 2)
  expect shop.reservations.keys() == [1]
  set_quantity(edit shop, "Side", 1)
  expect shop.reservations.is_empty()

  shop = booked()
  set_quantity(edit shop, "Side", 1)
  expect shop.reservations.keys() == [2]
}

test "an offcut that's measured again is released, but a new note changes nothing" {
  var shop = booked()
  shop.change_offcut(1, ply, extent(1443, 600), "Under the bench")
  shop.change_offcut(2, ply, extent(790, 600), "")
  expect shop.reservations.keys() == [1]
}

test "a wider blade releases only the offcut that it no longer fits" {
  var shop = booked()
  shop.set_kerf(2)
  expect shop.reservations.keys() == [1, 2]
  shop.set_kerf(4)
  expect shop.reservations.keys() == [2]
}

test "a thinner blade keeps a reservation that the rules of thumb can't lay out again" {
  var shop = workshop_with([sides(1)], [offcut(810, 580)])
  var pieces = List<Piece>()
  for wanted in [
    part("Rail", 2, 450, 160, grain: :either_way),
    part("Back", 1, 430, 410, grain: :either_way),
    part("Shelf", 1, 210, 310),
  ] {
    pieces.grow_by(wanted.quantity, wanted.piece(shop.add_part(wanted)))
  }

  layout = packing.fill(extent(810, 580), 3, pieces, :in_grids).layout
  expect layout.pieces() == pieces
  shop.reserve(1, Reservation { kitchen: mill, supply: Supply { layout } })
  shop.set_kerf(2)
  expect shop.reservations.get(1)?.supply.layout.pieces() == pieces
}

test "removing a kitchen frees its offcuts, and removing another leaves them reserved" {
  var shop = booked()
  shop.remove_kitchen(forge)
  expect shop.reservations.size == 2
  shop.remove_kitchen(mill)
  expect shop.reservations.is_empty() and shop.parts.is_empty() and shop.offcuts.size == 2
}

test "removing a part frees the offcuts that it was to come from" {
  var shop = booked()
  shop.remove_part(id_of(shop, "Side"))
  expect shop.reservations.is_empty() and shop.offcuts.size == 2
}

test "a material can't be removed while anything is made of it" {
  var shop = booked()
  expect shop.remove_material(ply) fails Refusal.in_use
  shop.remove_material(thin_ply)
  expect shop.materials.keys() == [ply, mdf, oak, walnut]
}

test "a workshop reads back as it was saved, unless its parts are overbooked" {
  saved = json.encode(booked())
  expect json.decode<Workshop>(saved) == booked()
  expect json.try_decode<Workshop>(saved.replace(`"quantity":4`, `"quantity":2`)) is none
}

test "finishing one kitchen leaves another's offcuts alone" {
  var shop = booked()
  finish(edit shop, forge)
  expect shop.reservations.keys() == [1, 2] and shop.offcuts.keys() == [1, 2]
}

test "a kitchen that's built returns each useful leftover in its own wood, under a new number" {
  var shop = workshop_with(
    [sides(1)],
    [
      offcut(1300, 900),
      offcut(1000, 150, material: thin_ply),
      offcut(1000, 1000),
      offcut(500, 500),
    ],
  )
  shop.change_material(thin_ply, Material { ..shop.materials[thin_ply], form: :board })
  _ = shop.add_part(part("Rail", 1, 700, 70, material: thin_ply))
  shelf = shop.add_part(part("Shelf", 1, 300, 300, kitchen: forge))
  reserve(edit shop, 2, 1, "Rail")
  reserve(edit shop, 3, 1, "Shelf")
  reserve(edit shop, 1, 1, "Side")
  shop.move_offcut(4, :stock)

  // The rail's end, of 297 × 70, is too short to keep.
  finish(edit shop, mill)
  expect shop.offcuts.map((id, it) => (id, it.material, it.extent.label(), it.pile, it.note)) == [
    (3, ply, "1000 × 1000", :queue, ""),
    (4, ply, "500 × 500", :stock, ""),
    (5, ply, "577 × 900", :queue, "Left from No. 1"),
    (6, ply, "720 × 337", :queue, "Left from No. 1"),
    (7, thin_ply, "1000 × 77", :queue, "Left from No. 2"),
  ]
  expect shop.reservations.keys() == [3] and shop.parts.keys() == [shelf]
  expect finish(edit shop, mill) fails Refusal.gone
}

// The text, with each run of digits in turn replaced by `number`.
fn with_each_number_edited(text: Str, number: Int) -> List<Text> {
  var edited = List<Text>(), at = 0
  while at < text.size {
    end = text.bytes.skip(at, ascii_set("0123456789"))
    if end > at { edited.push("{text[..at]}{number}{text[end..]}") }
    at = end + 1
  }

  edited
}

test "whichever number in a backup is edited, he can go on adding to one that's restored" {
  number = each(Int.max_value(), Int.max_value() - 1, Int.max_value() - 150, 1 << 62, 1 << 53, 0)
  for text in with_each_number_edited(json.encode(booked()), number) {
    var shop = from_backup(text) else continue
    for _ in 0..100 {
      material = shop.add_material(shop.materials[ply])
      kitchen = shop.add_kitchen("Next")
      _ = shop.add_part(part("Side", 1, 720, 560, kitchen: kitchen, material: material))
      for _ in 0..2 { _ = shop.add_offcut(offcut(800, 600, material: material)) }
    }

    expect json.decode<Workshop>(json.encode(shop)) == shop
  }
}

test "a backup with high numbers is restored, if there's room after them" {
  high = Workshop { ..booked(), next_id: 1 << 62, next_offcut: 1 << 62 }
  expect from_backup(json.encode(high)) == high
}

test "whichever number is edited in a backup with sawn boards, one that's restored can be built" {
  set_time_limit(120s)
  var sawn = booked()
  for source in [Source.offcut(2), :new(1)] { saw(edit sawn, source) }
  set_quantity(edit sawn, "Side", each(4, 5))
  for text in with_each_number_edited(json.encode(sawn), each(Int.max_value(), 1 << 56, 2, 0)) {
    var shop = from_backup(text) else continue
    expect quote.quotes(shop).flat_map(it => it.lines).all(line => line.sheets_saved() <= 2)
    for board in remaining_of(shop, mill) { shop.saw(board, []) }

    // An edit may have made the sheets too small for a side.
    expect shop.cut_copies(id_of(shop, "Side")) + quote.quotes(shop).sum(it => it.unpriced())
      == shop.parts[id_of(shop, "Side")].quantity
    finish(edit shop, mill)
    expect json.decode<Workshop>(json.encode(shop)) == shop
  }
}

// The page saved this while its drawings could still have idle cuts. No. 2 and the sawn sheet do.
const saved_with_idle_cuts: [u8] = embed "idle_cuts.json"

test "an older backup keeps its reservations and sawn boards, idle cuts and all" {
  shop = from_backup(saved_with_idle_cuts.utf8_lossy()) else panic("it was refused")
  plan = quote.quotes(shop)[0].lines.flat_map(line => boards.all(shop, line))
  expect plan.map(it => (it.source, it.layout.cuts.size, it.layout.has_idle_cut())) == [
    (:new(1), 6, false), (:new(2), 6, false), (:new(3), 5, false), (:new(4), 6, true),
    (:offcut(1), 2, false), (:new(1), 2, false), (:offcut(2), 4, true),
  ]
  expect quote.quotes(shop)[0].cost() == 422
}

// An earlier version of the page saved this. It has a printout, and a reservation's `from_sheet`.
const saved_half_sawn: [u8] = embed "half_sawn.json"

test "a workshop is saved and read in the form that it always was, byte for byte" {
  var shop = doors_and_shelves([offcut(1050, 650), offcut(1050, 650)])
  advice_for(shop)[1].suggestions[0].reserve_in(edit shop)
  for source in [Source.new(1), :offcut(1)] { saw(edit shop, source) }
  expect json.encode(shop) == saved_half_sawn.utf8_lossy()
  expect from_backup(saved_half_sawn.utf8_lossy()) == shop
}

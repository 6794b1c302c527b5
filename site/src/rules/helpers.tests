// A small workshop whose answers can be worked out by hand.
import ./advice { Advice }
import ./boards
import ./geometry { Extent, Mm }
import ./layout { Grain }
import ./packing
import ./purchase { Supply }
import ./quote
import ./records { Board, LineId, Material, Money, Offcut, Part, Quantity, Reservation, Source }
import ./workshop { Workshop }

// The ids of its materials and its two kitchens. A part's is found by `id_of`.
pub const ply = 1
pub const mdf = 2
pub const oak = 3
pub const walnut = 4
pub const thin_ply = 5
pub const mill = 6
pub const forge = 7

pub const mill_ply = LineId { kitchen: mill, material: ply }

const full_sheet = Extent { length: 2440, width: 1220 }

const price_list: List<Material> = [
  Material {
    name: "ply",
    thickness: 18,
    form: :sheet,
    extent: full_sheet,
    price: 96,
    tone: :birch,
  },
  Material {
    name: "MDF",
    thickness: 18,
    form: :sheet,
    extent: full_sheet,
    price: 40,
    tone: :birch,
  },
  Material {
    name: "oak",
    thickness: 20,
    form: :board,
    extent: extent(2400, 150),
    price: 38,
    tone: :oak,
  },
  Material {
    name: "walnut",
    thickness: 20,
    form: :board,
    extent: extent(2000, 150),
    price: 60,
    tone: :oak,
  },
  Material { name: "ply", thickness: 6, form: :sheet, extent: full_sheet, price: 25, tone: :birch },
]

// The Mill and the Forge need just these parts, and these offcuts are No. 1 and on.
pub fn workshop_with(parts: [Part], offcuts: [Offcut] = []) -> Workshop {
  var shop = Workshop()
  for material in price_list { _ = shop.add_material(material) }
  for name in ["Mill", "Forge"] { _ = shop.add_kitchen(name) }
  for each_part in parts { _ = shop.add_part(each_part) }
  for each_offcut in offcuts { _ = shop.add_offcut(each_offcut) }
  shop
}

pub fn extent(length: Mm, width: Mm) -> Extent { Extent { length, width } }

pub fn part(
  name: Str,
  quantity: Quantity,
  length: Mm,
  width: Mm,
  kitchen: Int = mill,
  material: Int = ply,
  grain: Grain = :along,
) -> Part {
  Part { kitchen, name, material, extent: extent(length, width), grain, quantity }
}

// Six come from a sheet.
pub fn sides(quantity: Quantity) -> Part { part("Side", quantity, 720, 560) }

pub fn offcut(length: Mm, width: Mm, material: Int = ply) -> Offcut {
  Offcut { material, extent: extent(length, width) }
}

pub fn scrap(length: Mm, width: Mm, material: Int = ply) -> Offcut {
  Offcut { ..offcut(length, width, material: material), pile: :scrap }
}

// ---- Kitchens that several files use

// Each panel takes a sheet.
pub fn two_panels() -> Workshop { workshop_with([part("Panel", 2, 1500, 1220)]) }

// Sheet 1 of those two is sawn, and has left No. 1.
pub fn one_panel_cut() -> Workshop {
  var shop = two_panels()
  saw(edit shop, :new(1))
  shop
}

// These take three sheets, and the third has just the shelves.
pub fn doors_and_shelves(offcuts: [Offcut]) -> Workshop {
  workshop_with(
    [part("Panel", 2, 1500, 1220), part("Door", 4, 900, 600), part("Shelf", 2, 1000, 400)],
    offcuts,
  )
}

// These take two sheets of ply and a board of oak, at £230.
pub fn panels_and_stile() -> Workshop {
  workshop_with([
    part("Panel", 2, 1500, 1220),
    part("Shelf", 1, 900, 300),
    part("Stile", 1, 1800, 70, material: oak),
  ])
}

// ---- Working in it

// The id of the only part that has this name.
pub fn id_of(shop: Workshop, name: Str) -> Int {
  found = shop.parts.keys().filter(id => shop.parts[id].name == name)
  if found.size == 1 { found[0] } else { panic("no one part has that name") }
}

pub fn set_quantity(edit shop: Workshop, name: Str, quantity: Quantity) {
  id = id_of(shop, name)
  shop.change_part(id, Part { ..shop.parts[id], quantity })
}

// Lays as many as will fit of `count` copies of a part on an offcut.
pub fn reservation_of(shop: Workshop, offcut_id: Int, count: Size, name: Str) -> Reservation {
  id = id_of(shop, name)
  pieces = List.filled(count, shop.parts[id].piece(id))
  layout = packing.fill_best(shop.offcuts[offcut_id].extent, shop.kerf, pieces).layout
  shop.new_reservation(shop.parts[id].kitchen, Supply { layout })
}

pub fn reserve(edit shop: Workshop, offcut_id: Int, count: Size, name: Str) {
  shop.reserve(offcut_id, reservation_of(shop, offcut_id, count, name))
}

pub fn advice_for(shop: Workshop) -> Map<Int, Advice> { advice.advise(shop, quote.quotes(shop)) }
pub fn total_cost(shop: Workshop) -> Money { quote.quotes(shop).sum(it => it.cost()) }

// Those of the Mill's 18 mm ply.
pub fn figures(shop: Workshop) -> Text {
  line = quote.line_for(shop, mill_ply)
  "costs {line.cost()}, saves {line.saving()}, buys {line.sheets()}"
}

// One of the boards of the Mill's 18 mm ply that aren't sawn.
pub fn board_of(shop: Workshop, source: Source) -> Board {
  plan = boards.unsawn(shop, quote.line_for(shop, mill_ply))
  plan.first_where(it => it.source == source) else panic("the plan has no such board")
}

pub fn saw(edit shop: Workshop, source: Source) { shop.saw(board_of(shop, source), []) }

pub fn remaining_of(shop: Workshop, kitchen: Int) -> List<Board> {
  boards.remaining(shop, quote.lines_for(shop, kitchen))
}

pub fn finish(edit shop: Workshop, kitchen: Int) {
  shop.finish_kitchen(kitchen, remaining_of(shop, kitchen), [])
}

// A small workshop whose answers can be worked out by hand. Six sides come from a sheet.
import ./boards
import ./geometry { Extent, Mm }
import ./layout { Grain }
import ./packing
import ./quote
import ./records { Board, Material, Offcut, Part, Quantity, Reservation, Source }
import ./workshop { Workshop }

pub const thick = 1
pub const thin = 2
pub const mill = 3
pub const forge = 4
pub const sides = 5

pub fn extent(length: Mm, width: Mm) -> Extent { Extent { length, width } }

pub fn part(
  name: Str,
  quantity: Quantity,
  length: Mm,
  width: Mm,
  kitchen: Int = mill,
  material: Int = thick,
  grain: Grain = :along,
) -> Part {
  Part { kitchen, name, material, extent: extent(length, width), grain, quantity }
}

pub fn offcut(length: Mm, width: Mm, material: Int = thick) -> Offcut {
  Offcut { material, extent: extent(length, width) }
}

pub fn scrap(length: Mm, width: Mm, material: Int = thick) -> Offcut {
  Offcut { ..offcut(length, width, material: material), pile: :scrap }
}

// The Mill needs this many sides of 720 × 560, and the Forge has no parts yet.
pub fn workshop_with(side_count: Quantity, offcuts: [Offcut]) -> Workshop {
  ply = Material {
    name: "ply",
    thickness: 18,
    form: :sheet,
    extent: extent(2440, 1220),
    price: 60,
    tone: :birch,
  }

  var shop = Workshop()
  _ = shop.add_material(ply)
  _ = shop.add_material(Material { ..ply, thickness: 6, price: 25 })
  _ = shop.add_kitchen("Mill")
  _ = shop.add_kitchen("Forge")
  _ = shop.add_part(part("Side", side_count, 720, 560))
  for each_offcut in offcuts { _ = shop.add_offcut(each_offcut) }
  shop
}

// Lays as many as will fit of `count` copies of a part on an offcut.
pub fn reservation_of(
  shop: Workshop,
  offcut_id: Int,
  count: Size,
  part_id: Int = sides,
) -> Reservation {
  wanted = shop.parts[part_id]
  pieces = List.filled(count, wanted.piece(part_id))
  layout = packing.fill_best(shop.offcuts[offcut_id].extent, shop.kerf, pieces).layout
  shop.new_reservation(wanted.kitchen, layout, none)
}

// The Mill needs two panels of 1500 × 1220, and each takes a sheet of birch ply at £96.
pub const panels = sides

pub fn two_panels() -> Workshop {
  var shop = workshop_with(1, [])
  shop.change_material(thick, Material { ..shop.materials[thick], name: "birch ply", price: 96 })
  shop.change_part(panels, part("Panel", 2, 1500, 1220))
  shop
}

// A price list for switching between, with `thick` as its birch ply and `thin` as its MDF.
pub const birch = thick
pub const mdf = thin
pub const oak = 5
pub const walnut = 6

// The Mill and the Forge need just these parts.
pub fn four_woods(parts: [Part]) -> Workshop {
  var shop = Workshop()
  sheet = Material {
    name: "birch ply",
    thickness: 18,
    form: :sheet,
    extent: extent(2440, 1220),
    price: 96,
    tone: :birch,
  }

  board = Material {
    name: "oak",
    thickness: 20,
    form: :board,
    extent: extent(2400, 150),
    price: 38,
    tone: :oak,
  }

  _ = shop.add_material(sheet)
  _ = shop.add_material(Material { ..sheet, name: "MDF", price: 40 })
  _ = shop.add_kitchen("Mill")
  _ = shop.add_kitchen("Forge")
  _ = shop.add_material(board)
  _ = shop.add_material(Material { ..board, name: "walnut", extent: extent(2000, 150), price: 60 })
  for each_part in parts { _ = shop.add_part(each_part) }
  shop
}

// The same, with these offcuts as No. 1 and on.
pub fn with_offcuts(parts: [Part], offcuts: [Offcut]) -> Workshop {
  var shop = four_woods(parts)
  for each_offcut in offcuts { _ = shop.add_offcut(each_offcut) }
  shop
}

// These take three sheets, and the third has just the shelves.
pub fn doors_and_shelves(offcuts: [Offcut]) -> Workshop {
  with_offcuts(
    [part("Panel", 2, 1500, 1220), part("Door", 4, 900, 600), part("Shelf", 2, 1000, 400)],
    offcuts,
  )
}

// These are parts 7, 8 and 9. They take two sheets of ply and a board of oak, at £230.
pub fn panels_and_stile() -> Workshop {
  four_woods([
    part("Panel", 2, 1500, 1220),
    part("Shelf", 1, 900, 300),
    part("Stile", 1, 1800, 70, material: oak),
  ])
}

// One of the boards of the Mill's thick ply that aren't sawn.
pub fn board_of(shop: Workshop, source: Source) -> Board {
  plan = boards.unsawn(shop, quote.line_for(shop, mill, thick))
  plan.first_where(it => it.source == source) else panic("the plan has no such board")
}

// Sheet 1 of those two is sawn, and has left No. 1.
pub fn one_panel_cut() -> Workshop {
  var shop = two_panels()
  saw(edit shop, :new(1))
  shop
}

pub fn saw(edit shop: Workshop, source: Source) { shop.saw(board_of(shop, source), []) }

pub fn remaining_of(shop: Workshop, kitchen: Int) -> List<Board> {
  boards.remaining(shop, quote.lines_for(shop, kitchen))
}

pub fn finish(edit shop: Workshop, kitchen: Int) {
  shop.finish_kitchen(kitchen, remaining_of(shop, kitchen), [])
}

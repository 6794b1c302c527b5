// A small workshop whose answers can be worked out by hand. Six sides come from a sheet.
import ./geometry { Extent, Mm }
import ./layout { Grain }
import ./packing
import ./records { Material, Offcut, Part, Quantity, Reservation }
import ./workshop { Workshop }

pub const thick = 1
pub const thin = 2
pub const mill = 3
pub const forge = 4
pub const sides = 5

pub fn extent(length: Mm, width: Mm) -> Extent { Extent { length, width } }

pub fn part(
  name: Str,
  quantity: Quantity,
  length: Mm,
  width: Mm,
  kitchen: Int = mill,
  material: Int = thick,
  grain: Grain = :along,
) -> Part {
  Part { kitchen, name, material, extent: extent(length, width), grain, quantity }
}

pub fn offcut(length: Mm, width: Mm, material: Int = thick) -> Offcut {
  Offcut { material, extent: extent(length, width) }
}

// The Mill needs this many sides of 720 × 560, and the Forge has no parts yet.
pub fn workshop_with(side_count: Quantity, offcuts: [Offcut]) -> Workshop {
  ply = Material {
    name: "ply",
    thickness: 18,
    form: :sheet,
    extent: extent(2440, 1220),
    price: 60,
    tone: :birch,
  }

  var shop = Workshop()
  _ = shop.add_material(ply)
  _ = shop.add_material(Material { ..ply, thickness: 6, price: 25 })
  _ = shop.add_kitchen("Mill")
  _ = shop.add_kitchen("Forge")
  _ = shop.add_part(part("Side", side_count, 720, 560))
  for each_offcut in offcuts { _ = shop.add_offcut(each_offcut) }
  shop
}

// Lays as many as will fit of `count` copies of a part on an offcut.
pub fn reservation_of(
  shop: Workshop,
  offcut_id: Int,
  count: Size,
  part_id: Int = sides,
) -> Reservation {
  wanted = shop.parts[part_id]
  pieces = List.filled(count, wanted.piece(part_id))
  layout = packing.fill_best(shop.offcuts[offcut_id].extent, shop.kerf, pieces).layout
  Reservation { kitchen: wanted.kitchen, layout }
}

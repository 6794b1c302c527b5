// The workshop that a first visit opens on, so that there's something to try.
import ./geometry { Extent, Mm }
import ./layout { Grain }
import ./records { Material, Offcut, Part, Pile, Quantity }
import ./workshop { Workshop }

const full_sheet = Extent { length: 2440, width: 1220 }

table Stuff | material: Material {
  carcass   | Material { name: "birch ply", thickness: 18, form: :sheet, extent: full_sheet, price: 96, tone: :birch }
  backing   | Material { name: "spruce ply", thickness: 9, form: :sheet, extent: full_sheet, price: 41.50, tone: :pine }
  oak       | Material { name: "oak", thickness: 20, form: :board, extent: Extent { length: 2400, width: 150 }, price: 38, tone: :oak }
  thick_oak | Material { name: "oak", thickness: 27, form: :board, extent: Extent { length: 2400, width: 200 }, price: 64, tone: :oak }
}

// Materials are added first, so they get the first ids.
fn Stuff.id(self) -> Int { Int(self) + 1 }

// A name, a quantity, a length and a width.
type Row = (Text, Quantity, Mm, Mm, Stuff, Grain)

const mill_cottage: List<Row> = [
  ("Base side", 6, 720, 560, :carcass, :along),
  ("Base floor", 3, 564, 560, :carcass, :either_way),
  ("Wall side", 4, 720, 300, :carcass, :along),
  ("Wall shelf", 6, 564, 280, :carcass, :along),
  ("Top rail", 6, 564, 100, :carcass, :along),
  ("Back", 7, 716, 596, :backing, :either_way),
  ("Drawer base", 3, 500, 480, :backing, :either_way),
  ("Door stile", 10, 716, 70, :oak, :along),
  ("Door rail", 10, 476, 70, :oak, :along),
  ("Drawer front", 3, 596, 140, :oak, :along),
]

const old_forge: List<Row> = [
  ("Larder side", 2, 1970, 560, :carcass, :along),
  ("Larder shelf", 5, 464, 540, :carcass, :either_way),
  ("Base side", 4, 720, 560, :carcass, :along),
  ("Base floor", 2, 764, 560, :carcass, :along),
  ("Spice shelf", 4, 420, 110, :carcass, :along),
  ("Larder back", 1, 1966, 496, :backing, :along),
  ("Back", 2, 716, 796, :backing, :either_way),
  ("Larder stile", 2, 1966, 70, :oak, :along),
  ("Door stile", 8, 716, 70, :oak, :along),
  ("Door rail", 11, 276, 70, :oak, :along),
]

const rack: List<(Stuff, Mm, Mm, Text, Pile)> = [
  (:carcass, 1310, 720, "From the vicarage dresser", :queue),
  (:oak, 1130, 148, "Quarter sawn", :queue),
  (:carcass, 830, 590, "", :queue),
  (:backing, 1240, 620, "", :queue),
  (:oak, 790, 146, "", :queue),
  (:carcass, 340, 760, "End of a sheet", :queue),
  (:oak, 620, 75, "", :queue),
  (:carcass, 1180, 310, "Pencil marks on one face", :queue),
  (:thick_oak, 940, 180, "From the pub's bar top", :queue),
  (:oak, 240, 110, "", :queue),
  (:backing, 1030, 505, "", :queue),
  (:backing, 690, 440, "", :stock),
  (:carcass, 290, 130, "", :scrap),
]

pub fn workshop() -> Workshop {
  var shop = Workshop()
  shop.is_sample = true
  for stuff in Stuff.all { _ = shop.add_material(stuff.material) }
  fill(edit shop) catch _ { panic("the sample names a material that it doesn't have") }
  shop
}

// Whether throwing away the kitchens and offcuts would lose nothing that he has entered.
pub fn is_all_samples(shop: Workshop) -> Bool {
  if not shop.is_sample { return false }

  original = workshop()
  shop.kitchens.all((id, kitchen) => original.kitchens.get(id) == kitchen)
    and shop.parts.all((id, part) => original.parts.get(id) == part)
    and shop.offcuts.all(
      (id, offcut) => original.offcuts.get(id) is some(it)
        and offcut == Offcut { ..it, pile: offcut.pile }
    )
}

fn fill(edit shop: Workshop) {
  add_kitchen(edit shop, "Mill Cottage", mill_cottage)
  add_kitchen(edit shop, "The Old Forge", old_forge)
  for (stuff, length, width, note, pile) in rack {
    _ = shop.add_offcut(Offcut {
      material: stuff.id(),
      extent: Extent { length, width },
      note,
      pile,
    })
  }
}

fn add_kitchen(edit shop: Workshop, title: Str, rows: [Row]) {
  kitchen = shop.add_kitchen(title)
  for (name, quantity, length, width, stuff, grain) in rows {
    extent = Extent { length, width }
    _ = shop.add_part(Part { kitchen, name, material: stuff.id(), extent, grain, quantity })
  }
}

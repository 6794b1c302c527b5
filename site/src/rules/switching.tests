// Switching a material, in small workshops whose answers can be worked out by hand.
import ./helpers {
  forge, mdf, mill, oak, offcut, panels_and_stile, part, ply, reserve, saw, set_quantity, walnut,
  workshop_with,
}
import ./records { Part }

const ply_to_mdf = Switch { kitchen: mill, from: ply, to: mdf }

fn costs(shop: Workshop) -> List<Text> { quote.quotes(shop).map(it => "{it.cost()}") }

test "just that kitchen's parts in that material move, and twin lines aren't merged" {
  shelf = part("Shelf", 2, 900, 300, grain: :either_way)
  others: List<Part> = [
    Part { ..shelf, material: mdf },
    Part { ..shelf, kitchen: forge },
    part("Stile", 1, 1800, 70, material: oak),
  ]
  var shop = workshop_with([shelf, shelf] + others)
  shop.switch_material(ply_to_mdf)
  expect shop.parts.values() == [others[0], others[0]] + others
  expect costs(shop) == ["78.00", "96.00"]
}

test "only the offcuts that were reserved for those parts are released" {
  var shop = panels_and_stile()
  _ = shop.add_part(part("Back", 1, 700, 500, material: mdf))
  _ = shop.add_part(part("Door", 1, 700, 500, kitchen: forge))
  for (name, material) in [("Stile", oak), ("Panel", ply), ("Back", mdf), ("Door", ply)] {
    id = shop.add_offcut(offcut(1800, 1220, material: material))
    reserve(edit shop, id, 1, name)
  }

  expect costs(shop) == ["96.00", "0.00"]
  shop.switch_material(ply_to_mdf)
  expect shop.reservations.keys() == [1, 3, 4] and costs(shop) == ["80.00", "0.00"]
}

test "nothing is switched if one of the parts is cut, from a sheet or from an offcut" {
  var shop = panels_and_stile()
  _ = shop.add_offcut(offcut(900, 300))
  reserve(edit shop, 1, 1, "Shelf")
  saw(edit shop, if each(true, false) { :new(1) } else { :offcut(1) })
  before = copy shop
  expect shop.switch_material(ply_to_mdf) fails Refusal.cut_is_switched
  expect shop == before
}

test "parts can join a material that has a sawn sheet, which stays as it was" {
  var shop = panels_and_stile()
  saw(edit shop, :new(1))
  sawn = copy shop.sawn
  shop.switch_material(Switch { kitchen: mill, from: oak, to: ply })

  // The stile is too long to lie beside the other panel.
  expect shop.sawn == sawn and costs(shop) == ["288.00", "0.00"]
}

test "a switch needs a kitchen, some parts and another material" {
  var shop = panels_and_stile()
  for switch in [Switch { ..ply_to_mdf, kitchen: 99 }, Switch { ..ply_to_mdf, to: 99 }] {
    expect shop.switch_material(switch) fails Refusal.gone
  }

  for switch in [
    Switch { ..ply_to_mdf, kitchen: forge },
    Switch { ..ply_to_mdf, from: walnut },
    Switch { ..ply_to_mdf, to: ply },
  ] {
    expect shop.switch_material(switch) fails Refusal.nothing_to_switch
  }

  expect shop == panels_and_stile()
}

test "each copy that's too big for the new material is counted, unless it can be turned to fit" {
  shop = workshop_with([
    part("Plinth", 3, 2200, 140, material: oak),
    part("Cleat", 1, 100, 900, material: oak, grain: :either_way),
    part("Cornice", 1, 2100, 70, material: walnut),
    part("Worktop", 2, 3000, 600),
  ])
  shown = preview(shop, Switch { kitchen: mill, from: oak, to: walnut })
  expect shown.cost == 60 and (shown.too_big, shown.unpriced) == (4, 6)
}

test "a switch is refused once its preview is out of date, but not for another kitchen's edit" {
  var shop = panels_and_stile()
  shown = preview(shop, ply_to_mdf)
  set_quantity(edit shop, "Panel", 3)
  before = copy shop
  expect confirm(edit shop, ply_to_mdf, shown) fails Refusal.not_as_previewed
  expect shop == before

  set_quantity(edit shop, "Panel", 2)
  _ = shop.add_part(part("Door", 1, 2000, 1220, kitchen: forge))
  confirm(edit shop, ply_to_mdf, shown)
  expect costs(shop) == ["118.00", "96.00"]
}

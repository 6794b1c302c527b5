// Corrections and removals. Each one releases the reservations that it would make untrue.
part of workshop

pub fn Workshop.change_material(edit self, id: Int, material: Material) {
  if not @materials.has(id) { fail Refusal.gone }
  @materials[id] = material
}

pub fn Workshop.uses_material(self, id: Int) -> Bool {
  @parts.any((_, part) => part.material == id) or @offcuts.any((_, offcut) => offcut.material == id)
}

pub fn Workshop.remove_material(edit self, id: Int) {
  if @uses_material(id) { fail Refusal.in_use }
  @materials.retain((other, _) => other != id)
}

pub fn Workshop.rename_kitchen(edit self, id: Int, name: Str) {
  if not @kitchens.has(id) { fail Refusal.gone }
  @kitchens[id].name = name
}

pub fn Workshop.remove_kitchen(edit self, id: Int) {
  @reservations.retain((_, reservation) => reservation.kitchen != id)
  @parts.retain((_, part) => part.kitchen != id)
  @kitchens.retain((other, _) => other != id)
}

// The kitchen has been built, so its offcuts are used up. What's left of them joins the queue.
pub fn Workshop.finish_kitchen(edit self, id: Int) {
  if not @kitchens.has(id) { fail Refusal.gone }

  leftovers = @leftovers_of(id)
  for used in @reserved_for(id) { @remove_offcut(used) }
  @remove_kitchen(id)
  for leftover in leftovers { _ = @add_offcut(leftover) }
}

pub fn Workshop.reserved_for(self, kitchen: Int) -> List<Int> {
  @reservations.keys().filter(id => @reservations[id].kitchen == kitchen)
}

// The pieces that will be worth keeping, once the kitchen's offcuts have been cut as drawn.
pub fn Workshop.leftovers_of(self, kitchen: Int) -> List<Offcut> {
  var leftovers = List<Offcut>()
  for id in @reserved_for(kitchen) {
    material = @offcuts[id].material
    for spare in @reservations[id].layout.spares {
      if @materials[material].form.is_worth_keeping(spare.extent()) {
        leftovers.push(Offcut { material, extent: spare.extent(), note: "Left from No. {id}" })
      }
    }
  }

  leftovers
}

pub fn Workshop.change_part(edit self, id: Int, part: Part) {
  if not @parts.has(id) { fail Refusal.gone }
  if not @kitchens.has(part.kitchen) or not @materials.has(part.material) { fail Refusal.gone }

  before = replace(edit @reservations, Map())
  @parts[id] = part
  @reserve_again(before)
}

pub fn Workshop.remove_part(edit self, id: Int) {
  @reservations.retain((_, reservation) => not reservation.supplies(id))
  @parts.retain((other, _) => other != id)
}

pub fn Workshop.change_offcut(edit self, id: Int, material: Int, extent: Extent, note: Str) {
  if not @offcuts.has(id) or not @materials.has(material) { fail Refusal.gone }

  before = replace(edit @reservations, Map())
  @offcuts[id] = Offcut { material, extent, note, pile: @offcuts[id].pile }
  @reserve_again(before)
}

pub fn Workshop.remove_offcut(edit self, id: Int) {
  @reservations.retain((other, _) => other != id)
  @offcuts.retain((other, _) => other != id)
}

pub fn Workshop.empty_scrap_pile(edit self) {
  claim identical(@reservations, old @reservations)
  claim every id, offcut in old @offcuts { @offcuts.has(id) == (offcut.pile != :scrap) }

  @offcuts.retain((_, offcut) => offcut.pile != :scrap)
}

// Keeps only the price list and the settings.
pub fn Workshop.start_afresh(edit self) {
  self = Workshop {
    ..Workshop(),
    kerf: @kerf,
    currency: @currency,
    materials: @materials,
    next_id: @next_id,
  }
}

// Each reservation is drawn again for the new blade, or released if its parts no longer fit.
pub fn Workshop.set_kerf(edit self, kerf: Kerf) {
  if kerf == @kerf { return }

  var redrawn = Map<Int, Reservation>()
  for id, reservation in @reservations {
    layout = packing.relaid(reservation.layout, kerf) else continue
    redrawn[id] = Reservation { ..reservation, layout }
  }

  @reservations.clear()
  @kerf = kerf
  @reserve_again(redrawn)
}

// Makes these reservations in their old order. One that's now refused stays released.
fn Workshop.reserve_again(edit self, reservations: Map<Int, Reservation>) {
  for id, reservation in reservations {
    @reserve(id, reservation) catch _ { continue }
  }
}

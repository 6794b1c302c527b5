// Corrections and removals. Each one releases the reservations that it would make untrue, and its
// claims say that it releases no others.
part of workshop

spec fn Workshop.thickness_of(self, offcut: Int) -> Thickness? {
  @materials.get((try @offcuts.get(offcut)).material)?.thickness
}

// The wood that would get another thickness. Its offcuts may be in any pile.
pub data Relabelled { offcuts: Int = 0, sawn_boards: Int = 0 }

pub fn Relabelled.exceeds(self, other: Relabelled) -> Bool {
  @offcuts > other.offcuts or @sawn_boards > other.sawn_boards
}

pub fn Relabelled.is_nothing(self) -> Bool { @offcuts == 0 and @sawn_boards == 0 }

pub fn Workshop.relabelled_by(self, id: Int, material: Material) -> Relabelled {
  if @materials.get(id)?.thickness == material.thickness { return Relabelled {} }
  Relabelled {
    offcuts: @offcuts.values().count(offcut => offcut.material == id),
    sawn_boards: @sawn.count(board => board.material_id == id),
  }
}

pub fn Workshop.change_material(edit self, id: Int, material: Material) {
  // No wood on the rack is relabelled with another thickness, and nor is any that's sawn.
  claim every offcut: Int { @thickness_of(offcut) == (old self).thickness_of(offcut) }
  claim every board in @sawn {
    @materials.get(board.material_id)?.thickness
      == (old @materials).get(board.material_id)?.thickness
  }

  spec has_wood =
    (old @offcuts).any((_, it) => it.material == id) or (old @sawn).any(it => it.material_id == id)
  claim succeeds
    == ((old @materials).get(id) is some(was)
      and (was.thickness == material.thickness or not has_wood))
  claim if succeeds { is_replaced(@materials, old @materials, id, material) }
  claim identical(self, Workshop { ..old self, materials: @materials })

  if not @relabelled_by(id, material).is_nothing() { fail Refusal.would_relabel }
  @correct_material(id, material)
}

// He has said that the old thickness was a mistake, so its offcuts and parts all get the new one.
pub fn Workshop.correct_material(edit self, id: Int, material: Material) {
  claim succeeds == (old @materials).has(id)
  claim if succeeds { is_replaced(@materials, old @materials, id, material) }
  claim identical(self, Workshop { ..old self, materials: @materials })

  if not @materials.has(id) { fail Refusal.gone }
  @materials[id] = material
}

pub fn Workshop.uses_material(self, id: Int) -> Bool {
  @parts.any((_, part) => part.material == id) or @offcuts.any((_, offcut) => offcut.material == id)
}

pub fn Workshop.remove_material(edit self, id: Int) {
  claim fails == (old self).uses_material(id)
  claim every other: Int {
    @materials.get(other)
      == if succeeds and other == id { none } else { (old @materials).get(other) }
  }

  claim identical(self, Workshop { ..old self, materials: @materials })

  if @uses_material(id) { fail Refusal.in_use }
  @materials.retain((other, _) => other != id)
}

pub fn Workshop.rename_kitchen(edit self, id: Int, name: Str) {
  claim succeeds == (old @kitchens).has(id)
  claim if succeeds { is_replaced(@kitchens, old @kitchens, id, Kitchen { name }) }
  claim identical(self, Workshop { ..old self, kitchens: @kitchens })

  if not @kitchens.has(id) { fail Refusal.gone }
  @kitchens[id].name = name
}

// Whether this kitchen has gone with its parts, reservations and sawn boards, and the others
// still have theirs.
spec fn Workshop.has_lost_just_kitchen(self, before: Workshop, id: Int) -> Bool {
  every key: Int {
    (part, reservation) = (before.parts.get(key), before.reservations.get(key))
    @kitchens.get(key) == (if key == id { none } else { before.kitchens.get(key) })
      and @parts.get(key) == (if part?.kitchen == id { none } else { part })
      and @reservations.get(key) == (if reservation?.kitchen == id { none } else { reservation })
  } and @sawn == before.sawn.filter(board => board.kitchen != id)
}

pub fn Workshop.remove_kitchen(edit self, id: Int) {
  claim @has_lost_just_kitchen(old self, id)
  claim identical(self, Workshop {
    ..old self,
    kitchens: @kitchens,
    parts: @parts,
    reservations: @reservations,
    sawn: @sawn,
    printouts: @printouts,
  })

  @forget_sawing(id)
  @reservations.retain((_, reservation) => reservation.kitchen != id)
  spec listed = @parts
  @parts.retain((_, part) => part.kitchen != id)
  prove every _, it in @reservations {
    every placed in it.supply.layout.placements {
      @parts.get(placed.piece.part) == listed.get(placed.piece.part)
    }
  }

  prove every it in @sawn {
    every placed in it.layout.placements {
      @parts.get(placed.piece.part) == listed.get(placed.piece.part)
    }
  }

  @kitchens.retain((other, _) => other != id)
}

fn Workshop.forget_sawing(edit self, kitchen: Int) {
  claim identical(self, Workshop { ..old self, sawn: @sawn, printouts: @printouts })
  claim @sawn == (old @sawn).filter(board => board.kitchen != kitchen)

  @printouts.retain((line, _) => line.kitchen != kitchen)
  @sawn.retain(board => board.kitchen != kitchen)
}

pub fn Workshop.change_part(edit self, id: Int, part: Part) {
  spec cut = copies_cut(old @sawn, id)
  claim succeeds
    == ((old @parts).get(id) is some(was)
      and (old @kitchens).has(part.kitchen)
      and (old @materials).has(part.material)
      and (cut == 0 or part == Part { ..was, name: part.name, quantity: part.quantity })
      and part.quantity >= cut)
  claim @sawn == old @sawn
  claim @has_same_wood(old self)
  claim if fails { identical(self, old self) } else { is_replaced(@parts, old @parts, id, part) }
  claim every other, kept in @reservations { (old @reservations).get(other) == kept }

  // One is released only if it has this part, and couldn't be made again beside those that remain.
  claim every other, reservation in old @reservations {
    @reservations.has(other)
      or (reservation.supply.layout.has_part(id) and not @would_accept(other, reservation))
  }

  if not @parts.has(id) { fail Refusal.gone }
  if not @kitchens.has(part.kitchen) or not @materials.has(part.material) { fail Refusal.gone }

  done = @cut_copies(id)
  if done > 0 and part != (Part { ..@parts[id], name: part.name, quantity: part.quantity }) {
    fail Refusal.cut_is_changed
  }

  if part.quantity < done { fail Refusal.fewer_than_cut(done) }

  before = replace(edit @reservations, Map())
  @parts[id] = part
  @reserve_again(before)
}

pub fn Workshop.remove_part(edit self, id: Int) {
  claim fails == (copies_cut(old @sawn, id) > 0)
  claim identical(self, Workshop { ..old self, parts: @parts, reservations: @reservations })
  claim every other: Int {
    @parts.get(other) == if succeeds and other == id { none } else { (old @parts).get(other) }
  }

  claim every other: Int {
    before = (old @reservations).get(other)
    is_released = succeeds and before is some(it) and it.supply.layout.has_part(id)
    @reservations.get(other) == if is_released { none } else { before }
  }

  if @cut_copies(id) > 0 { fail Refusal.cut_is_removed }
  @reservations.retain((_, reservation) => not reservation.supply.layout.has_part(id))
  @parts.retain((other, _) => other != id)
}

pub spec fn is_switched(part: Part, switch: Switch) -> Bool {
  part.kitchen == switch.kitchen and part.material == switch.from
}

// Whether the switch's parts have the new material and are otherwise as they were, and only the
// offcuts that were reserved for them are released.
pub spec fn Workshop.has_switched_just(self, before: Workshop, switch: Switch) -> Bool {
  identical(self, Workshop { ..before, parts: @parts, reservations: @reservations })
    and @parts.keys() == before.parts.keys()
    and (every id, part in before.parts {
      @parts.get(id)
        == if is_switched(part, switch) { Part { ..part, material: switch.to } } else { part }
    })
    and @reservations.entry_list() == before.reservations.entry_list().filter(
      it => it.value.kitchen != switch.kitchen
        or before.offcuts.get(it.key)?.material != switch.from
    )
}

// Half a switch would leave a kitchen in two woods, so it's all or nothing.
pub fn Workshop.switch_material(edit self, switch: Switch) {
  claim succeeds
    == ((old @materials).has(switch.to)
      and switch.to != switch.from
      and (any _, part in old @parts { is_switched(part, switch) })
      and every id, part in old @parts {
        not is_switched(part, switch) or copies_cut(old @sawn, id) == 0
      })

  claim if fails { identical(self, old self) } else { @has_switched_just(old self, switch) }

  if not @kitchens.has(switch.kitchen) or not @materials.has(switch.to) { fail Refusal.gone }
  if switch.from == switch.to or not @parts.any((_, part) => switch.moves(part)) {
    fail Refusal.nothing_to_switch
  }

  if @parts.any((id, part) => switch.moves(part) and @cut_copies(id) > 0) {
    fail Refusal.cut_is_switched
  }

  @reservations.retain(
    (id, it) => it.kitchen != switch.kitchen or @offcuts[id].material != switch.from
  )
  for done, id in @parts.keys() {
    invariant @parts.keys() == (old @parts).keys()
    invariant every other, part in old @parts {
      is_done = (old @parts).keys()[..done].has(other) and is_switched(part, switch)
      @parts.get(other) == if is_done { Part { ..part, material: switch.to } } else { part }
    }

    if switch.moves(@parts[id]) { @parts[id].material = switch.to }
  }
}

pub fn Workshop.change_offcut(edit self, id: Int, material: Int, extent: Extent, note: Str) {
  spec is_remeasured =
    (old @offcuts).get(id) is some(it) and (it.material != material or it.extent != extent)
  claim succeeds == ((old @offcuts).has(id) and (old @materials).has(material))
  claim identical(self, Workshop { ..old self, offcuts: @offcuts, reservations: @reservations })
  claim if succeeds {
    @offcuts[id].material == material and @offcuts[id].extent == extent
  }

  claim if succeeds and is_remeasured {
    @releases_only(old self, id)
  } else {
    @reservations == old @reservations
  }

  if not @offcuts.has(id) or not @materials.has(material) { fail Refusal.gone }

  before = replace(edit @reservations, Map())
  @offcuts[id] = Offcut { material, extent, note, pile: @offcuts[id].pile }
  @reserve_again(before)
  prove every other, _ in before { other == id or @reservations.has(other) }

  // If only the material is new, the reservation's first part is no longer listed in it.
  prove if is_remeasured and before.get(id) is some(it) {
    it.supply.layout.placements.size > 0
        and not is_listed(
          it.supply.layout.placements[0].piece,
          LineId { kitchen: it.kitchen, material },
          @parts,
        )
      or it.supply.layout.board != extent
  }

  prove if is_remeasured { not @reservations.has(id) }
}

pub fn Workshop.remove_offcut(edit self, id: Int) {
  claim identical(self, Workshop { ..old self, offcuts: @offcuts, reservations: @reservations })
  claim @releases_only(old self, id)
  claim @reservations.entry_list() == (old @reservations).entry_list().filter(it => it.key != id)
  claim every other: Int {
    @offcuts.get(other) == if other == id { none } else { (old @offcuts).get(other) }
  }

  @reservations.retain((other, _) => other != id)
  @offcuts.retain((other, _) => other != id)
}

pub fn Workshop.empty_scrap_pile(edit self) {
  claim identical(@reservations, old @reservations) and @sawn == old @sawn
  claim every id, offcut in old @offcuts { @offcuts.has(id) == (offcut.pile != :scrap) }

  @offcuts.retain((_, offcut) => offcut.pile != :scrap)
}

// Keeps only the price list and the settings.
pub fn Workshop.start_afresh(edit self) {
  self = Workshop {
    ..Workshop(),
    kerf: @kerf,
    currency: @currency,
    materials: @materials,
    next_id: @next_id,
  }
}

// Each reservation is drawn again for the new blade, or released if its parts no longer fit.
pub fn Workshop.set_kerf(edit self, kerf: Kerf) {
  claim @kerf == kerf and identical(@parts, old @parts) and @has_same_wood(old self)
  claim @sawn == old @sawn
  claim every id, now in @reservations {
    (old @reservations).get(id) is some(before)
      and now.kitchen == before.kitchen
      and packing.has_same_pieces(now.supply.layout, before.supply.layout)
  }

  claim every id, before in old @reservations {
    @reservations.has(id) or packing.relaid(before.supply.layout, kerf) is none
  }

  if kerf == @kerf { return }

  var redrawn = Map<Int, Reservation>()
  for done, id in @reservations.keys() {
    invariant every other, now in redrawn {
      @reservations.keys()[..done].has(other)
        and @reservations.get(other) is some(before)
        and now.kitchen == before.kitchen
        and now.made_at == before.made_at
        and packing.has_same_pieces(now.supply.layout, before.supply.layout)
        and suits(now, @offcuts[other], @parts, kerf)
    }

    invariant every other in @reservations.keys()[..done] {
      redrawn.has(other) or packing.relaid(@reservations[other].supply.layout, kerf) is none
    }

    invariant every part, _ in @parts {
      copies_reserved(redrawn, part)
        <= @reservations.values()[..done].sum(it => it.supply.layout.copies_of(part))
    }

    reservation = @reservations[id]
    prove reservation == @reservations.values()[done]
    layout = packing.relaid(reservation.supply.layout, kerf) else continue
    again = Reservation { ..reservation, supply: Supply { ..reservation.supply, layout } }
    proof redrawing_keeps_parts(reservation, again, @offcuts[id], @parts)
    redrawn[id] = again
  }

  @reservations.clear()
  @kerf = kerf
  @reserve_again(redrawn)
}

// Makes these reservations in their old order. One that's now refused stays released.
fn Workshop.reserve_again(edit self, reservations: Map<Int, Reservation>) {
  proved require @reservations.is_empty()
  claim identical(self, Workshop { ..old self, offcuts: @offcuts, reservations: @reservations })
  claim @has_same_wood(old self)
  claim every id, kept in @reservations { reservations.get(id) == kept }
  claim every id, reservation in reservations {
    @reservations.has(id) or @has_reason_to_release(id, reservation, reservations)
  }

  for done, id in reservations.keys() {
    invariant @has_same_wood(old self)
    invariant every other, kept in @reservations {
      reservations.get(other) == kept and reservations.keys()[..done].has(other)
    }

    invariant every part: Int {
      copies_reserved(@reservations, part)
        <= reservations.values()[..done].sum(it => it.supply.layout.copies_of(part))
    }

    invariant every other in reservations.keys()[..done] {
      @reservations.has(other) or @has_reason_to_release(other, reservations[other], reservations)
    }

    prove reservations[id] == reservations.values()[done]
    @reserve(id, reservations[id]) catch _ { continue }
  }
}

// The lemmas that the proofs about advice need.
part of advice

spec fn Advice.is_reordering_of(self, before: Advice) -> Bool {
  @verdict == before.verdict and is_permutation(@suggestions, before.suggestions)
}

proof fn order_keeps_advice_sound(
  before: Advice,
  now: Advice,
  id: Int,
  shop: Workshop,
  lines: [Line],
) {
  require before.is_sound(id, shop, lines) and now.is_reordering_of(before)
  claim now.is_sound(id, shop, lines)
}

proof fn a_team_keeps_advice_sound(
  before: Advice,
  now: Advice,
  team: Suggestion,
  id: Int,
  shop: Workshop,
  line: Line,
  lines: [Line],
) {
  require before.is_sound(id, shop, lines) and before.verdict == :only_fits
  require (any it in lines { identical(it, line) })
    and team.is_sound(shop, line)
    and team.sheets_saved > 0
    and team.layouts.has(id)
    and not team.is_for_oversize
    and team.spares_oversize(shop, lines)
  require now.verdict is :saves | :saves_in_team
  require identical(
    now.suggestions,
    [team] + before.suggestions.filter(it => team.is_team() or it.kitchen != team.kitchen),
  )
  claim now.is_sound(id, shop, lines) and now.has_best_first()
}

pub proof fn sound_advice_is_open(suggestion: Suggestion, shop: Workshop, line: Line) {
  require line.is_true_to(shop) and suggestion.is_sound(shop, line)
  require every id, _ in suggestion.layouts { shop.offcuts[id].pile != :scrap }
  claim suggestion.is_open(shop)

  spec layouts = suggestion.layouts.values()
  prove every layout in layouts {
    every piece: Piece { layout.copies(piece) <= layouts.sum(it => it.copies(piece)) }
  }

  prove every layout in layouts {
    every placed in layout.placements { line.purchase.copies(placed.piece) > 0 }
  }

  prove every layout in layouts {
    every placed in layout.placements {
      quote.copies_listed(shop.parts, line.kitchen, line.material_id, placed.piece) > 0
    }
  }

  prove every id, part in shop.parts {
    every layout in layouts { copies_of(layout, id) == layout.copies(part.piece(id)) }
  }

  prove every id, part in shop.parts {
    shop.copies_taken(id) + layouts.sum(it => copies_of(it, id)) <= part.quantity
  } by {
    sum_same(layouts, it => copies_of(it, id), it => it.copies(part.piece(id)))
  }
}

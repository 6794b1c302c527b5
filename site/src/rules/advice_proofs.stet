// The lemmas that the proofs about advice need.
part of advice

spec fn Advice.is_reordering_of(self, before: Advice) -> Bool {
  @verdict == before.verdict and is_permutation(@suggestions, before.suggestions)
}

proof fn order_keeps_advice_sound(
  before: Advice,
  now: Advice,
  id: Int,
  shop: Workshop,
  lines: [Line],
) {
  require before.is_sound(id, shop, lines) and now.is_reordering_of(before)
  claim now.is_sound(id, shop, lines)
}

proof fn a_saving_keeps_advice_sound(
  before: Advice,
  now: Advice,
  found: Suggestion,
  id: Int,
  shop: Workshop,
  line: Line,
  lines: [Line],
) {
  require before.is_sound(id, shop, lines) and before.verdict == :only_fits
  require (any it in lines { identical(it, line) })
    and found.is_sound(shop, line)
    and found.sheets_saved > 0
    and found.supplies.has(id)
    and not found.is_for_oversize
    and spares_oversize(found, shop, lines)
  require now.verdict is :saves | :saves_in_team
  require identical(
    now.suggestions,
    [found] + before.suggestions.filter(it => not found.redraws(it)),
  )
  claim now.is_sound(id, shop, lines) and now.has_best_first()
}

spec fn is_all_sound(advice: Map<Int, Advice>, shop: Workshop, lines: [Line]) -> Bool {
  every id, given in advice { given.is_sound(id, shop, lines) and given.has_best_first() }
}

// The lemmas that the proofs about advice need.
part of advice

spec fn Advice.is_reordering_of(self, before: Advice) -> Bool {
  @verdict == before.verdict and is_permutation(@suggestions, before.suggestions)
}

proof fn order_keeps_advice_sound(
  before: Advice,
  now: Advice,
  id: Int,
  shop: Workshop,
  lines: [Line],
) {
  require before.is_sound(id, shop, lines) and now.is_reordering_of(before)
  claim now.is_sound(id, shop, lines)
}

proof fn a_team_keeps_advice_sound(
  before: Advice,
  now: Advice,
  team: Suggestion,
  id: Int,
  shop: Workshop,
  line: Line,
  lines: [Line],
) {
  require before.is_sound(id, shop, lines) and before.verdict == :only_fits
  require (any it in lines { identical(it, line) })
    and team.is_sound(shop, line)
    and team.sheets_saved > 0
    and team.layouts.has(id)
    and not team.is_for_oversize
    and spares_oversize(team, shop, lines)
  require now.verdict is :saves | :saves_in_team
  require identical(
    now.suggestions,
    [team] + before.suggestions.filter(it => team.is_team() or it.kitchen != team.kitchen),
  )
  claim now.is_sound(id, shop, lines) and now.has_best_first()
}

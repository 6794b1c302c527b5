// What to do with each offcut that isn't reserved, given the shopping list as it stands.
import ./geometry { Extent }
import ./pooling
import ./purchase { Supply }
import ./quote { Line, Quote }
import ./records { LineId, Money, Offcut }
import ./suggestions { Suggestion }
import ./trial { Trial, Trials }
import ./workshop { Workshop }

part advice_proofs

// These are in the order of the queue.
pub type Verdict = makes_oversize | saves | saves_in_team | only_fits | keep | scrap

// Why no part can come from an offcut.
pub type Miss = not_needed | all_reserved | all_cut_or_reserved | wrong_grain | too_small

// There's a suggestion for each kitchen that has a part to fit, and the best one is first. One
// that's for an oversize part comes before any saving, and its kitchen has another if that saves
// more.
pub data Advice { verdict: Verdict, suggestions: List<Suggestion> = [], miss: Miss? = none }

pub fn Advice.saving(self) -> Money {
  if @suggestions.is_empty() { 0 } else { @suggestions[0].saving }
}

fn verdict_on(suggestions: [Suggestion]) -> Verdict {
  if suggestions.any(it => it.is_for_oversize) { return :makes_oversize }
  if suggestions.any(it => it.is_team()) { return :saves_in_team }
  if suggestions.any(it => it.sheets_saved > 0) { :saves } else { :only_fits }
}

// It takes the place of any other drawing of the same offcuts for the same kitchen.
fn Advice.lead_with(edit self, found: Suggestion) {
  @suggestions.retain(it => not found.redraws(it))
  @suggestions.insert(0, found)
  @verdict = verdict_on(@suggestions)
}

// Whether the verdict says what the suggestions come to.
pub spec fn Advice.is_consistent(self) -> Bool {
  (@verdict is :keep | :scrap) == @suggestions.is_empty()
    and (@verdict == :makes_oversize) == @suggestions.any(it => it.is_for_oversize)
    and (@verdict is :makes_oversize | :saves | :saves_in_team)
      == @suggestions.any(it => it.is_for_oversize or it.sheets_saved > 0)
}

pub spec fn Advice.has_best_first(self) -> Bool {
  every it in @suggestions {
    first = @suggestions[0]
    if it.is_for_oversize == first.is_for_oversize {
      it.sheets_saved <= first.sheets_saved
    } else {
      first.is_for_oversize
    }
  }
}

// Whether an oversize part of any kitchen fits the offcut.
pub spec fn holds_oversize(offcut: Offcut, lines: [Line]) -> Bool {
  lines.any(
    line => line.id.material == offcut.material
      and trial.has_oversize_for(offcut.extent, line.purchase)
  )
}

// Whether every suggestion is a sound one for this offcut, and there's one for each line that has a
// part to fit. No offcut that holds an oversize part is in a team.
pub spec fn Advice.is_sound(self, id: Int, shop: Workshop, lines: [Line]) -> Bool {
  offcut = shop.offcuts.get(id) else return false
  @is_consistent()
    and (@verdict == :makes_oversize) == holds_oversize(offcut, lines)
    and (every it in @suggestions { not it.is_team() or spares_oversize(it, shop, lines) })
    and (every it in @suggestions {
      it.supplies.has(id) and any line in lines { it.is_sound(shop, line) }
    })
    and every line in lines {
      if line.id.material == offcut.material and trial.has_part_for(offcut.extent, line.purchase) {
        any it in @suggestions { it.kitchen == line.id.kitchen }
      }
    }
}

// Whether it takes no offcut that holds an oversize part.
pub spec fn spares_oversize(suggestion: Suggestion, shop: Workshop, lines: [Line]) -> Bool {
  every id, _ in suggestion.supplies {
    shop.offcuts.get(id) is some(offcut) and not holds_oversize(offcut, lines)
  }
}

pub fn advise(shop: Workshop, quotes: [Quote]) -> Map<Int, Advice> {
  claim every id: Int {
    result.has(id) == (shop.offcuts.has(id) and not shop.reservations.has(id))
  }

  claim every id, given in result {
    given.is_sound(id, shop, quotes.flat_map(quote => quote.lines)) and given.has_best_first()
  }

  var trials = Trials()
  advise_remembering(shop, quotes, edit trials)
}

// This does all the work of `advise`. A caller that asks again and again can keep `trials`, so that
// none is made twice.
pub fn advise_remembering(
  shop: Workshop,
  quotes: [Quote],
  edit trials: Trials,
) -> Map<Int, Advice> {
  claim every id: Int {
    result.has(id) == (shop.offcuts.has(id) and not shop.reservations.has(id))
  }

  claim every id, given in result {
    given.is_sound(id, shop, quotes.flat_map(quote => quote.lines)) and given.has_best_first()
  }

  lines = quotes.flat_map(quote => quote.lines)
  var advice = Map<Int, Advice>()
  for id, _ in shop.offcuts {
    invariant every other: Int {
      advice.has(other)
        == (shop.offcuts.has(other) and not shop.reservations.has(other) and not _rest.has(other))
    }

    if not shop.reservations.has(id) { advice[id] = advise_alone(id, shop, lines, edit trials) }
  }

  spec alone = advice
  put_best_first(edit advice, shop)
  prove every id, given in advice { given.is_sound(id, shop, lines) } by {
    order_keeps_advice_sound(alone[id], given, id, shop, lines)
  }

  // Every line gets the chance of one saving from its idle offcuts before any gets a second.
  for line in lines {
    if pooling.by_either_search(shop, line, idle_offcuts(shop, advice, line), edit trials)
        is some(found) {
      offer(edit advice, found, shop, line, lines)
    }
  }

  for line in lines {
    while pooling.by_sharing_a_sheet(shop, line, idle_offcuts(shop, advice, line)) is some(found) {
      offer(edit advice, found, shop, line, lines)
    }
  }

  advice
}

// From this offcut's own trials, with no thought of any other.
fn advise_alone(id: Int, shop: Workshop, all_lines: [Line], edit trials: Trials) -> Advice {
  proved require shop.offcuts.has(id) and not shop.reservations.has(id)
  claim result.is_sound(id, shop, all_lines)

  offcut = shop.offcuts[id]
  form = shop.materials[offcut.material].form
  lines = all_lines.filter(line => line.id.material == offcut.material)
  var suggestions = List<Suggestion>()
  for done, line in lines {
    invariant every it in suggestions {
      it.supplies.has(id) and any other in all_lines { it.is_sound(shop, other) }
    }

    invariant every it in suggestions { not it.is_team() }
    invariant suggestions.any(it => it.is_for_oversize) == holds_oversize(offcut, lines[..done])
    invariant every other in lines[..done] {
      if trial.has_part_for(offcut.extent, other.purchase) {
        any it in suggestions { it.kitchen == other.id.kitchen }
      }
    }

    suggestions.append(suggest(id, shop, line, edit trials))
  }

  if not suggestions.is_empty() {
    return Advice { verdict: verdict_on(suggestions), suggestions }
  }

  verdict: Verdict = if form.is_worth_keeping(offcut.extent) { :keep } else { :scrap }
  Advice { verdict, miss: miss(offcut.extent, lines) }
}

fn suggest(id: Int, shop: Workshop, line: Line, edit trials: Trials) -> List<Suggestion> {
  proved require shop.offcuts.get(id)?.material == line.id.material
    and not shop.reservations.has(id)
  claim every it in result {
    it.supplies.has(id) and not it.is_team() and it.is_sound(shop, line)
  }

  claim result.is_empty() == not trial.has_part_for(shop.offcuts[id].extent, line.purchase)
  claim result.any(it => it.is_for_oversize)
    == trial.has_oversize_for(shop.offcuts[id].extent, line.purchase)

  extent = shop.offcuts[id].extent
  thriftiest = alone_on(id, trials.best(extent, line.purchase) else return [], line)
  if line.purchase.oversize.is_empty() { return [thriftiest] }

  tried = trial.best_for_oversize(extent, line.purchase, free_wood(shop, line.id.material))
    else return [thriftiest]
  needed = Suggestion { ..alone_on(id, tried, line), is_for_oversize: true }
  if thriftiest.sheets_saved > needed.sheets_saved { [needed, thriftiest] } else { [needed] }
}

fn free_wood(shop: Workshop, material: Int) -> List<Extent> {
  shop.offcuts
    .filter(
      (id, it) => it.material == material and it.pile != :scrap and not shop.reservations.has(id)
    )
    .map((_, it) => it.extent)
}

fn alone_on(id: Int, tried: Trial, line: Line) -> Suggestion {
  var supplies = Map<Int, Supply>()
  supplies[id] = Supply { layout: tried.layout }
  Suggestion(line, supplies, tried.sheets_saved)
}

fn miss(offcut: Extent, lines: [Line]) -> Miss {
  pieces = lines.flat_map(line => line.purchase.pieces())
  if lines.is_empty() { return :not_needed }
  if pieces.is_empty() {
    return if lines.all(line => line.sawn.is_empty()) {
      :all_reserved
    } else {
      :all_cut_or_reserved
    }
  }

  if pieces.any(piece => offcut.holds(piece.extent.turned())) { :wrong_grain } else { :too_small }
}

// Between two kitchens that would save as much, an offcut goes to the one that fewer offcuts can
// help. That leaves the others something to save.
fn put_best_first(edit advice: Map<Int, Advice>, shop: Workshop) {
  claim every id: Int { advice.has(id) == (old advice).has(id) }
  claim every id, given in advice {
    given.is_reordering_of((old advice)[id]) and given.has_best_first()
  }

  var savers = Map<LineId, Int>()
  for id, given in advice {
    offcut = shop.offcuts[id]
    for it in given.suggestions {
      is_on_offer =
        offcut.pile != :scrap and it.is_for_oversize == (given.verdict == :makes_oversize)
      if it.sheets_saved > 0 and is_on_offer {
        savers.get_or_insert(offcut.line_in(it.kitchen), 0) += 1
      }
    }
  }

  ids = advice.keys()
  for done, id in ids {
    invariant every other: Int { advice.has(other) == (old advice).has(other) }
    invariant every other, given in advice { given.is_reordering_of((old advice)[other]) }
    invariant every other in ids[..done] { advice[other].has_best_first() }

    offcut = shop.offcuts[id]
    advice[id].suggestions.sort_by(it => {
      rivals = if it.sheets_saved > 0 { savers.get(offcut.line_in(it.kitchen)) else 0 } else { 0 }
      (not it.is_for_oversize, -it.sheets_saved, rivals, -it.supplies[id].layout.used_area())
    })
  }
}

// The offcuts of this material that have no better use, largest first.
fn idle_offcuts(shop: Workshop, advice: Map<Int, Advice>, line: Line) -> List<Int> {
  claim every id in result {
    shop.offcuts.get(id)?.material == line.id.material and advice.get(id)?.verdict == :only_fits
  }

  claim every i in 0..result.size {
    every j in 0..i { result[i] != result[j] }
  }

  found = shop.offcuts.keys().filter(id => {
    offcut = shop.offcuts[id]
    is_available = offcut.material == line.id.material and offcut.pile != :scrap
    is_available and advice.get(id)?.verdict is some(:only_fits)
  })

  found.sorted_by(id => -shop.offcuts[id].extent.area())
}

// Each of its offcuts is offered what a search has found, and so is no longer idle.
fn offer(
  edit advice: Map<Int, Advice>,
  found: Suggestion,
  shop: Workshop,
  line: Line,
  lines: [Line],
) {
  proved require is_all_sound(advice, shop, lines) and any it in lines { identical(it, line) }
  proved require pooling.is_saving_from(
    found,
    advice.keys().filter(id => advice[id].verdict == :only_fits),
    shop,
    line,
  )
  claim is_all_sound(advice, shop, lines)
  claim every id: Int { advice.has(id) == (old advice).has(id) }

  prove spares_oversize(found, shop, lines)
  for id, _ in found.supplies {
    invariant is_all_sound(advice, shop, lines)
    invariant every other: Int { advice.has(other) == (old advice).has(other) }
    invariant every other, _ in found.supplies {
      if _rest.has(other) { advice.get(other)?.verdict == :only_fits }
    }

    spec before = advice[id]
    advice[id].lead_with(found)
    proof a_saving_keeps_advice_sound(before, advice[id], found, id, shop, line, lines)
  }
}

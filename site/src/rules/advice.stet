// What to do with each offcut that isn't reserved, given the shopping list as it stands.
import ./geometry { Extent }
import ./layout { Layout, Piece }
import ./purchase as purchasing { Purchase, Supply }
import ./quote { Line, Quote }
import ./records { Money, Offcut }
import ./sharing { Sharing }
import ./trial { Trial, Trials }
import ./workshop { Workshop, copies_reserved }

part advice_proofs

// Offcuts to reserve for one kitchen, by their ids and in this order, and what that would save.
// There's usually one. There are several if none saves a sheet alone, but together they do.
pub data Suggestion {
  kitchen: Int,
  layouts: Map<Int, Layout>,
  sheets_saved: Int,
  saving: Money,
  // Whether it's drawn to make a part that's too big for a new sheet, whatever that saves.
  is_for_oversize: Bool = false,
  // The position of the new sheet whose parts these are, if it's drawn to empty just that one.
  from_sheet: Size? = none,
}

pub fn Suggestion.is_team(self) -> Bool { @layouts.size > 1 }

pub fn Suggestion.supplies(self) -> List<Supply> {
  @layouts.values().map(layout => Supply { layout, from_sheet: @from_sheet })
}

// Whether each layout is drawn for a free offcut of the line's material, and for its saw.
pub spec fn are_drawn_for(layouts: Map<Int, Layout>, shop: Workshop, line: Line) -> Bool {
  every id, layout in layouts {
    shop.offcuts.get(id) is some(offcut)
      and not shop.reservations.has(id)
      and offcut.material == line.material_id
      and layout.board == offcut.extent
      and layout.kerf == line.purchase.kerf
      and not layout.placements.is_empty()
  }
}

// Whether it saves what it shows, and a team uses up no offcut for nothing.
pub spec fn Suggestion.is_sound(self, shop: Workshop, line: Line) -> Bool {
  @is_honest(shop, line)
    and (not @is_team() or @layouts.keys().all(id => @needs(id, line)))
    and (not @is_for_oversize
      or every _, it in @layouts { trial.has_oversize(it, line.purchase.board) })
}

// Whether the other offcuts, cut as they're drawn, would save less without this one.
pub spec fn Suggestion.needs(self, id: Int, line: Line) -> Bool {
  others = @layouts.entry_list()
    .filter(it => it.key != id)
    .map(it => Supply { layout: it.value, from_sheet: @from_sheet })
  rest = line.purchase.after(others) else return true
  line.purchase.sheets.size - rest.sheets.size < @sheets_saved
}

// Whether it takes only parts that this line has still to buy, and its saving is the price of the
// sheets that would then leave the line.
pub spec fn Suggestion.is_honest(self, shop: Workshop, line: Line) -> Bool {
  @kitchen == line.kitchen
    and are_drawn_for(@layouts, shop, line)
    and (every piece: Piece {
      @layouts.values().sum(it => it.copies(piece)) <= line.purchase.copies(piece)
    })
    and (if line.purchase.after(@supplies()) is some(rest) {
      @sheets_saved == line.purchase.sheets.size - rest.sheets.size
    })
    and @sheets_saved >= 0
    and @saving.units == line.material.price.units * @sheets_saved
}

// Whether the workshop would take each of its layouts, and needs all of their parts together.
pub spec fn Suggestion.is_open(self, shop: Workshop) -> Bool {
  (every id, layout in @layouts {
    shop.would_accept(id, shop.new_reservation(@kitchen, layout, @from_sheet))
  })
    and every id, part in shop.parts {
      shop.copies_taken(id) + @layouts.values().sum(it => copies_of(it, id)) <= part.quantity
    }
}

spec fn copies_of(layout: Layout, part: Int) -> Int {
  layout.placements.count(placed => placed.piece.part == part)
}

pub fn Suggestion.reserve_in(self, edit shop: Workshop) {
  claim if @is_open(old shop) { succeeds }
  claim shop.differs_only_in_rack(old shop)
  claim every material: Int {
    if succeeds and @layouts.keys().all(id => (old shop).offcuts.get(id)?.material == material) {
      shop.books_just(
        old shop,
        @kitchen,
        material,
        @layouts.entry_list()
          .map(it => (it.key, (old shop).new_reservation(@kitchen, it.value, @from_sheet))),
      )
    }
  }

  for done, id in @layouts.keys() {
    invariant shop.differs_only_in_rack(old shop)
    invariant shop.has_same_wood(old shop)
    invariant every other: Int {
      shop.reservations.has(other)
        == ((old shop).reservations.has(other) or @layouts.keys()[..done].has(other))
    }

    invariant every part: Int {
      copies_reserved(shop.reservations, part)
        == copies_reserved((old shop).reservations, part)
          + @layouts.values()[..done].sum(it => copies_of(it, part))
    }

    invariant every material: Int {
      if @layouts.keys().all(it => (old shop).offcuts.get(it)?.material == material) {
        shop.books_just(
          old shop,
          @kitchen,
          material,
          @layouts.entry_list()[..done]
            .map(it => (it.key, (old shop).new_reservation(@kitchen, it.value, @from_sheet))),
        )
      }
    }

    reservation = shop.new_reservation(@kitchen, @layouts[id], @from_sheet)
    prove reservation.layout == @layouts.values()[done]
    prove every part: Int {
      @layouts.values()[..done].sum(it => copies_of(it, part)) + reservation.copies_of(part)
        <= @layouts.values().sum(it => copies_of(it, part))
    }

    prove if @is_open(old shop) { shop.would_accept(id, reservation) }
    shop.reserve(id, reservation)
  }
}

pub fn Suggestion.purchase_after(self, before: Purchase) -> Purchase {
  claim before.after(@supplies()) == result
  claim result.sheets.size <= before.sheets.size

  var after = copy before
  supplies = @supplies()
  for done, supply in supplies {
    invariant before.after(supplies[..done]) == after

    after = after.without(supply.layout.pieces(), from_sheet: supply.from_sheet)
  }

  after
}

// These are in the order of the queue.
pub type Verdict = makes_oversize | saves | saves_in_team | only_fits | keep | scrap

// Why no part can come from an offcut.
pub type Miss = not_needed | all_reserved | all_cut_or_reserved | wrong_grain | too_small

// There's a suggestion for each kitchen that has a part to fit, and the best one is first. One
// that's for an oversize part comes before any saving, and its kitchen has another if that saves
// more.
pub data Advice { verdict: Verdict, suggestions: List<Suggestion> = [], miss: Miss? = none }

pub fn Advice.saving(self) -> Money {
  if @suggestions.is_empty() { 0 } else { @suggestions[0].saving }
}

// Whether the verdict says what the suggestions come to.
pub spec fn Advice.is_consistent(self) -> Bool {
  (@verdict is :keep | :scrap) == @suggestions.is_empty()
    and (@verdict == :makes_oversize) == @suggestions.any(it => it.is_for_oversize)
    and (@verdict is :makes_oversize | :saves | :saves_in_team)
      == @suggestions.any(it => it.is_for_oversize or it.sheets_saved > 0)
}

pub spec fn Advice.has_best_first(self) -> Bool {
  every it in @suggestions {
    first = @suggestions[0]
    if it.is_for_oversize == first.is_for_oversize {
      it.sheets_saved <= first.sheets_saved
    } else {
      first.is_for_oversize
    }
  }
}

// Whether an oversize part of any kitchen fits the offcut.
pub spec fn holds_oversize(offcut: Offcut, lines: [Line]) -> Bool {
  lines.any(
    line => line.material_id == offcut.material
      and trial.has_oversize_for(offcut.extent, line.purchase)
  )
}

// Whether every suggestion is a sound one for this offcut, and there's one for each line that has a
// part to fit. No offcut that holds an oversize part is in a team.
pub spec fn Advice.is_sound(self, id: Int, shop: Workshop, lines: [Line]) -> Bool {
  offcut = shop.offcuts.get(id) else return false
  @is_consistent()
    and (@verdict == :makes_oversize) == holds_oversize(offcut, lines)
    and (every it in @suggestions { not it.is_team() or it.spares_oversize(shop, lines) })
    and (every it in @suggestions {
      it.layouts.has(id) and any line in lines { it.is_sound(shop, line) }
    })
    and every line in lines {
      if line.material_id == offcut.material and trial.has_part_for(offcut.extent, line.purchase) {
        any it in @suggestions { it.kitchen == line.kitchen }
      }
    }
}

// Whether it takes no offcut that holds an oversize part.
pub spec fn Suggestion.spares_oversize(self, shop: Workshop, lines: [Line]) -> Bool {
  every id, _ in @layouts {
    shop.offcuts.get(id) is some(offcut) and not holds_oversize(offcut, lines)
  }
}

pub fn advise(shop: Workshop, quotes: [Quote]) -> Map<Int, Advice> {
  claim every id: Int {
    result.has(id) == (shop.offcuts.has(id) and not shop.reservations.has(id))
  }

  claim every id, given in result {
    given.is_sound(id, shop, quotes.flat_map(quote => quote.lines)) and given.has_best_first()
  }

  var trials = Trials()
  advise_again(shop, quotes, edit trials)
}

// The same advice, without repeating any trial that has been made.
pub fn advise_again(shop: Workshop, quotes: [Quote], edit trials: Trials) -> Map<Int, Advice> {
  claim every id: Int {
    result.has(id) == (shop.offcuts.has(id) and not shop.reservations.has(id))
  }

  claim every id, given in result {
    given.is_sound(id, shop, quotes.flat_map(quote => quote.lines)) and given.has_best_first()
  }

  lines = quotes.flat_map(quote => quote.lines)
  var advice = Map<Int, Advice>()
  for id, _ in shop.offcuts {
    invariant every other: Int {
      advice.has(other)
        == (shop.offcuts.has(other) and not shop.reservations.has(other) and not _rest.has(other))
    }

    invariant every other, given in advice { given.is_sound(other, shop, lines) }

    if not shop.reservations.has(id) { advice[id] = advise_alone(id, shop, lines, edit trials) }
  }

  spec alone = advice
  put_best_first(edit advice, shop)
  prove every id, given in advice { given.is_sound(id, shop, lines) } by {
    order_keeps_advice_sound(alone[id], given, id, shop, lines)
  }

  // Every line gets the chance of one team before any gets a second.
  for line in lines {
    if first_team(shop, line, free_agents(shop, advice, line), edit trials) is some(team) {
      offer(edit advice, team, shop, line, lines)
    }
  }

  for line in lines {
    while team_for_one_sheet(shop, line, free_agents(shop, advice, line)) is some(team) {
      offer(edit advice, team, shop, line, lines)
    }
  }

  advice
}

spec fn is_all_sound(advice: Map<Int, Advice>, shop: Workshop, lines: [Line]) -> Bool {
  every id, given in advice { given.is_sound(id, shop, lines) and given.has_best_first() }
}

fn offer(
  edit advice: Map<Int, Advice>,
  team: Suggestion,
  shop: Workshop,
  line: Line,
  lines: [Line],
) {
  proved require is_all_sound(advice, shop, lines) and any it in lines { identical(it, line) }
  proved require team.is_team_from(
    advice.keys().filter(id => advice[id].verdict == :only_fits),
    shop,
    line,
  )
  claim is_all_sound(advice, shop, lines)
  claim every id: Int { advice.has(id) == (old advice).has(id) }

  prove team.spares_oversize(shop, lines)
  for id, _ in team.layouts {
    invariant is_all_sound(advice, shop, lines)
    invariant every other: Int { advice.has(other) == (old advice).has(other) }
    invariant every other, _ in team.layouts {
      if _rest.has(other) { advice.get(other)?.verdict == :only_fits }
    }

    spec before = advice[id]
    if team.is_team() {
      advice[id].verdict = :saves_in_team
    } else {
      // It needs no others after all, so this is a better drawing than its own trial found.
      advice[id].verdict = :saves
      advice[id].suggestions.retain(it => it.kitchen != team.kitchen)
    }

    advice[id].suggestions.insert(0, team)
    proof a_team_keeps_advice_sound(before, advice[id], team, id, shop, line, lines)
  }
}

// The offcuts that await a decision, from those that new wood can't replace down to the kindling.
pub fn queue(shop: Workshop, advice: Map<Int, Advice>) -> List<Int> {
  claim is_permutation(result, advice.keys().filter(id => shop.offcuts.get(id)?.pile == :queue))
  claim every i in 1..result.size {
    (first, next) = (advice[result[i - 1]], advice[result[i]])
    Int(first.verdict) < Int(next.verdict)
      or (first.verdict == next.verdict and first.saving() >= next.saving())
  }

  waiting = advice.keys().filter(id => shop.offcuts[id].pile == :queue)
  waiting.sorted_by(id => (Int(advice[id].verdict), -advice[id].saving().units))
}

fn advise_alone(id: Int, shop: Workshop, all_lines: [Line], edit trials: Trials) -> Advice {
  proved require shop.offcuts.has(id) and not shop.reservations.has(id)
  claim result.is_sound(id, shop, all_lines)

  offcut = shop.offcuts[id]
  form = shop.materials[offcut.material].form
  lines = all_lines.filter(line => line.material_id == offcut.material)
  var suggestions = List<Suggestion>()
  for done, line in lines {
    invariant every it in suggestions {
      it.layouts.has(id) and any other in all_lines { it.is_sound(shop, other) }
    }

    invariant every it in suggestions { not it.is_team() }
    invariant suggestions.any(it => it.is_for_oversize) == holds_oversize(offcut, lines[..done])
    invariant every other in lines[..done] {
      if trial.has_part_for(offcut.extent, other.purchase) {
        any it in suggestions { it.kitchen == other.kitchen }
      }
    }

    suggestions.append(suggest(id, shop, line, edit trials))
  }

  if suggestions.is_empty() {
    verdict: Verdict = if form.is_worth_keeping(offcut.extent) { :keep } else { :scrap }
    return Advice { verdict, miss: miss(offcut.extent, lines) }
  }

  if suggestions.any(it => it.is_for_oversize) {
    return Advice { verdict: :makes_oversize, suggestions }
  }

  saves_any = suggestions.any(it => it.sheets_saved > 0)
  Advice { verdict: if saves_any { :saves } else { :only_fits }, suggestions }
}

// Between two kitchens that would save as much, an offcut goes to the one that fewer offcuts can
// help. That leaves the others something to save.
fn put_best_first(edit advice: Map<Int, Advice>, shop: Workshop) {
  claim every id: Int { advice.has(id) == (old advice).has(id) }
  claim every id, given in advice {
    given.is_reordering_of((old advice)[id]) and given.has_best_first()
  }

  var savers = Map<(Int, Int), Int>()
  for id, given in advice {
    offcut = shop.offcuts[id]
    for it in given.suggestions {
      is_on_offer =
        offcut.pile != :scrap and it.is_for_oversize == (given.verdict == :makes_oversize)
      if it.sheets_saved > 0 and is_on_offer {
        savers.get_or_insert((it.kitchen, offcut.material), 0) += 1
      }
    }
  }

  ids = advice.keys()
  for done, id in ids {
    invariant every other: Int { advice.has(other) == (old advice).has(other) }
    invariant every other, given in advice { given.is_reordering_of((old advice)[other]) }
    invariant every other in ids[..done] { advice[other].has_best_first() }

    material = shop.offcuts[id].material
    advice[id].suggestions.sort_by(it => {
      rivals = if it.sheets_saved > 0 { savers.get((it.kitchen, material)) else 0 } else { 0 }
      (not it.is_for_oversize, -it.sheets_saved, rivals, -it.layouts[id].used_area())
    })
  }
}

fn suggest(id: Int, shop: Workshop, line: Line, edit trials: Trials) -> List<Suggestion> {
  proved require shop.offcuts.get(id)?.material == line.material_id
    and not shop.reservations.has(id)
  claim every it in result {
    it.layouts.has(id) and not it.is_team() and it.is_sound(shop, line)
  }

  claim result.is_empty() == not trial.has_part_for(shop.offcuts[id].extent, line.purchase)
  claim result.any(it => it.is_for_oversize)
    == trial.has_oversize_for(shop.offcuts[id].extent, line.purchase)

  extent = shop.offcuts[id].extent
  thriftiest = alone_on(id, trials.best(extent, line.purchase) else return [], line)
  if line.purchase.oversize.is_empty() { return [thriftiest] }

  tried = trial.best_for_oversize(extent, line.purchase, free_wood(shop, line.material_id))
    else return [thriftiest]
  needed = Suggestion { ..alone_on(id, tried, line), is_for_oversize: true }
  if thriftiest.sheets_saved > needed.sheets_saved { [needed, thriftiest] } else { [needed] }
}

fn free_wood(shop: Workshop, material: Int) -> List<Extent> {
  shop.offcuts
    .filter(
      (id, it) => it.material == material and it.pile != :scrap and not shop.reservations.has(id)
    )
    .map((_, it) => it.extent)
}

fn alone_on(id: Int, tried: Trial, line: Line) -> Suggestion {
  var layouts = Map<Int, Layout>()
  layouts[id] = tried.layout
  priced(line, layouts, tried.sheets_saved)
}

fn priced(line: Line, take layouts: Map<Int, Layout>, sheets_saved: Int) -> Suggestion {
  Suggestion {
    kitchen: line.kitchen,
    layouts,
    sheets_saved,
    saving: line.material.price * sheets_saved,
  }
}

fn miss(offcut: Extent, lines: [Line]) -> Miss {
  pieces = lines.flat_map(line => line.purchase.pieces())
  if lines.is_empty() { return :not_needed }
  if pieces.is_empty() {
    return if lines.all(line => line.sawn.is_empty()) {
      :all_reserved
    } else {
      :all_cut_or_reserved
    }
  }

  if pieces.any(piece => offcut.holds(piece.extent.turned())) { :wrong_grain } else { :too_small }
}

// The offcuts of this material that have no better use, largest first.
fn free_agents(shop: Workshop, advice: Map<Int, Advice>, line: Line) -> List<Int> {
  claim every id in result {
    shop.offcuts.get(id)?.material == line.material_id and advice.get(id)?.verdict == :only_fits
  }

  claim every i in 0..result.size {
    every j in 0..i { result[i] != result[j] }
  }

  found = shop.offcuts.keys().filter(id => {
    offcut = shop.offcuts[id]
    is_available = offcut.material == line.material_id and offcut.pile != :scrap
    is_available and advice.get(id)?.verdict is some(:only_fits)
  })

  found.sorted_by(id => -shop.offcuts[id].extent.area())
}

// Whether it's a sound way to save a sheet with some of these offcuts.
spec fn Suggestion.is_team_from(self, offcuts: [Int], shop: Workshop, line: Line) -> Bool {
  @is_sound(shop, line)
    and @sheets_saved > 0
    and not @is_for_oversize
    and every id, _ in @layouts { offcuts.has(id) }
}

spec fn are_free_for(offcuts: [Int], shop: Workshop, line: Line) -> Bool {
  (every id in offcuts {
    shop.offcuts.get(id)?.material == line.material_id and not shop.reservations.has(id)
  })
    and every i in 0..offcuts.size {
      every j in 0..i { offcuts[i] != offcuts[j] }
    }
}

// Offcuts that are filled right up take more off the list, so they're preferred unless fewer will
// do.
fn first_team(shop: Workshop, line: Line, offcuts: [Int], edit trials: Trials) -> Suggestion? {
  proved require are_free_for(offcuts, shop, line)
  claim if result is some(team) { team.is_team_from(offcuts, shop, line) }

  team = without_passengers(try find_team(shop, line, offcuts, edit trials), shop, line)
  if team.is_team()
      and team_for_one_sheet(shop, line, offcuts) is some(smaller)
      and smaller.layouts.size < team.layouts.size
      and smaller.sheets_saved >= team.sheets_saved {
    return smaller
  }

  team
}

// One or two of the offcuts, drawn with just the parts of one sheet.
fn team_for_one_sheet(shop: Workshop, line: Line, offcuts: [Int]) -> Suggestion? {
  proved require are_free_for(offcuts, shop, line)
  claim if result is some(team) { team.is_team_from(offcuts, shop, line) }

  Sharing { sheet: index, layouts } =
    try sharing.find(line.purchase, Map.of(offcuts, id => (id, shop.offcuts[id].extent)))
  team = Suggestion { ..priced(line, layouts, 0), from_sheet: index }.repriced(line)
  proof purchasing.emptying_saves_a_sheet(line.purchase, index, team.supplies())
  without_passengers(team, shop, line)
}

// Reserves the offcuts one after another, on paper, until a sheet leaves the list.
fn find_team(shop: Workshop, line: Line, offcuts: [Int], edit trials: Trials) -> Suggestion? {
  proved require are_free_for(offcuts, shop, line)
  claim if result is some(team) {
    team.is_honest(shop, line) and team.sheets_saved > 0 and not team.is_for_oversize
  }

  claim if result is some(team) {
    every id, _ in team.layouts { offcuts.has(id) }
  }

  var purchase = copy line.purchase, layouts = Map<Int, Layout>()
  for done, id in offcuts {
    invariant every other, _ in layouts { offcuts[..done].has(other) }
    invariant are_drawn_for(layouts, shop, line)
    invariant line.purchase.after(layouts.values().map(layout => Supply { layout })) == purchase
    invariant purchase.kerf == line.purchase.kerf
      and purchase.sheets.size == line.purchase.sheets.size
    invariant every piece: Piece {
      layouts.values().sum(it => it.copies(piece)) + purchase.copies(piece)
        == line.purchase.copies(piece)
    }

    tried = trials.best(shop.offcuts[id].extent, purchase) else continue
    spec earlier = layouts.values().map(layout => Supply { layout })
    layouts[id] = tried.layout
    prove layouts.values().map(layout => Supply { layout })
      == earlier + [Supply { layout: tried.layout }]
    proof purchasing.after_both(line.purchase, earlier, [Supply { layout: tried.layout }])
    if tried.sheets_saved > 0 { return priced(line, layouts, tried.sheets_saved) }
    purchase = purchase.without(tried.layout.pieces())
  }

  none
}

// An offcut that joined a team early may not be needed once the later ones have.
fn without_passengers(take team: Suggestion, shop: Workshop, line: Line) -> Suggestion {
  proved require team.is_honest(shop, line) and team.sheets_saved > 0 and not team.is_for_oversize
  claim result.is_sound(shop, line) and result.sheets_saved >= team.sheets_saved
  claim not result.is_for_oversize
  claim every id, _ in result.layouts { team.layouts.has(id) }

  var lean = copy team
  loop {
    invariant lean.is_honest(shop, line)
      and lean.sheets_saved >= team.sheets_saved
      and not lean.is_for_oversize

    passenger = lean.layouts.keys()
        .first_where(id => lean.less(id, shop, line).sheets_saved >= lean.sheets_saved)
      else return lean
    lean = lean.less(passenger, shop, line)
  }
}

// The other offcuts of a team, and what they'd save by themselves.
fn Suggestion.less(self, id: Int, shop: Workshop, line: Line) -> Suggestion {
  proved require @is_honest(shop, line)
  claim result.is_honest(shop, line) and result.is_for_oversize == @is_for_oversize
  claim every other, _ in result.layouts { @layouts.has(other) }
  claim @needs(id, line) == (result.sheets_saved < @sheets_saved)

  var others = copy self
  others.layouts.retain((other, _) => other != id)
  others.repriced(line)
}

fn Suggestion.repriced(self, line: Line) -> Suggestion {
  sheets_saved = line.sheets() - @purchase_after(line.purchase).sheets.size
  Suggestion { ..self, sheets_saved, saving: line.material.price * sheets_saved }
}

// What to do with each offcut that isn't reserved, given the shopping list as it stands.
import ./geometry { Extent }
import ./layout { Layout }
import ./purchase { Purchase }
import ./quote { Line, Quote }
import ./records { Form, Money, Offcut, Reservation }
import ./trial
import ./workshop { Workshop }

// Offcuts to reserve for one kitchen, by their ids and in this order, and what that would save.
// There's usually one. There are several if none saves a sheet alone, but together they do.
pub data Suggestion { kitchen: Int, layouts: Map<Int, Layout>, sheets_saved: Int, saving: Money }

pub fn Suggestion.is_team(self) -> Bool { @layouts.size > 1 }

pub fn Suggestion.reserve_in(self, edit shop: Workshop) {
  for id, layout in @layouts { shop.reserve(id, Reservation { kitchen: @kitchen, layout }) }
}

pub fn Suggestion.purchase_after(self, before: Purchase) -> Purchase {
  var after = copy before
  for _, layout in @layouts { after = after.without(layout.pieces()) }
  after
}

// These are in the order of the queue.
pub type Verdict = saves | saves_in_team | only_fits | keep | scrap

// Why no part can come from an offcut.
pub type Miss = not_needed | all_reserved | wrong_grain | too_small

// There's a suggestion for each kitchen that has a part to fit, and the best one is first.
pub data Advice { verdict: Verdict, suggestions: List<Suggestion> = [], miss: Miss? = none }

pub fn Advice.saving(self) -> Money {
  if @suggestions.is_empty() { 0 } else { @suggestions[0].saving }
}

pub fn advise(shop: Workshop, quotes: [Quote]) -> Map<Int, Advice> {
  lines = quotes.flat_map(quote => quote.lines)
  var advice = Map<Int, Advice>()
  for id, offcut in shop.offcuts {
    if not shop.reservations.has(id) {
      advice[id] = advise_alone(id, offcut, shop.materials[offcut.material].form, lines)
    }
  }

  put_best_first(edit advice, shop)
  for line in lines {
    team = find_team(line, free_agents(shop, advice, line)) else continue
    for id, _ in team.layouts {
      advice[id].verdict = :saves_in_team
      advice[id].suggestions.insert(0, team)
    }
  }

  advice
}

// The offcuts that await a decision, from the one that saves the most down to the kindling.
pub fn queue(shop: Workshop, advice: Map<Int, Advice>) -> List<Int> {
  waiting = advice.keys().filter(id => shop.offcuts[id].pile == :queue)
  waiting.sorted_by(id => (Int(advice[id].verdict), -advice[id].saving().units))
}

fn advise_alone(id: Int, offcut: Offcut, form: Form, all_lines: [Line]) -> Advice {
  lines = all_lines.filter(line => line.material_id == offcut.material)
  suggestions = lines.filter_map(line => suggest(id, offcut.extent, line))
  if suggestions.is_empty() {
    verdict: Verdict = if form.is_worth_keeping(offcut.extent) { :keep } else { :scrap }
    return Advice { verdict, miss: miss(offcut.extent, lines) }
  }

  saves_any = suggestions.any(it => it.sheets_saved > 0)
  Advice { verdict: if saves_any { :saves } else { :only_fits }, suggestions }
}

// Between two kitchens that would save as much, an offcut goes to the one that fewer offcuts can
// help. That leaves the others something to save.
fn put_best_first(edit advice: Map<Int, Advice>, shop: Workshop) {
  var savers = Map<(Int, Int), Int>()
  for id, given in advice {
    offcut = shop.offcuts[id]
    for it in given.suggestions {
      if it.sheets_saved > 0 and offcut.pile != :scrap {
        savers.get_or_insert((it.kitchen, offcut.material), 0) += 1
      }
    }
  }

  for id in advice.keys() {
    material = shop.offcuts[id].material
    advice[id].suggestions.sort_by(it => {
      rivals = if it.sheets_saved > 0 { savers.get((it.kitchen, material)) else 0 } else { 0 }
      (-it.sheets_saved, rivals, -it.layouts[id].used_area())
    })
  }
}

fn suggest(id: Int, offcut: Extent, line: Line) -> Suggestion? {
  tried = try trial.best(offcut, line.purchase)
  var layouts = Map<Int, Layout>()
  layouts[id] = tried.layout
  priced(line, layouts, tried.sheets_saved)
}

fn priced(line: Line, take layouts: Map<Int, Layout>, sheets_saved: Int) -> Suggestion {
  Suggestion {
    kitchen: line.kitchen,
    layouts,
    sheets_saved,
    saving: line.material.price * sheets_saved,
  }
}

fn miss(offcut: Extent, lines: [Line]) -> Miss {
  pieces = lines.flat_map(line => line.purchase.pieces())
  if lines.is_empty() { return :not_needed }
  if pieces.is_empty() { return :all_reserved }
  if pieces.any(piece => offcut.holds(piece.extent.turned())) { :wrong_grain } else { :too_small }
}

// The offcuts of this material that have no better use, largest first.
fn free_agents(shop: Workshop, advice: Map<Int, Advice>, line: Line) -> List<(Int, Extent)> {
  var found = List<(Int, Extent)>()
  for id, offcut in shop.offcuts {
    is_available = offcut.material == line.material_id and offcut.pile != :scrap
    if is_available and advice.get(id)?.verdict is some(:only_fits) {
      found.push((id, offcut.extent))
    }
  }

  found.sorted_by(((_, extent)) => -extent.area())
}

// Reserves the offcuts one after another, on paper, until a sheet leaves the list.
fn find_team(line: Line, offcuts: [(Int, Extent)]) -> Suggestion? {
  var purchase = copy line.purchase, layouts = Map<Int, Layout>()
  for (id, extent) in offcuts {
    tried = trial.best(extent, purchase) else continue
    layouts[id] = tried.layout
    if tried.sheets_saved > 0 { return priced(line, layouts, tried.sheets_saved) }
    purchase = purchase.without(tried.layout.pieces())
  }

  none
}

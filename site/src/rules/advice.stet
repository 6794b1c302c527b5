// What to do with each offcut that isn't reserved, given the shopping list as it stands.
import ./geometry { Extent }
import ./quote { Line, Quote }
import ./records { Form, Money, Offcut, Reservation }
import ./suggestion
import ./workshop { Workshop }

// An offcut that no part fits is still worth its place in the rack if it's this big.
pub table smallest_useful(form: Form) -> Extent {
  :sheet => Extent { length: 400, width: 200 }
  :board => Extent { length: 400, width: 40 }
}

pub fn is_useful(extent: Extent, form: Form) -> Bool {
  least = smallest_useful(form)
  extent.holds(least) or (form == :sheet and extent.holds(least.turned()))
}

// What reserving this offcut by itself would do for one kitchen.
pub data Suggestion { reservation: Reservation, sheets_saved: Int, saving: Money }

// Offcuts that save nothing alone, but empty a sheet between them. The members go by offcut, in
// the order to reserve them.
pub data Team { kitchen: Int, members: Map<Int, Reservation>, sheets_saved: Int, saving: Money }

// Why no part can come from an offcut.
pub type Miss = not_needed | all_reserved | wrong_grain | too_small

// These are in the order of the queue.
pub type Verdict = saves(Suggestion) | saves_with(Team) | only_fits | keep(Miss) | scrap(Miss)

// There's a suggestion for each kitchen that has a part to fit, and the best one is first.
pub data Advice { suggestions: List<Suggestion>, verdict: Verdict }

pub fn advise(shop: Workshop, quotes: [Quote]) -> Map<Int, Advice> {
  lines = quotes.flat_map(quote => quote.lines)
  var advice = Map<Int, Advice>()
  for id, offcut in shop.offcuts {
    if not shop.reservations.has(id) {
      advice[id] = advise_alone(offcut, shop.materials[offcut.material].form, lines)
    }
  }

  for line in lines {
    team = find_team(line, free_agents(shop, advice, line)) else continue
    for id, _ in team.members { advice[id].verdict = :saves_with(team) }
  }

  advice
}

fn advise_alone(offcut: Offcut, form: Form, all_lines: [Line]) -> Advice {
  lines = all_lines.filter(line => line.material_id == offcut.material)
  suggestions = lines
    .filter_map(line => suggest(offcut.extent, line))
    .sorted_by(it => (-it.sheets_saved, -it.reservation.layout.used_area()))

  verdict: Verdict = match suggestions.first() {
    some(best) if best.sheets_saved > 0 => :saves(best)
    some(_) => :only_fits
    none if is_useful(offcut.extent, form) => :keep(miss(offcut.extent, lines))
    none => :scrap(miss(offcut.extent, lines))
  }

  Advice { suggestions, verdict }
}

fn suggest(offcut: Extent, line: Line) -> Suggestion? {
  trial = try suggestion.best_trial(offcut, line.purchase)
  Suggestion {
    reservation: Reservation { kitchen: line.kitchen, layout: trial.layout },
    sheets_saved: trial.sheets_saved,
    saving: line.material.price * trial.sheets_saved,
  }
}

fn miss(offcut: Extent, lines: [Line]) -> Miss {
  pieces = lines.flat_map(line => line.purchase.pieces())
  if lines.is_empty() { return :not_needed }
  if pieces.is_empty() { return :all_reserved }
  if pieces.any(piece => offcut.holds(piece.extent.turned())) { :wrong_grain } else { :too_small }
}

// The offcuts of this material that have no better use, largest first.
fn free_agents(shop: Workshop, advice: Map<Int, Advice>, line: Line) -> List<(Int, Extent)> {
  var found = List<(Int, Extent)>()
  for id, offcut in shop.offcuts {
    is_available = offcut.material == line.material_id and offcut.pile != :scrap
    if is_available and advice.get(id)?.verdict is some(:only_fits) {
      found.push((id, offcut.extent))
    }
  }

  found.sorted_by(((_, extent)) => -extent.area())
}

// Reserves the offcuts one after another, on paper, until a sheet leaves the list.
fn find_team(line: Line, offcuts: [(Int, Extent)]) -> Team? {
  var purchase = copy line.purchase, members = Map<Int, Reservation>()
  for (id, extent) in offcuts {
    trial = suggestion.best_trial(extent, purchase) else continue
    members[id] = Reservation { kitchen: line.kitchen, layout: trial.layout }
    if trial.sheets_saved > 0 {
      saving = line.material.price * trial.sheets_saved
      return Team { kitchen: line.kitchen, members, sheets_saved: trial.sheets_saved, saving }
    }

    purchase = purchase.without(trial.layout.pieces())
  }

  none
}

// Sorts the offcuts that save the most to the front, and the kindling to the back.
pub fn Verdict.rank(self) -> (Int, Money) {
  match self {
    :saves(best) => (0, -best.saving)
    :saves_with(team) => (1, -team.saving)
    :only_fits => (2, 0)
    :keep(_) => (3, 0)
    :scrap(_) => (4, 0)
  }
}

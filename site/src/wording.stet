// The sentences in which the page gives its advice.
import locale
import ./rules/advice { Miss }
import ./rules/boards
import ./rules/heaps
import ./rules/layout { Piece }
import ./rules/quote { Quote }
import ./rules/records { Board, Material, Pile }
import ./rules/suggestions { Suggestion }
import ./rules/switching { Preview }
import ./state

pub fn numbers(offcuts: [Int]) -> Text { locale.list(offcuts.map(id => "No. {id}")) }

pub fn reserved(done: Suggestion) -> Text {
  news = "Reserved {numbers(done.supplies.keys())} for {state.kitchen_name(done.kitchen)}"
  if done.sheets_saved > 0 { "{news}, saving {state.money(done.saving)}." } else { "{news}." }
}

pub fn released(offcuts: [Int]) -> Text {
  if offcuts.all(id => state.shop.offcuts.get(id)?.pile == :queue) {
    "That released {numbers(offcuts)}, now back in the queue."
  } else {
    "That released {numbers(offcuts)}, so its parts are back on the shopping list."
  }
}

pub fn moved(id: Int, pile: Pile) -> Text {
  match pile {
    :queue => "No. {id} is back in the queue."
    :stock => "No. {id} is kept as stock."
    :scrap => "No. {id} is on the scrap pile."
  }
}

pub fn effect(suggestion: Suggestion, id: Int, material: Material) -> Text {
  kitchen = state.kitchen_name(suggestion.kitchen)
  fewer = "{kitchen} needs {material.form.counted(suggestion.sheets_saved)} less"
  oversize = suggestion.supplies.values().flat_map(it => it.layout.too_big_for(material.extent))
  need = if oversize.is_empty() { "" } else { "{part_counts(oversize)} can't come from new wood. " }
  if suggestion.is_team() {
    others = numbers(suggestion.supplies.keys().filter(other => other != id))
    "It saves nothing alone. Reserve it with {others}, and {fewer}."
  } else if suggestion.sheets_saved > 0 {
    "{need}Cut these parts from it, and {fewer}."
  } else if suggestion.is_for_oversize {
    "{need}{kitchen} needs wood like this, though reserving it saves no money."
  } else {
    "These parts fit, but {kitchen} would still need just as many {material.form.many}."
  }
}

pub fn holding_oversize(offcuts: [Int]) -> Text {
  "{numbers(offcuts)} could make a part that can't come from new wood."
}

pub fn worth_rescuing(scrap: [Int]) -> Text {
  needed = scrap.filter(id => state.makes_oversize(id))
  savers = scrap.filter(id => not state.makes_oversize(id))
  var sentences = List<Text>()
  if not needed.is_empty() { sentences.push(holding_oversize(needed)) }
  if not savers.is_empty() { sentences.push("{numbers(savers)} could still save money.") }
  sentences.join(" ")
}

pub fn why_nothing_fits(miss: Miss, material: Material) -> Text {
  match miss {
    :not_needed => "No kitchen has a part in {material.label()}."
    :all_reserved => "Every part in {material.label()} is already reserved."
    :all_cut_or_reserved => "Every part in {material.label()} is already cut or reserved."
    :wrong_grain => "A part would fit sideways, but its grain would run the wrong way."
    :too_small => "It's too small for any part that's still needed."
  }
}

pub fn tally() -> Text {
  sawn_count = state.shop.sawn.count(board => not board.is_new())
  count = state.shop.reservations.size + sawn_count
  if count == 0 { return "None is reserved, so the quotes are as they were." }

  kind = if sawn_count == 0 {
    "reserved"
  } else if sawn_count == count {
    "sawn"
  } else {
    "reserved or sawn"
  }

  offcuts = count.with_noun("{kind} offcut takes", "{kind} offcuts take")
  "{offcuts} {state.money(state.total_saving)} off the quotes."
}

pub fn part_counts(pieces: [Piece]) -> Text { heaps.count_copies(pieces).map(counted).join(", ") }

fn counted(piece: Piece, count: Int) -> Text {
  "{count} × {state.part_name(piece.part)} ({piece.extent.label()})"
}

pub fn left_out(count: Int) -> Text {
  "This leaves out {count.with_noun("part", "parts")} too big to come from a new sheet or board."
}

pub fn too_big(shown: Preview) -> Text {
  wood = "a new {shown.material.form.one} of {shown.material.label()}"
  verb = if shown.too_big == 1 { "is" } else { "are" }
  "{shown.too_big.with_noun("part", "parts")} would be too big for {wood}, and {verb} left out of that cost."
}

pub fn switched(kitchen: Int, shown: Preview) -> Text {
  "Switched to {shown.material.label()}. {state.kitchen_name(kitchen)} is now {state.money(shown.cost)}."
}

pub fn board_name(board: Board) -> Text {
  match board.source {
    :new(number) => "New {board.material.form.one} {number}"
    :offcut(id) => "Offcut No. {id}"
  }
}

pub fn progress(quote: Quote) -> Text {
  sawn = quote.lines.sum(line => line.sawn.size)
  total = sawn + boards.remaining(state.shop, quote.lines).size
  "{sawn} of {total.with_noun("board", "boards")} sawn"
}

pub fn sawing(board: Board) -> Text {
  place = "in {board.material.label()} for {state.kitchen_name(board.kitchen)}"
  leaves = if board.is_new() { "" } else { ", and it will leave the rack" }
  "{board_name(board)}, {place}. Its parts will count as cut{leaves}."
}

pub fn finishing(kitchen: Int, remaining: Int) -> Text {
  used = state.shop.reserved_for(kitchen)
  var text = "Its quote and cutting list will go."
  if remaining > 0 {
    text += " Its {remaining.with_noun("remaining board", "remaining boards")} will count as sawn."
  }

  if not used.is_empty() { text += " {numbers(used)} will leave the rack." }
  text
}

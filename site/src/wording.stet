// The sentences in which the page gives its advice, its news and its refusals.
import locale
import ./rules/advice { Miss }
import ./rules/boards
import ./rules/geometry { max_mm }
import ./rules/heaps
import ./rules/layout { Piece }
import ./rules/pasted_list { Fault }
import ./rules/quote { Quote }
import ./rules/records { Board, Material, Pile, max_price, max_quantity, max_thickness }
import ./rules/suggestions { Suggestion }
import ./rules/switching { Preview }
import ./rules/workshop { Refusal }
import ./state

pub fn numbers(offcuts: [Int]) -> Text { locale.list(offcuts.map(id => "No. {id}")) }

pub fn reserved(done: Suggestion) -> Text {
  news = "Reserved {numbers(done.supplies.keys())} for {state.kitchen_name(done.kitchen)}"
  if done.sheets_saved > 0 { "{news}, saving {state.money(done.saving)}." } else { "{news}." }
}

pub fn released(offcuts: [Int]) -> Text {
  if offcuts.all(id => state.shop.offcuts.get(id)?.pile == :queue) {
    "That released {numbers(offcuts)}, now back in the queue."
  } else {
    "That released {numbers(offcuts)}, so its parts are back on the shopping list."
  }
}

pub fn moved(id: Int, pile: Pile) -> Text {
  match pile {
    :queue => "No. {id} is back in the queue."
    :stock => "No. {id} is kept as stock."
    :scrap => "No. {id} is on the scrap pile."
  }
}

pub fn effect(suggestion: Suggestion, id: Int, material: Material) -> Text {
  kitchen = state.kitchen_name(suggestion.kitchen)
  fewer = "{kitchen} needs {material.form.counted(suggestion.sheets_saved)} less"
  oversize = suggestion.supplies.values().flat_map(it => it.layout.too_big_for(material.extent))
  need = if oversize.is_empty() { "" } else { "{part_counts(oversize)} can't come from new wood. " }
  if suggestion.is_team() {
    others = numbers(suggestion.supplies.keys().filter(other => other != id))
    "It saves nothing alone. Reserve it with {others}, and {fewer}."
  } else if suggestion.sheets_saved > 0 {
    "{need}Cut these parts from it, and {fewer}."
  } else if suggestion.is_for_oversize {
    "{need}{kitchen} needs wood like this, though reserving it saves no money."
  } else {
    "These parts fit, but {kitchen} would still need just as many {material.form.many}."
  }
}

pub fn holding_oversize(offcuts: [Int]) -> Text {
  "{numbers(offcuts)} could make a part that can't come from new wood."
}

pub fn before_burning(scrap: [Int]) -> Text {
  needed = scrap.filter(id => state.makes_oversize(id))
  savers = scrap.filter(id => not state.makes_oversize(id))
  var sentences = List<Text>()
  if not needed.is_empty() { sentences.push(holding_oversize(needed)) }
  if not savers.is_empty() { sentences.push("{numbers(savers)} could still save money.") }
  sentences.join(" ")
}

pub fn why_nothing_fits(miss: Miss, material: Material) -> Text {
  match miss {
    :not_needed => "No kitchen has a part in {material.label()}."
    :all_reserved => "Every part in {material.label()} is already reserved."
    :all_cut_or_reserved => "Every part in {material.label()} is already cut or reserved."
    :wrong_grain => "A part would fit sideways, but its grain would run the wrong way."
    :too_small => "It's too small for any part that's still needed."
  }
}

pub fn tally() -> Text {
  sawn_count = state.shop.sawn.count(board => not board.is_new())
  count = state.shop.reservations.size + sawn_count
  if count == 0 { return "None is reserved, so the quotes are as they were." }

  kind = if sawn_count == 0 {
    "reserved"
  } else if sawn_count == count {
    "sawn"
  } else {
    "reserved or sawn"
  }

  offcuts = count.with_noun("{kind} offcut takes", "{kind} offcuts take")
  "{offcuts} {state.money(state.total_saving)} off the quotes."
}

pub fn part_counts(pieces: [Piece]) -> Text { heaps.count_copies(pieces).map(counted).join(", ") }

fn counted(piece: Piece, count: Int) -> Text {
  "{count} × {state.part_name(piece.part)} ({piece.extent.label()})"
}

pub fn left_out(count: Int) -> Text {
  "This leaves out {count.with_noun("part", "parts")} too big to come from a new sheet or board."
}

pub fn too_big(shown: Preview) -> Text {
  wood = "a new {shown.material.form.one} of {shown.material.label()}"
  verb = if shown.too_big == 1 { "is" } else { "are" }
  "{shown.too_big.with_noun("part", "parts")} would be too big for {wood}, and {verb} left out of that cost."
}

pub fn switched(kitchen: Int, shown: Preview) -> Text {
  "Switched to {shown.material.label()}. {state.kitchen_name(kitchen)} is now {state.money(shown.cost)}."
}

pub fn board_name(board: Board) -> Text {
  match board.source {
    :new(number) => "New {board.material.form.one} {number}"
    :offcut(id) => "Offcut No. {id}"
  }
}

pub fn progress(quote: Quote) -> Text {
  sawn = quote.lines.sum(line => line.sawn.size)
  total = sawn + boards.remaining(state.shop, quote.lines).size
  "{sawn} of {total.with_noun("board", "boards")} sawn"
}

pub fn sawing(board: Board) -> Text {
  place = "in {board.material.label()} for {state.kitchen_name(board.kitchen)}"
  leaves = if board.is_new() { "" } else { ", and it will leave the rack" }
  "{board_name(board)}, {place}. Its parts will count as cut{leaves}."
}

pub fn finishing(kitchen: Int, remaining: Int) -> Text {
  used = state.shop.reserved_for(kitchen)
  var text = "Its quote and cutting list will go."
  if remaining > 0 {
    text += " Its {remaining.with_noun("remaining board", "remaining boards")} will count as sawn."
  }

  if not used.is_empty() { text += " {numbers(used)} will leave the rack." }
  text
}

// ---- Refusals

pub table refused(refusal: Refusal) -> Text {
  :gone                => "That has been removed in the meantime, so nothing was changed."
  :changed             => "Another tab has changed that, so this wasn't saved. Close it and open it again."
  :in_use              => "Some parts or offcuts are made of this, so it has to stay."
  :would_relabel       => "Another tab has just added an offcut of this, or sawn a board, so it wasn't saved. Try again."
  :already_reserved    => "That offcut is already reserved."
  :unsuitable          => "That layout no longer suits the offcut, so nothing was reserved."
  :parts_taken         => "Some of those parts are already reserved from another offcut, or cut."
  :redrawn             => "Another tab has sawn or redrawn that, so nothing was changed. Look at the plan again."
  :cut_is_changed      => "Some of these are cut, so their size, grain and material can't change. Lower the quantity to the number cut, and add the new part as another line."
  :cut_is_removed      => "Some of these are cut, so the line has to stay. Lower its quantity to the number cut instead."
  :fewer_than_cut(cut) => "{cut} of these are cut, so the quantity can't be lower. Enter {cut} or more."
  :nothing_to_switch   => "This kitchen no longer has any parts in that material, so there's nothing to switch."
  :cut_is_switched     => "Some of these parts are cut, so they can't all be switched. Edit each line that has none cut instead."
  :not_as_previewed    => "Another tab has just changed what that would do, so nothing was switched. Look at the form again."
}

// What each kind of number may be. The limits are those of its type.
const sizes: Text = "whole millimetres, from 1 to {max_mm.with_commas()}"
const quantities: Text = "from 1 to {max_quantity}"

pub const size_allowed: Text = "Enter {sizes}."
pub const quantity_allowed: Text = "Enter a whole number, {quantities}."

pub const thickness_allowed: Text =
  "Enter millimetres from 0.1 to {max_thickness}, with at most one decimal place."

pub const price_allowed: Text =
  "Enter a price from 0 to {max_price.with_commas()}, with at most two decimal places."

// This follows "Line 2", for a line of a pasted list.
pub table pasted_fault(fault: Fault) -> Text {
  :shape    => "needs a name, a quantity, a length and a width"
  :quantity => "needs a quantity {quantities}, as a whole number"
  :size     => "needs sizes in {sizes}"
  :material => "names a material that isn't under Workshop"
  :grain    => "has a grain that isn't “along” or “either way”"
  :extra    => "has more columns than name, quantity, length, width, material and grain"
  :heading  => "isn't a part, or a heading of name, quantity, length and width, in that order and in mm"
}

// The page's promises, from end to end. Nothing calls these functions. Each gets its advice as the
// page does, and is proved to return true, or else what it claims, for every workshop.
import ./advice
import ./boards
import ./layout { Layout }
import ./purchase
import ./quote { Line, Quote }
import ./records { Board, LineId, Offcut, Switch }
import ./suggestions
import ./switching { Preview }
import ./trial
import ./workshop { Workshop }

// A suggestion is never refused, unless its offcut is scrap. The cost of its own kitchen and
// material then falls by just the saving that was shown, and no other line of any quote changes.
pub fn is_kept(shop: Workshop, offcut: Int, option: Int, line_id: LineId) -> Bool {
  require shop.materials.has(line_id.material)
  claim result

  quotes = quote.quotes(shop)
  all_advice = advice.advise(shop, quotes)
  suggestion = all_advice.get(offcut)?.suggestions.get(option) else return true
  if suggestion.supplies.any((id, _) => shop.offcuts[id].pile == :scrap) { return true }

  spec lines = quotes.flat_map(it => it.lines)
  prove every line in lines { line.is_true_to(shop) }
  prove any line in lines { suggestion.is_sound(shop, line) }
  prove every line in lines {
    if suggestion.is_sound(shop, line) { suggestion.is_open(shop) }
  } by {
    suggestions.sound_advice_is_open(suggestion, shop, line)
  }

  var after = copy shop
  suggestion.reserve_in(edit after) catch _ { return false }
  (was, now) = (quote.line_for(shop, line_id), quote.line_for(after, line_id))
  spec added = suggestion.supplies.entry_list()
    .map(it => shop.new_reservation(suggestion.kitchen, it.value).booking(it.key))
  prove after.books_just(shop, shop.offcuts[offcut].line_in(suggestion.kitchen), added)
  is_here =
    line_id.kitchen == suggestion.kitchen and line_id.material == shop.offcuts[offcut].material
  proof quote.new_ones_come_last(shop, after, line_id, if is_here { added } else { [] })
  proof quote.starts_the_same(shop, after, line_id)
  prove now.sawn == was.sawn and now.sheets_without_offcuts == was.sheets_without_offcuts
  if not is_here {
    return now.purchase == was.purchase and now.cost() == was.cost()
  }

  spec earlier = quote.unprinted(shop, line_id).map(it => it.supply)
  prove quote.unprinted(after, line_id).map(it => it.supply)
    == earlier + suggestion.supplies.values()
  prove was.purchase.after(suggestion.supplies.values()) == now.purchase by {
    if quote.starting_line(shop, line_id) is some(start) {
      purchase.after_both(start.purchase, earlier, suggestion.supplies.values())
    }
  }

  // The line that the suggestion was drawn for is this one.
  prove every line in lines {
    if suggestion.is_sound(shop, line) { line.id == line_id and line.purchase == was.purchase }
  }

  prove was.sheets() - now.sheets() == suggestion.sheets_saved
  was.cost() - now.cost() == suggestion.saving and now.saving() - was.saving() == suggestion.saving
}

// Marking a board sawn changes the cost and the saving of no line, and redraws no other sheet.
pub fn printout_stays_good(shop: Workshop, board: Board, unticked: [Int], line_id: LineId) -> Bool {
  require shop.materials.has(line_id.material)
  claim result

  var after = copy shop
  after.saw(board, unticked) catch _ { return true }
  (was, now) = (quote.line_for(shop, line_id), quote.line_for(after, line_id))
  if line_id.kitchen != board.kitchen or line_id.material != board.material_id {
    prove after.booked(line_id) == shop.booked(line_id)
      and after.printouts.get(line_id) == shop.printouts.get(line_id)
    prove now.sawn == was.sawn
    proof quote.starts_the_same(shop, after, line_id)
    prove quote.unprinted(after, line_id) == quote.unprinted(shop, line_id)
    return now.purchase == was.purchase
      and now.cost() == was.cost()
      and now.saving() == was.saving()
  }

  prove now.credits == was.credits and now.material == was.material
  prove boards.is_all_but(now.purchase.sheets, was.purchase.sheets, board)
  prove now.sawn == was.sawn + [Board { ..board, material: was.material }]
  prove now.sheets() == was.sheets() - Int(board.is_new())
  prove now.pennies_sawn()
    == was.pennies_sawn() + if board.is_new() { was.material.price.units } else { 0 }
  now.cost() == was.cost()
    and now.saving() == was.saving()
    and lacks_just(now.purchase.sheets, was.purchase.sheets, board)
}

fn lacks_just(rest: [Layout], sheets: [Layout], board: Board) -> Bool {
  claim result == boards.is_all_but(rest, sheets, board)

  if not board.is_new() { return rest == sheets }
  for i, sheet in sheets {
    var others: List<Layout> = sheets
    _ = others.remove(i)
    if sheet == board.layout and rest == others { return true }
  }

  false
}

// Whether `plan` has each sheet that the quote has to buy and each offcut that's reserved for it,
// just once and as it's drawn. It has nothing else, and nothing that's sawn.
spec fn is_all_that_remains(plan: [Board], shop: Workshop, given: Quote) -> Bool {
  boards.sheets_in(plan) == given.lines.flat_map(boards.sheets_to_buy)
    and (every id: Int {
      plan.count(it => it.source == :offcut(id))
        == Int(shop.reservations.get(id)?.kitchen == given.kitchen)
    })
    and every board in plan {
      board.kitchen == given.kitchen
        and shop.materials.get(board.material_id) == board.material
        and (board.is_new() or boards.is_reserved(board, shop))
        and not shop.sawn.any(it => it.has_place_of(board))
    }
}

// What Mark as built shows: every remaining board, and all their spares that are worth keeping.
pub fn offer_when_built(shop: Workshop, index: Size) -> (List<Board>, List<Offcut>) {
  require index < shop.kitchens.size
  claim is_all_that_remains(result.0, shop, quote.quotes(shop)[index])
  claim result.1.map(it => (it.material, it.extent)) == result.0.flat_map(boards.useful_spares)

  given = quote.quotes(shop)[index]
  plan = boards.remaining(shop, given.lines)
  prove every id: Int {
    plan.count(it => it.source == :offcut(id))
      == Int(shop.reservations.get(id)?.kitchen == given.kitchen)
  } by {
    boards.each_reservation_has_one_line(shop, given, id)
  }

  (plan, boards.leftovers(shop, plan))
}

// `seen` is the workshop that the form was drawn from, and `shop` is what's saved when he confirms.
// If the switch is made, the quote costs what he was shown. It's never refused if they're the same.
pub fn costs_what_was_shown(seen: Workshop, shop: Workshop, switch: Switch) -> Bool {
  claim result

  shown = switching.preview(seen, switch) catch _ { return true }
  var unchanged = copy seen
  switching.confirm(edit unchanged, switch, shown) catch _ { return false }

  var after = copy shop
  switching.confirm(edit after, switch, shown) catch _ { return true }
  quotes = quote.quotes(after)

  // The kitchen still has a quote.
  prove any it in quotes { it.kitchen == switch.kitchen }
  now = quotes.first_where(it => it.kitchen == switch.kitchen) else return false

  // Its lines are the ones that the preview worked out.
  prove now.lines == quote.lines_for(after, switch.kitchen)
  now.cost() == shown.cost and now.unpriced() == shown.unpriced
}

// Any other kitchen has the same cutting list after a switch, and its quote has the same lines,
// with the same sheets to buy, cost and saving.
pub fn switch_leaves_others(shop: Workshop, switch: Switch, shown: Preview, index: Int) -> Bool {
  claim result

  var after = copy shop
  switching.confirm(edit after, switch, shown) catch _ { return true }
  (earlier, later) = (quote.quotes(shop), quote.quotes(after))
  was = earlier.get(index) else return true
  now = later.get(index) else return false
  prove now.kitchen == was.kitchen
  if was.kitchen == switch.kitchen { return true }
  if shop.parts.any((id, it) => it.kitchen == was.kitchen and after.parts.get(id) != it) {
    return false
  }

  if after.parts.any((id, it) => it.kitchen == was.kitchen and shop.parts.get(id) != it) {
    return false
  }

  proof quote.quote_stays_through_switch(shop, after, switch, was, now)
  now.lines.map(it => (it.material, it.purchase, it.sawn))
      == was.lines.map(it => (it.material, it.purchase, it.sawn))
    and now.cost() == was.cost()
    and now.saving() == was.saving()
}

// Nobody is told to burn an offcut, or that nothing fits it, while a kitchen could use it.
pub fn overlooks_no_part(shop: Workshop, offcut_id: Int, part_id: Int) -> Bool {
  claim result

  offcut = shop.offcuts.get(offcut_id) else return true
  part = shop.parts.get(part_id) else return true
  piece = part.piece(part_id)
  is_wanted = part.material == offcut.material
    and shop.reserved_copies(part_id) + shop.cut_copies(part_id) < part.quantity
  if shop.reservations.has(offcut_id) or not is_wanted or not piece.fits_on(offcut.extent) {
    return true
  }

  quotes = quote.quotes(shop)
  spec lines = quotes.flat_map(it => it.lines)
  prove any it in quotes { it.kitchen == part.kitchen }
  prove any line in lines { line.id == part.line_id() and line.is_true_to(shop) }

  prove any line in lines {
    line.id == part.line_id() and line.purchase.copies(piece) > 0
  }

  given = advice.advise(shop, quotes).get(offcut_id) else return false
  given.verdict is not (:keep | :scrap) and given.suggestions.any(it => it.kitchen == part.kitchen)
}

// If an offcut holds a part that new wood can't make, it's offered for such a part before anything
// else, has the verdict that leads the queue, and is taken by no team.
pub fn keeps_wood_for_oversize(shop: Workshop, offcut_id: Int, part_id: Int) -> Bool {
  claim result

  offcut = shop.offcuts.get(offcut_id) else return true
  part = shop.parts.get(part_id) else return true
  (piece, sheet) = (part.piece(part_id), shop.materials[part.material].extent)
  is_wanted = part.material == offcut.material
    and shop.reserved_copies(part_id) + shop.cut_copies(part_id) < part.quantity
  if shop.reservations.has(offcut_id) or not is_wanted { return true }
  if piece.fits_on(sheet) or not piece.fits_on(offcut.extent) { return true }

  quotes = quote.quotes(shop)
  spec lines = quotes.flat_map(it => it.lines)
  prove every line in lines { line.is_true_to(shop) }
  prove any it in quotes { it.kitchen == part.kitchen }
  prove any line in lines { line.id == part.line_id() }

  prove every line in lines {
    if line.id == part.line_id() { line.purchase.oversize.has(piece) }
  } by {
    if line.id == part.line_id() { is_left_unpriced(shop, line, part_id) }
  }

  prove advice.holds_oversize(offcut, lines)

  all_advice = advice.advise(shop, quotes)
  own = all_advice.get(offcut_id) else return false
  prove own.is_sound(offcut_id, shop, lines) and own.has_best_first()
  if own.suggestions.is_empty() { return false }

  first = own.suggestions[0]
  prove first.supplies.has(offcut_id)
  drawn = first.supplies.get(offcut_id)?.layout else return false
  prove first.is_for_oversize
  prove any line in lines { first.is_sound(shop, line) }
  prove every line in lines {
    if first.is_sound(shop, line) {
      line.id.material == offcut.material
        and line.purchase.board == sheet
        and trial.has_oversize(drawn, sheet)
    }
  }

  prove trial.has_oversize(drawn, sheet)
  prove every _, given in all_advice {
    every it in given.suggestions { not it.is_team() or advice.spares_oversize(it, shop, lines) }
  }

  prove every _, given in all_advice {
    every it in given.suggestions { not it.is_team() or not it.supplies.has(offcut_id) }
  }

  Int(own.verdict) == 0
    and drawn.placements.any(placed => not placed.piece.fits_on(sheet))
    and all_advice.all(
      (_, given) => given.suggestions.all(it => not (it.is_team() and it.supplies.has(offcut_id)))
    )
}

proof fn is_left_unpriced(shop: Workshop, line: Line, id: Int) {
  require line.is_true_to(shop)
  require shop.parts.get(id) is some(part)
    and part.line_id() == line.id
    and shop.copies_taken(id) < part.quantity
    and not part.piece(id).fits_on(line.material.extent)
  claim line.purchase.oversize.has(shop.parts[id].piece(id))

  spec piece = shop.parts[id].piece(id)
  purchase.prices_just_what_fits(line.purchase, piece)
}

// The page's promises, from end to end. Nothing calls these functions. Each gets its advice as the
// page does, and is proved to return true for every workshop.
import ./advice
import ./purchase
import ./quote
import ./workshop { Workshop }

// A suggestion is never refused, unless its offcut is scrap. The cost of its own kitchen and
// material then falls by just the saving that was shown, and no other line of any quote changes.
pub fn is_kept(shop: Workshop, offcut: Int, option: Int, kitchen: Int, material: Int) -> Bool {
  require shop.materials.has(material)
  claim result

  quotes = quote.quotes(shop)
  all_advice = advice.advise(shop, quotes)
  suggestion = all_advice.get(offcut)?.suggestions.get(option) else return true
  if suggestion.layouts.any((id, _) => shop.offcuts[id].pile == :scrap) { return true }

  spec lines = quotes.flat_map(it => it.lines)
  prove every line in lines { line.is_true_to(shop) }
  prove any line in lines { suggestion.is_sound(shop, line) }
  prove every line in lines {
    if suggestion.is_sound(shop, line) { suggestion.is_open(shop) }
  } by {
    advice.sound_advice_is_open(suggestion, shop, line)
  }

  var after = copy shop
  suggestion.reserve_in(edit after) catch _ { return false }
  (was, now) = (quote.line_for(shop, kitchen, material), quote.line_for(after, kitchen, material))
  spec added = suggestion.layouts.entry_list()
    .map(it => (it.key, shop.new_reservation(suggestion.kitchen, it.value)))
  prove after.books_just(shop, suggestion.kitchen, shop.offcuts[offcut].material, added)
  spec key = (kitchen, material)
  prove after.booked(key.0, key.1)
    == shop.booked(key.0, key.1)
      + if key == (suggestion.kitchen, shop.offcuts[offcut].material) { added } else { [] }
  prove quote.full_estimate(after, kitchen, material)
    == quote.full_estimate(shop, kitchen, material)
  if kitchen != suggestion.kitchen or material != shop.offcuts[offcut].material {
    return now.purchase == was.purchase and now.cost() == was.cost()
  }

  spec earlier = shop.booked(kitchen, material).map(it => it.1.layout)
  prove after.booked(kitchen, material).map(it => it.1.layout)
    == earlier + suggestion.layouts.values()
  prove was.purchase.after(suggestion.layouts.values()) == now.purchase by {
    if quote.full_estimate(shop, kitchen, material) is some(full) {
      purchase.after_both(full, earlier, suggestion.layouts.values())
    }
  }

  prove was.sheets() - now.sheets() == suggestion.sheets_saved
  was.cost() - now.cost() == suggestion.saving
}

// Nobody is told to burn an offcut, or that nothing fits it, while a kitchen could use it.
pub fn overlooks_no_part(shop: Workshop, offcut_id: Int, part_id: Int) -> Bool {
  claim result

  offcut = shop.offcuts.get(offcut_id) else return true
  part = shop.parts.get(part_id) else return true
  piece = part.piece(part_id)
  is_wanted = part.material == offcut.material
    and shop.reserved_copies(part_id) + shop.cut_copies(part_id) < part.quantity
  if shop.reservations.has(offcut_id) or not is_wanted or not piece.fits_on(offcut.extent) {
    return true
  }

  quotes = quote.quotes(shop)
  spec lines = quotes.flat_map(it => it.lines)
  prove any it in quotes { it.kitchen == part.kitchen }
  prove any line in lines {
    line.kitchen == part.kitchen and line.material_id == part.material and line.is_true_to(shop)
  }

  prove any line in lines {
    line.kitchen == part.kitchen
      and line.material_id == part.material
      and line.purchase.copies(piece) > 0
  }

  given = advice.advise(shop, quotes).get(offcut_id) else return false
  given.verdict is not (:keep | :scrap) and given.suggestions.any(it => it.kitchen == part.kitchen)
}

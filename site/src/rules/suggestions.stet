// One way to use an offcut, or a team of them, and what that would save.
import ./layout { Layout, Piece }
import ./purchase { Supply }
import ./quote { Line }
import ./records { LineId, Money }
import ./trial
import ./workshop { Workshop, copies_reserved }

part suggestions_reserving

// Offcuts to reserve for one kitchen, by their ids and in this order, and what that would save.
// There's usually one. There are several if none saves a sheet alone, but together they do.
pub data Suggestion {
  kitchen: Int,
  supplies: Map<Int, Supply>,
  sheets_saved: Int,
  saving: Money,
  // Whether it's drawn to make a part that's too big for a new sheet, whatever that saves.
  is_for_oversize: Bool = false,
}

pub fn Suggestion.new(
  line: Line,
  take supplies: Map<Int, Supply>,
  sheets_saved: Int,
) -> Suggestion {
  saving = line.material.price * sheets_saved
  Suggestion { kitchen: line.id.kitchen, supplies, sheets_saved, saving }
}

// For drawings whose sheets saved have yet to be counted.
pub fn Suggestion.tried_on(line: Line, take supplies: Map<Int, Supply>) -> Suggestion {
  rest = line.purchase.without_each(supplies.values())
  Suggestion(line, supplies, line.sheets() - rest.sheets.size)
}

// A team is two or more offcuts.
pub fn Suggestion.is_team(self) -> Bool { @supplies.size > 1 }

pub fn Suggestion.redraws(self, other: Suggestion) -> Bool {
  @kitchen == other.kitchen and @supplies.keys() == other.supplies.keys()
}

// Whether each is drawn for a free offcut of the line's material, and for its saw.
pub spec fn are_drawn_for(supplies: Map<Int, Supply>, shop: Workshop, line: Line) -> Bool {
  every id, supply in supplies {
    layout = supply.layout
    shop.offcuts.get(id) is some(offcut)
      and not shop.reservations.has(id)
      and offcut.material == line.id.material
      and layout.board == offcut.extent
      and layout.kerf == line.purchase.kerf
      and not layout.placements.is_empty()
  }
}

// Whether it saves what it shows, and a team uses up no offcut for nothing.
pub spec fn Suggestion.is_sound(self, shop: Workshop, line: Line) -> Bool {
  @is_honest(shop, line)
    and (not @is_team() or @supplies.keys().all(id => @needs(id, line)))
    and (not @is_for_oversize
      or every _, it in @supplies { trial.has_oversize(it.layout, line.purchase.board) })
}

// Whether the other offcuts, cut as they're drawn, would save less without this one.
pub spec fn Suggestion.needs(self, id: Int, line: Line) -> Bool {
  others = @supplies.entry_list().filter(it => it.key != id).map(it => it.value)
  rest = line.purchase.after(others) else return true
  line.purchase.sheets.size - rest.sheets.size < @sheets_saved
}

// Whether it takes only parts that this line has still to buy, and its saving is the price of the
// sheets that would then leave the line.
pub spec fn Suggestion.is_honest(self, shop: Workshop, line: Line) -> Bool {
  @kitchen == line.id.kitchen
    and are_drawn_for(@supplies, shop, line)
    and (every piece: Piece {
      @supplies.values().sum(it => it.layout.copies(piece)) <= line.purchase.copies(piece)
    })
    and (if line.purchase.after(@supplies.values()) is some(rest) {
      @sheets_saved == line.purchase.sheets.size - rest.sheets.size
    })
    and @sheets_saved >= 0
    and @saving.units == line.material.price.units * @sheets_saved
}

// The other offcuts of a team, and what they'd save by themselves.
pub fn Suggestion.less(self, id: Int, shop: Workshop, line: Line) -> Suggestion {
  proved require @is_honest(shop, line)
  claim result.is_honest(shop, line) and result.is_for_oversize == @is_for_oversize
  claim every other, _ in result.supplies { @supplies.has(other) }
  claim @needs(id, line) == (result.sheets_saved < @sheets_saved)

  var others = copy @supplies
  others.retain((other, _) => other != id)
  Suggestion { ..Suggestion.tried_on(line, others), is_for_oversize: @is_for_oversize }
}

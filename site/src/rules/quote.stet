// What each kitchen's material costs, and what the reserved offcuts have taken off that.
import ./layout { Layout, Piece }
import ./packing { copies_in }
import ./purchase { Purchase }
import ./records { Material, Money }
import ./workshop { Workshop }

// The whole sheets that left the estimate when one offcut was reserved. It's often none.
pub data Credit { offcut: Int, sheets: Size }

// One material of one kitchen's quote. Kitchens never share a sheet, since any quote may be lost.
pub type Line {
  pub readonly kitchen: Int,
  pub readonly material_id: Int,
  pub readonly material: Material,
  pub readonly sheets_without_offcuts: Size,
  pub readonly purchase: Purchase,
  pub readonly credits: List<Credit>,
}
  // Every sheet that's credited to an offcut has left the estimate, and none is credited twice.
  claim @sheets_without_offcuts == @purchase.sheets.size + @credits.sum(credit => credit.sheets)
  claim @purchase.board == @material.extent

pub fn Line.sheets(self) -> Size { @purchase.sheets.size }
pub fn Line.sheets_saved(self) -> Int { @sheets_without_offcuts - @sheets() }
pub fn Line.cost(self) -> Money { @material.price * @sheets() }

pub fn Line.saving(self) -> Money {
  claim result.units == @material.price.units * (@sheets_without_offcuts - @purchase.sheets.size)
  claim 0 <= result.units <= @material.price.units * @sheets_without_offcuts

  @material.price * @sheets_saved()
}

// Takes a reserved offcut's parts off the shopping list.
fn Line.credit(edit self, offcut: Int, layout: Layout) {
  claim every piece: Piece {
    @purchase.copies(piece) == max(0, (old @purchase).copies(piece) - layout.copies(piece))
  }

  rest = @purchase.without(layout.pieces())
  @credits.push(Credit { offcut, sheets: @purchase.sheets.size - rest.sheets.size })
  @purchase = rest
}

// The reservations are replayed in order, so a new one never raises the estimate.
pub fn line_for(shop: Workshop, kitchen: Int, material_id: Int) -> Line {
  // Nobody runs short or buys twice: each copy of a part is either on the list or reserved.
  claim every id, part in shop.parts {
    if part.kitchen == kitchen and part.material == material_id {
      result.purchase.copies(part.piece(id)) + workshop.copies_reserved(shop.reservations, id)
        == part.quantity
    }
  }

  material = shop.materials[material_id]
  purchase = Purchase(material.extent, shop.kerf, pieces_needed(shop, kitchen, material_id))
  var line = Line {
    kitchen,
    material_id,
    material,
    sheets_without_offcuts: purchase.sheets.size,
    purchase,
    credits: [],
  }

  offcuts = shop.reservations.keys()
  for done, offcut in offcuts {
    invariant every id, part in shop.parts {
      if part.kitchen == kitchen and part.material == material_id {
        reserved = shop.reservations.values()[..done].sum(earlier => earlier.copies_of(id))
        line.purchase.copies(part.piece(id)) == max(0, part.quantity - reserved)
      }
    }

    reservation = shop.reservations[offcut]
    prove reservation == shop.reservations.values()[done]
    prove every id, part in shop.parts {
      is_for_part =
        reservation.kitchen == part.kitchen and shop.offcuts[offcut].material == part.material
      reservation.copies_of(id)
        == if is_for_part { reservation.layout.copies(part.piece(id)) } else { 0 }
    }

    if reservation.kitchen == kitchen and shop.offcuts[offcut].material == material_id {
      line.credit(offcut, reservation.layout)
    }
  }

  line
}

fn pieces_needed(shop: Workshop, kitchen: Int, material: Int) -> List<Piece> {
  claim every id, part in shop.parts {
    if part.kitchen == kitchen and part.material == material {
      copies_in(result, part.piece(id)) == part.quantity
    }
  }

  var pieces = List<Piece>()
  for id, part in shop.parts {
    invariant every other, listed in shop.parts {
      is_added = not _rest.has(other) and listed.kitchen == kitchen and listed.material == material
      copies_in(pieces, listed.piece(other)) == if is_added { listed.quantity } else { 0 }
    }

    if part.kitchen == kitchen and part.material == material {
      pieces.grow_by(part.quantity, part.piece(id))
    }
  }

  pieces
}

pub data Quote { key kitchen: Int, name: Text, lines: List<Line> }

pub fn Quote.cost(self) -> Money { @lines.sum(line => line.cost()) }
pub fn Quote.saving(self) -> Money { @lines.sum(line => line.saving()) }
pub fn Quote.unpriced(self) -> Int { @lines.sum(line => line.purchase.oversize.size) }

pub fn quotes(shop: Workshop) -> List<Quote> {
  shop.kitchens.map((id, kitchen) => {
    materials = shop.materials.keys().filter(material => needs(shop, id, material))
    Quote {
      kitchen: id,
      name: kitchen.name,
      lines: materials.map(material => line_for(shop, id, material)),
    }
  })
}

fn needs(shop: Workshop, kitchen: Int, material: Int) -> Bool {
  shop.parts.any((_, part) => part.kitchen == kitchen and part.material == material)
}

// Taking up a suggestion.
part of suggestions

// Whether the workshop would take each of its layouts, and needs all of their parts together.
pub spec fn Suggestion.is_open(self, shop: Workshop) -> Bool {
  (every id, layout in @layouts {
    shop.would_accept(id, shop.new_reservation(@kitchen, layout, @from_sheet))
  })
    and every id, part in shop.parts {
      shop.copies_taken(id) + @layouts.values().sum(it => copies_of(it, id)) <= part.quantity
    }
}

spec fn copies_of(layout: Layout, part: Int) -> Int {
  layout.placements.count(placed => placed.piece.part == part)
}

pub fn Suggestion.reserve_in(self, edit shop: Workshop) {
  claim if @is_open(old shop) { succeeds }
  claim shop.differs_only_in_rack(old shop)
  claim every material: Int {
    if succeeds and @layouts.keys().all(id => (old shop).offcuts.get(id)?.material == material) {
      shop.books_just(
        old shop,
        LineId { kitchen: @kitchen, material },
        @layouts.entry_list()
          .map(it => (it.key, (old shop).new_reservation(@kitchen, it.value, @from_sheet))),
      )
    }
  }

  for done, id in @layouts.keys() {
    invariant shop.differs_only_in_rack(old shop)
    invariant shop.has_same_wood(old shop)
    invariant every other: Int {
      shop.reservations.has(other)
        == ((old shop).reservations.has(other) or @layouts.keys()[..done].has(other))
    }

    invariant every part: Int {
      copies_reserved(shop.reservations, part)
        == copies_reserved((old shop).reservations, part)
          + @layouts.values()[..done].sum(it => copies_of(it, part))
    }

    invariant every material: Int {
      if @layouts.keys().all(it => (old shop).offcuts.get(it)?.material == material) {
        shop.books_just(
          old shop,
          LineId { kitchen: @kitchen, material },
          @layouts.entry_list()[..done]
            .map(it => (it.key, (old shop).new_reservation(@kitchen, it.value, @from_sheet))),
        )
      }
    }

    reservation = shop.new_reservation(@kitchen, @layouts[id], @from_sheet)
    prove reservation.layout == @layouts.values()[done]
    prove every part: Int {
      @layouts.values()[..done].sum(it => copies_of(it, part)) + reservation.copies_of(part)
        <= @layouts.values().sum(it => copies_of(it, part))
    }

    prove if @is_open(old shop) { shop.would_accept(id, reservation) }
    shop.reserve(id, reservation)
  }
}

pub proof fn sound_advice_is_open(suggestion: Suggestion, shop: Workshop, line: Line) {
  require line.is_true_to(shop) and suggestion.is_sound(shop, line)
  require every id, _ in suggestion.layouts { shop.offcuts[id].pile != :scrap }
  claim suggestion.is_open(shop)

  spec layouts = suggestion.layouts.values()
  prove every layout in layouts {
    every piece: Piece { layout.copies(piece) <= layouts.sum(it => it.copies(piece)) }
  }

  prove every layout in layouts {
    every placed in layout.placements { line.purchase.copies(placed.piece) > 0 }
  }

  prove every layout in layouts {
    every placed in layout.placements { quote.copies_listed(shop.parts, line.id, placed.piece) > 0 }
  }

  prove every id, part in shop.parts {
    every layout in layouts { copies_of(layout, id) == layout.copies(part.piece(id)) }
  }

  prove every id, part in shop.parts {
    shop.copies_taken(id) + layouts.sum(it => copies_of(it, id)) <= part.quantity
  } by {
    sum_same(layouts, it => copies_of(it, id), it => it.copies(part.piece(id)))
  }
}

// Taking up a suggestion.
part of suggestions

// Whether the workshop would take each of its drawings, and needs all of their parts together.
pub spec fn Suggestion.is_open(self, shop: Workshop) -> Bool {
  (every id, supply in @supplies {
    shop.would_accept(id, shop.new_reservation(@kitchen, supply))
  })
    and every id, part in shop.parts {
      shop.copies_taken(id) + @supplies.values().sum(it => copies_of(it.layout, id))
        <= part.quantity
    }
}

spec fn copies_of(layout: Layout, part: Int) -> Int {
  layout.placements.count(placed => placed.piece.part == part)
}

pub fn Suggestion.reserve_in(self, edit shop: Workshop) {
  claim if @is_open(old shop) { succeeds }
  claim shop.differs_only_in_rack(old shop)
  claim every material: Int {
    if succeeds and @supplies.keys().all(id => (old shop).offcuts.get(id)?.material == material) {
      shop.books_just(
        old shop,
        LineId { kitchen: @kitchen, material },
        @supplies.entry_list()
          .map(it => (old shop).new_reservation(@kitchen, it.value).booking(it.key)),
      )
    }
  }

  for done, id in @supplies.keys() {
    invariant shop.differs_only_in_rack(old shop)
    invariant shop.has_same_wood(old shop)
    invariant every other: Int {
      shop.reservations.has(other)
        == ((old shop).reservations.has(other) or @supplies.keys()[..done].has(other))
    }

    invariant every part: Int {
      copies_reserved(shop.reservations, part)
        == copies_reserved((old shop).reservations, part)
          + @supplies.values()[..done].sum(it => copies_of(it.layout, part))
    }

    invariant every material: Int {
      if @supplies.keys().all(it => (old shop).offcuts.get(it)?.material == material) {
        shop.books_just(
          old shop,
          LineId { kitchen: @kitchen, material },
          @supplies.entry_list()[..done]
            .map(it => (old shop).new_reservation(@kitchen, it.value).booking(it.key)),
        )
      }
    }

    reservation = shop.new_reservation(@kitchen, @supplies[id])
    prove reservation.supply == @supplies.values()[done]
    prove every part: Int {
      @supplies.values()[..done].sum(it => copies_of(it.layout, part))
          + reservation.supply.layout.copies_of(part)
        <= @supplies.values().sum(it => copies_of(it.layout, part))
    }

    prove if @is_open(old shop) { shop.would_accept(id, reservation) }
    shop.reserve(id, reservation)
  }
}

pub proof fn sound_advice_is_open(suggestion: Suggestion, shop: Workshop, line: Line) {
  require line.is_true_to(shop) and suggestion.is_sound(shop, line)
  require every id, _ in suggestion.supplies { shop.offcuts[id].pile != :scrap }
  claim suggestion.is_open(shop)

  spec supplies = suggestion.supplies.values()
  prove every supply in supplies {
    every piece: Piece {
      supply.layout.copies(piece) <= supplies.sum(it => it.layout.copies(piece))
    }
  }

  prove every supply in supplies {
    every placed in supply.layout.placements {
      quote.copies_listed(shop.parts, line.id, placed.piece) > 0
    }
  }

  prove every id, part in shop.parts {
    every supply in supplies {
      copies_of(supply.layout, id) == supply.layout.copies(part.piece(id))
    }
  }

  prove every id, part in shop.parts {
    shop.copies_taken(id) + supplies.sum(it => copies_of(it.layout, id)) <= part.quantity
  } by {
    sum_same(supplies, it => copies_of(it.layout, id), it => it.layout.copies(part.piece(id)))
  }
}

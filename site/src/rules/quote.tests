import ./helpers { forge, offcut, part, reservation_of, thin, workshop_with }

fn figures(shop: Workshop) -> List<Text> {
  quotes(shop).map(quote => "{quote.name} costs {quote.cost()} and saves {quote.saving()}")
}

test "each kitchen buys its own whole sheets of each thickness" {
  var shop = workshop_with(7, [])
  _ = shop.add_part(part("Back", 1, 700, 500, material: thin))
  _ = shop.add_part(part("Shelf", 1, 100, 100, kitchen: forge))
  expect figures(shop) == ["Mill costs 145.00 and saves 0.00", "Forge costs 60.00 and saves 0.00"]
}

test "the offcut that empties a sheet gets the credit, and half a sheet is worth nothing" {
  var shop = workshop_with(8, [offcut(800, 600), offcut(800, 600)])
  shop.reserve(2, reservation_of(shop, 2, 1))
  expect figures(shop)[0] == "Mill costs 120.00 and saves 0.00"

  shop.reserve(1, reservation_of(shop, 1, 1))
  expect figures(shop)[0] == "Mill costs 60.00 and saves 60.00"
  expect quotes(shop)[0].lines[0].credits
    == [Credit { offcut: 2, sheets: 0 }, Credit { offcut: 1, sheets: 1 }]

  shop.move_offcut(2, :queue)
  expect figures(shop)[0] == "Mill costs 120.00 and saves 0.00"
}

test "a part that's too big for a sheet is counted as unpriced" {
  var shop = workshop_with(1, [])
  _ = shop.add_part(part("Worktop", 2, 3000, 600))
  expect quotes(shop).map(quote => quote.unpriced()) == [2, 0]
}

import ./helpers { forge, offcut, part, reserve, sides, thin_ply, workshop_with }

fn costs(shop: Workshop) -> List<Text> {
  quotes(shop).map(quote => "{quote.name} costs {quote.cost()} and saves {quote.saving()}")
}

test "each kitchen buys its own whole sheets of each thickness" {
  shop = workshop_with([
    sides(7),
    part("Back", 1, 700, 500, material: thin_ply),
    part("Shelf", 1, 100, 100, kitchen: forge),
  ])
  expect costs(shop) == ["Mill costs 217.00 and saves 0.00", "Forge costs 96.00 and saves 0.00"]
}

test "the offcut that empties a sheet gets the credit, and half a sheet is worth nothing" {
  var shop = workshop_with([sides(8)], [offcut(800, 600), offcut(800, 600)])
  reserve(edit shop, 2, 1, "Side")
  expect costs(shop)[0] == "Mill costs 192.00 and saves 0.00"

  reserve(edit shop, 1, 1, "Side")
  expect costs(shop)[0] == "Mill costs 96.00 and saves 96.00"
  expect quotes(shop)[0].lines[0].credits
    == [Credit { offcut: 2, sheets: 0 }, Credit { offcut: 1, sheets: 1 }]

  shop.move_offcut(2, :queue)
  expect costs(shop)[0] == "Mill costs 192.00 and saves 0.00"
}

test "a part that's too big for a sheet is counted as unpriced" {
  shop = workshop_with([sides(1), part("Worktop", 2, 3000, 600)])
  expect quotes(shop).map(quote => quote.unpriced()) == [2, 0]
}

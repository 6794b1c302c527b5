import ./helpers { advice_for, offcut, part, sides, thin_ply, workshop_with }

test "the queue has the largest saving first and the kindling last, and no stock" {
  var shop = workshop_with(
    [sides(7)],
    [offcut(50, 50), offcut(800, 600, material: thin_ply), offcut(800, 600), offcut(800, 600)],
  )
  _ = shop.add_part(part("Back", 1, 700, 500, material: thin_ply))
  shop.move_offcut(3, :stock)
  expect queue(shop, advice_for(shop)) == [4, 2, 1]
}

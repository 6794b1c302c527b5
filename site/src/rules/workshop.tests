import ./helpers { forge, offcut, reservation_of, sides, thin, workshop_with }

test "a part can't be reserved from a second offcut until the first lets it go" {
  var shop = workshop_with(3, [offcut(1500, 600), offcut(1500, 600)])
  shop.reserve(1, reservation_of(shop, 1, 2))
  expect shop.reserve(2, reservation_of(shop, 2, 2)) fails Refusal.parts_taken
  shop.move_offcut(1, :stock)
  shop.reserve(2, reservation_of(shop, 2, 2))
  shop.reserve(1, reservation_of(shop, 1, 1))
  expect shop.reserved_copies(sides) == 3
}

test "an offcut can't be reserved twice" {
  var shop = workshop_with(3, [offcut(800, 600)])
  reservation = reservation_of(shop, 1, 1)
  shop.reserve(1, reservation)
  expect shop.reserve(1, reservation) fails Refusal.already_reserved
}

test "a reservation has to suit the offcut's thickness, size and pile, and the part's kitchen" {
  var shop =
    workshop_with(3, [offcut(800, 600), offcut(800, 600, material: thin), offcut(700, 600)])
  reservation = reservation_of(shop, 1, 1)
  expect shop.reserve(2, reservation) fails Refusal.unsuitable
  expect shop.reserve(3, reservation) fails Refusal.unsuitable
  expect shop.reserve(1, Reservation { ..reservation, kitchen: forge }) fails Refusal.unsuitable
  expect shop.reserve(9, reservation) fails Refusal.gone
  shop.move_offcut(1, :scrap)
  expect shop.reserve(1, reservation) fails Refusal.unsuitable
}

// The question before the scrap pile is emptied, against a carpenter who really works through the
// rack. He takes none of the rules' short cuts, and mustn't be merged with them.
import random { Rng }
import ./advice
import ./helpers { forge, mill, oak, offcut, part, workshop_with }
import ./queueing
import ./quote
import ./records { Offcut, Pile }
import ./workshop { Workshop }

// Each offcut is a little larger than some part, so that teams and rivals are common.
fn any_workshop(edit rng: Rng) -> Workshop {
  parts = List.filled_by(2 + rng.below(3), _ => {
    (quantity, kitchen) = (1 + rng.below(6), [mill, mill, forge][rng.below(3)])
    if rng.below(3) == 0 {
      part("Rail", quantity, 700 + 400 * rng.below(6), 70, kitchen: kitchen, material: oak)
    } else {
      part("Panel", quantity, 600 + 200 * rng.below(5), 400 + 200 * rng.below(5), kitchen: kitchen)
    }
  })

  workshop_with(parts, List.filled_by(2 + rng.below(7), _ => {
    like = parts[rng.below(parts.size)]
    size = (like.extent.length + rng.below(300), like.extent.width + rng.below(60))
    Offcut { ..offcut(size.0, size.1, material: like.material), pile: Pile.all[rng.below(3)] }
  }))
}

// The scrap that he'd be told he needs, if it all went back to the queue and he took the advice.
fn scrap_missed(start: Workshop) -> List<Int> {
  pile = start.offcuts.keys().filter(id => start.offcuts[id].pile == :scrap)
  var shop = copy start, needed = Set<Int>()
  for id in pile { shop.move_offcut(id, :queue) }
  loop {
    given = advice.advise(shop, quote.quotes(shop))
    stock = given.keys().filter(id => shop.offcuts[id].pile == :stock)
    rack = queueing.queue(shop, given) + stock
    offers = rack.filter(id => given[id].saving() > 0)
      + rack.filter(id => given[id].verdict == :makes_oversize)
    for id in offers { needed.add(id) }
    next = offers.first() else return pile.filter(id => needed.has(id))
    given[next].suggestions[0].reserve_in(edit shop)
  }
}

test "he's asked about just the scrap that he'd come to need" (seed: u64) {
  set_time_limit(120s)
  var rng = random.new(seed)
  shop = any_workshop(edit rng)
  expect worth_rescuing(shop, quote.quotes(shop)) == scrap_missed(shop)
}

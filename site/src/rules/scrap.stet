// Which scrap he'd be sorry to have burned.
import ./advice { Advice }
import ./queueing
import ./quote { Quote }
import ./trial { Trials }
import ./workshop { Workshop }

// The scrap that would be offered a saving or an oversize part, if the pile went back to the queue
// and he reserved each of those in turn. One saving can hide another, so he's followed to the end.
pub fn worth_rescuing(shop: Workshop, quotes: [Quote]) -> List<Int> {
  pile = shop.offcuts.keys().filter(id => shop.offcuts[id].pile == :scrap)
  var rescued = copy shop
  for id in pile {
    rescued.move_offcut(id, :queue) catch _ { panic("it's on the rack") }
  }

  var needed = Set<Int>(), in_doubt = copy pile, open: List<Quote> = quotes, trials = Trials()
  while not in_doubt.is_empty() {
    // Advice is slow, and nothing that's done in one material matters to another.
    for edit it in open {
      it.lines.retain(line => in_doubt.any(id => shop.offcuts[id].material == line.id.material))
    }

    given = advice.advise_remembering(rescued, open, edit trials)
    for id in in_doubt {
      if given[id].saving() > 0 or given[id].verdict == :makes_oversize { needed.add(id) }
    }

    // What no part fits now will never be any use.
    in_doubt.retain(id => not needed.has(id) and not given[id].suggestions.is_empty())
    id = next_to_reserve(rescued, given) else break
    taken = given[id].suggestions[0]
    taken.reserve_in(edit rescued) catch _ { panic("a suggestion is never refused") }
    for edit it in open {
      for edit line in it.lines {
        if line.id == shop.offcuts[id].line_in(taken.kitchen) {
          line = quote.line_for(rescued, line.id)
        }
      }
    }
  }

  pile.filter(id => needed.has(id))
}

// The savings in the queue come first, and then those in stock.
fn next_to_reserve(shop: Workshop, given: Map<Int, Advice>) -> Int? {
  rack = queueing.queue(shop, given) + given.keys().filter(id => shop.offcuts[id].pile == :stock)
  rack.first_where(id => given[id].saving() > 0)
    else rack.first_where(id => given[id].verdict == :makes_oversize)
}

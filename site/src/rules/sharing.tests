// Whether a team is offered whenever one could empty a sheet. What fits is worked out here by
// trying every way to put the parts side by side, which mustn't be merged with the rules' way.
import random { Rng }
import ./advice { Advice }
import ./geometry { Extent }
import ./helpers { offcut, part, workshop_with }
import ./layout { Grain, Piece }
import ./quote { Quote }
import ./workshop { Workshop }

// The pieces whose bits are set in `mask`, and then the others.
fn dealt(pieces: [Piece], mask: Int) -> (List<Piece>, List<Piece>) {
  var hands = (List<Piece>(), List<Piece>())
  for i, piece in pieces {
    if (mask >> i) & 1 == 1 { hands.0.push(piece) } else { hands.1.push(piece) }
  }

  hands
}

// The length and width of every arrangement that edge-to-edge cuts could take apart.
fn outlines(pieces: [Piece], kerf: Int) -> List<(Int, Int)> {
  if pieces.is_empty() { return [(0, 0)] }
  if pieces is [only] {
    (length, width) = (Int(only.extent.length), Int(only.extent.width))
    return if only.grain == :along { [(length, width)] } else { [(length, width), (width, length)] }
  }

  var found = List<(Int, Int)>()
  for mask in 1..(1 << (pieces.size - 1)) {
    (some_pieces, others) = dealt(pieces, mask)
    for a in outlines(some_pieces, kerf) {
      for b in outlines(others, kerf) {
        found.extend([(a.0 + kerf + b.0, max(a.1, b.1)), (max(a.0, b.0), a.1 + kerf + b.1)])
      }
    }
  }

  found
}

fn can_hold(board: Extent, pieces: [Piece], kerf: Int) -> Bool {
  outlines(pieces, kerf).any(it => it.0 <= board.length and it.1 <= board.width)
}

// No offcut, and no pair, is left with no better use while it could empty a sheet of up to four
// parts.
pub fn check_no_team_is_missed(shop: Workshop, quotes: [Quote], given: Map<Int, Advice>) {
  for line in quotes.flat_map(it => it.lines) {
    idle = given.keys()
      .filter(id => given[id].verdict == :only_fits)
      .map(id => shop.offcuts[id])
      .filter(it => it.material == line.id.material and it.pile != :scrap)
      .map(it => it.extent)
    for sheet in line.purchase.sheets {
      pieces = sheet.pieces()
      if pieces.size > 4 { continue }
      for i, board in idle {
        expect not can_hold(board, pieces, shop.kerf)
        for mask in 0..(1 << pieces.size) {
          (mine, rest) = dealt(pieces, mask)
          is_shared = can_hold(board, mine, shop.kerf)
            and idle[..i].any(other => can_hold(other, rest, shop.kerf))
          expect not is_shared
        }
      }
    }
  }
}

// A kitchen, and two offcuts that are made to hold the parts of one of its sheets, with or without
// room for something else.
fn kitchen_with_pair(edit rng: Rng) -> Workshop? {
  var shop = workshop_with(List.filled_by(2 + rng.below(5), _ => {
    grain: Grain = if rng.below(4) == 0 { :either_way } else { :along }
    part("Part", 1 + rng.below(5), 500 + 50 * rng.below(24), 250 + 50 * rng.below(12), grain: grain)
  }))

  sheets = quote.quotes(shop)[0].lines[0].purchase.sheets
  sheet = try rng.choice(sheets.filter(it => 2 <= it.placements.size <= 4))
  hands = dealt(sheet.pieces(), 1 + rng.below((1 << sheet.placements.size) - 2))
  for hand in [hands.0, hands.1] {
    (length, width) = try rng.choice(outlines(hand, shop.kerf))
    margin = [1, 300][rng.below(2)]
    _ = shop.add_offcut(offcut(length + rng.below(margin), width + rng.below(margin)))
  }

  shop
}

test "two offcuts that can hold the parts of a sheet are offered a saving, and get it" (seed: u64) {
  set_time_limit(120s)
  var rng = random.new(seed)
  var shop = kitchen_with_pair(edit rng) else return
  quotes = quote.quotes(shop)
  given = advice.advise(shop, quotes)
  check_no_team_is_missed(shop, quotes, given)

  best = given.values().map(it => it.suggestions[0]).max_by(it => it.saving) else panic("no advice")
  best.reserve_in(edit shop)
  expect best.saving >= 96 and quote.quotes(shop)[0].cost() == quotes[0].cost() - best.saving
}

test "an offcut that can hold a sheet by itself is offered that, and takes no partner" (seed: u64) {
  set_time_limit(120s)
  var rng = random.new(seed)
  var shop = kitchen_with_pair(edit rng) else return
  sheets = quote.quotes(shop)[0].lines[0].purchase.sheets
  sheet = rng.choice(sheets.filter(it => it.placements.size <= 4)) else return
  (length, width) = rng.choice(outlines(sheet.pieces(), shop.kerf)) else return
  id = shop.add_offcut(offcut(length, width))
  given = advice.advise(shop, quote.quotes(shop))[id]
  expect given.verdict == :saves
}

// The order in which he's asked about the offcuts.
import ./advice { Advice }
import ./workshop { Workshop }

// The offcuts that await a decision, from those that new wood can't replace down to the kindling.
pub fn queue(shop: Workshop, advice: Map<Int, Advice>) -> List<Int> {
  claim is_permutation(result, advice.keys().filter(id => shop.offcuts.get(id)?.pile == :queue))
  claim every i in 1..result.size {
    (first, next) = (advice[result[i - 1]], advice[result[i]])
    Int(first.verdict) < Int(next.verdict)
      or (first.verdict == next.verdict and first.saving() >= next.saving())
  }

  waiting = advice.keys().filter(id => shop.offcuts[id].pile == :queue)
  waiting.sorted_by(id => (Int(advice[id].verdict), -advice[id].saving().units))
}

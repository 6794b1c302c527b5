// Which offcut is on the bench, and the three things that can be done with it.
import widgets/toasts
import ./rules/records { Pile }
import ./rules/suggestions { Suggestion }
import ./state
import ./wording

// The offcut that was picked out of the rack, ahead of its turn.
var picked: Int? = none

// The suggestion that was chosen over the best one. It lapses once it's no longer on offer.
var preferred: Suggestion? = none

pub live on_bench: Int? = if @picked is some(id) and state.shop.offcuts.has(id) {
  id
} else {
  state.queue.first()
}

pub live options: List<Suggestion> = if @on_bench is some(id)
    and state.advice.get(id) is some(advice) {
  advice.suggestions
} else {
  []
}

pub live suggestion: Suggestion? =
  @options.first_where(it => it == @preferred) else @options.first()

pub live is_reserved = @on_bench is some(id) and state.shop.reservations.has(id)

// It's none while the bench is empty or its offcut is reserved.
pub live pile: Pile? = if @on_bench is some(id) and not @is_reserved {
  state.shop.offcuts[id].pile
} else {
  none
}

pub live can_reserve = @suggestion is not none and @pile != :scrap

pub fn put_on_bench(id: Int?) { (@picked, @preferred) = (id, none) }

pub fn prefer(option: Suggestion) { @preferred = option }

pub fn reserve() {
  chosen = copy @suggestion else return
  if not state.change(shop => chosen.reserve_in(edit shop)) { return }

  toasts.show(wording.reserved(chosen), kind: :success)
  put_on_bench(none)
}

pub fn move_to(destination: Pile) {
  id = @on_bench else return
  if @pile == destination { return }

  // Release says what it does, but Keep and Scrap don't.
  is_moved = if destination == :queue {
    state.change(shop => shop.move_offcut(id, destination))
  } else {
    state.correct(shop => shop.move_offcut(id, destination))
  }

  if not is_moved { return }

  toasts.show(wording.moved(id, destination), duration: 3s)

  // One that goes back to the queue still needs a decision, so it stays on the bench.
  put_on_bench(if destination == :queue { id } else { none })
}

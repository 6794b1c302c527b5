// The saved workshop, and all that's worked out from it.
import locale
import storage
import extra/undo
import widgets/toasts
import ./rules/advice as advising
import ./rules/queueing
import ./rules/quote { Line, Quote }
import ./rules/records { LineId, Money }
import ./rules/sample
import ./rules/workshop { Refusal, Workshop }
import ./saved_texts
import ./wording

var history = undo.History<Workshop>.new(max_steps: 100)

pub var set_aside = saved_texts.set_aside()
var inherited = saved_texts.inherited()
live starting_point = saved_texts.read(@inherited else "") else sample.workshop()

// Undo would erase another tab's work, so it starts over when one saves.
live store =
  storage.slot(saved_texts.key, @starting_point, area: :unsent, on.outside_change: @history.clear())

live other_tabs = storage.watch(saved_texts.key, on.outside_change: look_again())

fn look_again() {
  (@inherited, @set_aside) = (saved_texts.inherited(), saved_texts.set_aside())
}

// It looks before and after, since this tab may not have heard what another has just stored.
fn save<R: Owned, E>(make_change: pure fn(edit Workshop) -> R fails E) -> R fails E {
  @inherited = saved_texts.inherited()
  outcome = @store.change(make_change)
  if @inherited is some(text) { saved_texts.take_over(text) }
  look_again()
  outcome
}

pub fn discard(text: Str) {
  (shown, had_saved) = (copy @shop, saved_texts.has_saved())
  saved_texts.discard(text)

  // If the text was in the open workshop's place, that would otherwise turn back into the sample.
  if had_saved and not saved_texts.has_saved() { @store.set(shown) }
  look_again()
}

pub live shop = @store.value
pub live quotes = quote.quotes(@shop)
pub live total_saving: Money = @quotes.sum(it => it.saving())
pub live advice = advising.advise(@shop, @quotes)
pub live queue = queueing.queue(@shop, @advice)

// Makes a change as one step that can be undone. If it's refused, this says so and returns false.
pub fn change(make_change: pure fn(edit Workshop) fails Refusal) -> ignorable Bool {
  before = save(saved => {
    was = copy saved
    make_change(edit saved)
    was
  }) catch refusal {
    toasts.show(wording.refused(refusal), kind: :error, duration: 10s)
    return false
  }

  if before != @shop { @history.record(before) }
  true
}

// Makes a change that may cost some offcuts their reservations, and says so if it does.
pub fn correct(make_change: pure fn(edit Workshop) fails Refusal) -> ignorable Bool {
  reserved = @shop.reservations.keys()
  if not change(make_change) { return false }

  released = reserved.filter(id => not @shop.reservations.has(id))
  if not released.is_empty() {
    toasts.show(wording.released(released), kind: :warning, duration: 10s)
  }

  true
}

pub live can_undo = @history.can_undo()
pub live can_redo = @history.can_redo()

pub fn undo_change() {
  var restored = copy @shop
  if @history.undo(edit restored) { go_to(restored) }
}

pub fn redo_change() {
  var restored = copy @shop
  if @history.redo(edit restored) { go_to(restored) }
}

// Another tab may have saved a moment ago, before this one has heard. Then its work stands.
fn go_to(restored: Workshop) {
  shown = copy @shop
  save(saved => if saved == shown { saved = restored })
}

pub fn money(amount: Money) -> Text { locale.money(amount, @shop.currency.code) }
pub fn kitchen_name(id: Int) -> Text { @shop.kitchens.get(id)?.name else "" }
pub fn part_name(id: Int) -> Text { @shop.parts.get(id)?.name else "" }

// For a tag, where there's no room for ".00".
pub fn short_money(amount: Money) -> Text {
  locale.money(amount, @shop.currency.code, decimals: if amount.units % 100 == 0 { 0 } else { 2 })
}

pub fn makes_oversize(offcut: Int) -> Bool { @advice.get(offcut)?.verdict == :makes_oversize }

pub fn quote_of(kitchen: Int) -> Quote? { @quotes.first_where(it => it.kitchen == kitchen) }

pub fn line(id: LineId) -> Line? {
  found = try quote_of(id.kitchen)
  found.lines.first_where(it => it.id == id)
}

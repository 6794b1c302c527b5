// The saved workshop, and all that's worked out from it.
import locale
import storage
import ./rules/advice as advising
import ./rules/quote
import ./rules/records { Money }
import ./rules/sample

live store = storage.slot("workshop", sample.workshop())

pub live shop = @store.value
pub live quotes = quote.quotes(@shop)
pub live advice = advising.advise(@shop, @quotes)
pub live queue = advising.queue(@shop, @advice)

// The offcut that was picked out of the rack, ahead of its turn.
var picked: Int? = none

pub live on_bench: Int? = if @picked is some(id) and @shop.offcuts.has(id) {
  id
} else {
  @queue.first()
}

pub fn put_on_bench(id: Int?) { @picked = id }

pub fn money(amount: Money) -> Text { locale.money(amount, @shop.currency.code) }
pub fn kitchen_name(id: Int) -> Text { @shop.kitchens.get(id)?.name else "" }
pub fn part_name(id: Int) -> Text { @shop.parts.get(id)?.name else "" }

// For a tag, where there's no room for ".00".
pub fn short_money(amount: Money) -> Text {
  locale.money(amount, @shop.currency.code, decimals: if amount.units % 100 == 0 { 0 } else { 2 })
}

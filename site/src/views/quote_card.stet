// What one kitchen's material will cost, line by line.
import ../rules/quote { Quote }
import ../state
import ../wording
import ./sheet_meter { SheetMeter }

pub view QuoteCard(quote: Quote) {
  <section class="quote" aria-label="Material cost of {quote.name}">
    <header>
      <h3>{quote.name}</h3>
      <strong class="cost" key={quote.cost().units}>{state.money(quote.cost())}</strong>
    </header>
    if quote.saving() > 0 {
      <p class="saving">
        "Was {state.money(quote.cost() + quote.saving())}. Offcuts save {state.money(quote.saving())}."
      </p>
    }
    if quote.lines.is_empty() { <p class="muted">"It has no parts yet."</p> }
    for line in quote.lines key line.id.material {
      <div class="line">
        <span class="what">"{line.sheets()} × {line.material.label()}"</span>
        <span class="price">{state.money(line.cost_to_buy())}</span>
        <SheetMeter
          purchase={line.purchase}
          material={line.material}
          saved={line.sheets_saved()}
          room={7}
        />
        if line.sheets_sawn() > 0 {
          <span class="what sawn">
            "{line.material.form.counted(line.sheets_sawn())} already sawn"
          </span>
          <span class="price">{state.money(line.cost_sawn())}</span>
        }
      </div>
    }
    if quote.unpriced() > 0 {
      <p class="warning">{wording.left_out(quote.unpriced())}</p>
    }
  </section>
}

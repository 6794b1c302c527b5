// The main screen: the rack, the offcut on the bench, and the quotes that it affects.
import icons { Icon }
import ../decisions
import ../state
import ../wording
import ./bench { Bench }
import ./quote_card { QuoteCard }
import ./rack { Rack }

pub view QueueScreen() {
  <div class="screen">
    <div class="work">
      <Rack/>
      if decisions.on_bench is some(id) { <Bench id={id}/> } else { <EmptyBench/> }
    </div>
    <aside aria-label="Quotes">
      <h2 class="eyebrow">"Material for each quote"</h2>
      for quote in state.quotes { <QuoteCard quote={quote}/> }
      if state.quotes.is_empty() {
        <p class="muted">"There are no kitchens to try the offcuts against yet."</p>
      }
    </aside>
  </div>
}

view EmptyBench() {
  overlooked = state.advice.keys().filter(id => state.advice[id].saving() > 0)

  <section class="clear">
    <Icon name={icons.ruler}/>
    if state.shop.offcuts.is_empty() {
      <h2>"The rack is empty"</h2>
      <p>"Measure a leftover board, and see what could come from it."</p>
    } else {
      <h2>"Every offcut has its place"</h2>
      <p>{wording.tally()}</p>
      if not overlooked.is_empty() {
        <p class="overlooked">
          "Take another look at {wording.numbers(overlooked)}, which could still save money."
        </p>
      }
    }
  </section>
}

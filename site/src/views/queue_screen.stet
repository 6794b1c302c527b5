// The main screen: the rack, the offcut on the bench, and the quotes that it affects.
import icons { Icon }
import widgets/dialog
import widgets/toasts
import ../decisions
import ../rules/sample
import ../rules/scrap
import ../state
import ../wording
import ./backup { SampleNote }
import ./bench { Bench }
import ./offcut_form { OffcutForm }
import ./quote_card { QuoteCard }
import ./rack { Rack }

type Editing = nothing | new_offcut | offcut(Int)

pub view QueueScreen(on.shop) {
  var editing = Editing.nothing

  <div class="screen">
    <div class="work" tabindex="-1">
      <div class="toolbar">
        <button on.click={@editing = :new_offcut}><Icon name={icons.plus}/>"Add offcut"</button>
        if sample.is_all_samples(state.shop) { <SampleNote/> }
        if state.shop.offcuts.any((_, offcut) => offcut.pile == :scrap) {
          <button class="ghost" on.click={empty_scrap_pile()}>
            <Icon name={icons.flame}/>"Empty the scrap pile"
          </button>
        }
      </div>
      <Rack/>
      if decisions.on_bench is some(id) {
        <Bench id={id} on.correct={@editing = :offcut(id)}/>
      } else {
        <EmptyBench on.shop={on.shop()}/>
      }
    </div>
    <aside aria-label="Quotes">
      <h2 class="eyebrow">"Material for each quote"</h2>
      for quote in state.quotes { <QuoteCard quote={quote}/> }
      if state.quotes.is_empty() {
        <p class="muted">
          "There are no kitchens to try the offcuts against yet. Add one under Kitchens."
        </p>
      }
      if not worth_money().is_empty() {
        <p class="legend">
          "A tag in the rack is what that offcut would save if you reserved it next. Dashed tags share one saving. "
          "Tags don't add up, since two offcuts may be after the same parts."
        </p>
      }
    </aside>
    match @editing {
      :nothing => {}
      :new_offcut => <OffcutForm id={none} on.close={@editing = :nothing}/>
      :offcut(id) => <OffcutForm id={id} on.close={@editing = :nothing}/>
    }
  </div>
}

action empty_scrap_pile() {
  skip if running

  valuable = scrap.worth_rescuing(state.shop, state.quotes)
  if not valuable.is_empty() {
    if not await dialog.confirm(
      "Empty the scrap pile?",
      detail: wording.before_burning(valuable),
      accept: "Empty it",
      is_destructive: true,
    ) {
      return
    }
  }

  if state.change(shop => shop.empty_scrap_pile()) { toasts.show("The scrap pile is empty.") }
}

fn worth_money() -> List<Int> {
  state.advice.keys().filter(id => state.advice[id].saving() > 0)
}

view EmptyBench(on.shop) {
  overlooked = worth_money()
  needed = state.advice.keys().filter(id => state.makes_oversize(id))

  <section class="clear">
    <Icon name={icons.ruler}/>
    if state.shop.offcuts.is_empty() {
      <h2>"The rack is empty"</h2>
      <p>"Measure a leftover board, and see what could come from it."</p>
    } else {
      <h2>"Every offcut has its place"</h2>
      <p>{wording.tally()}</p>
      if not overlooked.is_empty() {
        <p class="overlooked">
          "Take another look at {wording.numbers(overlooked)}, which could still save money."
        </p>
      }
      if not needed.is_empty() {
        <p class="overlooked">{wording.holding_oversize(needed)}</p>
      }
      <button class="primary" on.click={on.shop()}>"See what's left to buy"</button>
    }
  </section>
}

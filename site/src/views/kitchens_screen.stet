// The kitchens that are being quoted, and the cutting list of one of them.
import icons { Icon }
import widgets/menus
import widgets/toasts
import ../rules/quote { Quote }
import ../state
import ../wording
import ./cutting_list { CuttingList }
import ./form_parts { FormDialog, NameField }
import ./part_form { PartForm }
import ./paste_form { PasteForm }
import ./quote_card { QuoteCard }
import ./sawing
import ./switch_form { SwitchForm }

// This outlasts the screen, so that he comes back to the same kitchen.
var chosen: Int? = none

live current: Quote? =
  state.quotes.first_where(quote => quote.kitchen == @chosen) else state.quotes.first()

pub view KitchensScreen() {
  var is_adding = false

  // Its form outlasts the kitchen's panel, so it can say that another tab has removed the kitchen.
  var to_switch: Int? = none

  <div class="screen">
    <nav aria-label="Kitchens">
      for quote in state.quotes {
        <button
          class="pill"
          aria-pressed={quote.kitchen == @current?.kitchen}
          on.click={@chosen = quote.kitchen}
        >
          {quote.name}
        </button>
      }
      <button class="ghost" on.click={@is_adding = true}>
        <Icon name={icons.plus}/>"New kitchen"
      </button>
    </nav>
    if @current is some(quote) {
      <KitchenPanel quote={quote} key={quote.kitchen} on.switch={@to_switch = quote.kitchen}/>
      <QuoteCard quote={quote}/>
    } else {
      <p class="empty">"Add a kitchen that you're quoting, and then its cutting list."</p>
    }
    if @is_adding { <KitchenForm id={none} on.close={@is_adding = false}/> }
    if @to_switch is some(kitchen) {
      <SwitchForm kitchen={kitchen} on.close={@to_switch = none}/>
    }
  </div>
}

type Editing = nothing | name | pasted_list | new_part | part(Int)

view KitchenPanel(quote: Quote, on.switch) {
  var editing = Editing.nothing

  <section class="panel">
    <header>
      <h2>{quote.name}</h2>
      <button on.click={@editing = :pasted_list}>
        <Icon name={icons.clipboard_paste}/>"Paste a list"
      </button>
      <button class="primary" on.click={@editing = :new_part}>
        <Icon name={icons.plus}/>"Add part"
      </button>
      <menus.Menu class="ghost icon" aria-label="More for this kitchen">
        view label() { <Icon name={icons.ellipsis}/> }
        <menus.MenuItem on.click={@editing = :name}>"Rename"</menus.MenuItem>
        if not quote.lines.is_empty() and state.shop.materials.size > 1 {
          <menus.MenuItem on.click={on.switch()}>"Switch material"</menus.MenuItem>
        }
        <menus.MenuItem on.click={sawing.ask_if_built(quote)}>"Mark as built"</menus.MenuItem>
        <menus.MenuItem on.click={remove(quote.kitchen)}>"Remove this quote"</menus.MenuItem>
      </menus.Menu>
    </header>
    if not quote.lines.is_empty() { <p class="progress muted">{wording.progress(quote)}</p> }
    <CuttingList kitchen={quote.kitchen} on.correct={@editing = :part(value)}/>
    match @editing {
      :nothing => {}
      :name => <KitchenForm id={quote.kitchen} on.close={@editing = :nothing}/>
      :pasted_list => <PasteForm kitchen={quote.kitchen} on.close={@editing = :nothing}/>
      :new_part => <PartForm kitchen={quote.kitchen} id={none} on.close={@editing = :nothing}/>
      :part(id) => <PartForm kitchen={quote.kitchen} id={id} on.close={@editing = :nothing}/>
    }
  </section>
}

fn remove(kitchen: Int) {
  name = state.kitchen_name(kitchen)
  if state.correct(shop => shop.remove_kitchen(kitchen)) { toasts.show("{name} is removed.") }
}

// `id` is none for a new kitchen.
view KitchenForm(id: Int?, on.close) {
  var name = if id is some(known) { state.kitchen_name(known) } else { "" }

  fn submit() {
    title: Text = @name.trim()
    if id is some(known) {
      state.change(shop => shop.rename_kitchen(known, title))
    } else if state.change(shop => { _ = shop.add_kitchen(title) }) {
      @chosen = state.shop.kitchens.keys().last()
    }

    on.close()
  }

  <FormDialog
    title={if id is none { "New kitchen" } else { "Rename kitchen" }}
    on.submit={submit()}
    on.close={on.close()}
  >
    <NameField name={edit @name} example="The house, or the customer"/>
    <footer>
      <button type="button" on.click={on.close()}>"Close"</button>
      <button class="primary">"Save"</button>
    </footer>
  </FormDialog>
}

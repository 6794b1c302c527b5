// What to buy, and then how to cut it all. This is the screen to print and take to the saw.
import fields
import icons { Icon }
import extra/data_table
import ../rules/quote { Quote }
import ../rules/records { Money }
import ../rules/shopping
import ../state
import ../wording
import ./cutting_plan { CuttingPlan }

// The one kitchen to shop for, once its quote is accepted.
var only: Int? = none

live is_for_one = state.quotes.any(quote => quote.kitchen == @only)
live shown = state.quotes.filter(quote => not @is_for_one or quote.kitchen == @only)

pub view ShoppingScreen() {
  <div class="screen">
    <nav aria-label="Kitchens to shop for">
      <button class="pill" aria-pressed={not @is_for_one} on.click={@only = none}>
        "All kitchens"
      </button>
      for quote in state.quotes {
        <button class="pill" aria-pressed={quote.kitchen == @only} on.click={@only = quote.kitchen}>
          {quote.name}
        </button>
      }
      <button class="end" on.click={Window.print()}><Icon name={icons.printer}/>"Print"</button>
    </nav>
    <Order quotes={@shown}/>
    for quote in @shown if not quote.lines.is_empty() { <CuttingPlan quote={quote}/> }
  </div>
}

data Row is fields.Fields {
  id: Int,
  material: Text,
  size: Text,
  amount: Text,
  price: Money,
  cost: Money,
}

fn row_for(item: shopping.Item) -> Row {
  material = item.material
  Row {
    id: item.material_id,
    material: material.label(),
    size: material.extent.label(),
    amount: material.form.counted(item.sheets),
    price: material.price,
    cost: item.cost,
  }
}

view Order(quotes: List<Quote>) {
  live rows = shopping.items(quotes).map(row_for)
  live columns = [
    data_table.column("material", "Material"),
    data_table.column("size", "Size", sortable: false),
    data_table.column("amount", "Buy", sortable: false, numeric: true),
    data_table.column("price", "Each"),
    data_table.column("cost", "Cost"),
  ]
  live table = data_table.table(@rows, row => "{row.id}", @columns, is_paged: false)

  saving = quotes.sum(quote => quote.saving())
  unpriced = quotes.sum(quote => quote.unpriced())

  <section class="panel order">
    <header><h2>"To buy"</h2></header>
    <data_table.Table table={@table} label="To buy" empty="There's nothing to buy.">
      view cell(row, field) {
        match field {
          "price" => "{state.money(row.price)}"
          "cost" => "{state.money(row.cost)}"
          else => "{@table.cell_text(row, field)}"
        }
      }
    </data_table.Table>
    <p class="sum">
      if saving > 0 {
        <span class="success">"Offcuts save {state.money(saving)}. "</span>
      }
      <strong>"Total {state.money(@rows.sum(row => row.cost))}"</strong>
    </p>
    if unpriced > 0 { <p class="warning">{wording.left_out(unpriced)}</p> }
  </section>
}

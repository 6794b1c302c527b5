// The price list and the saw.
import fields
import icons { Icon }
import extra/data_table
import ../rules/geometry { Kerf, max_kerf }
import ../rules/records { Currency, Material, Money, Tone }
import ../state
import ./backup { BackupPanel }
import ./material_form { MaterialForm }

pub view WorkshopScreen() {
  <div class="screen">
    <Materials/>
    <div class="side"><Settings/><BackupPanel/></div>
  </div>
}

data Row is fields.Fields { id: Int, name: Text, sold_as: Text, price: Money, tone: Tone }

fn row_for(id: Int, material: Material) -> Row {
  sold_as = "{material.extent.label()} {material.form.one}"
  Row { id, name: material.label(), sold_as, price: material.price, tone: material.tone }
}

type Editing = nothing | new_material | material(Int)

view Materials() {
  var editing = Editing.nothing

  live rows = state.shop.materials.map(row_for)
  live columns = [
    data_table.column("name", "Material"),
    data_table.column("sold_as", "Sold as", sortable: false),
    data_table.column("price", "Price"),
    data_table.actions_column("Edit"),
  ]
  live table = data_table.table(@rows, row => "{row.id}", @columns, is_paged: false)

  <section class="panel">
    <header>
      <h2>"Materials"</h2>
      <button class="primary" on.click={@editing = :new_material}>
        <Icon name={icons.plus}/>"Add material"
      </button>
    </header>
    <p class="muted">
      "Each thickness of a wood is a material of its own. An offcut is only tried against parts of its material."
    </p>
    <data_table.Table
      table={@table}
      label="Materials"
      empty="Add the sheets and boards that you buy."
    >
      view cell(row, field) {
        match field {
          "name" => {
            <span class="swatch wood tone-{row.tone.name}"></span>"{row.name}"
          }
          "price" => "{state.money(row.price)}"
          "actions" => <button
            class="ghost icon small"
            aria-label="Edit {row.name}"
            on.click={@editing = :material(row.id)}
          >
            <Icon name={icons.pencil}/>
          </button>
          else => "{@table.cell_text(row, field)}"
        }
      }
    </data_table.Table>
    match @editing {
      :nothing => {}
      :new_material => <MaterialForm id={none} on.close={@editing = :nothing}/>
      :material(id) => <MaterialForm id={id} on.close={@editing = :nothing}/>
    }
  </section>
}

view Settings() {
  <section class="panel">
    <header><h2>"Saw and money"</h2></header>
    <label>
      "Width of the saw's cut"
      <select value={state.shop.kerf} on.change={set_kerf(value)}>
        for width in 1..=max_kerf { <option value="{width}">"{width} mm"</option> }
      </select>
    </label>
    <small class="muted">"Round up: choose 4 mm for a 3.2 mm blade."</small>
    <label>
      "Currency"
      <select value={state.shop.currency} on.change={set_currency(value)}>
        for choice in Currency.all { <option value={choice.name}>{choice.label}</option> }
      </select>
    </label>
    <small class="muted">"This changes the sign, and converts nothing."</small>
  </section>
}

fn set_kerf(kerf: Kerf) { state.correct(shop => shop.set_kerf(kerf)) }
fn set_currency(currency: Currency) { state.change(shop => shop.currency = currency) }

// A kitchen's parts, and where each is to come from.
import fields
import icons { Icon }
import extra/data_table
import ../rules/records { Part }
import ../state
import ../wording

data Row is fields.Fields {
  id: Int,
  name: Text,
  quantity: Int,
  length: Int,
  width: Int,
  material: Text,
  grain: Text,
  reserved: Int,
  cut: Int,
}

fn rows_for(kitchen: Int) -> List<Row> {
  ids = state.shop.parts.keys().filter(id => state.shop.parts[id].kitchen == kitchen)
  ids.map(id => row_for(id, state.shop.parts[id]))
}

fn row_for(id: Int, part: Part) -> Row {
  Row {
    id,
    name: part.name,
    quantity: part.quantity,
    length: part.extent.length,
    width: part.extent.width,
    material: state.shop.materials[part.material].label(),
    grain: if part.grain == :along { "Along" } else { "Either way" },
    reserved: state.shop.reserved_copies(id),
    cut: state.shop.cut_copies(id),
  }
}

pub view CuttingList(kitchen: Int, on.correct: Int) {
  live rows = rows_for(kitchen)
  live columns = [
    data_table.column("name", "Part", cell_class: "wrap"),
    data_table.column("quantity", "Qty", width: 70, cell_class: "wide-only"),
    data_table.column("length", "Length", width: 90, cell_class: "wide-only"),
    data_table.column("width", "Width", width: 84, cell_class: "wide-only"),
    data_table.column("material", "Material", width: 168, cell_class: "wide-only"),
    data_table.column("grain", "Grain", width: 100, cell_class: "wide-only"),
    data_table.column("reserved", "From offcuts", width: 122, cell_class: "wrap"),
    data_table.column("cut", "Cut", width: 72, cell_class: "wrap"),
    data_table.actions_column("Edit"),
  ]
  live table = data_table.table(@rows, row => "{row.id}", @columns, is_paged: false)

  <data_table.Table
    table={@table}
    label="Cutting list"
    empty="No parts yet. Add one, or paste a whole list."
  >
    view cell(row, field) {
      match field {
        "name" => {
          "{row.name} " <small class="narrow-only muted">{summary(row)}</small>
        }
        "reserved" => if row.reserved > 0 { <span class="success">{sources(row)}</span> }
        "cut" => if row.cut > 0 { "{row.cut} of {row.quantity}" }
        "actions" => <button
          class="ghost icon small"
          aria-label="Edit {row.name}"
          on.click={on.correct(row.id)}
        >
          <Icon name={icons.pencil}/>
        </button>
        else => "{@table.cell_text(row, field)}"
      }
    }
  </data_table.Table>
}

fn sources(row: Row) -> Text {
  offcuts = state.shop.reservations.keys()
    .filter(id => state.shop.reservations[id].supply.layout.has_part(row.id))
  "{row.reserved} from {wording.numbers(offcuts)}"
}

// On a phone, this stands in for five columns.
fn summary(row: Row) -> Text {
  "{row.quantity} of {row.length} × {row.width} in {row.material}, grain {row.grain.lower_ascii()}"
}

// Adding a line to a cutting list, or correcting one.
import widgets/toasts
import ../rules/geometry { Mm }
import ../rules/records { Part, Quantity }
import ../rules/workshop { ensure_unchanged }
import ../state
import ../wording
import ./form_parts { FormDialog, MaterialField, NameField, NumberField, SizeFields, extent_of }

// `id` is none for a new part.
pub view PartForm(kitchen: Int, id: Int?, on.close) {
  var opened = saved(id)
  var name: Text = saved(id)?.name else ""
  var quantity: Quantity? = saved(id)?.quantity else 1
  var material: Int? = saved(id)?.material else likely_material()
  var length: Mm? = saved(id)?.extent.length
  var width: Mm? = saved(id)?.extent.width
  var may_turn = saved(id)?.grain == :either_way
  var adds_more = false

  fn submit() {
    part = Part {
      kitchen,
      name: @name.trim(),
      material: @material else return,
      extent: extent_of(@length, @width) else return,
      grain: if @may_turn { :either_way } else { :along },
      quantity: @quantity else return,
    }

    if id is some(known) {
      was = copy @opened
      is_saved = state.correct(shop => {
        ensure_unchanged(shop.parts.get(known), was)
        shop.change_part(known, part)
      })

      if is_saved { on.close() }
    } else if state.change(shop => { _ = shop.add_part(part) }) {
      if not @adds_more { return on.close() }
      toasts.show("Added {part.quantity} × {part.name}.", duration: 3s)
      (@name, @quantity, @length, @width) = ("", 1, none, none)
      Window.focus("name")
    }
  }

  fn remove(known: Int) {
    if state.correct(shop => shop.remove_part(known)) { on.close() }
  }

  <FormDialog
    title={if id is none { "New part" } else { "Edit part" }}
    on.submit={submit()}
    on.close={on.close()}
  >
    if id is some(known) and state.shop.cut_copies(known) > 0 {
      <p class="muted">
        "{state.shop.cut_copies(known)} already cut, so only the name and quantity can change. To remake a spoiled one, raise the quantity."
      </p>
    }
    <div class="pair">
      <NameField name={edit @name} example="Wall shelf"/>
      <NumberField
        label="Quantity"
        allowed={wording.quantity_allowed}
        is_valid={@quantity is not none}
      >
        <input required inputmode="numeric" value={edit @quantity}/>
      </NumberField>
    </div>
    <MaterialField material={edit @material}/>
    <SizeFields length={edit @length} width={edit @width}/>
    <label><input type="checkbox" checked={edit @may_turn}/>"The grain may run either way"</label>
    if id is none {
      <label><input type="checkbox" checked={edit @adds_more}/>"I have more to add"</label>
    }
    <footer>
      if id is some(known) {
        <button type="button" class="ghost remove" on.click={remove(known)}>"Remove"</button>
      }
      <button type="button" on.click={on.close()}>"Close"</button>
      <button class="primary">
        if id is none { "Add to the list" } else { "Save" }
      </button>
    </footer>
  </FormDialog>
}

fn saved(id: Int?) -> Part? { state.shop.parts.get(try id) }

fn likely_material() -> Int? {
  state.shop.parts.values().last()?.material else state.shop.materials.keys().first()
}

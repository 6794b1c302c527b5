// Adding a material to the price list, or correcting one.
import ../rules/geometry { Mm }
import ../rules/records { Form, Material, Price, Thickness, Tone }
import ../rules/workshop { ensure_unchanged }
import ../state
import ./form_parts { FormDialog, NameField, SizeFields, extent_of }

// `id` is none for a new material.
pub view MaterialForm(id: Int?, on.close) {
  var opened = saved(id)
  var name: Text = saved(id)?.name else ""
  var thickness: Thickness? = saved(id)?.thickness
  var form: Form = saved(id)?.form else :sheet
  var length: Mm? = saved(id)?.extent.length else 2440
  var width: Mm? = saved(id)?.extent.width else 1220
  var price: Price? = saved(id)?.price
  var tone: Tone = saved(id)?.tone else :birch
  var clash: Text? = none

  fn submit() {
    material = Material {
      name: @name.trim(),
      thickness: @thickness else return,
      form: @form,
      extent: extent_of(@length, @width) else return,
      price: @price else return,
      tone: @tone,
    }

    // Two that look alike in a menu would never be tried against each other's parts.
    if state.shop.materials.any((other, it) => other != id and it.is_called(material.label())) {
      @clash = material.label()
    } else if id is some(known) {
      was = copy @opened
      is_saved = state.change(shop => {
        ensure_unchanged(shop.materials.get(known), was)
        shop.change_material(known, material)
      })

      if is_saved { on.close() }
    } else if state.change(shop => { _ = shop.add_material(material) }) {
      on.close()
    }
  }

  <FormDialog
    title={if id is none { "New material" } else { "Edit material" }}
    on.submit={submit()}
    on.close={on.close()}
  >
    <div class="pair">
      <NameField name={edit @name} example="birch ply"/>
      <label>"Thickness in mm" <input required inputmode="decimal" value={edit @thickness}/></label>
    </div>
    <div class="pair">
      <label>
        "Sold in"
        <select value={edit @form}>
          for choice in Form.all { <option value={choice.name}>{choice.many}</option> }
        </select>
      </label>
      <label>"Price of one" <input required inputmode="decimal" value={edit @price}/></label>
    </div>
    <SizeFields length={edit @length} width={edit @width}/>
    <label>
      "Drawn as"
      <select value={edit @tone}>
        for choice in Tone.all { <option value={choice.name}>{choice.label}</option> }
      </select>
    </label>
    if @clash is some(label) {
      <p class="danger" role="alert">"There's already a {label}."</p>
    }
    <footer>
      if id is some(known) {
        <button
          type="button"
          class="ghost remove"
          on.click={if state.change(shop => shop.remove_material(known)) { on.close() }}
        >
          "Remove"
        </button>
      }
      <button type="button" on.click={on.close()}>"Close"</button>
      <button class="primary">"Save"</button>
    </footer>
  </FormDialog>
}

fn saved(id: Int?) -> Material? { state.shop.materials.get(try id) }

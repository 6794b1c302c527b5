// Adding a material to the price list, or correcting one.
import widgets/dialog
import ../rules/geometry { Mm }
import ../rules/records { Form, Material, Price, Thickness, Tone }
import ../rules/workshop { Refusal, Relabelled, ensure_unchanged }
import ../state
import ../wording
import ./form_parts { FormDialog, NameField, NumberField, SizeFields, extent_of }

// What he means by a new thickness, when there are offcuts or sawn boards of the old one.
type Meaning = mistake | different_stock

// `id` is none for a new material.
pub view MaterialForm(id: Int?, on.close) {
  var opened = saved(id)
  var name: Text = saved(id)?.name else ""
  var thickness: Thickness? = saved(id)?.thickness
  var form: Form = saved(id)?.form else :sheet
  var length: Mm? = saved(id)?.extent.length else 2440
  var width: Mm? = saved(id)?.extent.width else 1220
  var price: Price? = saved(id)?.price
  var tone: Tone = saved(id)?.tone else :birch
  var clash: Text? = none
  var is_asking = false

  live entered: Material? = Material {
    name: @name.trim(),
    thickness: try @thickness,
    form: @form,
    extent: try extent_of(@length, @width),
    price: try @price,
    tone: @tone,
  }

  live relabelled = if id is some(known) and @entered is some(material) {
    state.shop.relabelled_by(known, material)
  } else {
    Relabelled {}
  }

  fn submit(meaning: Meaning? = none) {
    material = copy @entered else return
    (@is_asking, @clash) = (false, none)

    // Two that look alike in a menu would never be tried against each other's parts.
    if state.shop.materials.any((other, it) => other != id and it.is_called(material.label())) {
      @clash = material.label()
    } else if meaning is none and not @relabelled.is_nothing() and saved(id) == @opened {
      @is_asking = true
    } else if id is some(known) {
      (was, told) = (copy @opened, copy @relabelled)
      is_saved = state.change(shop => {
        ensure_unchanged(shop.materials.get(known), was)
        match meaning {
          none => shop.change_material(known, material)
          some(:different_stock) => _ = shop.add_material(material)
          some(:mistake) => {
            if shop.relabelled_by(known, material).exceeds(told) { fail Refusal.would_relabel }
            shop.correct_material(known, material)
          }
        }
      })

      if is_saved { on.close() }
    } else if state.change(shop => { _ = shop.add_material(material) }) {
      on.close()
    }
  }

  <FormDialog
    title={if id is none { "New material" } else { "Edit material" }}
    on.submit={submit()}
    on.close={on.close()}
  >
    <div class="pair">
      <NameField name={edit @name} example="birch ply"/>
      <NumberField
        label="Thickness in mm"
        allowed={wording.thickness_allowed}
        is_valid={@thickness is not none}
      >
        <input required inputmode="decimal" value={edit @thickness}/>
      </NumberField>
    </div>
    <div class="pair">
      <label>
        "Sold in"
        <select value={edit @form}>
          for choice in Form.all { <option value={choice.name}>{choice.many}</option> }
        </select>
      </label>
      <NumberField
        label="Price of one"
        allowed={wording.price_allowed}
        is_valid={@price is not none}
      >
        <input required inputmode="decimal" value={edit @price}/>
      </NumberField>
    </div>
    <SizeFields length={edit @length} width={edit @width}/>
    <label>
      "Drawn as"
      <select value={edit @tone}>
        for choice in Tone.all { <option value={choice.name}>{choice.label}</option> }
      </select>
    </label>
    if @clash is some(label) {
      <p class="danger" role="alert">"There's already a {label}."</p>
    }
    <footer>
      if id is some(known) {
        <button
          type="button"
          class="ghost remove"
          on.click={if state.change(shop => shop.remove_material(known)) { on.close() }}
        >
          "Remove"
        </button>
      }
      <button type="button" on.click={on.close()}>"Close"</button>
      <button class="primary">"Save"</button>
    </footer>
  </FormDialog>
  if @is_asking and @opened is some(was) and @entered is some(now) {
    <ThicknessQuestion
      was={was}
      now={now}
      wood={@relabelled}
      on.answer={submit(value)}
      on.close={@is_asking = false}
    />
  }
}

view ThicknessQuestion(
  was: Material,
  now: Material,
  wood: Relabelled,
  on.answer: Meaning,
  on.close,
) {
  <dialog.AlertDialog aria-label="Is it a mistake, or different stock?" on.close={on.close()}>
    <h2>"Is it a mistake, or different stock?"</h2>
    if wood.offcuts > 0 {
      <p>"The rack has {wood.offcuts.with_noun("offcut", "offcuts")} of {was.label()}."</p>
    }
    if wood.sawn_boards > 0 {
      <p>"You've sawn {wood.sawn_boards.with_noun("board", "boards")} of {was.label()}."</p>
    }
    <p class="muted">
      "If the old thickness was a mistake, its offcuts, parts and sawn boards all become {now.label()}, and reservations stay."
    </p>
    <p class="muted">
      "If it's different stock, {now.label()} is added as a new material, and {was.label()} stays as it is."
    </p>
    <footer>
      // A second Enter mustn't answer for him.
      <button class="ghost" autofocus on.click={on.close()}>"Go back"</button>
      <button on.click={on.answer(:mistake)}>"It was a mistake"</button>
      <button on.click={on.answer(:different_stock)}>"It's different stock"</button>
    </footer>
  </dialog.AlertDialog>
}

fn saved(id: Int?) -> Material? { state.shop.materials.get(try id) }

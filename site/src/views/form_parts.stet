// The pieces that the page's forms share.
import browser
import widgets/dialog
import ../rules/geometry { Extent, Mm }
import ../state
import ../wording

// A stray click beside it doesn't close it, so a form that's half filled in isn't lost.
pub view FormDialog(title: Str, children: view(), on.submit, on.close) {
  <dialog.AlertDialog role="dialog" aria-label={title} on.close={on.close()}>
    <form on.submit={on.submit()}>
      <h2>{title}</h2>
      children()
    </form>
  </dialog.AlertDialog>
}

pub view MaterialField(edit material: Int?, label: Str = "Material") {
  <label>
    {label}
    <select required value={edit @material}>
      for id, each_material in state.shop.materials key id {
        <option value="{id}">{each_material.label()}</option>
      }
    </select>
    if state.shop.materials.is_empty() { <small>"Add one under Workshop first."</small> }
  </label>
}

// The label and message of an input that's tied to a number. Left to itself, such an input would
// only say "This isn't valid."
pub view NumberField(label: Str, allowed: Str, is_valid: Bool, children: view()) {
  var was_refused = false

  fn refuse(event: Event) {
    event.prevent_default()
    @was_refused = true
    input = event.target?.as<HTMLInputElement>() else return

    // A screen reader reads out the input's own message.
    if input.validity.custom_error { input.set_custom_validity(allowed) }
    if input.form?.query_selector("input:invalid")?.as<HTMLElement>() is some(first) {
      first.focus()
    }
  }

  <div
    on.mount={element.on_invalid(event => refuse(event), capture: true)}
    on.input={if is_valid { @was_refused = false }}
  >
    <label>{label} children()</label>
    if @was_refused and not is_valid { <small class="field-error" role="alert">{allowed}</small> }
  </div>
}

pub view SizeFields(edit length: Mm?, edit width: Mm?, autofocus: Bool = false) {
  <div class="pair">
    <NumberField label="Length in mm" allowed={wording.size_allowed} is_valid={@length is not none}>
      <input
        id="length"
        required
        inputmode="numeric"
        autocomplete="off"
        autofocus={autofocus}
        value={edit @length}
      />
    </NumberField>
    <NumberField label="Width in mm" allowed={wording.size_allowed} is_valid={@width is not none}>
      <input required inputmode="numeric" autocomplete="off" value={edit @width}/>
    </NumberField>
    <small class="muted">"The length is the side that runs along the grain."</small>
  </div>
}

pub fn extent_of(length: Mm?, width: Mm?) -> Extent? {
  Extent { length: try length, width: try width }
}

pub view NameField(edit name: Text, example: Str) {
  <label>
    "Name"
    // The pattern turns down a name that's all spaces.
    <input
      id="name"
      required
      autofocus
      autocomplete="off"
      pattern=".*\\S.*"
      placeholder={example}
      value={edit @name}
    />
  </label>
}

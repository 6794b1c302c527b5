// The pieces that the page's forms share.
import widgets/dialog
import ../rules/geometry { Extent, Mm }
import ../state

// A stray click beside it doesn't close it, so a form that's half filled in isn't lost.
pub view FormDialog(title: Str, children: view(), on.submit, on.close) {
  <dialog.AlertDialog role="dialog" aria-label={title} on.close={on.close()}>
    <form on.submit={on.submit()}>
      <h2>{title}</h2>
      children()
    </form>
  </dialog.AlertDialog>
}

pub view MaterialField(edit material: Int?, label: Str = "Material") {
  <label>
    {label}
    <select required value={edit @material}>
      for id, each_material in state.shop.materials key id {
        <option value="{id}">{each_material.label()}</option>
      }
    </select>
    if state.shop.materials.is_empty() { <small>"Add one under Workshop first."</small> }
  </label>
}

pub view SizeFields(edit length: Mm?, edit width: Mm?, autofocus: Bool = false) {
  <div class="pair">
    <label>
      "Length in mm"
      <input
        id="length"
        required
        inputmode="numeric"
        autocomplete="off"
        autofocus={autofocus}
        value={edit @length}
      />
    </label>
    <label>
      "Width in mm"
      <input required inputmode="numeric" autocomplete="off" value={edit @width}/>
    </label>
    <small class="muted">"The length is the side that runs along the grain."</small>
  </div>
}

pub fn extent_of(length: Mm?, width: Mm?) -> Extent? {
  Extent { length: try length, width: try width }
}

pub view NameField(edit name: Text, example: Str) {
  <label>
    "Name"
    // The pattern turns down a name that's all spaces.
    <input
      id="name"
      required
      autofocus
      autocomplete="off"
      pattern=".*\\S.*"
      placeholder={example}
      value={edit @name}
    />
  </label>
}

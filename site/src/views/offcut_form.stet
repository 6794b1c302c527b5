// Adding an offcut to the rack, or correcting one.
import widgets/toasts
import ../decisions
import ../rules/geometry { Mm }
import ../rules/records { Offcut }
import ../rules/workshop { ensure_unchanged }
import ../state
import ./form_parts { FormDialog, MaterialField, SizeFields, extent_of }

// `id` is none for a new offcut.
pub view OffcutForm(id: Int?, on.close) {
  var opened = saved(id)
  var material: Int? = saved(id)?.material else likely_material()
  var length: Mm? = saved(id)?.extent.length
  var width: Mm? = saved(id)?.extent.width
  var note: Text = saved(id)?.note else ""
  var adds_more = false

  fn submit() {
    offcut = Offcut {
      material: @material else return,
      extent: extent_of(@length, @width) else return,
      note: @note.trim(),
    }

    if id is some(known) {
      was = copy @opened
      is_saved = state.correct(shop => {
        ensure_unchanged(shop.offcuts.get(known), was)
        shop.change_offcut(known, offcut.material, offcut.extent, offcut.note)
      })

      if is_saved { on.close() }
    } else if add(offcut) {
      if not @adds_more { return on.close() }
      (@length, @width, @note) = (none, none, "")
      Window.focus("length")
    }
  }

  fn remove(known: Int) {
    if state.correct(shop => shop.remove_offcut(known)) {
      toasts.show("No. {known} is removed from the rack.")
    }

    on.close()
  }

  <FormDialog
    title={if id is some(known) { "Offcut No. {known}" } else { "New offcut" }}
    on.submit={submit()}
    on.close={on.close()}
  >
    <MaterialField material={edit @material}/>
    <SizeFields length={edit @length} width={edit @width} autofocus={true}/>
    <label>"Note" <input placeholder="Where it's from, or where it is" value={edit @note}/></label>
    if id is none {
      <label><input type="checkbox" checked={edit @adds_more}/>"I have more to add"</label>
    }
    <footer>
      if id is some(known) {
        <button type="button" class="ghost remove" on.click={remove(known)}>"Remove"</button>
      }
      <button type="button" on.click={on.close()}>"Close"</button>
      <button class="primary">
        if id is none { "Add to the rack" } else { "Save" }
      </button>
    </footer>
  </FormDialog>
}

fn saved(id: Int?) -> Offcut? { state.shop.offcuts.get(try id) }

fn likely_material() -> Int? {
  state.shop.offcuts.values().last()?.material else state.shop.materials.keys().first()
}

fn add(offcut: Offcut) -> Bool {
  if not state.change(shop => { _ = shop.add_offcut(offcut) }) { return false }

  id = state.shop.next_offcut - 1
  decisions.put_on_bench(id)
  toasts.show("Added. Chalk a {id} on it.")
  true
}

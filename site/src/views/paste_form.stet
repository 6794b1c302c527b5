// Entering a whole cutting list at once.
import widgets/toasts
import ../rules/pasted_list { Pasted }
import ../state
import ../wording
import ./form_parts { FormDialog, MaterialField }

const example = "Base side, 6, 720, 560\nDoor stile, 10, 716, 70, 20 mm oak\nBack, 3, 716, 596, 9 mm spruce ply, either way"

pub view PasteForm(kitchen: Int, on.close) {
  var text = ""
  var material: Int? = state.shop.materials.keys().first()

  live pasted = if @material is some(usual) {
    pasted_list.read(@text, kitchen, state.shop.materials, usual)
  } else {
    Pasted {}
  }

  live piece_count = @pasted.parts.sum(part => part.quantity)

  // Half a list would make a quote look cheaper than it is, so it's all or nothing.
  live is_ready = @pasted.problems.is_empty() and not @pasted.parts.is_empty()

  fn submit() {
    if not @is_ready { return }

    (parts, count) = (copy @pasted.parts, @piece_count)
    if state.change(shop => for part in parts { _ = shop.add_part(part) }) {
      toasts.show("Added {count.with_noun("part", "parts")}.")
      on.close()
    }
  }

  <FormDialog title="Paste a cutting list" on.submit={submit()} on.close={on.close()}>
    <p class="muted">
      "Copy rows from a spreadsheet, or type them with commas: name, quantity, length and width in mm. A material and a grain may follow."
    </p>
    <textarea
      aria-label="Lines"
      autofocus
      rows="6"
      spellcheck="false"
      placeholder={example}
      value={edit @text}
    ></textarea>
    <MaterialField label="Material, where a line has none" material={edit @material}/>
    <div class="problems danger" role="status">
      for problem in @pasted.problems[..min(4, @pasted.problems.size)] key problem.line {
        <p>"Line {problem.line} {wording.pasted_fault(problem.fault)}."</p>
      }
    </div>
    <footer>
      <button type="button" on.click={on.close()}>"Close"</button>
      <button class="primary" disabled={not @is_ready}>
        "Add {@piece_count.with_noun("part", "parts")}"
      </button>
    </footer>
  </FormDialog>
}

// Save This Offcut: a keep-or-burn queue for a carpenter's leftover boards.
import widgets/toasts
import widgets/tooltips
import ./decisions
import ./state
import ./views/bench { Bench }
import ./views/rack { Rack }

view Page() {
  <main class="stack">
    <Rack/>
    if decisions.on_bench is some(id) { <Bench id={id}/> }
    <button disabled={not state.can_undo} on.click={state.undo_change()}>"Undo"</button>
    <button disabled={not state.can_redo} on.click={state.redo_change()}>"Redo"</button>
    <toasts.ToastList/>
    <tooltips.Tooltips/>
  </main>
}

// Save This Offcut: a keep-or-burn queue for a carpenter's leftover boards.
import widgets/tooltips
import ./state
import ./views/bench { Bench }
import ./views/rack { Rack }

view Page() {
  <main class="flow">
    <Rack/>
    if state.on_bench is some(id) { <Bench id={id} key={id}/> }
    <tooltips.Tooltips/>
  </main>
}

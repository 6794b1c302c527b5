// A board's cuts, in order. Pointing at one lights it up, and so do the arrow keys. The list is one
// stop for Tab, since it may have hundreds of cuts.
import ../rules/geometry { Cut }
import ../rules/layout { Layout }

pub view Cuts(layout: Layout, edit lit_cut: Int?) {
  fn step(change: Int) {
    @lit_cut = ((@lit_cut else 0) + change).clamp(0, layout.cuts.size - 1)
  }

  if not layout.cuts.is_empty() {
    <ol
      class="cuts"
      aria-label="Cuts, in order"
      tabindex="0"
      on.focus={step(0)}
      on.blur={@lit_cut = none}
      on.keydown.down.prevent={step(1)}
      on.keydown.up.prevent={step(-1)}
    >
      for i, cut in layout.cuts key i {
        <li
          class.lit={i == @lit_cut}
          on.pointerenter={@lit_cut = i}
          on.pointerleave={@lit_cut = none}
        >
          <b>{instruction(cut)}</b>
          <small>" from {cut.panel.extent().label()}"</small>
        </li>
      }
    </ol>
  }
}

fn instruction(cut: Cut) -> Text {
  if cut.direction == :rip { "Rip {cut.measure()}" } else { "Crosscut {cut.measure()}" }
}

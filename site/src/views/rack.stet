// The rack, where each offcut stands on end in one of four bays.
import ../decisions
import ../rules/records { Pile }
import ../state

pub view Rack() {
  <section class="rack" aria-label="The rack">
    <Bay name="queue" title="To decide" offcuts={state.queue}/>
    <Bay name="reserved" title="Reserved" offcuts={state.shop.reservations.keys()}/>
    <Bay name="stock" title="Stock" offcuts={unreserved_in(:stock)}/>
    <Bay name="scrap" title="Scrap" offcuts={unreserved_in(:scrap)}/>
  </section>
}

fn unreserved_in(pile: Pile) -> List<Int> {
  state.advice.keys().filter(id => state.shop.offcuts[id].pile == pile)
}

view Bay(name: Literal, title: Str, offcuts: List<Int>) {
  <div class="bay bay-{name}">
    <ul aria-label={title}>
      for id in offcuts { <li><Plank id={id}/></li> }
    </ul>
    <h2>"{title} " <span>"{offcuts.size}"</span></h2>
  </div>
}

// All the planks share one scale, at which the longest or widest fills the rack's height.
live longest =
  state.shop.offcuts.map((_, it) => max(it.extent.length, it.extent.width)).max() else 1

view Plank(id: Int) {
  offcut = state.shop.offcuts.get(id) else return
  material = state.shop.materials[offcut.material]

  <button
    class="plain plank"
    aria-label="Offcut {id}, {material.label()}, {offcut.extent.label()}"
    aria-pressed={decisions.on_bench == id}
    data-tip="{material.label()}, {offcut.extent.label()}"
    on.click={decisions.put_on_bench(id)}
  >
    if state.advice.get(id) is some(advice) and advice.saving() > 0 {
      <span class="tag" class.shared={advice.verdict == :saves_in_team}>
        {state.short_money(advice.saving())}
      </span>
    } else if state.makes_oversize(id) {
      <span class="tag">"Needed"</span>
    }
    <span
      class="timber wood tone-{material.tone.name}"
      style.--tall={F64(offcut.extent.length) / F64(@longest)}
      style.--wide={F64(offcut.extent.width) / F64(@longest)}
    >
      "{id}"
    </span>
  </button>
}

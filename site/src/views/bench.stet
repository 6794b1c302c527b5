// The offcut that's being decided on.
import ../rules/layout { Layout }
import ../state
import ./drawing { Drawing }

pub view Bench(id: Int) {
  offcut = state.shop.offcuts.get(id) else return
  material = state.shop.materials[offcut.material]
  layout = state.advice.get(id)?.suggestions.first()?.layouts.get(id)
    else Layout(offcut.extent, state.shop.kerf)

  <article class="bench">
    <h2>"No. {id} · {material.label()}"</h2>
    <Drawing layout={layout} tone={material.tone} numbers_cuts={true}/>
  </article>
}

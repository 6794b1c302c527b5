// Where every part of one kitchen comes from: first the new wood, then the reserved offcuts.
import ../rules/quote { Line, Quote }
import ../state
import ../wording
import ./drawing { Drawing }

pub view CuttingPlan(quote: Quote) {
  <section class="panel cutting-plan">
    <header><h2>{quote.name}</h2><strong>{state.money(quote.cost())}</strong></header>
    for line in quote.lines key line.material_id { <MaterialPlan line={line}/> }
  </section>
}

view MaterialPlan(line: Line) {
  (material, purchase) = (line.material, line.purchase)

  <div class="material form-{material.form.name}">
    <h3>{material.label()}</h3>
    if line.sheets() > 0 {
      <p class="from-new">
        "From {material.form.counted(line.sheets())}: {wording.part_counts(purchase.sheets.flat_map(sheet => sheet.pieces()))}"
      </p>
    }
    if not purchase.oversize.is_empty() {
      <p class="warning">
        "Too big for a new {material.form.one}, and not priced: {wording.part_counts(purchase.oversize)}"
      </p>
    }
    <div class="boards">
      for i, sheet in purchase.sheets key i {
        <figure class="new">
          <Drawing layout={sheet} tone={material.tone}/>
          <figcaption>
            "New {material.form.one} {i + 1}, {sheet.percent_used()}% used: "
            {wording.part_counts(sheet.pieces())}
          </figcaption>
        </figure>
      }
      for credit in line.credits key credit.offcut { <Reserved id={credit.offcut} line={line}/> }
    </div>
  </div>
}

view Reserved(id: Int, line: Line) {
  reservation = state.shop.reservations.get(id) else return
  layout = reservation.layout

  <figure class="reserved">
    <div
      class="to-scale"
      style.--share={F64(layout.board.length) / F64(line.material.extent.length)}
    >
      <Drawing layout={layout} tone={line.material.tone}/>
    </div>
    <figcaption><b>"Offcut No. {id}"</b>": {wording.part_counts(layout.pieces())}"</figcaption>
  </figure>
}

// Where every part of one kitchen comes from: first the new wood, then the reserved offcuts.
import ../rules/boards
import ../rules/quote { Line, Quote }
import ../rules/records { Board }
import ../state
import ../wording
import ./cuts { Cuts }
import ./drawing { Drawing }

pub view CuttingPlan(quote: Quote) {
  <section class="panel cutting-plan">
    <header><h2>{quote.name}</h2><strong>{state.money(quote.cost())}</strong></header>
    for line in quote.lines key line.material_id { <MaterialPlan line={line}/> }
  </section>
}

view MaterialPlan(line: Line) {
  (material, purchase) = (line.material, line.purchase)

  <div class="material form-{material.form.name}">
    <h3>{material.label()}</h3>
    if line.sheets() > 0 {
      <p class="from-new">
        "From {material.form.counted(line.sheets())}: {wording.part_counts(purchase.sheets.flat_map(sheet => sheet.pieces()))}"
      </p>
    }
    if not purchase.oversize.is_empty() {
      <p class="warning">
        "Too big for a new {material.form.one}, and not priced: {wording.part_counts(purchase.oversize)}"
      </p>
    }
    <div class="boards">
      for board in boards.unsawn(state.shop, line) key board.source { <BoardPlan board={board}/> }
    </div>
  </div>
}

view BoardPlan(board: Board) {
  var lit_cut: Int? = none

  (layout, material) = (board.layout, board.material)

  <figure class={if board.is_new() { "new" } else { "reserved" }}>
    <figcaption>
      match board.source {
        :new(number) => {
          <b>"New {material.form.one} {number}"</b>", {layout.percent_used()}% used"
        }
        :offcut(id) => <b>"Offcut No. {id}"</b>
      }
      ": {wording.part_counts(layout.pieces())}"
    </figcaption>
    <div class="to-scale" style.--share={F64(layout.board.length) / F64(material.extent.length)}>
      <Drawing layout={layout} tone={material.tone} numbers_cuts={true} lit_cut={@lit_cut}/>
    </div>
    <Cuts layout={layout} lit_cut={edit @lit_cut}/>
  </figure>
}

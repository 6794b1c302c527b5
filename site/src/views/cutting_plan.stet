// Where every part of one kitchen comes from: first the new wood, then the reserved offcuts.
import icons { Icon }
import viewport
import ../rules/boards
import ../rules/quote { Line, Quote }
import ../rules/records { Board }
import ../state
import ../wording
import ./arranging
import ./cuts { Cuts }
import ./drawing { Drawing }
import ./rooms
import ./sawing

pub view CuttingPlan(quote: Quote) {
  <section class="panel cutting-plan">
    <header>
      <h2>{quote.name}</h2>
      <span class="progress muted">{wording.progress(quote)}</span>
      <strong>{state.money(quote.cost())}</strong>
    </header>
    for line in quote.lines key line.id.material { <MaterialPlan line={line}/> }
  </section>
}

view MaterialPlan(line: Line) {
  (material, purchase) = (line.material, line.purchase)

  <div class="material form-{material.form.name}">
    <h3>{material.label()}</h3>
    if line.sheets() > 0 {
      <p class="from-new">
        "From {material.form.counted(line.sheets())}: {wording.part_counts(purchase.sheets.flat_map(sheet => sheet.pieces()))}"
      </p>
    }
    if line.sheets_sawn() > 0 {
      <p class="from-sawn">
        "Already sawn: {material.form.counted(line.sheets_sawn())}, {state.money(line.cost_sawn())}"
      </p>
    }
    if not purchase.oversize.is_empty() {
      <p class="warning">
        "Too big for a new {material.form.one}, and not priced: {wording.part_counts(purchase.oversize)}"
      </p>
    }
    <div class="boards">
      for board in boards.all(state.shop, line) key board.source {
        <BoardPlan board={board} is_sawn={line.sawn.any(it => it.source == board.source)}/>
      }
    </div>
  </div>
}

view BoardPlan(board: Board, is_sawn: Bool) {
  var lit_cut: Int? = none

  live room = rooms.in_plan(board, viewport.width)
  live arrangement = @room.map(it => arranging.arrange(board.layout, it))

  (layout, material) = (board.layout, board.material)

  <figure
    class={if board.is_new() { "new" } else { "reserved" }}
    class.sawn={is_sawn}
    class.crowded={@arrangement?.is_crowded else false}
    tabindex="-1"
  >
    <figcaption>
      <b>{wording.board_name(board)}</b>
      if board.is_new() { ", {layout.percent_used()}% used" }
      ": {wording.part_counts(layout.pieces())}"
    </figcaption>
    if is_sawn {
      <span class="badge success"><Icon name={icons.check}/>"Already sawn"</span>
    } else {
      <button
        aria-label="Sawn: {wording.board_name(board)}, {material.label()}, {state.kitchen_name(board.kitchen)}"
        on.click={sawing.ask_about(board)}
      >
        "Sawn"
      </button>
    }
    <div
      class="to-scale"
      style.--share={rooms.share_of_column(board)}
      style.--least={@arrangement?.length}
    >
      <Drawing layout={layout} tone={material.tone} lit_cut={@lit_cut} arrangement={@arrangement}/>
    </div>
    <Cuts layout={layout} lit_cut={edit @lit_cut}/>
  </figure>
}

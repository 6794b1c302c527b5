// A board drawn to scale, with its parts and its cuts. It's made of boxes and not of SVG, so that
// the labels stay legible at any scale.
//
// Most drawings have an arrangement, which places a number on every cut and says how each part is
// labelled. A partner's has none, and nor does one with too many cuts. Those number only the cut
// that's lit, and drawing.css drops the labels that don't fit.
import ../rules/geometry { Cut, Extent, Rect }
import ../rules/layout { Layout }
import ../rules/records { Tone }
import ../state
import ./arranging { Arrangement, Number }

pub view Drawing(
  layout: Layout,
  tone: Tone,
  lit_cut: Int? = none,
  arrangement: Arrangement? = none,
) {
  board = layout.board

  <div
    class="board wood tone-{tone.name}"
    class.has-parts={not layout.placements.is_empty()}
    class.arranged={arrangement is not none}
    class.unarranged={arrangement is none}
    class.crowded={arrangement?.is_crowded else false}
    role="img"
    aria-label={describe(layout)}
    style.--ratio={F64(board.length) / F64(board.width)}
    style.--length={arrangement?.length}
  >
    for i, placed in layout.placements key i {
      label = arrangement?.labels.get(i)
      <Area
        class="part wood"
        data-tip="{state.part_name(placed.piece.part)}, {placed.piece.extent.label()}"
        rect={placed.rect}
        board={board}
      >
        <span
          class={label?.lettering.name}
          class.terse={label?.says_turned == false}
          style.--length={label?.length}
        >
          <b>{state.part_name(placed.piece.part)}</b>" "
          <small>
            {placed.piece.extent.label()}if placed.is_turned() { <em>", turned"</em> }
          </small>
        </span>
      </Area>
    }
    for i, cut in layout.cuts key i {
      if i == lit_cut { <Area class="lit-panel" rect={cut.panel} board={board}/> }
      <Area
        class="cut {cut.direction.name}"
        class.lit={i == lit_cut}
        rect={blade(cut, layout)}
        board={board}
      >
        if arrangement is some(it) {
          <PlacedNumber cut={i} place={it.numbers[i]}/>
        } else if i == lit_cut {
          <i>"{i + 1}"</i>
        }
      </Area>
    }
  </div>
}

view PlacedNumber(cut: Int, place: Number) {
  if place.is_off_cut {
    <span
      class="leader"
      style.--length={place.x.hypot(place.y)}
      style.rotate="{place.y.atan2(place.x)}rad"
    ></span>
  }
  <i style.--x={place.x} style.--y={place.y}>"{cut + 1}"</i>
}

view Area(rect: Rect, board: Extent, children: view(), ...div) {
  <div
    style.left="{percent(rect.left, board.length)}%"
    style.top="{percent(rect.top, board.width)}%"
    style.width="{percent(rect.extent().length, board.length)}%"
    style.height="{percent(rect.extent().width, board.width)}%"
    ...
  >
    children()
  </div>
}

fn percent(part: Int, whole: Int) -> F64 { (F64(part) * 10_000.0 / F64(whole)).round() / 100.0 }

// The wood that the cut turns to dust.
fn blade(cut: Cut, layout: Layout) -> Rect {
  end = cut.at + layout.kerf
  match cut.direction {
    :rip => Rect { ..cut.panel, top: cut.at, bottom: min(end, cut.panel.bottom) }
    :crosscut => Rect { ..cut.panel, left: cut.at, right: min(end, cut.panel.right) }
  }
}

fn describe(layout: Layout) -> Text {
  "A board of {layout.board.label()} mm, with {layout.placements.size.with_noun("part", "parts")} marked on it"
}

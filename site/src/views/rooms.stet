// About how much room the style sheets give a drawing, in pixels at 16 to the rem. A drawing is
// arranged for that much, and then scaled to what it really gets. So if these fall out of step with
// the style sheets, nothing overlaps, but the letters and numbers come out too small or too few.
// Each rule that's named here has a warning beside it, and rooms.tests measures the result.
import ../rules/layout { Layout }
import ../rules/records { Board }

// A crowded drawing is shown at just the size that it's arranged for, with a margin all round.
pub data Room { length: F64, height: F64, is_crowded: Bool = false }

// A drawing with more cuts than this is crowded, and is only numbered in the cutting plan.
const most_plain_cuts = 16
const most_numbered_cuts = 40

// ---- On the bench

// The widths from which bench.css puts the verdict beside the drawing, at 50rem, and
// queue_screen.css puts the quotes beside the bench, at 70rem.
const verdict_is_beside = 800
const quotes_are_beside = 1120

// The verdict's column of .bench is 18.5rem. The quotes' column of .screen is 17.5rem, and its gap
// is 1.25rem.
const verdict_column = 296
const quotes_column = 300

// The padding of .page in app.css, that of .plan in bench.css, and the width's measurement.
const narrow_margins = 86
const wide_margins = 118

const shortest_on_bench = 200
const longest_on_bench = 500

// These are about a tenth under bench.css's --tallest, which is 16rem, or 11rem above partners.
const height_on_bench = 230.0
const height_above_partners = 160.0

fn beside_bench_drawing(window_width: Int) -> Int {
  if window_width < verdict_is_beside { return narrow_margins }
  wide_margins + verdict_column + if window_width < quotes_are_beside { 0 } else { quotes_column }
}

// It's none if there are too many cuts to number there.
pub fn on_bench(layout: Layout, window_width: Int, has_partners: Bool) -> Room? {
  if layout.cuts.size > most_plain_cuts { return none }

  length = window_width - beside_bench_drawing(window_width)
  Room {
    length: F64(length.clamp(shortest_on_bench, longest_on_bench)),
    height: if has_partners { height_above_partners } else { height_on_bench },
  }
}

// ---- In the cutting plan, which is arranged once for both the screen and the paper

// In cutting_plan.css, the columns of .boards are at least 28rem for sheets and 34rem for boards,
// unless the window is narrower. On a phone, the padding of .page and .panel comes off that.
const sheet_column = 448
const board_column = 544
const plan_margins = 56
const narrowest_column = 244

// .to-scale is at least 4rem long, and in print --tallest is 14rem.
const shortest_in_plan = 64.0
const height_on_paper = 224.0

// This fits across A4.
const crowded = Room { length: 640.0, height: 480.0, is_crowded: true }

// An offcut is drawn at the scale of the new wood beside it.
pub fn share_of_column(board: Board) -> F64 {
  F64(board.layout.board.length) / F64(board.material.extent.length)
}

// It's none if there are too many cuts to number.
pub fn in_plan(board: Board, window_width: Int) -> Room? {
  if board.layout.cuts.size > most_numbered_cuts { return none }
  if board.layout.cuts.size > most_plain_cuts { return crowded }

  widest = if board.material.form == :sheet { sheet_column } else { board_column }
  column = F64((window_width - plan_margins).clamp(narrowest_column, widest))
  Room {
    length: max(shortest_in_plan, column * min(1.0, share_of_column(board))),
    height: height_on_paper,
  }
}

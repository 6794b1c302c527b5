// Finding room for the numbers and labels on a drawing. That's worked out for one length, in pixels
// at 16 to the rem. At any other, drawing.css scales it so that they still keep clear of each
// other.
import math
import ../rules/geometry { Cut, Rect }
import ../rules/layout { Layout, Placement }
import ./rooms { Room }

// A number's circle, and a line of a label, at the sizes that drawing.css gives them.
const radius = 7.5
const line_height = 10.0

// How far a number may reach beyond the board. cutting_plan.css and bench.css leave room for that.
const margin = 17.0

// A cut is drawn at least a pixel wide, which can move its number by this much.
const play = 0.5

pub type Lettering = stacked | in_a_row | size_only | upright | blank

// The words in the middle of a part stay inside this length and width.
pub data Label {
  lettering: Lettering,
  length: F64 = 0.0,
  width: F64 = 0.0,
  says_turned: Bool = false,
}

// How far a number is from the middle of its cut. If it's off the cut, a line joins the two.
pub data Number { x: F64, y: F64, is_off_cut: Bool }

// The labels and numbers are in the order of the layout's parts and cuts.
pub data Arrangement { length: F64, is_crowded: Bool, labels: List<Label>, numbers: List<Number> }

// A drawing that's too small for its numbers is made larger.
pub fn arrange(layout: Layout, room: Room) -> Arrangement {
  var scale = min(room.length / F64(layout.board.length), room.height / F64(layout.board.width))
  loop {
    if at_scale(layout, scale, room.is_crowded) is some(found) { return found }
    scale *= 1.2
  }
}

fn at_scale(layout: Layout, scale: F64, is_crowded: Bool) -> Arrangement? {
  labels = layout.placements.map(placed => label_for(placed, scale))
  var space = Space {
    board: patch_of(layout.board.rect(), scale),
    is_crowded,
    lines: layout.cuts.map(cut => line_of(cut, layout.kerf, scale)),
  }

  for i, label in labels {
    part = patch_of(layout.placements[i].rect, scale)
    if label.lettering != :blank {
      space.labels.push(Patch { ..part, length: label.length, width: label.width })
    }
  }

  // The shortest cuts have the least choice, so they go first.
  var numbers = List.filled(layout.cuts.size, Number { x: 0.0, y: 0.0, is_off_cut: false })
  for i in List.filled_by(layout.cuts.size, i => i).sorted_by(i => span(layout.cuts[i])) {
    numbers[i] = try space.find_room(i)
    space.taken.push(space.lines[i].spot(numbers[i].x, numbers[i].y))
  }

  Arrangement { length: space.board.length, is_crowded, labels, numbers }
}

// ---- Labels

// A size such as "720 × 560" takes this much for each character, less a little since its spaces are
// narrow. The name and ", turned" are given about this much more.
const character_length = 6.0
const narrow_spaces = 5.0
const most_for_name = 90.0
const least_for_name = 40.0
const room_for_turned = 42.0

// A name above a size takes two lines and their spacing, and needs a little wood on either side.
const stacked_height = 2.6 * line_height
const width_to_stack = 3.0 * line_height + 4.0

// A name stops short of the part's ends, to leave room for numbers there. A thin part has no room
// above or below its label, so it leaves more.
const stacked_ends = 2.0 * radius
const in_a_row_ends = 6.0 * radius

// Where there's no room for both, the size is kept and the name goes.
fn label_for(placed: Placement, scale: F64) -> Label {
  Patch { length, width, .. } = patch_of(placed.rect, scale)
  size = character_length * F64(placed.piece.extent.label().char_count()) - narrow_spaces
  stacked = max(size, min(length - stacked_ends, size + most_for_name))
  in_a_row = min(length - in_a_row_ends, size + most_for_name)
  if length >= size and width >= width_to_stack {
    says_turned = stacked >= size + room_for_turned
    Label { lettering: :stacked, length: stacked, width: stacked_height, says_turned }
  } else if width >= line_height and in_a_row >= size + least_for_name {
    says_turned = in_a_row >= size + room_for_turned
    Label { lettering: :in_a_row, length: in_a_row, width: line_height, says_turned }
  } else if width >= line_height and length >= size {
    Label { lettering: :size_only, length: size, width: line_height }
  } else if length >= line_height and width >= size {
    Label { lettering: :upright, length: line_height, width: size }
  } else {
    Label { lettering: :blank }
  }
}

// ---- Numbers

// A rectangle about its middle. A cut's is a line, and a number's is a point.
data Patch { x: F64, y: F64, length: F64 = 0.0, width: F64 = 0.0 }

fn Patch.spot(self, x: F64, y: F64) -> Patch { Patch { x: @x + x, y: @y + y } }

fn Patch.is_within(self, distance: F64, spot: Patch) -> Bool {
  x = max(0.0, (spot.x - @x).abs() - @length / 2.0)
  y = max(0.0, (spot.y - @y).abs() - @width / 2.0)
  x * x + y * y < distance * distance
}

fn patch_of(rect: Rect, scale: F64) -> Patch {
  Patch {
    x: F64(rect.left + rect.right) * scale / 2.0,
    y: F64(rect.top + rect.bottom) * scale / 2.0,
    length: F64(rect.extent().length) * scale,
    width: F64(rect.extent().width) * scale,
  }
}

fn line_of(cut: Cut, kerf: Int, scale: F64) -> Patch {
  (panel, at) = (patch_of(cut.panel, scale), (F64(cut.at) + F64(kerf) / 2.0) * scale)
  if cut.direction == :rip {
    Patch { ..panel, y: at, width: 0.0 }
  } else {
    Patch { ..panel, x: at, length: 0.0 }
  }
}

fn span(cut: Cut) -> Int {
  if cut.direction == :rip { cut.panel.extent().length } else { cut.panel.extent().width }
}

data Space {
  board: Patch,
  // Only a crowded drawing has a margin at its ends, as well as above and below.
  is_crowded: Bool,
  lines: List<Patch>,
  labels: List<Patch> = [],
  taken: List<Patch> = [],
}

fn Space.is_free(self, spot: Patch) -> Bool {
  @board.is_within(margin - radius, spot)
    and (@is_crowded or (spot.x - @board.x).abs() <= @board.length / 2.0 + play)
    and not @taken.any(it => it.is_within(2.0 * radius + play, spot))
    and not @labels.any(it => it.is_within(radius + play, spot))
}

// A number is best on its own cut and no other, and near where that starts.
fn Space.find_room(self, cut: Size) -> Number? {
  line = @lines[cut]
  steps = ((line.length + line.width) / 2.0).to_int_clamped(1, 400)
  for most_lines in [1, @lines.size] {
    for step in 0..steps {
      along = F64(step) / F64(steps) - 0.5
      (x, y) = (along * line.length, along * line.width)
      spot = line.spot(x, y)
      if @is_free(spot) and @lines.count(it => it.is_within(radius, spot)) <= most_lines {
        return Number { x, y, is_off_cut: false }
      }
    }
  }

  for ring in 3..160 {
    for turn in 0..32 {
      (distance, angle) = (4.0 * F64(ring), F64(turn) * math.tau / 32.0)
      (x, y) = (distance * angle.cos(), distance * angle.sin())
      if @is_free(line.spot(x, y)) { return Number { x, y, is_off_cut: true } }
    }
  }

  none
}

// Rectangles and saw cuts, in whole millimetres. The grain of every board runs along its length,
// which is from left to right.

pub const max_mm = 10_000
pub const max_kerf = 12

pub type Mm = Int where 1 <= it <= max_mm
pub type Offset = Int where 0 <= it <= max_mm

// The width of the wood that one pass of the saw turns to dust.
pub type Kerf = Int where 1 <= it <= max_kerf

pub data Extent { length: Mm, width: Mm }

pub fn Extent.area(self) -> Int { @length * @width }
pub fn Extent.turned(self) -> Extent { Extent { length: @width, width: @length } }

pub fn Extent.holds(self, other: Extent) -> Bool {
  other.length <= @length and other.width <= @width
}

pub fn Extent.rect(self) -> Rect { Rect { left: 0, top: 0, right: @length, bottom: @width } }
pub fn Extent.label(self) -> Text { "{@length} × {@width}" }

pub data Rect { left: Offset, top: Offset, right: Offset, bottom: Offset }
  where left < right and top < bottom

pub fn Rect.extent(self) -> Extent { Extent { length: @right - @left, width: @bottom - @top } }

pub fn Rect.contains(self, other: Rect) -> Bool {
  @left <= other.left and other.right <= @right and @top <= other.top and other.bottom <= @bottom
}

// Whether there's room for the blade between the two.
pub fn Rect.is_clear_of(self, other: Rect, kerf: Kerf) -> Bool {
  @right + kerf <= other.left
    or other.right + kerf <= @left
    or @bottom + kerf <= other.top
    or other.bottom + kerf <= @top
}

// A rip runs along the grain, and a crosscut across it.
pub type Direction = rip | crosscut

// The least wood from which one cut could make both. It's none if that's more than any board has.
pub fn Extent.joined(self, other: Extent, direction: Direction, kerf: Kerf) -> Extent? {
  match direction {
    :rip => Extent {
      length: max(@length, other.length),
      width: try Mm.of(@width + kerf + other.width),
    }
    :crosscut => Extent {
      length: try Mm.of(@length + kerf + other.length),
      width: max(@width, other.width),
    }
  }
}

// One straight pass of the saw through the whole of `panel`, from one edge to the opposite one.
// The blade starts `at` this offset, and takes its kerf from the far side of it.
pub data Cut { panel: Rect, direction: Direction, at: Offset }
  where if direction == :rip {
    panel.top < at < panel.bottom
  } else {
    panel.left < at < panel.right
  }

// The piece on the measured side of the blade.
pub fn Cut.near(self) -> Rect {
  match @direction {
    :rip => Rect { ..@panel, bottom: @at }
    :crosscut => Rect { ..@panel, right: @at }
  }
}

// The piece beyond the blade, unless the blade takes all that's left.
pub fn Cut.far(self, kerf: Kerf) -> Rect? {
  start = @at + kerf
  match @direction {
    :rip => if start < @panel.bottom { Rect { ..@panel, top: start } } else { none }
    :crosscut => if start < @panel.right { Rect { ..@panel, left: start } } else { none }
  }
}

pub fn Cut.frees(self, rect: Rect, kerf: Kerf) -> Bool { @near() == rect or @far(kerf) == rect }

// Whether the blade passes without touching `rect`.
pub fn Cut.misses(self, rect: Rect, kerf: Kerf) -> Bool {
  match @direction {
    :rip => rect.bottom <= @at or @at + kerf <= rect.top or rect.is_clear_of(@panel, kerf)
    :crosscut => rect.right <= @at or @at + kerf <= rect.left or rect.is_clear_of(@panel, kerf)
  }
}

// Whether `rect` lies against the measured side of the blade.
pub fn Cut.runs_along(self, rect: Rect) -> Bool {
  @at == (if @direction == :rip { rect.bottom } else { rect.right }) and @panel.contains(rect)
}

// What to set the fence to.
pub fn Cut.measure(self) -> Int {
  @at - (if @direction == :rip { @panel.top } else { @panel.left })
}

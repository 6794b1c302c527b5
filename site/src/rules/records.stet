// The things that a carpenter writes down. Records refer to each other by id.
import unicode
import ./geometry { Extent }
import ./layout { Grain, Layout, Piece }
import ./purchase { Supply }

pub const max_price = 100_000
pub const max_thickness = 300
pub const max_quantity = 200

pub type Money = Decimal(2)
pub type Price = Money where 0 <= it <= max_price
pub type Thickness = Decimal(1) where 0 < it <= max_thickness
pub type Quantity = Int where 1 <= it <= max_quantity

pub table Form | one: Str | many: Str {
  sheet        | "sheet"  | "sheets"
  board        | "board"  | "boards"
}

pub fn Form.counted(self, count: Int) -> Text { count.with_noun(@one, @many) }

// Whether a piece is big enough to earn its place in the rack, with no part in mind for it.
pub fn Form.is_worth_keeping(self, extent: Extent) -> Bool {
  match self {
    :sheet => max(extent.length, extent.width) >= 400 and min(extent.length, extent.width) >= 200
    :board => extent.length >= 400 and extent.width >= 40
  }
}

// How a material is drawn. It plays no part in the rules.
pub table Tone | label: Str {
  birch        | "Pale, like birch"
  pine         | "Yellow, like pine"
  oak          | "Golden, like oak"
  walnut       | "Dark, like walnut"
}

// One wood at one thickness, and the size and price in which it's sold. Parts and offcuts have no
// thickness of their own, so two of the same material can't differ in it.
pub data Material {
  name: Text,
  thickness: Thickness,
  form: Form,
  extent: Extent,
  price: Price,
  tone: Tone,
}

pub fn Material.label(self) -> Text {
  millimetres = "{@thickness}"
  "{millimetres.strip_suffix(".0") else millimetres} mm {@name}"
}

// "18mm Birch ply" names the same material as "18 mm birch ply".
pub fn Material.is_called(self, label: Str) -> Bool {
  unicode.name_key(@label().replace(" ", "")) == unicode.name_key(label.replace(" ", ""))
}

pub data Kitchen { name: Text }

// Names a line of a quote, which is one material of one kitchen.
pub data LineId { kitchen: Int, material: Int }

// It's saved as a pair of numbers.
pub LineId is StandIn {
  fn stand_in(self) -> (Int, Int) { (@kitchen, @material) }
  fn from_stand_in(take pair: (Int, Int)) -> LineId? {
    LineId { kitchen: pair.0, material: pair.1 }
  }
}

// A line in a kitchen's cutting list.
pub data Part {
  kitchen: Int,
  name: Text,
  material: Int,
  extent: Extent,
  grain: Grain,
  quantity: Quantity,
}

pub fn Part.line_id(self) -> LineId { LineId { kitchen: @kitchen, material: @material } }
pub fn Part.piece(self, id: Int) -> Piece { Piece { part: id, extent: @extent, grain: @grain } }

// All of one kitchen's parts in one material are to become parts in another.
pub data Switch { kitchen: Int, from: Int, to: Int }

pub fn Switch.moves(self, part: Part) -> Bool {
  part.kitchen == @kitchen and part.material == @from
}

pub type Pile = queue | stock | scrap

pub data Offcut { material: Int, extent: Extent, note: Text = "", pile: Pile = :queue }

// The line that its parts would come off, if it went to this kitchen.
pub fn Offcut.line_in(self, kitchen: Int) -> LineId { LineId { kitchen, material: @material } }

// The parts of one kitchen that are to come from one offcut. `made_at` is the time on the
// workshop's clock, which says whether a board was sawn before it.
pub data Reservation { kitchen: Int, supply: Supply, made_at: Int = 0 }

// It's saved with its supply's fields among its own.
pub data SavedReservation {
  kitchen: Int,
  layout: Layout,
  made_at: Int = 0,
  from_sheet: Size? = none,
}

pub Reservation is StandIn {
  fn stand_in(self) -> SavedReservation {
    Supply { layout, from_sheet } = @supply
    SavedReservation { kitchen: @kitchen, layout, made_at: @made_at, from_sheet }
  }

  fn from_stand_in(take saved: SavedReservation) -> Reservation? {
    SavedReservation { kitchen, layout, made_at, from_sheet } = take saved
    Reservation { kitchen, supply: Supply { layout, from_sheet }, made_at }
  }
}

// An offcut that's reserved or sawn, as its line of a quote sees it.
pub data Booking { offcut: Int, supply: Supply, made_at: Int = 0 }

pub fn Reservation.booking(self, offcut: Int) -> Booking {
  Booking { offcut, supply: @supply, made_at: @made_at }
}

// New sheets are numbered within their kitchen and material. An offcut goes by its chalked number.
pub type Source = new(number: Int) | offcut(id: Int)

// A new sheet, a new board or a reserved offcut, as it's drawn in a kitchen's cutting plan. Once
// it's sawn, it keeps the drawing, the look and the price that it had then.
pub data Board {
  kitchen: Int,
  material_id: Int,
  material: Material,
  source: Source,
  layout: Layout,
}

pub fn Board.line_id(self) -> LineId { LineId { kitchen: @kitchen, material: @material_id } }
pub fn Board.is_new(self) -> Bool { @source is :new(_) }

pub fn Board.cost(self) -> Money {
  if @is_new() { @material.price } else { 0 }
}

pub fn Board.has_place_of(self, other: Board) -> Bool {
  @line_id() == other.line_id() and @source == other.source
}

// Whether it's the same wood, cut in the same way. Its price may have changed.
pub fn Board.is_drawn_as(self, other: Board) -> Bool {
  @has_place_of(other)
    and @layout == other.layout
    and @material.thickness == other.material.thickness
    and @material.form == other.material.form
}

pub table Currency | code: Str | label: Str {
  pound            | "GBP"     | "Pounds (£)"
  euro             | "EUR"     | "Euros (€)"
  dollar           | "USD"     | "Dollars ($)"
}

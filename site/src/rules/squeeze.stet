// Searching for a plan with fewer sheets than the rules of thumb needed. The emptiest sheet is
// given up, and the others are laid out again, one or two at a time, until its parts have all found
// room.
import ./geometry { Extent, Kerf, Mm, max_mm }
import ./layout { Layout, Piece, Spot }
import ./packing { Habit, Order, area_of, copies_in }

// Sheets that are laid out, and the pieces that have yet to find room on one.
type Plan { board: Extent, kerf: Kerf, sheets: List<Layout>, homeless: List<Piece> }
  claim are_in_use(@sheets, @board, @kerf)

spec fn are_in_use(sheets: [Layout], board: Extent, kerf: Kerf) -> Bool {
  every sheet in sheets {
    sheet.board == board
      and sheet.kerf == kerf
      and not sheet.placements.is_empty()
      and sheet.area_of_parts() <= board.length * board.width
  }
}

spec fn copies_on(sheets: [Layout], piece: Piece) -> Int {
  sheets.sum(sheet => sheet.copies(piece))
}

spec fn area_on(sheets: [Layout]) -> Int { sheets.sum(sheet => sheet.area_of_parts()) }

spec fn Plan.copies(self, piece: Piece) -> Int {
  copies_on(@sheets, piece) + copies_in(@homeless, piece)
}

spec fn Plan.area(self) -> Int { area_on(@sheets) + area_of(@homeless) }

spec fn is_shorter(fewer: [Layout], sheets: [Layout], board: Extent, kerf: Kerf) -> Bool {
  fewer.size < sheets.size
    and are_in_use(fewer, board, kerf)
    and area_on(fewer) == area_on(sheets)
    and every piece: Piece { copies_on(fewer, piece) == copies_on(sheets, piece) }
}

// The same parts on fewer sheets, with the emptiest last. It's none if no such plan is found before
// `effort` parts have been moved.
pub fn fewer_sheets(board: Extent, kerf: Kerf, sheets: [Layout], effort: Size) -> List<Layout>? {
  proved require are_in_use(sheets, board, kerf)
  claim if result is some(it) { is_shorter(it, sheets, board, kerf) }

  if sheets.size <= 1 { return none }
  fewest = fewest_possible(board, kerf, sheets.flat_map(sheet => sheet.pieces()))
  if sheets.size <= fewest { return none }

  var found: List<Layout>? = none, dice = Dice {}, effort_left: Int = effort
  var plan = Plan { board, kerf, sheets, homeless: [] }
  plan.give_up_emptiest_sheet()
  while effort_left > 0 {
    decreases effort_left
    invariant plan.sheets.size < sheets.size and not plan.homeless.is_empty()
    invariant plan.area() == area_on(sheets)
    invariant every piece: Piece { plan.copies(piece) == copies_on(sheets, piece) }
    invariant if found is some(it) { is_shorter(it, sheets, board, kerf) }

    effort_left -= plan.reshuffle(edit dice)
    if not plan.homeless.is_empty() { continue }

    plan.sort()
    found = plan.sheets
    if plan.sheets.size <= max(1, fewest) { break }
    plan.give_up_emptiest_sheet()
  }

  found
}

spec fn Plan.has_same_parts(self, other: Plan) -> Bool {
  @board == other.board
    and @kerf == other.kerf
    and @area() == other.area()
    and every piece: Piece { @copies(piece) == other.copies(piece) }
}

spec fn Plan.has_just(self, pieces: [Piece]) -> Bool {
  @area() == area_of(pieces) and every piece: Piece { @copies(piece) == copies_in(pieces, piece) }
}

spec fn Plan.is_made_of(self, a: Plan, b: Plan) -> Bool {
  @board == a.board == b.board
    and @kerf == a.kerf == b.kerf
    and @sheets.size == a.sheets.size + b.sheets.size
    and @area() == a.area() + b.area()
    and every piece: Piece { @copies(piece) == a.copies(piece) + b.copies(piece) }
}

fn Plan.sort(edit self) {
  claim @has_same_parts(old self)
    and @sheets.size == old @sheets.size
    and @homeless == old @homeless

  @sheets.sort_by(sheet => -sheet.used_area())
}

fn Plan.give_up_emptiest_sheet(edit self) {
  require not @sheets.is_empty()
  claim @has_same_parts(old self) and @sheets.size < old @sheets.size and not @homeless.is_empty()

  @sort()
  @homeless.extend(@sheets.remove(@sheets.size - 1).pieces())
}

// Lays out one or two sheets again, with the homeless pieces among their own. That's kept unless it
// leaves more wood homeless than before. Returns how many pieces it moved.
fn Plan.reshuffle(edit self, edit dice: Dice) -> Int {
  claim @has_same_parts(old self) and @sheets.size <= old @sheets.size
  claim result >= (old @homeless).size

  lifted = @lift(edit dice)
  pieces = roughly_in_order(lifted.pieces(), edit dice)
  @put_back(lifted.laid_out(pieces, edit dice) else lifted)
  pieces.size
}

// Takes the homeless pieces and one or two sheets out of the plan.
fn Plan.lift(edit self, edit dice: Dice) -> Plan {
  claim (old self).is_made_of(self, result) and result.homeless == old @homeless

  var sheets = List<Layout>()
  for _ in 0..=dice.below(2) {
    if @sheets.is_empty() { break }
    sheets.push(@sheets.remove(dice.below(@sheets.size)))
  }

  Plan { board: @board, kerf: @kerf, sheets, homeless: replace(edit @homeless, []) }
}

fn Plan.put_back(edit self, take lifted: Plan) {
  proved require lifted.board == @board and lifted.kerf == @kerf
  claim @is_made_of(old self, lifted)

  @sheets.append(lifted.sheets)
  @homeless.append(lifted.homeless)
}

fn Plan.pieces(self) -> List<Piece> {
  claim @has_just(result) and result.size >= @homeless.size

  var pieces = copy @homeless
  for done, sheet in @sheets {
    invariant area_of(pieces) == area_of(@homeless) + area_on(@sheets[..done])
    invariant every it: Piece {
      copies_in(pieces, it) == copies_in(@homeless, it) + copies_on(@sheets[..done], it)
    }

    pieces.extend(sheet.pieces())
  }

  pieces
}

// Each piece is taken for somewhat larger than it is, either by itself or along with its copies.
fn roughly_in_order(pieces: [Piece], edit dice: Dice) -> List<Piece> {
  claim is_permutation(result, pieces)

  order = Order.all[dice.below(Order.all.size)]
  most_percent = [10, 40, 150][dice.below(3)]
  splits_copies = dice.below(2) == 0
  var ranked = List<(Int, Piece)>(), percent = 0
  for i, piece in pieces {
    if splits_copies or i == 0 or pieces[i - 1].part != piece.part {
      percent = dice.below(most_percent)
    }

    (length, width) = (piece.extent.length, piece.extent.width)
    size = match order {
      :largest => length * width / 100
      :longest => length * 100 + width / 100
      :widest => width * 100 + length / 100
    }

    ranked.push((-size * (100 + percent), piece))
  }

  ranked.sort_by(it => it.0)
  ranked.map(it => it.1)
}

// Puts each of the plan's pieces in turn where it fits most snugly, on as many new sheets. It gives
// up as soon as more wood is homeless than before.
fn Plan.laid_out(self, pieces: [Piece], edit dice: Dice) -> Plan? {
  proved require @has_just(pieces)
  claim if result is some(it) { it.has_same_parts(self) and it.sheets.size <= @sheets.size }

  var sheets = List.filled(@sheets.size, Layout(@board, @kerf)), homeless = List<Piece>()
  var area_allowed = @homeless.sum(piece => piece.extent.area())

  // One time in five, it has another habit for each piece.
  usual = Habit.all.get(dice.below(Habit.all.size + 1))
  for done, piece in pieces {
    invariant sheets.size == @sheets.size
    invariant every sheet in sheets {
      sheet.board == @board
        and sheet.kerf == @kerf
        and sheet.area_left() <= @board.length * @board.width
    }

    invariant area_on(sheets) + area_of(homeless) == area_of(pieces[..done])
    invariant every it: Piece {
      copies_on(sheets, it) + copies_in(homeless, it) == copies_in(pieces[..done], it)
    }

    habit = usual else Habit.all[dice.below(Habit.all.size)]
    if snuggest_of(sheets, piece, habit) is some((index, spot)) {
      sheets[index].place(piece, spot)
    } else {
      if piece.extent.area() > area_allowed { return none }
      area_allowed -= piece.extent.area()
      homeless.push(piece)
    }
  }

  sheets.retain(sheet => not sheet.placements.is_empty())
  Plan { board: @board, kerf: @kerf, sheets, homeless }
}

fn snuggest_of(sheets: [Layout], piece: Piece, habit: Habit) -> (Size, Spot)? {
  claim if result is some((index, spot)) {
    index < sheets.size and sheets[index].has_room_for(piece, spot)
  }

  var best: (Size, Spot)? = none, least_slack = max_mm
  for index, sheet in sheets {
    spot = packing.snuggest_spot(sheet, piece, habit) else continue
    slack = packing.slack(sheet.spares[spot.spare].extent(), spot.extent)
    if slack < least_slack { (best, least_slack) = (some((index, spot)), slack) }
  }

  best
}

// No plan has fewer sheets than this, so the search can stop there. Only two parts of 560 lie
// across a sheet of 1220, so each counts as half of its width. This rounds the parts' sides in
// several such ways, and adds up their areas.
pub fn fewest_possible(board: Extent, kerf: Kerf, pieces: [Piece]) -> Int {
  var fewest = 0
  for along in 0..=3 {
    for across in 0..=3 {
      ruler = Ruler { board, kerf, along, across }
      total = pieces.sum(piece => if piece.grain == :along {
        ruler.area(piece.extent)
      } else {
        min(ruler.area(piece.extent), ruler.area(piece.extent.turned()))
      })

      fewest = max(fewest, total.ceil_div(ruler.area(board)))
    }
  }

  fewest
}

// How many steps a board's side is measured in, or 0 for millimetres.
type Steps = Int where 0 <= it <= 3
data Ruler { board: Extent, kerf: Kerf, along: Steps, across: Steps }

fn Ruler.area(self, extent: Extent) -> Int {
  @measure(extent.length, @board.length, @along) * @measure(extent.width, @board.width, @across)
}

// Sides that fit end to end, each with its cut, never measure more together than the whole does.
fn Ruler.measure(self, side: Mm, whole: Mm, steps: Steps) -> Int {
  if steps == 0 { side + @kerf } else { ((side + @kerf) * (steps + 1) - 1) / (whole + @kerf) }
}

// The same throws come every time, so the same parts always get the same plan. It's a xorshift,
// since a browser is slow at the 64 bits of Stet's own generator.
type Dice { state: u32 = 2_463_534_242 }

fn Dice.below(edit self, limit: Size) -> Size {
  require limit > 0
  claim result < limit

  @state ^= @state <<% 13
  @state ^= @state >> 17
  @state ^= @state <<% 5
  Int(@state >> 2) % limit
}

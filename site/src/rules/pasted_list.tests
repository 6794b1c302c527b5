import ./helpers { mill, part, ply, sides, thin_ply, workshop_with }

fn pasted(text: Str) -> Pasted { read(text, mill, workshop_with([sides(1)]).materials, ply) }

test "a spreadsheet's rows are read, without its heading or blank lines" {
  text = "Part\tQty\tLength\tWidth\r\n24\" door, left\t2\t720\t560\r\n\r\nBack\t1\t700\t500\t6MM Ply\tany\r\n"
  expect pasted(text) == Pasted {
    parts: [
      part("24\" door, left", 2, 720, 560),
      part("Back", 1, 700, 500, material: thin_ply, grain: :either_way),
    ],
  }
}

test "a typed line has commas" {
  expect pasted("Shelf, 4, 564, 280").parts == [part("Shelf", 4, 564, 280)]
  expect pasted("") == Pasted {}
}

test "each bad line is reported by its number" {
  lines = [
    "Side, two, 720, 560",
    "Side, 2, 720",
    "",
    "Side, 2, 720.5, 560",
    "Side, 2, 720, 560, teak",
    "Side, 2, 720, 560,, across",
    ", 2, 720, 560",
    "a, b, c, d",
  ]
  found = pasted(lines.join("\n")).problems.map(it => "{it.line} {it.fault.name}")
  expect found
    == ["1 quantity", "2 shape", "4 size", "5 material", "6 grain", "7 shape", "8 quantity"]
}

test "any text can be read without a panic" (text: Text) {
  result = pasted(text)
  expect result.parts.size + result.problems.size <= text.lines().size
}

test "a list isn't taken if its heading says that the columns are in another order or unit" {
  text = each(
    "Part\tQty\tWidth\tLength\nDoor\t2\t400\t720",
    "Part\tLength\tWidth\tQty\nRail\t180\t70\t4",
    "Part, Qty, Length (cm), Width (cm)\nDoor, 2, 72, 40",
  )
  expect pasted(text).problems.map(it => it.line) == [1]
}

test "neither an unfinished first part nor a seventh column is dropped without a word" {
  text = each("Plinth, tbc, tbc, tbc\nDoor, 2, 720, 400", "Back, 2, 700, 500, , , 6 mm ply")
  expect pasted(text).problems.map(it => it.line) == [1]
}

test "a typed name may have an inch mark" {
  expect pasted("24\" door, 2, 720, 560").parts == [part("24\" door", 2, 720, 560)]
}

// Six titles and the cells under them, in the page's order, and then some that it has no use for.
const spreadsheet: List<(Text, Text)> = [
  ("Part", "24\" door"),
  ("Quantity", "2"),
  ("Length (mm)", "180"),
  ("Width", "70"),
  ("Material", "6 mm ply"),
  ("Grain", "any"),
  ("Width, cm", "7"),
  ("Length in inches", "7"),
  ("Thickness", "6"),
]

type Position = Int where 0 <= it < 9
type ColumnCount = Int where 4 <= it <= 9

test "whatever its columns, a list is either read as its heading says or refused" (
  swaps: List<(Position, Position)>,
  count: ColumnCount,
  has_tabs: Bool,
) {
  var columns = copy spreadsheet
  for (a, b) in swaps[..min(2, swaps.size)] { columns.swap(a, b) }
  columns.truncate(count)

  separator = if has_tabs { "\t" } else { ", " }
  result =
    pasted("{columns.map(it => it.0).join(separator)}\n{columns.map(it => it.1).join(separator)}")
  if count <= 6 and columns == spreadsheet[..count] {
    material = if count >= 5 { thin_ply } else { ply }
    grain: Grain = if count == 6 { :either_way } else { :along }
    expect result
      == Pasted { parts: [part("24\" door", 2, 180, 70, material: material, grain: grain)] }
  } else {
    expect not result.problems.is_empty()
  }
}

test "empty cells and rows at the edge of a selection are passed over" {
  text = "Item,Qty.,L (mm),Width in mm,,,\nDoor,2,720,400,,,\n,,,,,,"
  expect pasted(text) == Pasted { parts: [part("Door", 2, 720, 400)] }
}

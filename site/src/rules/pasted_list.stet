// Reading a cutting list that's pasted from a spreadsheet, or typed with commas. Each line has a
// name, a quantity, a length and a width, and may go on to a material and a grain.
import csv
import unicode
import ./geometry { Extent, Mm }
import ./layout { Grain }
import ./records { Material, Part, Quantity }

// What's wrong with a line. wording.stet says it.
pub type Fault = shape | quantity | size | material | grain | extra | heading

pub data Problem { line: Int, fault: Fault }
pub data Pasted { parts: List<Part> = [], problems: List<Problem> = [] }

// `usual` is the material for lines that don't name one.
pub fn read(text: Str, kitchen: Int, materials: Map<Int, Material>, usual: Int) -> Pasted {
  var pasted = Pasted {}
  for index, line in text.lines() {
    cells = cells_in(line)
    is_first = pasted == Pasted {}
    if cells.is_empty() { continue }
    if is_first and is_heading(cells) {
      if not has_usual_columns(cells) {
        pasted.problems.push(Problem { line: index + 1, fault: :heading })
      }

      continue
    }

    part = read_part(cells, kitchen, materials, usual) catch fault {
      pasted.problems.push(Problem { line: index + 1, fault })
      continue
    }

    pasted.parts.push(part)
  }

  pasted
}

// Empty cells at the end of the line are left out.
fn cells_in(line: Str) -> List<Text> {
  var cells = split(line).map(cell => Text(unicode.trim(cell)))
  while cells.last() == "" { _ = cells.pop() }
  cells
}

// Neither a spreadsheet nor a typist quotes the inch mark in a name such as 24" door. So tabs are
// just split, and so are the commas of a line that isn't valid CSV.
fn split(line: Str) -> List<Text> {
  if line.has('\t') { return line.split('\t').list().map(cell => Text(cell)) }

  rows = csv.rows(line, ',') catch _ { return line.split(',').list().map(cell => Text(cell)) }
  rows.flat_map(row => row)
}

fn is_heading(cells: [Text]) -> Bool {
  cells.size >= 4 and cells.all(cell => not cell.bytes.any(byte => byte.is_digit()))
}

// What a heading may call each column, in the order that the columns are read.
const titles: List<List<Text>> = [
  ["name", "part", "parts", "part name", "item", "description", "component", "label"],
  ["quantity", "qty", "no", "number", "count"],
  ["length", "len", "l"],
  ["width", "w"],
  ["material", "wood"],
  ["grain"],
]

// Under any other heading, the numbers would be read as something that they aren't.
fn has_usual_columns(heading: [Text]) -> Bool {
  if heading.size > titles.size { return false }

  for column, cell in heading {
    var title = unicode.lower(cell)
    for ending in ["(mm)", " in mm", " mm", "."] { title = title.replace(ending, "") }
    if not titles[column].has(title.trim()) { return false }
  }

  true
}

fn read_part(cells: [Text], kitchen: Int, materials: Map<Int, Material>, usual: Int) -> Part {
  [name, quantity, length, width, ..] = cells else fail Fault.shape
  if name.is_empty() { fail Fault.shape }
  if cells.size > titles.size { fail Fault.extra }

  Part {
    kitchen,
    name,
    quantity: Quantity.of(quantity.to_int() else 0) else fail Fault.quantity,
    extent: Extent { length: read_mm(length), width: read_mm(width) },
    material: read_material(cells.get(4) else "", materials, usual),
    grain: read_grain(cells.get(5) else ""),
  }
}

fn read_mm(cell: Str) -> Mm { Mm.of(cell.to_int() else 0) else fail Fault.size }

fn read_material(cell: Str, materials: Map<Int, Material>, usual: Int) -> Int {
  if cell.is_empty() { return usual }

  materials.keys().first_where(id => materials[id].is_called(cell)) else fail Fault.material
}

fn read_grain(cell: Str) -> Grain {
  match cell.lower_ascii()[..] {
    "" | "along" => :along
    "either way" | "either" | "any" => :either_way
    else => fail Fault.grain
  }
}

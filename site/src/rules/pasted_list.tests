import ./helpers { mill, part, thick, thin, workshop_with }

fn pasted(text: Str) -> Pasted { read(text, mill, workshop_with(1, []).materials, thick) }

test "a spreadsheet's rows are read, without its heading or blank lines" {
  text = "Part\tQty\tLength\tWidth\r\n24\" door, left\t2\t720\t560\r\n\r\nBack\t1\t700\t500\t6MM Ply\tany\r\n"
  expect pasted(text) == Pasted {
    parts: [
      part("24\" door, left", 2, 720, 560),
      part("Back", 1, 700, 500, material: thin, grain: :either_way),
    ],
  }
}

test "a typed line has commas" {
  expect pasted("Shelf, 4, 564, 280").parts == [part("Shelf", 4, 564, 280)]
  expect pasted("") == Pasted {}
}

test "each bad line is reported by its number" {
  lines = [
    "Side, two, 720, 560",
    "Side, 2, 720",
    "",
    "Side, 2, 720.5, 560",
    "Side, 2, 720, 560, teak",
    "Side, 2, 720, 560,, across",
    ", 2, 720, 560",
    "a, b, c, d",
  ]
  found = pasted(lines.join("\n")).problems.map(it => "{it.line} {it.fault.name}")
  expect found
    == ["1 quantity", "2 shape", "4 size", "5 material", "6 grain", "7 shape", "8 quantity"]
}

test "any text can be read without a panic" (text: Text) {
  result = pasted(text)
  expect result.parts.size + result.problems.size <= text.lines().size
}

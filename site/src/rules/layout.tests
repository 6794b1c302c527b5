import ./geometry { Extent, Rect }

const shelf = Piece { part: 1, extent: Extent { length: 600, width: 300 }, grain: :along }

fn sawn(board: Extent, first_cut: Direction) -> Layout {
  var layout = Layout(board, 3)
  layout.place(shelf, Spot { spare: 0, extent: shelf.extent, first_cut })
  layout
}

test "ripping first leaves a long strip, and the blade takes its width from the spares" {
  layout = sawn(Extent { length: 1000, width: 500 }, :rip)
  expect layout.cuts.map(cut => (cut.direction, cut.measure())) == [(:rip, 300), (:crosscut, 600)]
  expect layout.placements[0].rect == Rect { left: 0, top: 0, right: 600, bottom: 300 }
  expect layout.spares.map(spare => spare.extent().label()) == ["1000 × 197", "397 × 300"]
}

test "crosscutting first leaves a wide end" {
  layout = sawn(Extent { length: 1000, width: 500 }, :crosscut)
  expect layout.spares.map(spare => spare.extent().label()) == ["397 × 500", "600 × 197"]
}

test "an exact fit needs no cut, and a sliver thinner than the blade leaves no spare" {
  expect sawn(shelf.extent, :rip).cuts.is_empty()
  trimmed = sawn(Extent { length: 603, width: 301 }, :rip)
  expect trimmed.cuts.size == 2 and trimmed.spares.is_empty()
}

test "only a part whose grain doesn't matter may be turned" {
  across = Extent { length: 300, width: 600 }
  expect not shelf.fits_on(across)
  expect Piece { ..shelf, grain: :either_way }.fits_on(across)
}

test "a piece that's struck out becomes spare wood" {
  var layout = sawn(shelf.extent, :rip)
  expect layout.strike(shelf) and not layout.strike(shelf)
  expect layout.spares == [shelf.extent.rect()]
}

data Forgery is Json {
  board: Extent = Extent { length: 100, width: 100 },
  kerf: Int = 3,
  cuts: List<Cut> = [],
  spares: List<Rect> = [],
  placements: List<Placement>,
}

fn saved_without_cuts(rects: [Rect]) -> Text {
  lying_in = rects.map(rect => Placement { piece: Piece { ..shelf, extent: rect.extent() }, rect })
  json.encode(Forgery { placements: lying_in })
}

test "a saved layout isn't believed if no edge-to-edge cuts could make it" {
  pinwheel = [
    Rect { left: 0, top: 0, right: 60, bottom: 30 },
    Rect { left: 70, top: 0, right: 100, bottom: 60 },
    Rect { left: 40, top: 70, right: 100, bottom: 100 },
    Rect { left: 0, top: 40, right: 30, bottom: 100 },
  ]
  whole = Rect { left: 0, top: 0, right: 100, bottom: 100 }
  expect json.try_decode<Layout>(saved_without_cuts(pinwheel)) is none
  expect json.try_decode<Layout>(saved_without_cuts([whole])) is not none
}

test "a saved layout isn't believed if it cuts through a panel that's already in two pieces" {
  whole = Rect { left: 0, top: 0, right: 100, bottom: 100 }
  rip = Cut { panel: whole, direction: :rip, at: 40 }
  for (panel, is_believed) in [(whole, false), (rip.near(), true)] {
    cuts: List<Cut> = [rip, Cut { panel, direction: :crosscut, at: 40 }]
    saved = json.encode(Forgery { cuts, placements: [] })
    expect (json.try_decode<Layout>(saved) is not none) == is_believed
  }
}

type Small = Int where 1 <= it <= 40

fn scattered(kerf: Kerf, tries: [(Small, Small, Small, Direction)]) -> Layout {
  var layout = Layout(Extent { length: 90, width: 60 }, kerf)
  for (part, length, width, first_cut) in tries {
    extent = Extent { length, width }
    spare = layout.spares.find_where(it => it.extent().holds(extent)) else continue
    layout.place(Piece { part, extent, grain: :along }, Spot { spare, extent, first_cut })
  }

  layout
}

test "any layout can be sawn again with a blade that's no wider" (
  kerfs: (Kerf, Kerf),
  tries: List<(Small, Small, Small, Direction)>,
) {
  layout = scattered(max(kerfs.0, kerfs.1), tries)
  expect layout.sawn_again(layout.board, layout.kerf) == layout
  expect layout.sawn_again(layout.board, min(kerfs.0, kerfs.1))?.pieces() == layout.pieces()
}

test "whichever parts are struck out, the rest can be sawn again with no idle cut" (
  kerfs: (Kerf, Kerf),
  tries: List<(Small, Small, Small, Direction)>,
  struck: u16,
) {
  var layout = scattered(max(kerfs.0, kerfs.1), tries)
  for i, piece in layout.pieces() {
    if (struck >> (i % 16)) & 1 == 1 { _ = layout.strike(piece) }
  }

  again = layout.sawn_again(layout.board, min(kerfs.0, kerfs.1)) else panic("they no longer fit")
  expect again.pieces() == layout.pieces() and not again.has_idle_cut()
  expect again.cuts.size <= 2 * again.placements.size
}

test "a strip that was ripped for a wide part is ripped for the narrow one that's left on it" {
  rail = Piece { ..shelf, part: 2, extent: Extent { length: 350, width: 100 } }
  var layout = sawn(Extent { length: 1000, width: 500 }, :rip)
  layout.place(rail, Spot { spare: 1, extent: rail.extent, first_cut: :crosscut })
  _ = layout.strike(shelf)

  again = layout.sawn_again(layout.board, 3) else panic("it no longer fits")
  expect again.cuts.map(cut => (cut.direction, cut.measure())) == [(:rip, 100), (:crosscut, 350)]
  expect again.spares.map(spare => spare.extent().label()) == ["1000 × 397", "647 × 100"]
}

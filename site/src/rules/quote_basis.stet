// Where a line of a quote starts from, once some of its boards are sawn.
part of quote

data Basis {
  kitchen: Int,
  material_id: Int,
  material: Material,
  kerf: Kerf,
  listed: List<Piece>,
  sawn: List<Board>,
}

fn basis_of(shop: Workshop, kitchen: Int, material_id: Int) -> Basis {
  Basis {
    kitchen,
    material_id,
    material: shop.materials[material_id],
    kerf: shop.kerf,
    listed: pieces_needed(shop.parts, kitchen, material_id),
    sawn: shop.sawn_for(kitchen, material_id),
  }
}

// What hasn't been cut from new sheets is packed, and sawn offcuts then count as reservations do.
fn Basis.line(self) -> Line {
  cut = @sawn.filter(board => board.is_new()).flat_map(board => board.layout.pieces())
  var line = @line_with(Purchase(@material.extent, @kerf, less(@listed, cut)), [])
  for board in @sawn {
    if board.source is :offcut(id) { line.credit(id, board.layout) }
  }

  line
}

fn Basis.line_with(self, purchase: Purchase, credits: [Credit]) -> Line {
  Line {
    kitchen: @kitchen,
    material_id: @material_id,
    material: @material,
    sawn: @sawn,
    sheets_without_offcuts: purchase.sheets.size + credits.sum(credit => credit.sheets),
    purchase,
    credits,
  }
}

fn less(pieces: [Piece], taken: [Piece]) -> List<Piece> {
  var to_skip = shopping.count_copies(taken), rest = List<Piece>()
  for piece in pieces {
    if (to_skip.get(piece) else 0) > 0 { to_skip[piece] -= 1 } else { rest.push(piece) }
  }

  rest
}

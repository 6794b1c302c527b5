// The boards of a cutting plan.
import ./layout { Layout }
import ./quote { Line }
import ./records { Board, Source }
import ./workshop { Workshop }

// First the new sheets, and then the reserved offcuts.
pub fn unsawn(shop: Workshop, line: Line) -> List<Board> {
  sheets = line.purchase.sheets
  List.filled_by(sheets.size, i => drawn(line, :new(i + 1), sheets[i]))
    + line.credits.filter_map(
      it => drawn(line, :offcut(it.offcut), (try shop.reservations.get(it.offcut)).layout)
    )
}

fn drawn(line: Line, source: Source, layout: Layout) -> Board {
  Board {
    kitchen: line.kitchen,
    material_id: line.material_id,
    material: line.material,
    source,
    layout,
  }
}

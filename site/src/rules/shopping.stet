// The order for the timber yard, and the parts that are still to come from it.
import ./layout { Piece }
import ./quote { Quote }
import ./records { Material, Money }

pub data Item { material_id: Int, material: Material, sheets: Int, cost: Money }

// One item for each material that has to be bought, in the order that the materials were added.
pub fn items(quotes: [Quote]) -> List<Item> {
  var by_material = Map<Int, Item>()
  for line in quotes.flat_map(quote => quote.lines) {
    if line.sheets() == 0 { continue }

    none_yet = Item { material_id: line.material_id, material: line.material, sheets: 0, cost: 0 }
    edit item = by_material.get_or_insert(line.material_id, none_yet)
    item.sheets += line.sheets()
    item.cost += line.cost()
  }

  by_material.values().sorted_by(item => item.material_id)
}

// How many copies there are of each part, in the order of the cutting list.
pub fn count_copies(pieces: [Piece]) -> Map<Piece, Int> {
  var counts = Map<Piece, Int>()
  for piece in pieces.sorted_by(it => it.part) { counts.get_or_insert(piece, 0) += 1 }
  counts
}

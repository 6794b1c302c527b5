// The order for the timber yard.
import ./quote { Line, Quote }
import ./records { Material, Money }

pub data Item { material_id: Int, material: Material, sheets: Int, cost: Money }

spec fn pennies(line: Line) -> Int { line.material.price.units * line.purchase.sheets.size }

spec fn sheets_of(lines: [Line], material_id: Int) -> Int {
  lines.sum(line => if line.id.material == material_id { line.purchase.sheets.size } else { 0 })
}

spec fn pennies_of(lines: [Line], material_id: Int) -> Int {
  lines.sum(line => if line.id.material == material_id { pennies(line) } else { 0 })
}

// Whether the item is one of these lines' materials, and adds up all the lines that have it.
spec fn adds_up(item: Item, lines: [Line]) -> Bool {
  item.sheets == sheets_of(lines, item.material_id)
    and item.cost.units == pennies_of(lines, item.material_id)
    and any line in lines {
      line.id.material == item.material_id and line.material == item.material
    }
}

// One item for each material that has to be bought, in the order that the materials were added.
pub fn items(quotes: [Quote]) -> List<Item> {
  spec all_lines = quotes.flat_map(quote => quote.lines)
  claim every item in result { item.sheets > 0 and adds_up(item, all_lines) }

  // No material is ordered twice, or forgotten.
  claim every i in 0..result.size {
    every j in 0..i { result[j].material_id < result[i].material_id }
  }

  claim every line in all_lines {
    line.purchase.sheets.is_empty() or any item in result { item.material_id == line.id.material }
  }

  // The order costs what the quotes do, apart from what's already sawn.
  claim result.sum(item => item.cost.units) == quotes.sum(quote => quote.lines.sum(pennies))

  proof lines_cost_what_quotes_do(quotes)
  lines = quotes.flat_map(quote => quote.lines)
  var by_material = Map<Int, Item>()
  for done, line in lines {
    invariant every id: Int {
      (by_material.get(id)?.sheets else 0) == sheets_of(lines[..done], id)
        and (by_material.get(id)?.cost.units else 0) == pennies_of(lines[..done], id)
    }

    invariant every id, item in by_material {
      item.material_id == id
        and item.sheets > 0
        and any it in lines { it.id.material == id and it.material == item.material }
    }

    invariant every it in lines[..done] {
      it.purchase.sheets.is_empty() or by_material.has(it.id.material)
    }

    invariant by_material.values().sum(item => item.cost.units) == lines[..done].sum(pennies)

    if line.sheets() == 0 { continue }

    none_yet = Item { material_id: line.id.material, material: line.material, sheets: 0, cost: 0 }
    edit item = by_material.get_or_insert(line.id.material, none_yet)
    item.sheets += line.sheets()
    item.cost += line.cost_to_buy()
  }

  by_material.values().sorted_by(item => item.material_id)
}

proof fn lines_cost_what_quotes_do(quotes: [Quote]) {
  claim quotes.flat_map(quote => quote.lines).sum(pennies)
    == quotes.sum(quote => quote.lines.sum(pennies))

  if quotes.size > 0 { lines_cost_what_quotes_do(quotes[..quotes.size - 1]) }
}

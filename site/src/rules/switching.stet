// What a switch of material would do to a quote, found by making it on a copy of the workshop.
import ./quote { Quote }
import ./records { Material, Money, Switch }
import ./workshop { Refusal, Workshop }

// What he's told before he confirms.
pub data Preview {
  material: Material,
  cost: Money,
  // The copies that this cost leaves out, and how many of those are in the new material.
  unpriced: Int,
  too_big: Int,
  released: List<Int>,
}

pub fn preview(shop: Workshop, switch: Switch) -> Preview {
  var after = copy shop
  after.switch_material(switch)
  lines = quote.lines_for(after, switch.kitchen)
  quoted = Quote { kitchen: switch.kitchen, name: shop.kitchens[switch.kitchen].name, lines }
  Preview {
    material: shop.materials[switch.to],
    cost: quoted.cost(),
    unpriced: quoted.unpriced(),
    too_big: lines.filter(it => it.id.material == switch.to).sum(it => it.purchase.oversize.size),
    released: shop.reservations.keys().filter(id => not after.reservations.has(id)),
  }
}

// Another tab may have saved a moment ago, before the form has heard.
pub fn confirm(edit shop: Workshop, switch: Switch, shown: Preview) {
  claim succeeds == (preview(old shop, switch) returns shown)
  claim if fails { identical(shop, old shop) } else { shop.has_switched_just(old shop, switch) }

  if preview(shop, switch) != shown { fail Refusal.not_as_previewed }
  shop.switch_material(switch)
}

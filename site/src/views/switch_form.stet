// Seeing what a kitchen would cost in another material, and switching to it.
import widgets/toasts
import ../rules/records { Money, Switch }
import ../rules/switching { Preview }
import ../rules/workshop { Refusal }
import ../state
import ../wording
import ./form_parts { FormDialog }

type Outlook = ready(Switch, Preview) | refused(Text)

// His choices stay as they are if another tab removes them, so he can't confirm one he didn't make.
pub view SwitchForm(kitchen: Int, on.close) {
  var from: Int? = used_by(kitchen).first()
  var to: Int? = others(@from).first()

  live outlook = look_ahead(kitchen, @from, @to)

  fn submit() {
    :ready(switch, shown) = copy @outlook else return
    if not state.correct(shop => switching.confirm(edit shop, switch, shown)) { return }

    toasts.show(wording.switched(kitchen, shown), kind: :success)
    on.close()
  }

  <FormDialog title="Switch material" on.submit={submit()} on.close={on.close()}>
    <label>
      "From"
      <select value={edit @from} on.change={if @to == @from { @to = others(@from).first() }}>
        <Options ids={used_by(kitchen)}/>
      </select>
    </label>
    <label>"To" <select value={edit @to}><Options ids={others(@from)}/></select></label>
    <div class="outlook" role="status">
      match @outlook {
        :ready(_, shown) => <Comparison kitchen={kitchen} shown={shown}/>
        :refused(reason) => <p class="alert danger">{reason}</p>
      }
    </div>
    <footer>
      <button type="button" on.click={on.close()}>"Cancel"</button>
      <button class="primary" disabled={@outlook is :refused(_)}>"Switch"</button>
    </footer>
  </FormDialog>
}

fn used_by(kitchen: Int) -> List<Int> {
  quote = state.quote_of(kitchen) else return []
  quote.lines.map(line => line.id.material)
}

fn others(material: Int?) -> List<Int> { state.shop.materials.keys().filter(id => id != material) }

fn look_ahead(kitchen: Int, from: Int?, to: Int?) -> Outlook {
  if not state.shop.kitchens.has(kitchen) {
    return :refused("Another tab has removed this kitchen.")
  }

  switch = Switch {
    kitchen,
    from: from else return :refused(wording.refused(:nothing_to_switch)),
    to: to else return :refused("There's no other material to switch to."),
  }

  shown = switching.preview(state.shop, switch) catch refusal {
    if refusal == :gone {
      return :refused("Another tab has removed the material that you chose.")
    }

    return :refused(wording.refused(refusal))
  }

  :ready(switch, shown)
}

view Options(ids: List<Int>) {
  for id in ids key id {
    <option value="{id}">{state.shop.materials[id].label()}</option>
  }
}

view Comparison(kitchen: Int, shown: Preview) {
  now = state.quote_of(kitchen) else return

  <dl class="stats">
    <Cost label="Now" amount={now.cost()} unpriced={now.unpriced()}/>
    <Cost label="After the switch" amount={shown.cost} unpriced={shown.unpriced}/>
  </dl>
  if shown.too_big > 0 { <p class="warning">{wording.too_big(shown)}</p> }
  if not shown.released.is_empty() {
    <p class="warning">"This will release {wording.numbers(shown.released)}, back to the queue."</p>
  }
}

view Cost(label: Str, amount: Money, unpriced: Int) {
  <div>
    <dt>{label}</dt>
    <dd>{state.money(amount)}</dd>
    if unpriced > 0 { <dd>"Leaves out {unpriced.with_noun("part", "parts")}"</dd> }
  </div>
}

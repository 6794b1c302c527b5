// What the page advises for the offcut on the bench, and the buttons that decide.
import icons { Icon }
import ../decisions
import ../rules/advice { Advice }
import ../rules/records { LineId, Material, Offcut }
import ../rules/suggestions { Suggestion }
import ../state
import ../wording
import ./sheet_meter { SheetMeter }

pub view Verdict(id: Int, offcut: Offcut, material: Material) {
  <section class="verdict" aria-label="Advice">
    <div class="advice" aria-live="polite">
      if state.shop.reservations.get(id) is some(reservation) {
        <Booked id={id} line_id={offcut.line_in(reservation.kitchen)}/>
      } else if decisions.suggestion is some(suggestion) {
        <Suggested id={id} suggestion={suggestion} line_id={offcut.line_in(suggestion.kitchen)}/>
      } else if state.advice.get(id) is some(advice) {
        <NoFit advice={advice} material={material}/>
      }
    </div>
    <Buttons id={id}/>
  </section>
}

view Booked(id: Int, line_id: LineId) {
  line = state.line(line_id) else return
  sheets = line.credits.first_where(credit => credit.offcut == id)?.sheets else 0

  <p class="eyebrow good">"Reserved for"</p>
  <h3>{state.kitchen_name(line_id.kitchen)}</h3>
  <p class="reason">
    "Its parts are off the shopping list. "
    if sheets > 0 {
      "Reserving it saved {line.material.form.counted(sheets)}, worth {state.money(line.material.price * sheets)}."
    } else {
      "It didn't empty a {line.material.form.one} by itself."
    }
  </p>
}

view Suggested(id: Int, suggestion: Suggestion, line_id: LineId) {
  line = state.line(line_id) else return
  material = line.material

  if suggestion.sheets_saved > 0 {
    <p class="eyebrow good">
      if suggestion.is_team() { "Better together" } else { "Save this offcut" }
    </p>
    <h3 class="good">"Saves {state.money(suggestion.saving)}"</h3>
  } else if suggestion.is_for_oversize {
    <p class="eyebrow good">"Save this offcut"</p>
    <h3 class="good">"New wood won't do"</h3>
  } else {
    <p class="eyebrow">"Usable"</p>
    <h3>"Saves nothing yet"</h3>
  }
  <p class="reason">{wording.effect(suggestion, id, material)}</p>

  after = line.purchase.without_each(suggestion.supplies.values())

  <dl class="change">
    <dt>"To buy now"<b>{material.form.counted(line.sheets())}</b></dt>
    <dd><SheetMeter purchase={line.purchase} material={material} saved={0} room={5}/></dd>
    <dt>"If reserved"<b>{material.form.counted(after.sheets.size)}</b></dt>
    <dd>
      <SheetMeter purchase={after} material={material} saved={suggestion.sheets_saved} room={5}/>
    </dd>
  </dl>
}

view NoFit(advice: Advice, material: Material) {
  is_kindling = advice.verdict == :scrap

  <p class="eyebrow" class.hot={is_kindling}>"Nothing fits"</p>
  <h3 class.hot={is_kindling}>
    if is_kindling { "Let it go" } else { "Worth keeping" }
  </h3>
  <p class="reason">
    if advice.miss is some(miss) { "{wording.why_nothing_fits(miss, material)} " }
    if is_kindling {
      "A piece this size seldom gets used."
    } else {
      "It's big enough to suit a later job."
    }
  </p>
}

// The next offcut comes up under the pointer, so a double click mustn't decide on that one too.
view Decide(children: view(), on.decide, ...button) {
  <button on.click={if event.click_count <= 1 { on.decide() }} ...>
    children()
  </button>
}

view Buttons(id: Int) {
  verdict = state.advice.get(id)?.verdict

  <div class="buttons" tabindex="-1">
    if decisions.is_reserved or decisions.pile == :scrap {
      <Decide class="main" on.decide={decisions.move_to(:queue)}>
        <Icon name={icons.undo_2}/>
        if decisions.is_reserved { "Release" } else { "Back to the queue" }
      </Decide>
    } else {
      <Decide
        class="main"
        class.primary={
          decisions.suggestion is some(it) and (it.sheets_saved > 0 or it.is_for_oversize)
        }
        disabled={not decisions.can_reserve}
        aria-keyshortcuts="r"
        on.decide={decisions.reserve()}
      >
        <Icon name={icons.bookmark_check}/>
        match decisions.suggestion?.supplies.size else 1 {
          1 => "Reserve"
          2 => "Reserve both"
          else => "Reserve them all"
        }
      </Decide>
    }
    <Decide
      class.primary={verdict == :keep and decisions.pile == :queue}
      disabled={decisions.pile == :stock}
      aria-keyshortcuts="k"
      on.decide={decisions.move_to(:stock)}
    >
      <Icon name={icons.library}/>"Keep"
    </Decide>
    <Decide
      class.burn={verdict == :scrap and decisions.pile != :scrap}
      disabled={decisions.pile == :scrap}
      aria-keyshortcuts="s"
      on.decide={decisions.move_to(:scrap)}
    >
      <Icon name={icons.flame}/>"Scrap"
    </Decide>
  </div>
}

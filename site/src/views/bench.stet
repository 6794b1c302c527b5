// The offcut that's being decided on: its drawing, and beside that the advice and the buttons.
import icons { Icon }
import viewport
import ../decisions
import ../rules/layout { Layout }
import ../rules/records { Tone }
import ../rules/suggestions { Suggestion }
import ../state
import ../wording
import ./arranging
import ./cuts { Cuts }
import ./drawing { Drawing }
import ./rooms
import ./verdict { Verdict }

pub view Bench(id: Int, on.correct) {
  offcut = state.shop.offcuts.get(id) else return
  material = state.shop.materials[offcut.material]

  <article class="bench" aria-label="On the bench">
    <header>
      <span class="chalk">"No. {id}"</span>
      <hgroup>
        <h2>"{material.label()}, {offcut.extent.label()}"</h2>
        if not offcut.note.is_empty() { <p>{offcut.note}</p> }
      </hgroup>
      <button
        class="ghost icon"
        aria-label="Edit this offcut"
        data-tip="Edit"
        on.click={on.correct()}
      >
        <Icon name={icons.pencil}/>
      </button>
    </header>
    <div class="plan">
      if decisions.options.size > 1 { <Options id={id}/> }
      <Plan
        layout={layout_of(id) else Layout(offcut.extent, state.shop.kerf)}
        tone={material.tone}
        has_partners={decisions.suggestion?.is_team() else false}
        key={id}
      />
      if decisions.suggestion is some(suggestion) and suggestion.is_team() {
        <Partners id={id} team={suggestion} tone={material.tone}/>
      }
    </div>
    <Verdict id={id} offcut={offcut} material={material}/>
  </article>
}

fn layout_of(id: Int) -> Layout? {
  if state.shop.reservations.get(id) is some(reservation) { return reservation.supply.layout }
  decisions.suggestion?.supplies.get(id)?.layout
}

view Options(id: Int) {
  <div class="options" role="group" aria-label="Kitchens that it could go to">
    for i, option in decisions.options key i {
      <button
        class="pill small"
        aria-pressed={option == decisions.suggestion}
        on.click={decisions.prefer(option)}
      >
        "{option_name(option, id)} "
        <small>
          if option.sheets_saved > 0 {
            "saves {state.short_money(option.saving)}"
          } else {
            "no saving"
          }
        </small>
      </button>
    }
  </div>
}

fn option_name(option: Suggestion, id: Int) -> Text {
  name = state.kitchen_name(option.kitchen)
  if option.is_for_oversize { return "{name}, for what's too big to buy" }
  others = option.supplies.keys().filter(other => other != id)
  if others.is_empty() { name } else { "{name}, with {wording.numbers(others)}" }
}

// The other offcuts that would be reserved along with this one.
view Partners(id: Int, team: Suggestion, tone: Tone) {
  <ul class="partners" aria-label="Reserved with it">
    for partner, supply in team.supplies if partner != id key partner {
      <li>
        <Drawing layout={supply.layout} tone={tone}/>
        <p><b>"With No. {partner}"</b>": {wording.part_counts(supply.layout.pieces())}"</p>
      </li>
    }
  </ul>
}

// The drawing with its measurements, and the cuts in order.
view Plan(layout: Layout, tone: Tone, has_partners: Bool) {
  var lit_cut: Int? = none

  live room = rooms.on_bench(layout, viewport.width, has_partners)
  live arrangement = @room.map(it => arranging.arrange(layout, it))

  <figure style.--ratio={F64(layout.board.length) / F64(layout.board.width)}>
    <div class="measured">
      <Drawing layout={layout} tone={tone} lit_cut={@lit_cut} arrangement={@arrangement}/>
      <span class="measure across">"{layout.board.width}"</span>
      <span class="measure along">"{layout.board.length} along the grain"</span>
    </div>
    if not layout.placements.is_empty() {
      <figcaption class="parts">{wording.part_counts(layout.pieces())}</figcaption>
    }
  </figure>
  <Cuts layout={layout} lit_cut={edit @lit_cut}/>
}

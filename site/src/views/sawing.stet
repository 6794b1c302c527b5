// Asking which leftovers to keep when a board is sawn or a kitchen is built, and then saying how to
// chalk them. These belong to the whole page, since what they're about may go while they're open.
import widgets/dialog
import widgets/toasts
import ../rules/boards
import ../rules/quote { Quote }
import ../rules/records { Board, Offcut }
import ../state
import ../wording
import ./form_parts { FormDialog }

type Subject = board(Board) | kitchen(Int, List<Board>)

// Its boards are as he saw them, whatever another tab has done since.
data Question { subject: Subject, title: Text, detail: Text, accept: Text, offered: List<Offcut> }

var question: Question? = none
var to_chalk: List<(Int, Offcut)> = []

pub fn ask_about(board: Board) {
  @question = Question {
    subject: :board(board),
    title: "Is it sawn?",
    detail: wording.sawing(board),
    accept: "It's sawn",
    offered: boards.leftovers(state.shop, [board]),
  }
}

pub fn ask_if_built(quote: Quote) {
  remaining = boards.remaining(state.shop, quote.lines)
  @question = Question {
    subject: :kitchen(quote.kitchen, remaining),
    title: "Is {quote.name} built?",
    detail: wording.finishing(quote.kitchen, remaining.size),
    accept: "It's built",
    offered: boards.leftovers(state.shop, remaining),
  }
}

fn confirm(unticked: [Int]) {
  asked = @question.take() else return
  is_done = state.change(shop => match asked.subject {
    :board(board) => shop.saw(board, unticked)
    :kitchen(id, remaining) => shop.finish_kitchen(id, remaining, unticked)
  })

  if not is_done { return }

  // The numbers are read back, since another tab may have used some.
  first = state.shop.next_offcut - (asked.offered.size - unticked.size)
  @to_chalk = state.shop.offcuts.map((id, it) => (id, it)).filter(it => it.0 >= first)
  if @to_chalk.is_empty() {
    toasts.show("Done. Nothing has joined the queue.", kind: :success)
  }
}

pub view SawingDialogs() {
  if @question is some(asked) { <Leftovers asked={asked}/> }
  if not @to_chalk.is_empty() { <ChalkNumbers/> }
}

view Leftovers(asked: Question) {
  var unticked: List<Int> = []

  fn tick(index: Int, is_ticked: Bool) {
    @unticked.retain(other => other != index)
    if not is_ticked { @unticked.push(index) }
  }

  <FormDialog title={asked.title} on.submit={confirm(@unticked)} on.close={@question = none}>
    <p class="muted">{asked.detail}</p>
    if asked.offered.is_empty() {
      <p>"There are no new leftovers worth keeping."</p>
    } else {
      <fieldset class="leftovers">
        <legend>"Leftovers to join the queue"</legend>
        for i, leftover in asked.offered key i {
          <label>
            <input type="checkbox" checked={not @unticked.has(i)} on.change={tick(i, checked)}/>
            <Piece offcut={leftover}/>
          </label>
        }
      </fieldset>
    }
    <footer>
      <button type="button" on.click={@question = none}>"Cancel"</button>
      <button class="primary">{asked.accept}</button>
    </footer>
  </FormDialog>
}

// It comes up under the pointer and the focus, so a second click or Enter mustn't close it unread.
view ChalkNumbers() {
  <dialog.AlertDialog role="dialog" aria-label="Chalk these numbers" on.close={@to_chalk = []}>
    <h2 tabindex="-1" autofocus>"Chalk these numbers"</h2>
    <ul class="chalking">
      for (id, offcut) in @to_chalk key id {
        <li><span class="chalk">"No. {id}"</span>" "<Piece offcut={offcut}/></li>
      }
    </ul>
    <footer>
      <button class="primary" on.click={if event.click_count <= 1 { @to_chalk = [] }}>
        "Close"
      </button>
    </footer>
  </dialog.AlertDialog>
}

view Piece(offcut: Offcut) {
  <span class="piece">
    <b>{offcut.extent.label()}</b>
    " {state.shop.materials.get(offcut.material)?.label() else ""} "
    <small class="muted">{offcut.note}</small>
  </span>
}

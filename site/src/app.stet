// Save This Offcut: a keep-or-burn queue for a carpenter's leftover boards.
import icons { Icon }
import widgets/dialog
import widgets/shortcuts { Command }
import widgets/toasts
import widgets/tooltips
import ./decisions
import ./state
import ./views/queue_screen { QueueScreen }

type Shortcut = reserve | keep | scrap | undo | redo

const commands: List<Command<Shortcut>> = [
  Command { id: :reserve, label: "Reserve", keys: "r" },
  Command { id: :keep, label: "Keep as stock", keys: "k" },
  Command { id: :scrap, label: "Scrap", keys: "s" },
  Command { id: :undo, label: "Undo", keys: "mod+z" },
  Command { id: :redo, label: "Redo", keys: "mod+shift+z" },
]

fn run(shortcut: Shortcut) {
  match shortcut {
    :reserve => if decisions.can_reserve { decisions.reserve() }
    :keep => decisions.move_to(:stock)
    :scrap => decisions.move_to(:scrap)
    :undo => state.undo_change()
    :redo => state.redo_change()
  }
}

view Page() {
  var listener = shortcuts.Listener()

  // A key that's held down would otherwise decide on the whole queue.
  <div
    class="page"
    on.keydown={
      if not event.repeat and @listener.press(event, commands) is some(shortcut) { run(shortcut) }
    }
  >
    <Masthead/>
    <main><QueueScreen/></main>
    <dialog.ConfirmDialog/>
    <toasts.ToastList/>
    <tooltips.Tooltips/>
  </div>
}

view Masthead() {
  <header class="masthead">
    <h1><img src="/icon.svg" alt=""/>"Save This Offcut"</h1>
    <p class="total"><strong>{state.money(state.total_saving)}</strong>" saved"</p>
    <div class="history">
      <button
        class="ghost icon"
        aria-label="Undo"
        data-tip="Undo"
        disabled={not state.can_undo}
        on.click={state.undo_change()}
      >
        <Icon name={icons.undo_2}/>
      </button>
      <button
        class="ghost icon"
        aria-label="Redo"
        data-tip="Redo"
        disabled={not state.can_redo}
        on.click={state.redo_change()}
      >
        <Icon name={icons.redo_2}/>
      </button>
    </div>
  </header>
}

// Save This Offcut: a keep-or-burn queue for a carpenter's leftover boards.
import icons { Icon }
import widgets/dialog
import widgets/shortcuts { Command }
import widgets/tabs
import widgets/toasts
import widgets/tooltips
import ./decisions
import ./saved_texts
import ./state
import ./views/kitchens_screen { KitchensScreen }
import ./views/queue_screen { QueueScreen }
import ./views/sawing { SawingDialogs }
import ./views/set_aside { SetAsideWarnings }
import ./views/shopping_screen { ShoppingScreen }
import ./views/workshop_screen { WorkshopScreen }

// Nothing that was set aside is thrown away unless he has confirmed it.
claim before saved_texts.discard(_) { dialog.confirm returned true }

table Screen | title: Str {
  offcuts    | "Offcuts"
  kitchens   | "Kitchens"
  shopping   | "Shopping list"
  workshop   | "Workshop"
}

var screen = Screen.offcuts

type Shortcut = reserve | keep | scrap | undo | redo

const history_keys: List<Command<Shortcut>> = [
  Command { id: :undo, label: "Undo", keys: "mod+z" },
  Command { id: :redo, label: "Redo", keys: "mod+shift+z" },
]

const bench_keys: List<Command<Shortcut>> = [
  Command { id: :reserve, label: "Reserve", keys: "r" },
  Command { id: :keep, label: "Keep as stock", keys: "k" },
  Command { id: :scrap, label: "Scrap", keys: "s" },
]

live commands = if @screen == :offcuts { history_keys + bench_keys } else { history_keys }

fn run(shortcut: Shortcut) {
  match shortcut {
    :reserve => if decisions.can_reserve { decisions.reserve() }
    :keep => decisions.move_to(:stock)
    :scrap => decisions.move_to(:scrap)
    :undo => state.undo_change()
    :redo => state.redo_change()
  }
}

view Page() {
  var listener = shortcuts.Listener()

  // A key that's held down would otherwise decide on the whole queue.
  <div
    class="page"
    on.keydown={
      if not event.repeat and @listener.press(event, @commands) is some(shortcut) { run(shortcut) }
    }
  >
    <Masthead/>
    <main>
      <SetAsideWarnings/>
      <tabs.Panel id="screens">
        match @screen {
          :offcuts => <QueueScreen on.shop={@screen = :shopping}/>
          :kitchens => <KitchensScreen/>
          :shopping => <ShoppingScreen/>
          :workshop => <WorkshopScreen/>
        }
      </tabs.Panel>
    </main>
    <SawingDialogs/>
    <dialog.ConfirmDialog/>
    <toasts.ToastList/>
    <tooltips.Tooltips/>
  </div>
}

view Masthead() {
  <header class="masthead">
    <h1><img src="/icon.svg" alt=""/>"Save This Offcut"</h1>
    <tabs.Tabs
      id="screens"
      class="screens"
      aria-label="Screens"
      items={Screen.all}
      selected={@screen}
      on.select={@screen = value}
    >
      view label(item) { {item.title} }
    </tabs.Tabs>
    <p class="total">
      <strong>{state.money(state.total_saving)}</strong>
      " saved"
      <span class="wide-only">" on open quotes"</span>
    </p>
    <div class="history">
      <button
        class="ghost icon"
        aria-label="Undo"
        data-tip="Undo"
        disabled={not state.can_undo}
        on.click={state.undo_change()}
      >
        <Icon name={icons.undo_2}/>
      </button>
      <button
        class="ghost icon"
        aria-label="Redo"
        data-tip="Redo"
        disabled={not state.can_redo}
        on.click={state.redo_change()}
      >
        <Icon name={icons.redo_2}/>
      </button>
    </div>
  </header>
}

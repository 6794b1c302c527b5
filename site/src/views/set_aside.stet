// The warning about each saved text that isn't the open workshop, which stays until he discards it.
import browser
import icons { Icon }
import widgets/dialog
import ../saved_texts { SetAside }
import ../state

pub view SetAsideWarnings() {
  for saved in state.set_aside {
    <div class="alert warning" role="alert">
      <p>
        if saved.is_readable {
          "A tab with an earlier version of this page saved changes that aren't shown here. You can download its workshop as a backup, and restore that under Workshop."
        } else {
          "Something that was saved in this browser can't be read. You can download it just as it was saved, or restore a backup under Workshop."
        }
      </p>
      <div class="row">
        <button on.click={download(saved)}><Icon name={icons.download}/>"Download"</button>
        <button on.click={discard(saved.text)}>"Discard"</button>
      </div>
    </div>
  }
}

fn download(saved: SetAside) {
  name = if saved.is_readable { "offcuts.json" } else { "offcuts-unreadable.txt" }
  Files.download(File([saved.text], name))
}

action discard(text: Text) {
  skip if running

  if await dialog.confirm(
    "Discard this saved data?",
    detail: "It can't be had back, unless you've downloaded it. The workshop that's open stays as it is.",
    accept: "Discard it",
    is_destructive: true,
  ) {
    state.discard(text)
  }
}

// The warning about each saved text that the page can't open, which stays until he discards it.
import browser
import icons { Icon }
import widgets/dialog
import ../state

pub view SetAsideWarnings() {
  for text in state.set_aside key text {
    <div class="alert warning" role="alert">
      <p>
        "Something that was saved in this browser can't be read. You can download it just as it was saved, or restore a backup under Workshop."
      </p>
      <div class="row">
        <button on.click={Files.download(File([text], "offcuts-unreadable.txt"))}>
          <Icon name={icons.download}/>"Download"
        </button>
        <button on.click={discard(text)}>"Discard"</button>
      </div>
    </div>
  }
}

action discard(text: Text) {
  skip if running

  if await dialog.confirm(
    "Discard this saved data?",
    detail: "It can't be had back, unless you've downloaded it. The workshop that's open stays as it is.",
    accept: "Discard it",
    is_destructive: true,
  ) {
    state.discard(text)
  }
}

// Backups, and leaving the sample behind.
import browser
import icons { Icon }
import json
import uploads
import widgets/dialog
import widgets/toasts
import ../rules/workshop
import ../state

pub view BackupPanel() {
  <section class="panel">
    <header><h2>"Your data"</h2></header>
    <p class="muted">
      "It's kept in this browser, and sent nowhere. A backup also moves it to another device."
    </p>
    <div class="row">
      <button on.click={download()}><Icon name={icons.download}/>"Back up"</button>
      <uploads.FileButton
        accept=".json,application/json"
        multiple={false}
        on.files={for file in value { restore(file) }}
      >
        <Icon name={icons.upload}/>"Restore"
      </uploads.FileButton>
      <button on.click={start_afresh()}>"Start afresh"</button>
    </div>
  </section>
}

fn download() {
  Files.download(File([json.encode(state.shop)], "offcuts.json"))
}

action restore(file: File) {
  skip if running

  text = await Files.read_text(file)
  restored = workshop.from_backup(text else "") else return toasts.show(
    "That isn't a backup of a workshop, so nothing was changed.",
    kind: :error,
  )

  kitchens = restored.kitchens.size.with_noun("kitchen", "kitchens")
  offcuts = restored.offcuts.size.with_noun("offcut", "offcuts")
  detail = "It has {kitchens} and {offcuts}, and replaces everything that's here."
  if await dialog.confirm("Restore this backup?", detail: detail, accept: "Replace") {
    state.change(shop => shop = restored)
  }
}

pub action start_afresh() {
  skip if running

  detail = "This removes every kitchen and offcut. The materials and their prices stay."
  if await dialog.confirm(
    "Start with an empty rack?",
    detail: detail,
    accept: "Remove them",
    is_destructive: true,
  ) {
    state.change(shop => shop.start_afresh())
  }
}

pub view SampleNote() {
  <p class="sample">
    "Each offcut is tried against the kitchens you're quoting. These are samples. "
    <button class="link" on.click={start_afresh()}>"Start my own"</button>
  </p>
}

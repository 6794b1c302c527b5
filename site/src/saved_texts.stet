// What the browser holds besides the workshop that's open. Earlier versions of the page saved in
// the area :local, and this one saves in :unsent, which outlasts a crash.
import json
import page { StorageArea }
import ./rules/workshop { Workshop }

pub const key = "workshop"

// What an earlier version saved, which stands in until this one first saves. It isn't copied as the
// page opens, since that could overwrite newer work that's about to come back from a crash.
pub fn inherited() -> Text? {
  if Storage.get(:unsent, key) is not none { return none }
  Storage.get(:local, key)
}

pub fn read(text: Str) -> Workshop? { json.try_decode<Workshop>(text) }

// Before the slot saves over a text that it can't read, it copies that to "workshop.unread", or to
// "workshop.unread.2" and so on.
fn places() -> List<(StorageArea, Text)> {
  var found = List<(StorageArea, Text)>()
  for area in [StorageArea.local, :unsent] {
    for name in Storage.keys(area) {
      if name == key or name.starts_with("{key}.unread") { found.push((area, name)) }
    }
  }

  found
}

// Each text that was saved and can't be read, once.
pub fn set_aside() -> List<Text> {
  var texts = List<Text>()
  for (area, name) in places() {
    text = Storage.get(area, name) else continue
    is_open = name == key and read(text) is not none
    if not is_open and not texts.has(text) { texts.push(text) }
  }

  texts
}

// It goes by the text, since another tab may have moved that and saved a workshop in its place.
pub fn discard(text: Str) {
  for (area, name) in places() {
    if Storage.get(area, name) == text { _ = Storage.set(area, name, none) }
  }
}

// What the browser holds besides the workshop that's open. Earlier versions of the page saved in
// the area :local, and this one saves in :unsent, which outlasts a crash.
import crc
import json
import page { StorageArea }
import ./rules/workshop { Workshop }

pub const key = "workshop"

pub fn read(text: Str) -> Workshop? { json.try_decode<Workshop>(text) }

// What an earlier version saved, which stands in until this one first saves. It isn't copied as the
// page opens, since that could overwrite newer work that's about to come back from a crash.
pub fn inherited() -> Text? {
  if has_saved() { none } else { unsettled(:local, key) }
}

pub fn has_saved() -> Bool { Storage.get(:unsent, key) is not none }

// This follows a save that built on the inherited text.
pub fn take_over(text: Str) {
  if has_saved() and read(text) is not none { settle(key, text) }
}

// A text in :local is settled once it has been taken over or discarded. That's noted by its
// checksum, since a crash can undo a removal there, and a tab that's still open can save again.
fn settle(name: Str, text: Str) { _ = Storage.set(:unsent, note_key(name), checksum(text)) }

fn note_key(name: Str) -> Text { "{key}.settled/{name}" }
fn checksum(text: Str) -> Text { "{crc.crc32(0, text)}" }

fn unsettled(area: StorageArea, name: Str) -> Text? {
  text = try Storage.get(area, name)
  if area == :local and Storage.get(:unsent, note_key(name)) == checksum(text) {
    none
  } else {
    text
  }
}

// Before a slot saves over a text that it can't read, it copies that to "workshop.unread", or to
// "workshop.unread.2" and so on.
fn places() -> List<(StorageArea, Text)> {
  var found = List<(StorageArea, Text)>()
  for area in [StorageArea.local, :unsent] {
    for name in Storage.keys(area) {
      if name == key or name.starts_with("{key}.unread") { found.push((area, name)) }
    }
  }

  found
}

// One that can be read was saved by an earlier version's tab, after this one had taken over.
pub data SetAside { key text: Text, is_readable: Bool }

// Each text that's saved and isn't the workshop that's open, once.
pub fn set_aside() -> List<SetAside> {
  open_area: StorageArea = if has_saved() { :unsent } else { :local }
  var found = List<SetAside>()
  for (area, name) in places() {
    text = unsettled(area, name) else continue
    is_readable = name == key and read(text) is not none
    if is_readable and area == open_area { continue }
    if not found.any(it => it.text == text) { found.push(SetAside { text, is_readable }) }
  }

  found
}

// It goes by the text, since another tab may have moved that and saved a workshop in its place.
pub fn discard(text: Str) {
  for (area, name) in places() {
    if Storage.get(area, name) != text { continue }

    _ = Storage.set(area, name, none)
    if area == :local { settle(name, text) }
  }
}

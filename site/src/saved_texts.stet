// What the browser holds besides the workshop that's open. Earlier versions of the page saved in
// the area :local, and this one saves in :unsent, which outlasts a crash.
import json
import ./rules/workshop { Workshop }

pub const key = "workshop"

// What an earlier version saved, which stands in until this one first saves. It isn't copied as the
// page opens, since that could overwrite newer work that's about to come back from a crash.
pub fn inherited() -> Text? {
  if Storage.get(:unsent, key) is not none { return none }
  Storage.get(:local, key)
}

pub fn read(text: Str) -> Workshop? { json.try_decode<Workshop>(text) }

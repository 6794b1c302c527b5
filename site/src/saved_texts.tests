import random
import test_tabs { BrowserTab, css, open_blank_tab, open_tab, wait }
import ./pages { bay }
import ./rules/helpers { offcut, reserve, sides, workshop_with }

with test_tabs

// No. 1 is reserved, and the other offcuts are in the queue.
fn saved_with(offcut_count: Size) -> Text {
  var shop = workshop_with([sides(7)], List.filled(offcut_count, offcut(800, 600)))
  reserve(edit shop, 1, 1, "Side")
  json.encode(shop)
}

fn rack(tab: BrowserTab) -> List<Text> { ["reserved", "queue", "stock"].map(it => bay(tab, it)) }

fn open_earlier(text: Str) -> BrowserTab {
  tab = open_blank_tab()
  tab.store(:local, "workshop", text)
  tab.visit("/")
  tab
}

test "a workshop that an earlier version saved opens as it was, for Undo and a second tab too" {
  first = open_earlier(saved_with(3))
  second = open_tab("/")
  expect rack(first) == ["1", "2 3", ""]
  first.click("Keep")
  expect rack(second) == ["1", "3", "2"]
  first.click("Undo")
  expect rack(second) == ["1", "2 3", ""]

  second.click("Keep")
  first.reload()
  expect rack(first) == ["1", "3", "2"]
}

test "the first change builds on the last thing that an earlier version saved" {
  tab = open_earlier(saved_with(2))
  tab.store(:local, "workshop", saved_with(3), is_heard: each(true, false))
  tab.click("Keep")
  tab.reload()
  expect rack(tab) == ["1", "3", "2"]
}

test "it's still there if the browser had no room for the first change" {
  tab = open_earlier(saved_with(3))
  tab.set_storage_full(true)
  tab.click("Keep")
  tab.click("Keep")
  expect rack(tab) == ["1", "", "2 3"]
  tab.reload()
  expect rack(tab) == ["1", "2 3", ""]
}

fn cut_short(text: Str) -> Text { text[..text.size - 20] }

fn discard_first(tab: BrowserTab, answer: Str = "Discard it") {
  tab.click(css(".alert:nth-of-type(1) button", text: "Discard"))
  tab.click(answer)
}

test "it says so when what's saved can't be read" {
  tab = open_tab("/")
  tab.store(:local, "workshop", "\{\"kerf\": 0}")
  tab.reload()
  expect tab.has_text(css(".alert"), "can't be read")
}

test "a damaged workshop can be downloaded through changes and reloads, until he discards it" {
  damaged = cut_short(saved_with(3))
  tab = open_earlier(damaged)
  expect tab.has_text(css(".alert"), "can't be read")
  tab.click("Keep")
  tab.reload()
  expect tab.has_text(css(".alert"), "can't be read")
  tab.click("Download")
  expect tab.downloads().map(it => it.text()) == [damaged]

  discard_first(tab)
  tab.reload()
  expect tab.count(css(".alert")) == 0 and bay(tab, "stock") == "1 12"
}

// Downloads everything that's on offer.
fn on_offer(tab: BrowserTab) -> List<Text> {
  earlier = tab.downloads().size
  for i in 1..=tab.count(css(".alert")) {
    tab.click(css(".alert:nth-of-type({i}) button", text: "Download"))
  }

  // After ten downloads in quick succession, the rest come a moment later.
  wait(2s)
  tab.downloads()[earlier..].map(it => it.text())
}

const damage: List<Text> = ["", "\{\"kerf\": 0}", "\u{feff} Eiche × 2\r\n\t\"🪚\" \\u00d7\n"]

type Step = damage | unheard_damage | change | undo | reload | discard | decline | start_afresh

// Returns what should be on offer afterwards.
fn take_step(step: Step, tab: BrowserTab, kept: [Text], new_text: Str) -> List<Text> {
  match step {
    :damage | :unheard_damage => {
      // What was there is first set aside, so that it's the page that keeps or loses it.
      _ = take_step(:change, tab, kept, "")
      tab.store(:unsent, "workshop", new_text, is_heard: step == :damage)
      if step == :unheard_damage { _ = take_step(:change, tab, kept, "") }
      return kept + [Text(new_text)]
    }
    :change => {
      is_thin = tab.value("Width of the saw's cut") == "2"
      tab.type("Width of the saw's cut", if is_thin { "4 mm" } else { "2 mm" })
    }
    :undo => tab.press("ctrl+z")
    :reload => {
      tab.reload()
      tab.click("Workshop")
    }
    :discard => if on_offer(tab).first() is some(first) {
      discard_first(tab)
      return kept.filter(it => it != first)
    }
    :decline => if not kept.is_empty() { discard_first(tab, answer: "Cancel") }
    :start_afresh => {
      tab.click("Start afresh")
      tab.click("Remove them")
    }
  }

  kept
}

test "whatever can't be read is on offer, exactly as it was saved, until he discards just that" {
  set_time_limit(120s)
  var rng = random.new(each(0..3)), kept = List<Text>(), steps: List<Step> = Step.all
  tab = open_blank_tab()
  for i, name in ["workshop", "workshop.unread", "workshop.unread.2"] {
    kept.push(damage[(i + rng.below(2)) % damage.size] + "!".repeat(i))
    tab.store(:local, name, kept[i])
  }

  tab.visit("/")
  tab.click("Workshop")
  steps.extend([:damage, :discard, :reload])
  rng.shuffle(edit steps)
  for i, step in steps {
    kept = take_step(step, tab, kept, "{damage[i % damage.size]}{i}")
    expect on_offer(tab).sorted() == kept.sorted()
  }
}

test "another tab's warning goes when he discards the data, and what it has saved since stays" {
  first = open_tab("/")
  first.store(:unsent, "workshop", "damaged")
  second = open_tab("/")
  first.click("Discard")
  second.click("Keep")
  first.click("Discard it")
  expect first.count(css(".alert")) == 0 and second.count(css(".alert")) == 0
  first.reload()
  expect first.count(css(".alert")) == 0 and bay(first, "stock") == "1 12"
}

test "it stays on offer if the browser has no room to set it aside" {
  tab = open_tab("/")
  tab.store(:unsent, "workshop", "damaged")
  tab.set_storage_full(true)
  tab.click("Keep")
  tab.reload()
  expect on_offer(tab) == ["damaged"]
}

test "what an earlier version's tab saves after this one has taken over is offered too" {
  tab = open_earlier(saved_with(3))
  tab.click("Keep")
  tab.reload()
  expect on_offer(tab) == []

  tab.store(:local, "workshop", saved_with(4))
  expect tab.has_text(css(".alert"), "an earlier version of this page")
  tab.click("Keep")
  tab.reload()
  expect on_offer(tab) == [saved_with(4)] and rack(tab) == ["1", "", "2 3"]
  discard_first(tab)
  tab.reload()
  expect on_offer(tab) == [] and rack(tab) == ["1", "", "2 3"]
}

test "the workshop that was taken over doesn't come back when a later one is damaged" {
  tab = open_earlier(saved_with(3))
  tab.click("Keep")
  tab.store(:unsent, "workshop", "damaged")
  tab.reload()
  expect on_offer(tab) == ["damaged"] and tab.is_visible("Start my own")
  discard_first(tab)
  expect on_offer(tab) == [] and tab.is_visible("Start my own")
}

test "discarding leaves the open workshop as it is, even if the damaged text was its only copy" {
  tab = open_earlier(saved_with(3))
  tab.click("Keep")
  tab.store(:unsent, "workshop", "damaged")
  expect rack(tab) == ["1", "3", "2"]
  discard_first(tab)
  expect rack(tab) == ["1", "3", "2"]
  tab.reload()
  expect on_offer(tab) == [] and rack(tab) == ["1", "3", "2"]
}

test "a saved workshop still opens if its numbering would be refused in a backup" {
  tab = open_earlier(saved_with(3).replace(`"next_offcut":4`, `"next_offcut":9223372036854775807`))
  expect rack(tab) == ["1", "2 3", ""] and on_offer(tab) == []
}

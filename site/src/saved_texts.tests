import test_tabs { BrowserTab, css, open_blank_tab, open_tab }
import ./pages { bay }
import ./rules/helpers { offcut, reservation_of, workshop_with }

with test_tabs

// No. 1 is reserved, and the other offcuts are in the queue.
fn saved_with(offcut_count: Size) -> Text {
  var shop = workshop_with(7, List.filled(offcut_count, offcut(800, 600)))
  shop.reserve(1, reservation_of(shop, 1, 1))
  json.encode(shop)
}

fn rack(tab: BrowserTab) -> List<Text> { ["reserved", "queue", "stock"].map(it => bay(tab, it)) }

fn open_earlier(text: Str) -> BrowserTab {
  tab = open_blank_tab()
  tab.store(:local, "workshop", text)
  tab.visit("/")
  tab
}

test "a workshop that an earlier version saved opens as it was, for Undo and a second tab too" {
  first = open_earlier(saved_with(3))
  second = open_tab("/")
  expect rack(first) == ["1", "2 3", ""]
  first.click("Keep")
  expect rack(second) == ["1", "3", "2"]
  first.click("Undo")
  expect rack(second) == ["1", "2 3", ""]

  second.click("Keep")
  first.reload()
  expect rack(first) == ["1", "3", "2"]
}

test "the first change builds on the last thing that an earlier version saved" {
  tab = open_earlier(saved_with(2))
  tab.store(:local, "workshop", saved_with(3), is_heard: each(true, false))
  tab.click("Keep")
  tab.reload()
  expect rack(tab) == ["1", "3", "2"]
}

test "it's still there if the browser had no room for the first change" {
  tab = open_earlier(saved_with(3))
  tab.set_storage_full(true)
  tab.click("Keep")
  tab.click("Keep")
  expect rack(tab) == ["1", "", "2 3"]
  tab.reload()
  expect rack(tab) == ["1", "2 3", ""]
}

fn cut_short(text: Str) -> Text { text[..text.size - 20] }

fn discard_first(tab: BrowserTab, answer: Str = "Discard it") {
  tab.click(css(".alert:nth-of-type(1) button", text: "Discard"))
  tab.click(answer)
}

test "a damaged workshop can be downloaded through changes and reloads, until he discards it" {
  damaged = cut_short(saved_with(3))
  tab = open_earlier(damaged)
  expect tab.has_text(css(".alert"), "can't be read")
  tab.click("Keep")
  tab.reload()
  expect tab.has_text(css(".alert"), "can't be read")
  tab.click("Download")
  expect tab.downloads().map(it => it.text()) == [damaged]

  discard_first(tab)
  tab.reload()
  expect tab.count(css(".alert")) == 0 and bay(tab, "stock") == "1 12"
}

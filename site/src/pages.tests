// Helpers for the page tests, most of which open the small workshop of rules/helpers.tests.
import json
import test_tabs { BrowserTab, css, open_blank_tab }
import ./rules/workshop { Workshop }

pub fn open_workshop(shop: Workshop) -> BrowserTab {
  tab = open_blank_tab()
  tab.visit("/")
  save_elsewhere(tab, shop)
  tab.reload()
  tab
}

pub fn saved_in(tab: BrowserTab) -> Workshop {
  json.decode<Workshop>(tab.stored(:unsent, "workshop") else panic("nothing is saved"))
}

// Another tab saves this workshop. Unless it's heard, this tab goes on showing the one that it had.
pub fn save_elsewhere(tab: BrowserTab, shop: Workshop, is_heard: Bool = true) {
  tab.store(:unsent, "workshop", json.encode(shop), is_heard: is_heard)
}

// Those of a cutting list or the price list.
pub fn rows(tab: BrowserTab) -> List<Text> { tab.texts(css("tbody tr:has(button)")) }

// The numbers on the offcuts in one bay of the rack.
pub fn bay(tab: BrowserTab, name: Str) -> Text { tab.texts(css(".bay-{name} .timber")).join(" ") }

pub fn advice_shown(tab: BrowserTab) -> List<Text> {
  tab.texts(css(".verdict h3, .verdict .reason"))
}

pub fn pick(tab: BrowserTab, id: Int) { tab.click(css(".plank[aria-label^='Offcut {id},']")) }

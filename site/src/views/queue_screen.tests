// The wood that's off the bench: what's pointed out about it, and the question before it's burned.
import test_tabs { css }
import ../pages { bay, open_workshop, pick }
import ../rules/helpers { doors_and_shelves, oak, offcut, part, scrap, sides, workshop_with }
import ../rules/workshop { Workshop }

with test_tabs

test "a useful offcut on the scrap pile still shows its worth, and can be rescued" {
  tab = open_workshop(workshop_with([sides(7)], [offcut(800, 600)]))
  tab.click("Scrap")
  expect tab.texts(css(".bay-scrap .tag")) == ["£96"]
  pick(tab, 1)
  tab.click("Back to the queue")
  tab.click("Reserve")
  expect bay(tab, "reserved") == "1"
}

test "when the queue is clear, it points out stock that would save money" {
  tab = open_workshop(workshop_with([sides(7)], [offcut(800, 600)]))
  tab.click("Keep")
  expect tab.is_visible("Take another look at No. 1, which could still save money.")
}

test "stock that could make an oversize part is tagged, and pointed out once the queue is clear" {
  tab = open_workshop(
    workshop_with(
      [part("Plinth", 1, 2700, 140, material: oak), part("Stile", 2, 2000, 70, material: oak)],
      [offcut(2800, 150, material: oak)],
    )
  )
  tab.click("Keep")
  expect tab.texts(css(".bay-stock .tag")) == ["Needed"]
  expect tab.texts(css(".overlooked")) == ["No. 1 could make a part that can't come from new wood."]
}

// ---- Emptying the scrap pile

test "kindling is burned at once, and scrap that would save a sheet only once he has confirmed" {
  tab = open_workshop(workshop_with([sides(7)], [offcut(800, 600), offcut(9, 9)]))
  pick(tab, 2)
  tab.click("Scrap")
  tab.click("Empty the scrap pile")
  expect (bay(tab, "queue"), bay(tab, "scrap")) == ("1", "")

  tab.click("Scrap")
  tab.click("Empty the scrap pile")
  expect tab.is_visible("No. 1 could still save money.")
  tab.click("Cancel")
  expect bay(tab, "scrap") == "1"
  tab.click("Empty the scrap pile")
  tab.click("Empty it")
  expect tab.is_visible("The rack is empty")
}

test "it asks about two offcuts that would save a sheet together" {
  tab = open_workshop(workshop_with([sides(8)], [offcut(800, 600), offcut(800, 600)]))
  for _ in 0..2 { tab.press("s") }
  tab.click("Empty the scrap pile")
  expect tab.is_visible("No. 1 and No. 2 could still save money.")
}

test "it asks about scrap that holds sides just when the queue had a price on it" {
  set_time_limit(120s)
  shop = workshop_with([sides(each(6, 7, 8, 9))], List.filled(3, offcut(800, 600)))
  scrapped = each(1, 2, 3)
  tab = open_workshop(shop)
  is_worth_money = tab.count(css(".plank[aria-label^='Offcut 1,'] .tag")) > 0
  for id in 1..=scrapped {
    pick(tab, id)
    tab.press("s")
  }

  tab.click("Empty the scrap pile")
  expect tab.count(css("dialog")) == Int(is_worth_money)
}

test "it gives both reasons at once, and one Undo puts the whole pile back" {
  tab = open_workshop(
    workshop_with(
      [part("Plinth", 1, 2700, 140, material: oak), sides(1)],
      [scrap(2800, 150, material: oak), scrap(730, 570)],
    )
  )
  tab.click("Empty the scrap pile")
  expect tab.texts(css("dialog p"))
    == ["No. 1 could make a part that can't come from new wood. No. 2 could still save money."]
  tab.click("Empty it")
  expect tab.is_visible("The rack is empty")

  tab.click("Undo")
  expect bay(tab, "scrap") == "1 2" and tab.texts(css(".bay-scrap .tag")) == ["Needed", "£96"]
  expect tab.is_visible("None is reserved, so the quotes are as they were.")
}

// Presses the button, and cancels if there's a question. Returns what that said.
fn question_for(shop: Workshop) -> Text? {
  tab = open_workshop(shop)
  pile = bay(tab, "scrap")
  tab.click("Empty the scrap pile")
  if tab.count(css("dialog")) == 0 {
    expect bay(tab, "scrap") == ""
    return none
  }

  question = tab.texts(css("dialog p")).join(" ")
  tab.click("Cancel")
  expect bay(tab, "scrap") == pile
  question
}

test "it asks about a pair that would save a sheet once the pair in the queue has saved another" {
  (length, expected) =
    each((1210, some(Text("No. 3 and No. 4 could still save money."))), (1190, none))
  shop = workshop_with(
    [part("Panel", 4, 1200, 1220)],
    List.filled(2, offcut(1250, 1220)) + List.filled(2, scrap(length, 1220)),
  )
  expect question_for(shop) == expected
}

test "it asks about scrap that holds a part that's too big for new wood" {
  shop =
    workshop_with([part("Plinth", 1, 2700, 140, material: oak)], [scrap(2800, 150, material: oak)])
  expect question_for(shop) == "No. 1 could make a part that can't come from new wood."
}

test "it doesn't ask about scrap that holds a part but can save nothing" {
  shop =
    workshop_with([part("Panel", 1, 1500, 1220), part("Shelf", 1, 900, 300)], [scrap(950, 350)])
  expect question_for(shop) is none
}

test "it asks about two offcuts that could share the parts of a sheet" {
  shop = doors_and_shelves([scrap(1050, 650), scrap(1050, 650)])
  expect question_for(shop) == "No. 1 and No. 2 could still save money."
}

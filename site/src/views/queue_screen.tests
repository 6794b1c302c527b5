// When emptying the scrap pile asks first.
import test_tabs { BrowserTab, css }
import ../pages { bay, open_workshop }
import ../rules/helpers { doors_and_shelves, oak, offcut, part, scrap, workshop_with }
import ../rules/workshop { Workshop }

with test_tabs

// Presses the button, and cancels if there's a question. Returns what that said.
fn question_for(shop: Workshop) -> Text? {
  tab = open_workshop(shop)
  pile = bay(tab, "scrap")
  tab.click("Empty the scrap pile")
  if tab.count(css("dialog")) == 0 {
    expect bay(tab, "scrap") == ""
    return none
  }

  question = tab.texts(css("dialog p")).join(" ")
  tab.click("Cancel")
  expect bay(tab, "scrap") == pile
  question
}

test "it asks about a pair that would save a sheet once the pair in the queue has saved another" {
  (length, expected) =
    each((1210, some(Text("No. 3 and No. 4 could still save money."))), (1190, none))
  shop = workshop_with(
    [part("Panel", 4, 1200, 1220)],
    List.filled(2, offcut(1250, 1220)) + List.filled(2, scrap(length, 1220)),
  )
  expect question_for(shop) == expected
}

test "it asks about scrap that holds a part that's too big for new wood" {
  shop =
    workshop_with([part("Plinth", 1, 2700, 140, material: oak)], [scrap(2800, 150, material: oak)])
  expect question_for(shop) == "No. 1 could make a part that can't come from new wood."
}

test "it doesn't ask about scrap that holds a part but can save nothing" {
  shop =
    workshop_with([part("Panel", 1, 1500, 1220), part("Shelf", 1, 900, 300)], [scrap(950, 350)])
  expect question_for(shop) is none
}

test "it asks about two offcuts that could share the parts of a sheet" {
  shop = doors_and_shelves([scrap(1050, 650), scrap(1050, 650)])
  expect question_for(shop) == "No. 1 and No. 2 could still save money."
}

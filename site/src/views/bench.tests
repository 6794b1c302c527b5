// What the bench offers for wood that he'd be sorry to lose.
import test_tabs { BrowserTab, css }
import ../pages { advice_shown, bay, open_workshop }
import ../rules/helpers { doors_and_shelves, forge, mill, oak, offcut, part, workshop_with }
import ../rules/records { Offcut, Pile }
import ../rules/workshop { Workshop }

with test_tabs

// The Mill's quote, and the warnings on any quote.
fn quoted(tab: BrowserTab) -> (Text, List<Text>) {
  (tab.texts(css(".quote .cost"))[0], tab.texts(css(".quote .warning")))
}

const left_out: Text = "This leaves out 1 part too big to come from a new sheet or board."

fn plinth_and_stiles(plinth_for: Int) -> Workshop {
  workshop_with(
    [
      part("Plinth", 1, 2700, 140, kitchen: plinth_for, material: oak),
      part("Stile", 2, 2000, 70, material: oak),
    ],
    [offcut(2800, 150, material: oak)],
  )
}

test "the only wood that can make a plinth is offered for that first, and then for the stiles" {
  tab = open_workshop(plinth_and_stiles(each(mill, forge)))
  expect quoted(tab) == ("£38.00", [left_out])
  expect tab.texts(css(".bench .parts")) == ["1 × Plinth (2700 × 140)"]
  expect advice_shown(tab)[0] == "New wood won't do"
  expect tab.has_text(css(".reason"), "1 × Plinth (2700 × 140) can't come from new wood.")
  expect tab.texts(css(".options small")) == ["no saving", "saves £38"]
  tab.click("Reserve")
  expect quoted(tab) == ("£38.00", [])

  tab.click("Undo")
  tab.click("Mill saves £38")
  expect tab.texts(css(".bench .parts")) == ["2 × Stile (2000 × 70)"]
  expect advice_shown(tab)[0] == "Saves £38.00"
  tab.click("Reserve")
  expect quoted(tab) == ("£0.00", [left_out])
}

test "an offcut with room for the plinth and a rail is drawn with both, and saves the rail's board" {
  tab = open_workshop(
    workshop_with(
      [part("Plinth", 1, 2700, 140, material: oak), part("Rail", 1, 716, 70, material: oak)],
      [offcut(3500, 150, material: oak)],
    )
  )
  expect tab.texts(css(".bench .parts")) == ["1 × Plinth (2700 × 140), 1 × Rail (716 × 70)"]
  expect advice_shown(tab) == [
    "Saves £38.00",
    "1 × Plinth (2700 × 140) can't come from new wood. Cut these parts from it, and Mill needs 1 board less.",
  ]
  expect tab.count(css(".options")) == 0
  tab.click("Reserve")
  expect quoted(tab) == ("£0.00", [])
}

test "stock that could make an oversize part is tagged, and pointed out once the queue is clear" {
  tab = open_workshop(plinth_and_stiles(mill))
  tab.click("Keep")
  expect tab.texts(css(".bay-stock .tag")) == ["Needed"]
  expect tab.texts(css(".overlooked")) == ["No. 1 could make a part that can't come from new wood."]
}

test "two offcuts that could each hold a door are offered the shelves, which empties a sheet" {
  (length, pile) = each((1050, Pile.queue), (1850, Pile.stock))
  tab = open_workshop(doors_and_shelves([
    offcut(1050, 650),
    Offcut { ..offcut(length, 650), pile },
  ]))
  expect quoted(tab) == ("£288.00", [])
  expect tab.texts(css(".verdict .eyebrow, .verdict h3")) == ["Better together", "Saves £96.00"]
  expect tab.texts(css(".bench .parts, .partners p"))
    == ["1 × Shelf (1000 × 400)", "With No. 2: 1 × Shelf (1000 × 400)"]
  tab.click("Reserve both")
  tab.reload()
  expect quoted(tab) == ("£192.00", []) and bay(tab, "queue") == ""
}

test "one of those offcuts saves nothing alone" {
  tab = open_workshop(doors_and_shelves([offcut(1050, 650)]))
  expect advice_shown(tab)[0] == "Saves nothing yet"
}

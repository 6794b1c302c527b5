// What the bench offers for wood that he'd be sorry to lose.
import test_tabs { BrowserTab, css }
import ../pages { advice_shown, bay, open_workshop, pick }
import ../rules/helpers { forge, mill, oak, offcut, part, with_offcuts }
import ../rules/workshop { Workshop }

with test_tabs

// The Mill's quote, and the warnings on any quote.
fn quoted(tab: BrowserTab) -> (Text, List<Text>) {
  (tab.texts(css(".quote .cost"))[0], tab.texts(css(".quote .warning")))
}

const left_out: Text = "This leaves out 1 part too big to come from a new sheet or board."

fn plinth_and_stiles(plinth_for: Int) -> Workshop {
  with_offcuts(
    [
      part("Plinth", 1, 2700, 140, kitchen: plinth_for, material: oak),
      part("Stile", 2, 2000, 70, material: oak),
    ],
    [offcut(2800, 150, material: oak)],
  )
}

test "the only wood that can make a plinth is offered for that first, and then for the stiles" {
  tab = open_workshop(plinth_and_stiles(each(mill, forge)))
  expect quoted(tab) == ("£38.00", [left_out])
  expect tab.texts(css(".bench .parts")) == ["1 × Plinth (2700 × 140)"]
  expect advice_shown(tab)[0] == "New wood won't do"
  expect tab.has_text(css(".reason"), "1 × Plinth (2700 × 140) can't come from new wood.")
  expect tab.texts(css(".options small")) == ["no saving", "saves £38"]
  tab.click("Reserve")
  expect quoted(tab) == ("£38.00", [])

  tab.click("Undo")
  tab.click("Mill saves £38")
  expect tab.texts(css(".bench .parts")) == ["2 × Stile (2000 × 70)"]
  expect advice_shown(tab)[0] == "Saves £38.00"
  tab.click("Reserve")
  expect quoted(tab) == ("£0.00", [left_out])
}

test "an offcut with room for the plinth and a rail is drawn with both, and saves the rail's board" {
  tab = open_workshop(
    with_offcuts(
      [part("Plinth", 1, 2700, 140, material: oak), part("Rail", 1, 716, 70, material: oak)],
      [offcut(3500, 150, material: oak)],
    )
  )
  expect tab.texts(css(".bench .parts")) == ["1 × Plinth (2700 × 140), 1 × Rail (716 × 70)"]
  expect advice_shown(tab) == [
    "Saves £38.00",
    "1 × Plinth (2700 × 140) can't come from new wood. Cut these parts from it, and Mill needs 1 board less.",
  ]
  expect tab.count(css(".options")) == 0
  tab.click("Reserve")
  expect quoted(tab) == ("£0.00", [])
}

test "stock that could make an oversize part is tagged, and pointed out once the queue is clear" {
  tab = open_workshop(plinth_and_stiles(mill))
  tab.click("Keep")
  expect tab.texts(css(".bay-stock .tag")) == ["Needed"]
  expect tab.texts(css(".overlooked")) == ["No. 1 could make a part that can't come from new wood."]
}

// Saving and Undo.
import test_tabs { BrowserTab, css, open_tab }
import ./pages { bay, open_workshop, pick, save_elsewhere, saved_in }
import ./rules/helpers { extent, offcut, part, ply, reserve, sides, workshop_with }
import ./rules/records { Material, Part }

with test_tabs

test "reservations keep their order through a reload, so the same offcut keeps the credit" {
  var saved = workshop_with([sides(8)], [offcut(800, 600), offcut(800, 600)])
  for id in [2, 1] { reserve(edit saved, id, 1, "Side") }
  tab = open_workshop(saved)
  tab.click("Workshop")
  tab.type("Currency", "Euros (€)")
  tab.reload()
  expect bay(tab, "reserved") == "2 1"
  pick(tab, 1)
  expect tab.has_text(css(".reason"), "Reserving it saved 1 sheet, worth €96.00.")
}

test "Undo goes back 100 changes, and no further" {
  set_time_limit(120s)
  saw_width = "Width of the saw's cut"
  tab = open_workshop(workshop_with([]))
  tab.click("Workshop")
  tab.type(saw_width, "5 mm")
  for change in 0..100 {
    tab.type(saw_width, if change % 2 == 0 { "2 mm" } else { "4 mm" })
  }

  for _ in 0..100 {
    expect not tab.is_disabled("Undo")
    tab.click("Undo")
  }

  expect tab.is_disabled("Undo") and tab.value(saw_width) == "5"
}

test "Undo still works when the browser has no room to save" {
  tab = open_workshop(workshop_with([sides(7)], [offcut(800, 600)]))
  tab.set_storage_full(true)
  tab.click("Scrap")
  tab.click("Undo")
  expect bay(tab, "queue") == "1"
}

// ---- Two tabs at once
// Whatever this tab was in the middle of, what the other has saved stays saved.

test "two tabs see each other's reservations, and Undo doesn't erase the other's" {
  first =
    open_workshop(workshop_with([sides(1)], [offcut(800, 600), offcut(800, 600), offcut(9, 9)]))
  second = open_tab("/")
  pick(second, 3)
  second.click("Scrap")
  pick(second, 2)
  first.click("Reserve")
  expect second.is_disabled("Reserve") and second.is_disabled("Undo")
  expect second.has_text(css(".reason"), "Every part in 18 mm ply is already reserved.")
}

test "a team is refused whole if another tab has just taken one of its offcuts" {
  var saved = workshop_with([sides(8)], [offcut(800, 600), offcut(800, 600)])
  tab = open_workshop(saved)

  // The page has yet to hear of this, so the bench still offers both.
  saved.move_offcut(2, :scrap)
  save_elsewhere(tab, saved, is_heard: false)
  tab.click("Reserve both")
  expect tab.is_visible("That layout no longer suits the offcut, so nothing was reserved.")
  expect bay(tab, "reserved") == ""
  tab.reload()
  expect (bay(tab, "queue"), bay(tab, "reserved"), bay(tab, "scrap")) == ("1", "", "2")
}

test "saving a form doesn't put back what another tab has corrected since it was opened" {
  first = open_workshop(workshop_with([sides(7)]))
  second = open_tab("/")
  for tab in [first, second] {
    tab.click("Kitchens")
    tab.click("Edit Side")
  }

  second.type("Quantity", "14")
  second.click("Save")
  first.type("Name", "End")
  first.click("Save")
  expect first.is_visible(
    "Another tab has changed that, so this wasn't saved. Close it and open it again."
  )
  expect second.texts(css(".quote .cost")) == ["£288.00"]
}

test "Undo doesn't erase an offcut that another tab has only just added" {
  var saved = workshop_with([sides(7)], [offcut(800, 600)])
  tab = open_workshop(saved)
  tab.click("Keep")

  saved.move_offcut(1, :stock)
  _ = saved.add_offcut(offcut(900, 600))
  save_elsewhere(tab, saved, is_heard: false)
  tab.click("Undo")
  tab.reload()
  expect (bay(tab, "queue"), bay(tab, "stock")) == ("2", "1")
}

type Record = part | offcut | material

// The tests rename it, so it can't be found by its name.
fn first_part(saved: Workshop) -> Int { saved.parts.keys()[0] }

// The other tab's work, on each kind of record.
fn remeasure(record: Record, edit saved: Workshop) {
  match record {
    :part => saved.change_part(first_part(saved), Part { ..sides(7), extent: extent(700, 500) })
    :offcut => saved.change_offcut(1, ply, extent(790, 590), "")
    :material => {
      saved.change_material(ply, Material { ..saved.materials[ply], extent: extent(2500, 1250) })
    }
  }
}

fn size_of(record: Record, saved: Workshop) -> Text {
  match record {
    :part => saved.parts[first_part(saved)].extent.label()
    :offcut => saved.offcuts[1].extent.label()
    :material => saved.materials[ply].extent.label()
  }
}

fn words_on(record: Record, saved: Workshop) -> Text {
  match record {
    :part => saved.parts[first_part(saved)].name
    :offcut => saved.offcuts[1].note
    :material => saved.materials[ply].name
  }
}

fn start_rewording(record: Record, tab: BrowserTab) {
  (screen, button, field) = match record {
    :part => ("Kitchens", "Edit Side", "Name")
    :offcut => ("Offcuts", "Edit this offcut", "Note")
    :material => ("Workshop", "Edit 18 mm ply", "Name")
  }

  tab.click(screen)
  tab.click(button)
  tab.type(field, "reworded")
}

// Returns the workshop as the other tab left it.
fn remeasure_elsewhere(record: Record, tab: BrowserTab, is_heard: Bool) -> Workshop {
  var saved = saved_in(tab)
  remeasure(record, edit saved)
  save_elsewhere(tab, saved, is_heard: is_heard)
  saved
}

test "no form erases another tab's work, and only a change to its own record holds it up" {
  set_time_limit(120s)
  (here, there) = (Record.all[each(0..3)], Record.all[each(0..3)])
  tab = open_workshop(workshop_with([sides(7)], [offcut(800, 600)]))
  start_rewording(here, tab)
  theirs = remeasure_elsewhere(there, tab, each(true, false))
  tab.click("Save")

  expect size_of(there, saved_in(tab)) == size_of(there, theirs)
  expect (words_on(here, saved_in(tab)) == "reworded") == (here != there)
  expect tab.count(css("dialog")) == Int(here == there)
}

test "nor does any button, before this tab has heard of that work" {
  tab = open_workshop(
    workshop_with([sides(7)], [offcut(800, 600), offcut(800, 600), offcut(800, 600)])
  )
  for button in ["Keep", "Keep", "Undo"] { tab.click(button) }
  theirs = remeasure_elsewhere(:offcut, tab, false)
  tab.click(each("Undo", "Redo", "Reserve", "Keep", "Scrap"))
  expect saved_in(tab).offcuts[1] == theirs.offcuts[1]
}

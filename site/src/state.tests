// Two tabs at once. Whatever this tab was in the middle of, what the other has saved stays saved.
import test_tabs { BrowserTab, css }
import ./pages { open_workshop, save_elsewhere, saved_in }
import ./rules/helpers { extent, offcut, part, ply, sides, workshop_with }
import ./rules/records { Material, Part }

with test_tabs

type Record = part | offcut | material

// The tests rename it, so it can't be found by its name.
fn first_part(saved: Workshop) -> Int { saved.parts.keys()[0] }

// The other tab's work, on each kind of record.
fn remeasure(record: Record, edit saved: Workshop) {
  match record {
    :part => saved.change_part(first_part(saved), Part { ..sides(7), extent: extent(700, 500) })
    :offcut => saved.change_offcut(1, ply, extent(790, 590), "")
    :material => {
      saved.change_material(ply, Material { ..saved.materials[ply], extent: extent(2500, 1250) })
    }
  }
}

fn size_of(record: Record, saved: Workshop) -> Text {
  match record {
    :part => saved.parts[first_part(saved)].extent.label()
    :offcut => saved.offcuts[1].extent.label()
    :material => saved.materials[ply].extent.label()
  }
}

fn words_on(record: Record, saved: Workshop) -> Text {
  match record {
    :part => saved.parts[first_part(saved)].name
    :offcut => saved.offcuts[1].note
    :material => saved.materials[ply].name
  }
}

fn start_rewording(record: Record, tab: BrowserTab) {
  (screen, button, field) = match record {
    :part => ("Kitchens", "Edit Side", "Name")
    :offcut => ("Offcuts", "Edit this offcut", "Note")
    :material => ("Workshop", "Edit 18 mm ply", "Name")
  }

  tab.click(screen)
  tab.click(button)
  tab.type(field, "reworded")
}

// Returns the workshop as the other tab left it.
fn remeasure_elsewhere(record: Record, tab: BrowserTab, is_heard: Bool) -> Workshop {
  var saved = saved_in(tab)
  remeasure(record, edit saved)
  save_elsewhere(tab, saved, is_heard: is_heard)
  saved
}

test "no form erases another tab's work, and only a change to its own record holds it up" {
  set_time_limit(120s)
  (here, there) = (Record.all[each(0..3)], Record.all[each(0..3)])
  tab = open_workshop(workshop_with([sides(7)], [offcut(800, 600)]))
  start_rewording(here, tab)
  theirs = remeasure_elsewhere(there, tab, each(true, false))
  tab.click("Save")

  expect size_of(there, saved_in(tab)) == size_of(there, theirs)
  expect (words_on(here, saved_in(tab)) == "reworded") == (here != there)
  expect tab.count(css("dialog")) == Int(here == there)
}

test "nor does any button, before this tab has heard of that work" {
  tab = open_workshop(
    workshop_with([sides(7)], [offcut(800, 600), offcut(800, 600), offcut(800, 600)])
  )
  for button in ["Keep", "Keep", "Undo"] { tab.click(button) }
  theirs = remeasure_elsewhere(:offcut, tab, false)
  tab.click(each("Undo", "Redo", "Reserve", "Keep", "Scrap"))
  expect saved_in(tab).offcuts[1] == theirs.offcuts[1]
}

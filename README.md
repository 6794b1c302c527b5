# Save This Offcut

A keep-or-burn queue for a carpenter's leftover boards. It tries each offcut against the cutting
lists of the kitchens that he's quoting, draws the parts that could come from it, and says how many
whole sheets or boards that takes off the order.

It's a page with no server, written in Stet. Stet's pages are experimental, and this one has only
been tried in Chromium.

    stet run --watch    # serves it at http://127.0.0.1:8080, and needs Node 22.15 or later
    stet test           # runs the tests, some of them in Chromium, and with --scripts those in test/
    stet prove          # proves the claims
    stet release        # writes the site to site/dist

## Using it

It opens on a sample workshop. **Start my own** clears that away, and is offered until he enters an
offcut, a part or a kitchen. After that there's **Start afresh**, under Workshop.

- **Offcuts** has the rack, with the most valuable offcut on the bench. **Reserve** it (R), **Keep**
  it as stock (K) or **Scrap** it (S). Offcuts that only empty a sheet together are offered
  together. Stock and scrap go on being tried, and get a price tag if a new quote could use them.
  Scrap joins no team. In the list of cuts, the pointer or the arrow keys light up each cut.
- **Kitchens** has the cutting lists. Type them in, or paste them from a spreadsheet. Each line says
  how many of it are cut, and the kitchen how many of its boards are sawn.
  A pasted list's columns are name, quantity, length and width in mm, and then perhaps material and
  grain. It's refused if it has more, or a heading that isn't recognized as saying just that.
- **Shopping list** has what's left to buy, and a cutting plan to print, with every board's cuts in
  order. That's where he ticks off each board as he saws it.
  Up to 40 cuts are numbered on a drawing there, and up to 16 on the bench. The numbers slide along
  their cuts to keep clear of each other and of the parts' sizes, and one that has no room there gets a
  red line to its cut. A small part shows its size and not its name. A drawing with 17 to 40 cuts is
  always as wide as the paper allows, so a phone scrolls it sideways. One with too many to number shows
  just the number of the cut that's lit, where that starts, whatever is under it.
- **Workshop** has the materials and their prices, the width of the saw's cut, and backups.
  A new thickness for a material that has sawn boards, or offcuts in any pile, asks which he means.
  If the old one was a mistake, all of it is relabelled and reservations stay. If it's different
  stock, the form is added as a new material. A backup is refused if it breaks the rules below, or
  has fewer than a billion numbers left for offcuts or for anything else.

A number that a form refuses says what's allowed.

Everything is saved in the browser, and a change that has shown for two seconds outlasts a browser
that's killed. The next visit may show the older workshop for a moment, and then catches up.
Saved data that can't be read gets a warning, and is offered as a download, exactly as it was saved,
until he discards it and confirms. Undo doesn't bring that back. A workshop that an earlier version
of the page saved opens as it was. If a tab with that version saves again after this one has, its
workshop is offered as a download too.

Undo (Ctrl+Z) goes back up to 100 changes, until the page is reloaded or another tab changes
something. A form for an offcut, a part or a material isn't saved if another tab has changed that
record since it was opened.

## Wood that he needs

- **Teams.** Whenever two offcuts in the queue or stock have no better use, and can hold all the parts
  of one sheet that's to buy, they're offered as a team. **The limit is four parts:** up to that, every
  way to share and lay them is tried, and for a sheet with more it's only a good try. If one offcut can
  hold them all, it's offered alone. Several pairs may be offered for the same sheet, as single offcuts
  are for the same parts.
- **An oversize part** is one that's too big for a new sheet or board. An offcut that holds one, for any
  kitchen, suggests that first and says why, with whatever else fits beside it. It leads the queue and
  joins no team, and its tag says "Needed" if there's no saving to show. If other parts would save more,
  he can choose those. Where a kitchen has several oversize parts, an offcut takes first those that the
  fewest others could make. Making one saves no money, since it never had a price.
- **No idle cuts.** Every cut in a new drawing gives a part on it one of its edges. When parts leave a
  sheet, the rest close up. Reservations and sawn boards that an earlier version saved stay as they were
  drawn, and so does a printout, until it's next redrawn.
- **Emptying the scrap pile asks first** about any scrap that holds an oversize part, or that would be
  offered a saving if the pile went back to the queue and he reserved each saving in turn. That takes
  the queue's savings in order, then those in stock, and then the oversize parts that save nothing.

## Switching material

To see what a kitchen would cost in MDF or walnut, choose **Switch material** from its menu. He picks
one of the materials that it uses, and any other in the workshop, of any thickness, sheet or board.
It isn't offered for a kitchen with no parts, or a workshop with one material.

- **The form** shows the quote's cost now and after the switch, and how many parts would be too big
  for the new material, and so left out of that cost. That counts every copy, and any that the kitchen
  already has in the new material. It keeps up with other tabs. Cancel changes nothing.
- **Switch** turns all that kitchen's parts in the first material into parts in the second, as one step
  of Undo. They keep their names, sizes, grain and quantities, and lines are never merged. So switching
  back also moves any that were in the second material all along.
- **Offcuts** that were reserved for those parts are the wrong wood now, so they go back to the queue.
  The form names them first, and its cost allows for it. Every other reservation stays.
- **Cut is cut.** If any of those parts is cut, none is switched, and the form says why. Boards that are
  sawn in the new material stay as they are, and its unsawn sheets may be redrawn.
- **If another tab** removes the kitchen, the new material or the last of those parts, the form says so,
  and doesn't choose anything else for him. If he confirms before it has heard of a change to what the
  switch would do, that's refused, and it shows the new figures.

These always hold:

- The cost shown before he confirms is the cost that the quote then has.
- A switch changes no other kitchen's cutting list or quote.

## At the saw

A board here is a new sheet, a new board or a reserved offcut.

- **Sawn** lists the board's leftovers that are worth keeping, all ticked. Those that he leaves ticked
  join the queue, with a note of where they're from, and he's shown which number to chalk on which
  until he closes that. A sawn offcut leaves the rack. It's all one step of Undo, and nothing else
  takes it back. It's refused if another tab has meanwhile sawn or redrawn that board.
- **Cut is cut.** Its parts are never suggested, reserved or bought again. The board stays in the plan,
  marked as sawn and drawn as it was, whatever happens to the saw, the material or the list. Its parts
  go by their current names.
- **The printout stays good.** Marking a board changes no other board's drawing or number. A later
  edit or reservation may redraw those that aren't sawn, which take the lowest numbers that are free.
- **Money.** A sawn new sheet leaves "To buy", and stays in the quote at the price that it had when he
  marked it. No offcut can save it any more. A sawn offcut counts towards the saving as a reservation
  does, at today's price, but can't be released.
- **A saving is only what he'd otherwise have bought.** If an offcut was reserved before a new sheet was
  sawn, its parts might have gone on that sheet. So after an edit, such offcuts are credited with more
  than they were only if the whole list, from new wood alone, would take that many more sheets than
  are sawn or to buy. One that's reserved later is credited with the sheets that it takes off "To buy".
- **A line with cut copies** can be renamed. Its quantity can rise, which is how he remakes a spoiled
  part, or fall as far as the number cut. Changing its size, grain or material, or removing it, is
  refused. Removing the whole quote leaves its leftovers in the rack.
- **Mark as built** takes every remaining board as sawn, and offers all their leftovers in one list, with
  the same ticks and chalk numbers. It's refused if another tab has meanwhile changed those boards.

What's sawn is saved and backed up with everything else. An older workshop opens with nothing sawn,
and the same quotes. Close or reload any tab that still has the older page, since that knows nothing
of sawn boards, and would forget them when it saved.

These always hold:

- Every copy of a part is in just one place: still to buy, reserved from one offcut, or cut.
- A board's leftover joins the rack once at most, in its material and at the size that the cuts leave.
- Marking a board sawn changes no quote's cost or saving.

## The rules, and how they're checked

### Proved

These claims are about what the page works out, and not about how the screens show it. The packing and
its search are proved to end, and not to panic unless a sum over the parts overflows. The other claims
say nothing about a call that panics or never ends. All but the last are in site/src/rules.

A quote has a *line* for each material, and a line's *estimate* is the new sheets or boards to buy.
A *spare* is a piece of a board's drawing that has no part on it. Every spare is proved to be wood
that's really left, but that the spares are all that's left is only tested.

- **Straight cuts, grain and the saw's width** (layout.stet, saw_laws.stet). In every layout, each
  cut runs edge to edge through the board, or through a panel that an earlier cut set free and
  that's still whole. Each part falls free at its exact size, and is only turned if its grain may
  run either way. No part hangs off the board, is touched by the blade, or lies within the saw's
  width of another. What a cut leaves, misses and turns to dust is proved a second time for each
  square millimetre, in terms that the sawing doesn't use. That every cut is needed is only tested.
- **Thickness** (workshop.stet, advice.stet). A part is only suggested or reserved from an offcut of
  its own material, which is one wood at one thickness. A reservation matches that offcut's size,
  the cutting list and the saw as they are now, whatever has been edited since.
- **Wood keeps its thickness** (workshop_edits.stet). A change to a material is refused just when it
  would give an offcut or a sawn board another thickness. That takes a separate correction, and that
  the form only makes one when he has said it was a mistake is only tested. A new name isn't held
  back: the material's offcuts take it too.
- **Every copy of a part is in just one place** (workshop.stet, quote.stet). Those that are to buy,
  reserved and cut add up to its quantity. A reservation that keeps these rules is never refused, if
  its offcut is free and isn't scrap.
- **Reserved and cut parts leave the shopping list** (quote.stet, purchase.stet). Every kitchen has a
  quote, with one line for each material that it needs. A line has exactly that kitchen's other parts
  of that material, packed for today's sheet and saw. A part is left unpriced just when it's too big
  for a new sheet, and no empty sheet is bought.
- **The search never makes an estimate longer** (purchase.stet, squeeze.stet). With nothing reserved
  or sawn, it has no more sheets than filling one sheet after another by the rules of thumb takes.
  How often it has fewer is only measured.
- **The costs add up** (quote.stet, shopping.stet). A quote costs each line's sheets to buy times their
  price, and its sawn sheets at the prices that they had. The shopping list has each material once,
  with the sheets and cost that all its lines have still to buy.
- **Savings are whole sheets or boards** (quote.stet, purchase.stet). The saving on a material is
  its price times the sheets that are credited to its reserved or sawn offcuts. Until one of its boards
  is sawn, that's how many fewer sheets it takes than it would with nothing reserved, and none is
  credited twice. How they're counted again after a sawing and an edit is only tested. Reserving an
  offcut never adds a sheet. An edited list is packed afresh, so lowering a quantity sometimes does.
- **A suggestion saves just what it shows** (promise.stet, advice.stet, trial.stet). That goes for
  one offcut or a team, and for a saving of nothing. It can be reserved, unless it has an offcut
  that's on the scrap pile. Its line's cost then falls by that amount, its saving rises by as much,
  and no other line's cost changes. A team has no passenger: without any one of its offcuts, the rest
  as drawn would save less.
- **No usable offcut is written off** (promise.stet, advice.stet). If a part that's still needed
  fits a free offcut, there's a suggestion for that part's kitchen, and the advice isn't to scrap it
  or only keep it. Of those that are found, any that are for an oversize part come first, and among
  equals in that, the one that saves the most sheets. The queue has each offcut that awaits a decision,
  by verdict and then by saving.
- **Wood is kept for an oversize part** (promise.stet). If one that's still needed fits a free offcut,
  that offcut's first suggestion has an oversize part on it, it has the verdict that leads the queue,
  and it's in no team. Which oversize part that is, and the second choice, are only tested.
- **Offcuts that are found to hold a sheet's parts save that sheet** (sharing.stet, purchase.stet,
  advice.stet), or another, however badly the rest would pack afresh. Finding them is only tested.
- **An edit releases no more than it has to** (workshop.stet, workshop_edits.stet). Removing an
  offcut, a part or a kitchen releases just its own reservations, as does moving or measuring an
  offcut again. Changing a part only releases one that has that part and couldn't be made again.
  Adding anything, or changing a material, releases none. A new blade keeps each one, with the same
  parts, if a new drawing is found for it. Finding that drawing is only tested.
- **Sawing a board changes no cost or saving** (promise.stet, workshop_sawing.stet), on any line of any
  quote, and redraws no other new sheet. That the other sheets keep their numbers, and that its line's
  reserved offcuts keep their drawings, is only tested.
- **A board is sawn once** (workshop_sawing.stet, boards.stet). It's refused just when it isn't in the
  plan as he saw it, and always if it's already sawn. It's kept as it was drawn, at that day's price.
  Each spare in its drawing that's worth keeping and still ticked joins the queue once, at its size and
  in its material. If it's an offcut it leaves the rack for good, and nothing else does. Which sizes are
  worth keeping, and the notes, are only tested.
- **A kitchen that's built** (workshop_sawing.stet) racks the spares of its remaining boards in the same
  way, and takes just its own offcuts from the rack.
- **Mark as built offers every remaining board's leftovers** (promise.stet, boards.stet). Its boards are
  each sheet that the quote has still to buy and each offcut that's reserved for the kitchen, once and
  as drawn, and none that's sawn. The offer is exactly their spares that are worth keeping.
- **A switch moves just those parts** (workshop_edits.stet). They get the new material and are otherwise
  as they were, line for line. Just that kitchen's reservations in the old material are released. It's
  refused if there are no such parts, one is cut, or the new material is missing or the same, and then
  nothing changes. That the form previews every other switch, and so lets him make it, is only tested.
- **A switch costs what was shown** (promise.stet, switching.stet), and leaves as many parts unpriced.
  That's checked each time he confirms, by previewing again, and the check never refuses a switch if
  the workshop hasn't changed. The count of parts that are too big for the new material, and which
  offcuts the form names, are only tested.
- **A switch leaves other kitchens alone** (promise.stet). Each has the same parts, and its quote has
  the same lines, with the same sheets to buy, cost and saving.
- **Cut is cut** (workshop.stet, workshop_edits.stet). No edit of a part, an offcut, a material or the
  saw changes a sawn board. A part with cut copies can't be removed. Only its name and quantity can
  change, and the quantity can fall as far as the number cut.
- **He can go on adding to a restored backup** (workshop.stet). It has numbers left for a billion more
  offcuts, and a billion other records.
- **Saved data that's offered as a download** (app.stet) is only discarded after a yes in a dialog.
  That it's kept and offered until then is only tested.

### Checked as the page runs

Saved data and backups are checked as they're read, and refused if a drawing couldn't be sawn, a part
is in the wrong wood or in two places, or a board is sawn twice. A suggestion is checked again as it's
reserved, in case another tab has changed things. The drawings that were kept at the last sawing are
checked against the list each time that they're used, and drawn afresh if they no longer match it.

### Only tested

season.tests makes random decisions, sawings, switches and edits, with three materials and any saw. After
each, a plain model saws up every drawing, adds up every quote and tries every suggestion.

- That a thinner blade releases nothing, and that edits and reloads keep the reservations in order.
- That an offcut saves a sheet if the drawing of the last new sheet fits on it.
- That no new drawing has an idle cut.
- That no pair is left idle while it could empty a sheet of up to four parts, against a model that tries
  every arrangement (sharing.tests).
- The question before the scrap pile is emptied, against a carpenter who works through the rack
  (scrap.tests).
- That a larger team is found, that a team has no scrap in it, which kitchen is first when two would
  save as much, whether an offcut that nothing fits is to be kept or scrapped, and the reason that's given.
- That the screens are given the current workshop's quotes and advice, and the sums that they do
  themselves: the price tags, the total saved, the order's total, and the counts of unpriced parts
  and sawn boards.
- Everything that's drawn or worded, and pasting, backups, Undo and two tabs at once.
- That the numbers on a drawing cover no size and no other number. That's measured in Chromium, on a
  desktop, on a phone and with the print styles. A much wider font could still touch them.
- That work outlasts a crash, for which test/killed_browser.mjs kills a real Chromium, and that what
  an earlier version saved still opens.

### Not promised

The owner has accepted these limits.

- **A better plan would change some estimates and savings.** Each estimate is a real cutting plan, but
  a cleverer one might need fewer sheets. So a shorter list can cost more, an offcut can be credited
  with a sheet that was never needed, and one can be told that it saves nothing when it could. A team
  may not be the smallest that there is.
- **Releasing an offcut and reserving it again can make a saving appear.** If the sheet that its parts
  would have shared is sawn meanwhile, it's credited with a sheet that he never had to buy.
- **Renaming a material relabels its offcuts** without asking. Only a new thickness asks which he means.
- **Thin parts have no label.** One that's too small for its size is only in the caption, and among a
  cluster of those the numbers' lines are hard to follow.
- **Narrow leftovers aren't offered** when a board is sawn, even if another quote could use them. That's
  anything under the size that's worth keeping, below. He can add one by hand.
- **Freeing a part's grain releases its offcut,** with a notice, though the drawing would still do.
- **A printed page may not name its kitchen or material,** and each material of each kitchen numbers its
  sheets from 1, so loose pages can be mixed up.

The packing starts from rules of thumb, and then searches for a plan with fewer sheets. **The search's
limit** is 40,000 moves of a part, for each material of each kitchen. A list of under 20 parts gets 100
times the square of their number. Once an offcut has taken its parts, the eight emptiest sheets get 400
moves, or none if over 100 parts remain. Moves are counted and not timed, and its random choices are
the same each time, so the same workshop always gets the same estimate.

| Estimates that were too long | Rules of thumb alone | With the search |
|-|-|-|
| Of 1,196 in 400 generated kitchens, by a search that was 100 times as long | 144 | 29 |
| Of 300 lists that were made by sawing up sheets (known_plans.tests) | 16 | 0 |
| Of those 300, with a large part added and then taken out again | 16 | 5 |

The first row was measured once, on kitchens of 3 to 12 cabinets and some random lists. Most of the 29
need their sheets to be about 90% full.

With five kitchens, 1,000 different parts in three materials and 60 offcuts, a decision took 0.6 to
0.9 seconds in Chromium on the machine that this was built on (test/largest_workshop.mjs), and 0.4 to
0.7 without the search. With all of them in one material it took 1 to 2 seconds, with or without it.
A team of twenty small offcuts adds about a second. Marking a board sawn took 0.2 to 0.6 seconds, and
decisions got quicker as boards were sawn. Previewing a switch took 0.1 to 0.2 seconds and making it
0.3 to 0.5, even with all the parts in one kitchen. The question before the scrap pile is emptied works
out the advice again for each saving, and took 1.4 to 1.8 seconds. That was nearly 4 with all the parts
in one material, and 7 with 150 offcuts. The page doesn't answer meanwhile.

## What the brief left open

- Sizes are whole millimetres, up to 10,000, and a line of a cutting list has up to 200 copies. The
  length of any board or part is the side along the grain. Round the saw's width up.
- Thickness has to match exactly. It never suggests planing a board down, or gluing two together.
- Nothing is allowed for trimming edges or for knots, so enter the size that's usable.
- Each kitchen buys its own sheets, and an offcut goes to one kitchen, since any quote may be lost.
- A part that's too big for a new sheet or board is left out of the cost, and the quote says so.
- The offcut that empties a sheet gets the credit for it, even if earlier ones helped.
- Editing a part, an offcut or the saw releases any reservation that no longer holds, and says so.
  A thinner blade never does. A wider one may, even if some cleverer drawing would still fit.
- Keeping, scrapping or removing a reserved offcut releases it, and says so.
- An offcut that no part fits is worth keeping from 400 × 200 for sheets, and 400 × 40 for boards.

## The code

site/src/rules has no vars or views. Read it in this order: geometry, layout, packing, squeeze,
purchase, records, workshop, quote, boards, switching, trial, sharing, advice and scrap.
workshop_sawing marks a board and keeps the rest of its plan as a printout, and quote_basis decides
whether that still stands. saw_laws, promise and the _proofs files are only there to be proved.
state.stet saves the workshop and derives the rest, saved_texts.stet finds what else the browser holds,
decisions.stet follows the bench, and site/src/views draws it all. There, crowding.stet finds room for
the numbers on a drawing.

It uses Stet's look, data_table, dialog, menus, tabs, toasts, tooltips, shortcuts, uploads, icons and
undo. It leaves these parts, which might seem to fit:

- data_table's grid, since a half-made edit in a cell could release a reservation. A form saves the
  whole part at once, and a paste is checked as a whole.
- sortable, since the queue is ordered by what each offcut saves, and not by hand.
- zoomable, since a drawing's sizes are also listed beside it. One with many cuts scrolls on a phone,
  since zoomable would start by shrinking its numbers to fit.
- combobox, since a workshop has few enough materials for a plain select, and he has to see every
  leftover at once, with its tick.

# Save This Offcut

This page helps a carpenter decide which leftover boards to keep and which to burn. It tries each
offcut against the cutting lists of the kitchens that he's quoting, draws the parts that could come
from it, and says how many whole sheets or boards that takes off his order.

It runs in the browser with no server, and is written in Stet. Stet's pages are experimental, and
this one has only been tried in Chromium.

## Starting it

Run `stet run --watch`, which needs Node 22.15 or later, and open http://127.0.0.1:8080. To put it
on a web host, run `stet release` and upload site/dist.

The page opens on a sample workshop, and has four screens. **Offcuts** has the rack, with one offcut
on the bench. **Kitchens** has the cutting lists. **Shopping list** has what's left to buy, and a
cutting plan to print. **Workshop** has the materials and their prices, the width of the saw's cut,
and backups.

## An example, from a quote to the saw

The sample's 18 mm birch ply comes in sheets of 2440 × 1220 at £96, and its saw cuts 3 mm wide.
Sizes are in millimetres, and the first is the one along the grain.

1. Press **Start my own**, and then **Remove them**. That clears the sample but keeps its materials.
2. Under **Kitchens**, press **New kitchen** and call it Vicarage. Press **Add part**, and enter a
   Side of 720 × 560 in birch ply, with a quantity of 7. Six sides come from a sheet, so the quote
   is two sheets, or **£192**.
3. Under **Offcuts**, press **Add offcut** and enter 1300 × 600 in birch ply. Chalk a 1 on it. The
   bench draws one side on it and says **Saves £96.00**, because the other six then need only one
   sheet.
4. Press **Reserve**. The quote falls to **£96**.
5. Open the **Shopping list**, which has one sheet to buy. The plan for Offcut No. 1 is to crosscut
   720, and then rip 560.
6. Make those cuts, and press **Sawn** beside that drawing. It offers the leftover, which is
   577 × 600 since the blade took 3 mm. Press **It's sawn**, and chalk a 2 on the leftover, which
   joins the queue.
7. Do the same for New sheet 1, which leaves 271 × 560 and 271 × 657. There's now nothing to buy,
   and the quote is still **£96**.

For an offcut that's no use yet, press **Keep** to put it in stock, or **Scrap**. The keys R, K and
S reserve, keep and scrap, and Ctrl+Z undoes.

## What is proved and what is only tested

The sums and the drawings are proved. In short, every drawing can be sawn as shown, no part is
bought or cut twice, and a suggestion saves just what it says. What the screens show is only tested,
and so is how good a plan the searches find. Each rule below is listed once, as either proved or
only tested.

`stet prove` proves the claims for every workshop. They're about what the page works out, and say
nothing about a call that panics or never ends. The packing and its search are proved to end, and
not to panic unless a sum over the parts overflows. The files that are named are in site/src/rules.

`stet test --scripts` runs the tests, some of them in Chromium. They read back what the page draws
and says, including the example above, and the sums that the screens do themselves: the price tags,
the total saved, the order's total, and the counts of unpriced parts and sawn boards. season.tests
makes random decisions, sawings, switches and edits. After each, a plain model saws up every
drawing, adds up every quote and tries every suggestion.

## The rules

A quote has a *line* for each material, and a line's *estimate* is the new sheets or boards to buy.
A *board* in a cutting plan is a new sheet, a new board or a reserved offcut. A *spare* is a piece
of a board's drawing that has no part on it. A part is *oversize* if it's too big for a new sheet or
board.

### Drawings

These are proved (layout.stet, saw_laws.stet):

- Each cut runs edge to edge through the board, or through a panel that an earlier cut set free and
  that's still whole.
- Each part falls free at its exact size, and is only turned if its grain may run either way. No
  part hangs off the board, is touched by the blade, or lies within the saw's width of another.
- Every spare is wood that's really left. What a cut leaves, misses and turns to dust is proved a
  second time for each square millimetre, in terms that the sawing doesn't use.

These are only tested:

- The spares are all that's left of the board.
- Every cut in a new drawing gives a part one of its edges, so when parts leave a sheet the rest
  close up. Reservations and sawn boards that an earlier version saved stay as they were drawn, and
  so does a printout until it's next redrawn.
- A drawing numbers up to 16 cuts on the bench, and up to 40 in the plan. One with 17 to 40 is as
  wide as the paper allows, so a phone scrolls it sideways.
- The numbers slide along their cuts to keep clear of each other and of the parts' sizes, and one
  with no room there gets a red line to its cut. A small part shows its size and not its name.
  That's measured for a desktop, a phone and print, but with a much wider font they could still
  touch.
- The pointer or the arrow keys light up each cut in the list. A drawing with too many to number
  shows just the number of the lit cut, where that starts, whatever is under it.

### Quotes and the shopping list

These are proved (quote.stet, purchase.stet, squeeze.stet, shopping.stet):

- Every copy of a part is in just one place, so those that are to buy, reserved and cut add up to
  its quantity.
- Every kitchen has a quote, with one line for each material that it needs. Kitchens never share a
  sheet, since any quote may be lost. A line has exactly that kitchen's parts of that material that
  aren't reserved or cut, packed for today's sheet and saw, and no empty sheet is bought.
- A part is left out of the cost just when it's oversize.
- A quote costs its sheets to buy at today's prices, and its sawn sheets at the prices that they had
  when they were marked. The shopping list has each material once, with all that's still to buy of
  it.
- The saving on a material is today's price times the whole sheets that are credited to its reserved
  or sawn offcuts. Until one of the line's boards is sawn, that's how many fewer sheets it takes
  than it would with nothing reserved, and none is credited twice. Reserving an offcut never adds a
  sheet.
- The search for a shorter plan never makes one longer. With nothing reserved or sawn, an estimate
  has no more sheets than filling one after another by the rules of thumb takes.

These are only tested:

- The offcut that empties a sheet gets the credit for it, even if earlier ones helped.
- A quote says when it leaves out a part. Making an oversize part saves no money, since it had no
  price.
- Of 300 lists that were made by sawing up sheets, at most 3 are estimated at more sheets than they
  came from (known_plans.tests).

### Suggestions and the queue

These are proved (promise.stet, advice.stet, suggestions.stet, trial.stet, workshop.stet):

- A part is only suggested or reserved from an offcut of its own material, which is one wood at one
  thickness. An offcut goes to one kitchen.
- A suggestion saves just what it shows, even if that's nothing. It can be reserved, unless it has
  an offcut that's on the scrap pile. Its line's cost then falls by that amount, its saving rises by
  as much, and no other line's cost changes.
- A reservation that keeps these rules is never refused, if its offcut is free and isn't scrap. It's
  checked again as it's made, in case another tab has changed things.
- If a part that's still needed fits a free offcut, there's a suggestion for that part's kitchen,
  and the advice isn't to scrap the offcut or only keep it.
- An offcut that holds an oversize part of any kitchen suggests one first, leads the queue and joins
  no team. Among an offcut's suggestions that are equal in that, the one that saves the most is
  first.
- The queue has each offcut that awaits a decision, by verdict and then by saving.

These are only tested:

- Stock and scrap go on being tried, and get a price tag if a quote could use them.
- An offcut saves a sheet if the drawing of the last new sheet fits on it.
- If two kitchens would save as much, an offcut goes to the one that fewer offcuts can help.
- An offcut for an oversize part says why, and is drawn with whatever else fits. It takes first
  those that the fewest other offcuts could make. If other parts would save more, he can choose
  those. Its tag says "Needed" if there's no saving to show.
- An offcut that no part fits says why. It's worth keeping from 400 × 200 for sheets, and from
  400 × 40 for boards.
- Emptying the scrap pile asks first about any scrap that holds an oversize part. It also asks about
  any that would be offered a saving, if the pile went back to the queue and he reserved each saving
  in turn. That takes the queue's savings in order, then those in stock, and then the oversize parts
  that save nothing. scrap.tests checks it against a carpenter who works through the rack.

### Teams

A *team* is two or more offcuts that only empty a sheet together, and so are offered together.

These are proved (pooling.stet, sharing.stet):

- A team has no passenger. Without any one of its offcuts, the rest as drawn would save less.
- Offcuts that are found to hold all the parts of a sheet save that sheet or another, however badly
  the rest would pack afresh.

These are only tested:

- Whenever two offcuts in the queue or stock have no better use, and can hold all the parts of a
  sheet that's to buy, they're offered as a team. If one can hold them all, it's offered alone.
- The limit for that is four parts, up to which every way to share and lay them is tried
  (sharing.tests). For a sheet with more, or a larger team, it's only a good try.
- Scrap joins no team. Several pairs may be offered for the same sheet, as single offcuts are for
  the same parts.

### Sawing

These are proved (workshop_sawing.stet, boards.stet, workshop_edits.stet, promise.stet):

- A board is sawn once. Marking it is refused just when it isn't in the plan as he saw it, as when
  another tab has sawn or redrawn it.
- Marking a board changes no quote's cost or saving, and redraws no other new sheet.
- Each of its spares that's worth keeping and still ticked joins the queue once, at its size and in
  its material. If the board is an offcut it leaves the rack for good, and nothing else does.
- Cut is cut. A sawn board is kept as it was drawn, and no edit of a part, an offcut, a material or
  the saw changes it. A part with cut copies can't be removed, and only its name and quantity can
  change. The quantity can fall as far as the number cut, or rise, which is how he remakes a spoiled
  part.
- **Mark as built** takes each of a kitchen's remaining boards as sawn, once and as drawn. It offers
  exactly their spares that are worth keeping, racks them in the same way, and takes just its own
  offcuts from the rack. It's refused if those boards have changed since he saw them.

These are only tested:

- The leftovers start out ticked, and get a note of where they're from. He's shown which number to
  chalk on which, until he closes that. It's all one step of Undo, and nothing else takes it back.
- A sawn board stays in the plan, marked as sawn, and its parts go by their current names. The
  cutting list says how many of each part are cut, and the kitchen how many of its boards are sawn.
- The other boards keep their numbers, and the reserved offcuts their drawings, so the printout
  stays good. A later edit or reservation may redraw those that aren't sawn, which take the lowest
  free numbers.
- No offcut can save a sheet that's sawn, and a sawn offcut can't be released.
- A saving is only what he'd otherwise have bought. If an offcut was reserved before a new sheet was
  sawn, its parts might have gone on that sheet. So after an edit, such offcuts are credited with
  more than they were only if the whole list, from new wood alone, would take that many more sheets
  than are sawn or to buy. One that's reserved later is credited with the sheets that it takes off
  the shopping list. quote_after_sawing.stet has examples.
- Removing a quote leaves its leftovers in the rack.

### Entering and editing

These are proved (workshop.stet, workshop_edits.stet):

- A reservation matches its offcut, the cutting list and the saw as they are now, whatever has been
  edited.
- An edit releases no more than it has to. Removing an offcut, a part or a kitchen releases just its
  own reservations, as does moving an offcut to another pile or measuring it again. Changing a part
  only releases one that has that part and couldn't be made again. Adding anything, or changing a
  material, releases none. A new blade keeps each one, with the same parts, if a new drawing is
  found for it.
- A change to a material is refused just when it would give an offcut or a sawn board another
  thickness. That takes a separate correction.

These are only tested:

- Sizes are whole millimetres up to 10,000, and a part has up to 200 copies. A number that a form
  refuses says what's allowed.
- A pasted list's columns are name, quantity, length and width in mm, and then perhaps material and
  grain. It's refused if it has more, or a heading that isn't recognized as saying just that.
- The page says when an edit or a decision has released an offcut. The other reservations keep their
  order, through reloads too.
- A thinner blade releases nothing. A wider one may, even if some cleverer drawing would still fit.
- A new thickness for a material that has sawn boards, or offcuts in any pile, asks which he means.
  Only if the old one was a mistake is all of it corrected, and then reservations stay. If it's
  different stock, the form is added as a new material.
- **Start my own** is offered until he enters an offcut, a part or a kitchen. After that there's
  **Start afresh**, under Workshop.

### Switching material

To see what a kitchen would cost in MDF or walnut, he chooses **Switch material** from its menu. He
picks one of the materials that it uses, and any other in the workshop, of any thickness, sheet or
board.

These are proved (workshop_edits.stet, switching.stet, promise.stet):

- All that kitchen's parts in the first material get the second, and are otherwise as they were.
  None is merged, so switching back also moves any that were in the second material all along.
- Just the offcuts that were reserved for those parts are released.
- It's refused if there are no such parts, one of them is cut, or the new material is missing or the
  same. Then nothing changes.
- The quote then costs what he was shown, and leaves out as many parts. That's checked each time he
  confirms, by previewing again, and the check never refuses a switch if the workshop hasn't
  changed.
- Every other kitchen has the same parts, and the same lines, sheets to buy, cost and saving.

These are only tested:

- It isn't offered for a kitchen with no parts, or in a workshop with one material. The form
  previews any switch that isn't refused, and otherwise says why. Cancel changes nothing, and a
  switch is one step of Undo.
- The form shows the cost now and after, and names the offcuts that will go back to the queue. It
  counts every copy that would be too big for the new material, including any that's in that
  material already.
- The new material's unsawn sheets may be redrawn.
- The form keeps up with other tabs. If one removes the kitchen, the new material or the last of
  those parts, it says so, and chooses nothing else for him. If he confirms figures that are out of
  date, it shows the new ones.

### Saving, backups and Undo

These are proved (workshop.stet, and site/src/app.stet):

- A restored backup has numbers left for a billion more offcuts, and a billion other records. One
  with fewer is refused.
- Saved data that's offered as a download is only discarded after a yes in a dialog.

Saved data and backups are checked as they're read. They're refused if a drawing couldn't be sawn, a
part is in the wrong wood or in two places, or a board is sawn twice. The drawings that were kept at
the last sawing are checked against the list each time that they're used, and drawn afresh if they
no longer match it.

These are only tested:

- Everything is saved in the browser, and a change that has shown for two seconds outlasts a browser
  that's killed (test/killed_browser.mjs). The next visit may show the older workshop for a moment.
- Saved data that can't be read gets a warning, and is offered as a download, exactly as it was
  saved, until he discards it. Undo doesn't bring that back.
- What an earlier version of the page saved still opens. If a tab with that version saves again
  after this one has, its workshop is offered as a download too. Reload any tab that has an older
  page, since one that knows nothing of sawn boards would forget them when it saved.
- Undo goes back up to 100 changes, until the page is reloaded or another tab changes something.
- A form for an offcut, a part or a material isn't saved if another tab has changed that record
  since it was opened.

## Limits

The owner has accepted these limits.

- A better plan would change some estimates and savings. Each estimate is a real cutting plan, but a
  cleverer one might need fewer sheets. So a shorter list can cost more, since an edited list is
  packed afresh. An offcut can be credited with a sheet that was never needed, or told that it saves
  nothing when it could. A team may not be the smallest that there is.
- Releasing an offcut and reserving it again can make a saving appear. If the sheet that its parts
  would have shared is sawn meanwhile, it's credited with a sheet that he never had to buy.
- Renaming a material relabels its offcuts without asking.
- A part that's too thin for its size to be written on it is only in the caption. Among a cluster of
  those, the numbers' lines are hard to follow.
- A leftover that's too narrow to be worth keeping isn't offered when a board is sawn, even if
  another quote could use it. He can add it by hand.
- Freeing a part's grain releases its offcut, with a notice, though the drawing would still do.
- A printed page may not name its kitchen or material. Each material of each kitchen numbers its
  sheets from 1, so loose pages can be mixed up.

The page never suggests planing a board down or gluing two together. It allows nothing for trimming
edges or for knots, so enter the size that's usable, and round the saw's width up.

The search for a shorter plan may move a part 40,000 times for each line. A list of under 20 parts
gets 100 times the square of their number. Once an offcut has taken its parts, the eight emptiest
sheets get 400 moves, or none if over 100 parts remain. Moves are counted and not timed, and the
random choices are the same each time, so the same workshop always gets the same estimate.

test/largest_workshop.mjs times five kitchens with 1,000 different parts and some 60 offcuts. In
January 2027, a decision there took 0.4 to 0.8 seconds, and marking a board sawn took 0.2 to 0.6.
The question before the scrap pile is emptied took about 1.8. It takes longer with more offcuts or
fewer materials, and the page doesn't answer meanwhile.

## The code

site/src/rules has no vars or views. Read it in this order:

| Files | What they do |
|-|-|
| geometry, layout | They say how one board is sawn into parts. |
| packing, squeeze, purchase | They pack parts on boards, and so make an estimate. |
| records, workshop | They hold all that's saved, and every change to it. |
| quote, boards, shopping, switching | They work out costs, cutting plans and the order. |
| trial, suggestions, sharing, pooling | They find what one offcut or several would save. |
| advice, queueing, scrap | They give each offcut its verdict and its turn. |

A file such as quote_basis is a part of the module that its name begins with. saw_laws, promise and
the _proofs files are only there to be proved. A spec function or a test's model may look like a
copy of the code that it checks, and has to stay apart from it.

In site/src, state.stet saves the workshop and derives the rest, saved_texts.stet finds what else
the browser holds, decisions.stet follows the bench, and wording.stet has the advice and the
refusals. site/src/views draws it all. There, rooms.stet knows how much room the style sheets give a
drawing, and arranging.stet fits the numbers and labels into that. Tests lie beside what they test,
and share rules/helpers.tests and pages.tests.

The page uses Stet's look, data_table, dialog, menus, tabs, toasts, tooltips, shortcuts, uploads,
icons and undo. It leaves these parts, which might seem to fit:

- It leaves data_table's grid, since a half-made edit in a cell could release a reservation.
- It leaves sortable, since the queue is ordered by what each offcut saves, and not by hand.
- It leaves zoomable, which would start by shrinking a drawing's numbers to fit a phone. The sizes
  are also listed beside each drawing.
- It leaves combobox, since a workshop has few enough materials for a plain select, and he has to
  see every leftover at once, with its tick.

# Save This Offcut

A keep-or-burn queue for a carpenter's leftover boards. It tries each offcut against the cutting
lists of the kitchens that he's quoting, draws the parts that could come from it, and says how many
whole sheets or boards that takes off the order.

It's a page with no server, written in Stet. Stet's pages are experimental, and this one has only
been tried in Chromium.

    stet run --watch    # serves it at http://127.0.0.1:8080, and needs Node 22.15 or later
    stet test           # runs the tests, some of them in Chromium
    stet prove          # proves the claims
    stet release        # writes the site to site/dist

## Using it

It opens on a sample workshop. **Start my own** clears that away.

- **Offcuts** has the rack, with the most valuable offcut on the bench. **Reserve** it (R), **Keep**
  it as stock (K) or **Scrap** it (S). Offcuts that only empty a sheet together are offered
  together. Stock and scrap go on being tried, and get a price tag if a new quote could use them.
- **Kitchens** has the cutting lists. Type them in, or paste them from a spreadsheet. When a kitchen
  is marked as built, its offcuts are used up, and their useful leftovers join the queue.
- **Shopping list** has what's left to buy, and a cutting plan to print.
- **Workshop** has the materials and their prices, the width of the saw's cut, and backups.

Everything is saved in the browser. Undo (Ctrl+Z) goes back up to 100 changes, until the page is
reloaded or another tab changes something.

## The rules, and how they're checked

### Proved

These are claims in site/src/rules. Some say nothing about a call that panics or never ends.

- **Straight cuts, grain and the saw's width** (layout.stet). In every layout, each cut runs edge to
  edge through the board, or through a panel that an earlier cut set free. Each part falls free at
  its exact size, and is only turned if its grain may run either way. No part hangs off the board,
  is touched by the blade, or lies within the saw's width of another. The geometry that these claims
  are written in, such as what a cut leaves on each side, is only tested.
- **Thickness** (workshop.stet). A reserved part is of its offcut's material, which is one wood at
  one thickness. The reservation matches that offcut's size, the cutting list and the saw as they
  are now, whatever has been edited since. That *suggestions* only pair the same material is tested,
  and is checked again whenever one is reserved.
- **No part is reserved from two offcuts** (workshop.stet). The whole rack never holds more copies
  of a part than its cutting list asks for. A reservation that keeps these rules, on a free offcut,
  is never refused.
- **Reserved parts leave the shopping list** (quote.stet). In a kitchen's estimate for a material,
  the copies of each part plus those that are reserved come to exactly its quantity.
- **Savings are whole sheets or boards** (quote.stet, purchase.stet, trial.stet). The saving on a
  material is its price times the sheets that have left the estimate. Taking parts out never adds a
  sheet, no sheet is credited to two offcuts, and no empty sheet is bought. If the trial of one
  offcut promises sheets, taking its parts out of the estimate removes just that many.

Saved data and backups are checked against the first three as they're read, and refused if they fail.

### Only tested

- That a suggestion is found whenever a part fits, that it can be reserved, and that the quotes then
  fall by just the money that it promised, also for a team of offcuts. These run on generated
  workshops too.
- The order of the queue, the advice to keep or scrap, and which reservations an edit releases.
- The totals over materials and kitchens, and that a part is only left unpriced if it's too big.
- Everything that's drawn or worded, and pasting, backups, Undo and two tabs at once.

### Not promised

The packing uses rules of thumb. Each estimate is a real cutting plan, but a cleverer one might
need fewer sheets, or find a saving that this misses. With five kitchens, 1,000 parts and 60
offcuts, a decision took about half a second on the machine that this was built on.

## What the brief left open

- Sizes are whole millimetres, up to 10,000, and a line of a cutting list has up to 200 copies. The
  length of any board or part is the side along the grain. Round the saw's width up.
- Thickness has to match exactly. It never suggests planing a board down, or gluing two together.
- Nothing is allowed for trimming edges or for knots, so enter the size that's usable.
- Each kitchen buys its own sheets, and an offcut goes to one kitchen, since any quote may be lost.
- A part that's too big for a new sheet or board is left out of the cost, and the quote says so.
- The offcut that empties a sheet gets the credit for it, even if earlier ones helped.
- Editing a part, an offcut or the saw releases any reservation that no longer holds, and says so.
- An offcut that no part fits is worth keeping from 400 × 200 for sheets, and 400 × 40 for boards.

## The code

site/src/rules has no vars or views. Read it in this order: geometry, layout, packing, purchase,
records, workshop, quote, trial and advice. state.stet saves the workshop and derives the rest,
decisions.stet follows the bench, and site/src/views draws it all.

It uses Stet's look, data_table, dialog, menus, tabs, toasts, tooltips, shortcuts, uploads, icons and
undo. It leaves these parts, which might seem to fit:

- data_table's grid, since a half-made edit in a cell could release a reservation. A form saves the
  whole part at once, and a paste is checked as a whole.
- sortable, since the queue is ordered by what each offcut saves, and not by hand.
- zoomable, since a drawing always fits its box, and its sizes are also listed beside it.
- combobox, since a workshop has few enough materials for a plain select.

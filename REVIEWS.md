# Reviews

Bugs 1 to 4 below have since been fixed, and so has "The only wood that can make a part isn't kept for
it". The owner has accepted the other points, which README.md gives as limits.

## 2027-01-09, at c2172ae

I read the views and the rules, but for the search's insides and the proof steps, and drove the built
page in Chromium. Print was checked with its print styles, and not on paper. These gave right answers:

- Switching there and back with an offcut reserved, while another tab sawed a board, and then Undo and
  Mark as built. Restoring a backup, undoing that, and a backup that was cut short.
- 150 random workshops, with 12 steps each of reserving, sawing, switching, editing and backing up.
  Costs and savings moved as shown, and sawing changed no other board's drawing or number.
- Odd prices and sizes, such as 41,50, 1.200, 564,5 and 72cm, which were refused.
- 25 lines of 200 copies, with 20 offcuts. The slowest step, opening the plan, took 1.8 seconds.

Below, the saw is 3 mm, grain runs along each part, and the materials are the sample's: 18 mm birch
ply, 2440 × 1220 at £96, unless it says 20 mm oak, 2400 × 150.

### Bugs

**1. Emptying the scrap pile doesn't ask about scrap that would save £96 as a team.**

- Input: a kitchen has 4 panels of 1200 × 1220, which is two sheets. No. 1 and No. 2 are 1250 × 1220,
  in the queue. No. 3 and No. 4 are 1210 × 1220, on the scrap pile. Press **Empty the scrap pile**.
- Right: it asks first. README.md says that it does if scrap could save money in a team. No. 3 and
  No. 4 would save a sheet together, on top of the one that No. 1 and No. 2 save.
- Seen: no question, and both are gone. They had no price tag either, so nothing stops him burning them.
  If he reserves No. 1 and No. 2 first, it does ask: "No. 3 and No. 4 could still save money."

**2. The cutting plan can still have him saw out a part that's reserved from an offcut.**

- Input: a kitchen has 8 doors of 950 × 650 and 4 shelves of 1450 × 400. Reserve an offcut of 1600 × 600
  as suggested, for one shelf, and open the Shopping list.
- Right: New sheet 4 has just two doors, so it needs four cuts, and 1487 × 567 is left whole. Reserved
  parts leave the list, and no cut should only chop up a good leftover.
- Seen: its list goes on with "5 Rip 400 from 1487 × 567" and "6 Crosscut 1450 from 1487 × 400". Those
  make the shelf that the offcut also makes, and both are numbered on the drawing. **Sawn** then offers
  1450 × 400 in place of 1487 × 567. The costs are right.
- In 3,974 random kitchens of two or three lines, one reservation each left 102 sheets with such cuts.

**3. On a drawing with up to 16 cuts, the cut numbers can hide each other.**

- Input: open the sample's Shopping list, at The Old Forge, birch ply, New sheet 1.
- Right: all ten numbers can be read. The ticket and README.md say that the plan numbers up to 40 cuts,
  so that he can match the list to the drawing on paper, where no cut lights up.
- Seen: there's no 3, on screen or in print, since the 5 covers it. Thin parts are worse. With 2 sides
  of 2100 × 560 and 3 strips of 2100 × 25, five of the ten can't be read in print: 3, 5, 6, 7 and 8.
  With 5 oak lippings of 2400 × 22, only the 5 is whole.

### For the owner to decide

README.md allows each of these, and I saw each.

- **A shorter list can cost more.** 3 of 600 × 440, 5 of 860 × 540, 6 of 960 × 360, 5 of 640 × 420 and
  5 of 1140 × 200 are quoted at £288. Lower the 640 × 420 to 4, and it's £384, though he had just been
  shown a plan with three sheets. It was the only case in 250 random lists, lowering each line by one.
  README.md had "Taking parts out never adds a sheet" as proved. That's only so for reserving.
- **Releasing an offcut and reserving it again can make a saving appear.** A panel of 1500 × 1220 and a
  shelf of 900 × 300 share a sheet. Reserve a 950 × 350 offcut for the shelf, which saves nothing, and
  saw the sheet. Release the offcut and reserve it again, and the quote says "Was £192.00. Offcuts save
  £96.00", though one sheet would have done. That follows the rule that the last ticket accepted.
- **A new name relabels the rack without asking.** Rename birch ply to chipboard, as he might to price a
  kitchen in that, and its offcuts become chipboard too. Only a new thickness asks which he means.
- **Thin parts have no size on a drawing with 17 to 40 cuts.** 20 oak beads of 560 × 18 take 26 cuts. No
  bead has a label, and the numbers bunch so that their lines can't be followed. The caption has the size.

## 2027-01-09, a second look, at 0ff7548

I looked where the review above didn't: how teams and savings are found, pasting, the keyboard, phones,
real printing and failing storage. I drove the built page in Chromium, and took the counts below from
tests that aren't committed. I didn't try that review's bugs again. These gave right answers:

- Printing the sample to an A4 PDF from dark mode, of which I read two pages. All four screens and
  Mark as built on a phone that's 375 wide.
- S and Ctrl+Z while a dialog is open, and a double click on Remove this quote.
- Pasting inch marks, quoted commas, repeated lines, swapped headings, semicolons and 1,970.
- Full storage, which gets a warning. A form whose material another tab has removed, which isn't saved.
- A click in the 0.2 seconds after a crash while the older workshop shows. That click is dropped, and
  the earlier work all comes back.
- 300 offcuts, teams of 14, and 1,000 tiny parts. The slowest decision, with eight kitchens of 150 parts
  and 150 offcuts, took 1.1 seconds.

The saw, grain and materials are as above.

### Bugs

**4. Two offcuts that would save £96 together are said to save nothing, though smaller ones save it.**

- Input: a kitchen has 2 panels of 1500 × 1220, 4 doors of 900 × 600 and 2 shelves of 1000 × 400. That's
  three sheets, £288, and the third has just the two shelves. The queue has two offcuts of 1050 × 650.
- Right: "Better together. Saves £96.00", with a shelf on each. README.md says that offcuts that only
  empty a sheet together are offered together. It also says that a cleverer plan might find a saving that
  this misses, but this needs no new plan: the other two sheets stay as they're drawn. With two offcuts
  of 1050 × 450, the page does offer the £96.
- Seen: each has a door drawn on it, "Saves nothing yet" and no tag, and he can't choose other parts.
  Reserving both uses them up and leaves the quote at £288. If he scraps both, the pile is emptied
  with no question. Unlike in bug 1, there's no other team, and they're missed while in the queue.
- In 4,000 random kitchens with two offcuts, 173 had a pair that could take all of one sheet's parts,
  where neither was said to save alone. For 16 of those no saving was offered.

### For the owner to decide

README.md allows each of these, and I saw each in the page.

- **An offcut can save a sheet and be told that it doesn't.** 4 of 1214 × 100, 6 of 1214 × 300, 1 of
  1714 × 560 and 5 of 1764 × 400 are £384. An offcut of 1290 × 360 takes a 1214 × 300 and "Saves nothing
  yet", and once it's reserved he's still told to buy four sheets. Type the list with 5 of that part and
  no offcut, and it's three sheets, £288. That was so for 18 of 2,261 random offcuts that saved nothing.
- **An offcut can still save a sheet that he never needed.** 5 of 664 × 300, 1 of 1164 × 540, 1 of
  1264 × 100 and 4 of 364 × 560 are quoted at £192, and an offcut of 1750 × 620 "Saves £96.00". They fit
  on one sheet: crosscut 364 for two of the 364s, crosscut 664 for four of the 664s, and rip the rest at
  540, 560 and 100. A search of a million moves did away with 13 of 605 random savings.
- **A leftover that another quote needs isn't offered if it's narrow.** One kitchen has 2 sides of
  2440 × 510, and another a plinth of 2400 × 150. **Sawn** on the first says "There are no new leftovers
  worth keeping", though it leaves 2440 × 194. Typed in by hand, that strip saves the plinth's £96.
- **The only wood that can make a part isn't kept for it.** An oak plinth of 2700 × 140 is too big for a
  new board, and the rack has oak of 2800 × 150. If the kitchen also has 2 stiles of 2000 × 70, the only
  suggestion is to cut those from it, and the plinth can't be reserved. With the plinth alone it "Saves
  nothing yet", and if it's scrapped the pile is emptied with no question.
- **Freeing a part's grain releases its offcut.** Reserve 730 × 570 for a side of 720 × 560, and tick
  "The grain may run either way". The drawing would still do, but it's released, with a notice, and the
  quote goes from £0 to £96 until he reserves it again.
- **A printed page may not say whose boards it has.** Reserve the sample's first three suggestions, and
  print on A4. Page 2 has "New sheet 2" and "Offcut No. 3", with no kitchen, wood or thickness. Each
  material of each kitchen numbers its sheets from 1, so loose pages can be mixed up at the saw.

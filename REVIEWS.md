# Reviews

## 2027-01-09, at c2172ae

I read the views and the rules, but for the search's insides and the proof steps, and drove the built
page in Chromium. Print was checked with its print styles, and not on paper. These gave right answers:

- Switching there and back with an offcut reserved, while another tab sawed a board, and then Undo and
  Mark as built. Restoring a backup, undoing that, and a backup that was cut short.
- 150 random workshops, with 12 steps each of reserving, sawing, switching, editing and backing up.
  Costs and savings moved as shown, and sawing changed no other board's drawing or number.
- Odd prices and sizes, such as 41,50, 1.200, 564,5 and 72cm, which were refused.
- 25 lines of 200 copies, with 20 offcuts. The slowest step, opening the plan, took 1.8 seconds.

Below, the saw is 3 mm, grain runs along each part, and the materials are the sample's: 18 mm birch
ply, 2440 × 1220 at £96, unless it says 20 mm oak, 2400 × 150.

### Bugs

**1. Emptying the scrap pile doesn't ask about scrap that would save £96 as a team.**

- Input: a kitchen has 4 panels of 1200 × 1220, which is two sheets. No. 1 and No. 2 are 1250 × 1220,
  in the queue. No. 3 and No. 4 are 1210 × 1220, on the scrap pile. Press **Empty the scrap pile**.
- Right: it asks first. README.md says that it does if scrap could save money in a team. No. 3 and
  No. 4 would save a sheet together, on top of the one that No. 1 and No. 2 save.
- Seen: no question, and both are gone. They had no price tag either, so nothing stops him burning them.
  If he reserves No. 1 and No. 2 first, it does ask: "No. 3 and No. 4 could still save money."

**2. The cutting plan can still have him saw out a part that's reserved from an offcut.**

- Input: a kitchen has 8 doors of 950 × 650 and 4 shelves of 1450 × 400. Reserve an offcut of 1600 × 600
  as suggested, for one shelf, and open the Shopping list.
- Right: New sheet 4 has just two doors, so it needs four cuts, and 1487 × 567 is left whole. Reserved
  parts leave the list, and no cut should only chop up a good leftover.
- Seen: its list goes on with "5 Rip 400 from 1487 × 567" and "6 Crosscut 1450 from 1487 × 400". Those
  make the shelf that the offcut also makes, and both are numbered on the drawing. **Sawn** then offers
  1450 × 400 in place of 1487 × 567. The costs are right.
- In 3,974 random kitchens of two or three lines, one reservation each left 102 sheets with such cuts.

**3. On a drawing with up to 16 cuts, the cut numbers can hide each other.**

- Input: open the sample's Shopping list, at The Old Forge, birch ply, New sheet 1.
- Right: all ten numbers can be read. The ticket and README.md say that the plan numbers up to 40 cuts,
  so that he can match the list to the drawing on paper, where no cut lights up.
- Seen: there's no 3, on screen or in print, since the 5 covers it. Thin parts are worse. With 2 sides
  of 2100 × 560 and 3 strips of 2100 × 25, five of the ten can't be read in print: 3, 5, 6, 7 and 8.
  With 5 oak lippings of 2400 × 22, only the 5 is whole.

### For the owner to decide

README.md allows each of these, and I saw each.

- **A shorter list can cost more.** 3 of 600 × 440, 5 of 860 × 540, 6 of 960 × 360, 5 of 640 × 420 and
  5 of 1140 × 200 are quoted at £288. Lower the 640 × 420 to 4, and it's £384, though he had just been
  shown a plan with three sheets. It was the only case in 250 random lists, lowering each line by one.
  README.md had "Taking parts out never adds a sheet" as proved. That's only so for reserving.
- **Releasing an offcut and reserving it again can make a saving appear.** A panel of 1500 × 1220 and a
  shelf of 900 × 300 share a sheet. Reserve a 950 × 350 offcut for the shelf, which saves nothing, and
  saw the sheet. Release the offcut and reserve it again, and the quote says "Was £192.00. Offcuts save
  £96.00", though one sheet would have done. That follows the rule that the last ticket accepted.
- **A new name relabels the rack without asking.** Rename birch ply to chipboard, as he might to price a
  kitchen in that, and its offcuts become chipboard too. Only a new thickness asks which he means.
- **Thin parts have no size on a drawing with 17 to 40 cuts.** 20 oak beads of 560 × 18 take 26 cuts. No
  bead has a label, and the numbers bunch so that their lines can't be followed. The caption has the size.

# Reviews

## 2027-01-08, of commit 276c51b

### What was tried

The built site was driven in Chromium, by mouse, keyboard and touch, from 390 to 1920 pixels wide.

- About 1,300 random actions on stations, routes, recipes, the pantry, labels, columns, the baseline
  and Undo. After each, the cells, flags, tags, columns, totals and route warnings matched a separate
  model, which took the routes' squares from the drawing. So did the sheet's flags, affected labels
  and "Hidden" line, on a sample. The page reported no error.
- Double clicks, Escape in menus and dialogs, a drag let go off the plan, and odd names.
- Two tabs, a frozen tab, Back, a saved plan cut short, undoing *Start over*, and killing Chromium
  0.3 s after a move. No change was lost, and the text of the plan that was cut short was kept.
- A pantry of 300, and up to 200 products. *Try every spot* took 4 s with 60, and 30 s with 200.

### Bug

**An allergen that's typed in full stays on show in its field, but is never recorded.**

- **Input.** In the example, open *Pantry* and then Butter. Type "Peanut" in *May contain*, and press
  Tab or click the page's title.
- **Right answer.** Peanut is recorded, which gives 3 labels affected and 6 marks missing, as picking
  it from the list does. Or else the page shows that it wasn't taken. README.md says that each change
  is saved at once, and that a supplier's warning is always marked. The name in the same panel is
  saved when she leaves it, so she has reason to expect that here.
- **What it did.** The panel goes on reading "MAY CONTAIN Peanut", in ordinary text, with no notice.
  There's no Peanut column, 0 labels are affected, and the sheet says "Butter. Contains: milk. May
  contain: none entered." Closing the panel drops the word silently. *Recipe* does the same: "Tahini"
  typed into the sourdough's stays on show, and no label is affected.

### For the owner to decide

Each of these was seen. None breaks a stated rule, but each could mislead her.

1. **Should Enter prefer the ingredient that she named exactly?** Add "Coconut milk", with no
   allergens, and then "Milk", which contains milk. Type "Milk" in the sourdough's *Recipe* and press
   Enter. It adds Coconut milk, the first match, so no label is affected. Only the chip shows it.
2. **Should a removed station come back with the dust that she last gave it?** Have the deck oven
   raise Ground almonds, which flags the sourdough and the bagel. Remove the oven, and *Put the floor
   back*. It returns with the baseline's dust, which is none, and 0 labels are affected. README.md
   allows this, though it also says that putting the floor back keeps her assumptions.
3. **Is one station, twice in a row, a complete route?** Draw the meringue's as Egg whisk → Cake oven
   → Egg whisk, and remove the oven. "Egg whisk → Egg whisk" has no line and no contact marks, and
   neither its row nor the sheet warns of it. With one "Egg whisk", the row says "Route incomplete".
4. **Should a label that declares what isn't there stay on a list?** Take Soy lecithin out of the
   torte, and make that the baseline. Its label still says "Contains soy", but no list mentions it.
   Soy can then be hidden, which takes away its "On label, not traced" sign too.
5. **Should a new supplier's warning be mentioned where there's already contact?** Say that Butter
   may contain almond. The croissant's mark can no longer be cleared by any move. No label is
   affected, as the owner asked, but the list says "no mark has come or gone".
6. **Should she be able to hide a column that has a mark?** The ticket lets her hide any, and the page
   refuses, to keep an older rule. README.md already asks this, under "Hiding a column".

## 2027-01-08, second review, of commit 4ea1569

The code is the same as in the review above, so its bug and questions still stand.

### What was tried

The built site was driven in Chromium, from 320 to 1920 pixels wide, with emulated touch. Each input
below starts from the example bakery. The page reported no error.

- Clicks and drags on a page that's scrolled, routes that run side by side, a pinch, and a swipe or an
  interrupted touch on the reach slider. Also printing, and high-contrast colors.
- Nothing turned up with storage blocked, a floor filled with 70 stations, a sorted matrix, picking an
  ingredient twice, Undo while reordering steps, or each station's "Move it for 1 fewer".

### Bugs, worst first

**1. On a scrolled page, a click on a station moves it, and a drag lands on the wrong square.**

- **Input.** In a window of 1366 by 768, scroll to the bottom, as she must to read *Your
  assumptions*. Click the middle of the almond grinder, and let the mouse slip one pixel while it's down.
- **Right answer.** The grinder is selected, and stays at K9 with 0 labels affected. She hasn't
  dragged it, and a square is 32 pixels wide.
- **What it did.** The plan jumped 91 pixels down as she pressed, and the grinder went to K7. The
  sourdough and the bagel gained almond marks, which gave 2 labels affected and 5 marks missing. The
  move was saved, and was there after a reload. Windows of 1440 by 790 and 1920 by 950 did the same.
- Such a click on the croissant's line at N7 added a bend at N4. And a drag of the grinder to where
  K12 was on the screen left it at K9. A click with no slip at all moved nothing.

**2. A printed matrix is blank wherever an allergen is in the recipe.**

- **Input.** Print the page to a PDF without background graphics, which is Chromium's default.
- **Right answer.** The 15 recipe marks can be seen, as the contact marks can. SPEC.md has the matrix
  separate the two, and the page mustn't suggest that a product lacks an allergen.
- **What it did.** All 15 cells print as blank, such as the bagel's Sesame and the tart's Almond. So does
  the key's sign for "In the recipe". The bagel's row has no mark at all, while the other rows' contact
  marks and red outlines make the table look complete. With background graphics, it's right.

**3. After an interrupted touch on the reach slider, the page shows a reach that isn't saved.**

- **Input.** On a phone, select the almond grinder, and slide its reach from 2 m to 3.5 m. Have the
  touch cancelled before the finger lifts, as a call or a system gesture can. Here that was a
  `touchCancel`, sent through Chromium's debugging protocol.
- **Right answer.** The reach is saved, or it goes back to 2 m, as an interrupted drag on the plan goes back.
  README.md says that each change is saved at once, and the sheet should match the page.
- **What it did.** The page went on showing 3.5 m, with 2 labels affected and 5 marks missing. But the
  sheet said "Labels affected since the baseline: none." and "reaches 2 m". *Make this the baseline*
  did nothing. Closing the station's panel dropped the reach and both new marks, with no notice.

**4. Dragging one product's line can bend another product's route.**

- **Input.** With nothing selected, press exactly on the bagel's green line at O2, and drag it to O6.
- **Right answer.** The bagel's route bends into the almond dust, and its label is affected. README.md
  says that dragging a route's line bends it, and that each product has its own lane.
- **What it did.** It selected the sourdough, bent that route and flagged its label. The bagel was left
  as it was. Likewise, the meringue's line at S14 bends the tart's route.

### For the owner to decide

Each of these was seen too.

1. **Should Backspace in an empty field remove an ingredient or an allergen?** Type "Tah" in the
   croissant's *Recipe*, and tap Backspace five times. Yeast and Eggs leave the recipe. One tap in
   Butter's *Contains* takes milk out of three products. The labels are listed as affected, but taking
   out Yeast affects none. Holding the key down is harmless.
2. **Should looking around on a phone change the plan?** A swipe that starts on the reach slider's left
   end scrolls the page, and also saves a reach of 0.5 m, which clears the croissant's almond mark. A
   pinch that starts on the grinder doesn't zoom, but moves it.
3. **Should the keys move a station when she's doing something else?** While she draws a route, Down
   moves the stop that she just clicked, and Ctrl+Z then takes back the step but not the move.
   Alt+Left, the browser's key for Back, also moves a station that was just clicked.
4. **May two products have one name?** Rename the sourdough "Croissant", and move the grinder to K12.
   The sheet says "Labels affected since the baseline: Croissant.", and has two sections of that name.
5. **On a phone, should a line of "Labels that need another look" bring its panel into view?** A tap
   lights the plan, but the causes and the label's wording open above the top of the screen.
6. **Does high contrast matter?** With forced colors, the croissant's Wheat cell goes blank while it's
   selected, and the products lose the swatches that match them to their lines.

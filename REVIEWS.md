# Reviews

## 2027-01-08, of commit 276c51b

### What was tried

The built site was driven in Chromium, by mouse, keyboard and touch, from 390 to 1920 pixels wide.

- About 1,300 random actions on stations, routes, recipes, the pantry, labels, columns, the baseline
  and Undo. After each, the cells, flags, tags, columns, totals and route warnings matched a separate
  model, which took the routes' squares from the drawing. So did the sheet's flags, affected labels
  and "Hidden" line, on a sample. The page reported no error.
- Double clicks, Escape in menus and dialogs, a drag let go off the plan, and odd names.
- Two tabs, a frozen tab, Back, a saved plan cut short, undoing *Start over*, and killing Chromium
  0.3 s after a move. No change was lost, and the text of the plan that was cut short was kept.
- A pantry of 300, and up to 200 products. *Try every spot* took 4 s with 60, and 30 s with 200.

### Bug

**An allergen that's typed in full stays on show in its field, but is never recorded.**

- **Input.** In the example, open *Pantry* and then Butter. Type "Peanut" in *May contain*, and press
  Tab or click the page's title.
- **Right answer.** Peanut is recorded, which gives 3 labels affected and 6 marks missing, as picking
  it from the list does. Or else the page shows that it wasn't taken. README.md says that each change
  is saved at once, and that a supplier's warning is always marked. The name in the same panel is
  saved when she leaves it, so she has reason to expect that here.
- **What it did.** The panel goes on reading "MAY CONTAIN Peanut", in ordinary text, with no notice.
  There's no Peanut column, 0 labels are affected, and the sheet says "Butter. Contains: milk. May
  contain: none entered." Closing the panel drops the word silently. *Recipe* does the same: "Tahini"
  typed into the sourdough's stays on show, and no label is affected.

### For the owner to decide

Each of these was seen. None breaks a stated rule, but each could mislead her.

1. **Should Enter prefer the ingredient that she named exactly?** Add "Coconut milk", with no
   allergens, and then "Milk", which contains milk. Type "Milk" in the sourdough's *Recipe* and press
   Enter. It adds Coconut milk, the first match, so no label is affected. Only the chip shows it.
2. **Should a removed station come back with the dust that she last gave it?** Have the deck oven
   raise Ground almonds, which flags the sourdough and the bagel. Remove the oven, and *Put the floor
   back*. It returns with the baseline's dust, which is none, and 0 labels are affected. README.md
   allows this, though it also says that putting the floor back keeps her assumptions.
3. **Is one station, twice in a row, a complete route?** Draw the meringue's as Egg whisk → Cake oven
   → Egg whisk, and remove the oven. "Egg whisk → Egg whisk" has no line and no contact marks, and
   neither its row nor the sheet warns of it. With one "Egg whisk", the row says "Route incomplete".
4. **Should a label that declares what isn't there stay on a list?** Take Soy lecithin out of the
   torte, and make that the baseline. Its label still says "Contains soy", but no list mentions it.
   Soy can then be hidden, which takes away its "On label, not traced" sign too.
5. **Should a new supplier's warning be mentioned where there's already contact?** Say that Butter
   may contain almond. The croissant's mark can no longer be cleared by any move. No label is
   affected, as the owner asked, but the list says "no mark has come or gone".
6. **Should she be able to hide a column that has a mark?** The ticket lets her hide any, and the page
   refuses, to keep an older rule. README.md already asks this, under "Hiding a column".

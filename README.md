# Bakery Allergen Floor Plan

A floor planner for whoever writes a bakery's allergen labels. Rearrange the invented Fennel Street
Bakery, and the matrix beside the plan shows at once which labels need another look. It runs in the
browser with no server, and keeps the plan there.

    stet run --watch    # serves it at http://127.0.0.1:8080, with Node 22.15 or later
    stet release        # writes the site to site/dist

It's written in Stet, whose pages are experimental. It has only been tried in Chromium.

## Using it

- **Drag a station,** or move it with the arrow keys. Start with the almond grinder. A press that
  never travels four pixels is a click, which only selects. While she holds a station or a line, the
  plan stays put on screen.
- **Select a cell of the matrix** to light up its causes, or to record what the label says.
- **Select a station** to set its dust, the dust's reach, and whether it's cleaned between products.
  If a touch on the reach's slider is cancelled, or turns into scrolling, the reach goes back.
  *Try every spot* maps how the total of contact marks would change wherever it stood.
- **Select a product** to edit its recipe, or to click out a new route. Dragging a route's line
  bends it, and dropping the line on a station adds a stop. With a keyboard, draw a new route and
  type each bend's square. A route that's left with fewer than two stops is marked as incomplete.
- **Open the pantry** to add an ingredient by name, or select one there to edit or remove it.
- **Open *Columns*,** above the matrix, to hide a column that has no mark or changed cell, or to show
  it again.
- Changes are measured from a **baseline**. A cell is tagged "changed" if its mark has cleared since
  then, and "new" if its mark is new. Take a new baseline when the labels have been dealt with. *Put
  the floor back* restores which stations there are, where they stand, and the routes. It leaves the
  pantry, recipes and labels alone, and the name, dust and cleaning of each station that's in both
  plans. *Start over* resets everything, the pantry and hidden columns included.
- *Review sheet* downloads the findings, the ingredients that a recipe or a station uses, and the
  assumptions. Ctrl+Z undoes, and Escape backs out.
- **A printout** has every sign, flag, tag and swatch, with or without background graphics, from
  light or dark mode. A wide matrix is fitted to the paper.
- Open tabs share one plan. A tab that has missed another's save catches up at its next change, and
  asks for that change again.
- Each change is saved at once. A reload forgets Undo's history.

These must always hold.

- Clicking to select never moves a station or bends a route.
- Once she has left a field or a gesture has ended, the page shows what's saved, and the sheet agrees.
  *New ingredient* and *Or type a square* keep their text, since each waits for its own button.
- Every mark on screen is also on paper.

## What counts as contact

These are the rules.

- A product has possible contact with an allergen if it shares a station with a product that's made
  with it, or if that allergen's dust reaches one of its stops or a square of its route.
- A product brings its whole recipe to every stop, whatever the order. What it picks up by contact
  isn't passed on again, so the croissant doesn't bring almond dust to the rack that it shares.
- Assuming that a station is cleaned sets sharing aside there, but never dust. The cell's panel says
  where that was done.
- The technologist says which dust each station raises, and none is added for her. So the example's
  cake bench casts no zone, though flour and ground nuts come to it. One reach covers all of a
  station's dust. A square is in the zone if any part of it is within reach, and nothing blocks dust.
- A station can raise dust from any powder. That carries every allergen that the powder contains.
  A new sieve starts with Wheat flour's and a new grinder with Ground almonds', if that's still a
  powder in the pantry.
- Between two clicks, a route finds its own short way round the stations. So putting a bench across
  a route can push it into a zone, or out of one.
- A route that's walled in passes over a station. The move is allowed, and passing over isn't
  sharing.
- *Put the floor back* keeps her assumptions, even one that she was only trying out. Any label that
  it affects stays on the list.

## The pantry

It starts with seventeen ingredients. Spelt counts as wheat, and both flours and both ground nuts are
powders. A plan that was saved before there was a pantry gets these, and its "Flour" dust becomes
Wheat flour's.

- **An ingredient** has a name, the allergens that it contains, those that its supplier says it may
  contain, and whether it's a powder. Putting an allergen on one list takes it off the other. With
  both lists empty, it reads "No allergens entered". An edit reaches every recipe and zone at once.
- **A name is refused** if it's blank or another ingredient's, ignoring case and outer spaces.
- **Removing is refused** while a recipe uses the ingredient or a station raises its dust, and it has
  to stay a powder while a station raises it. The refusal names them. A station that *Put the floor
  back* would bring back counts, with the dust that it had in the baseline.
- A station that's still on the floor counts only with the dust that it has now. If she stops its
  dust, removes the powder and then removes the station, it comes back without that dust.
- **A supplier's "may contain"** gives a supplier mark to each product that's made with the
  ingredient, unless the allergen is in the recipe. It lights nothing, and isn't passed on by sharing
  or dust. It's flagged when the label says nothing, and "May contain" is enough.
- **A cell is in the recipe, possible or untraced.** It's possible by contact, a supplier or both.
  Only a change among those three affects a label or earns a tag, and the baseline remembers its own
  pantry. *Try every spot* doesn't count cells that have a supplier mark.
- **There are 24 allergens.** The first seven always have a column. Each of the others has one just
  while an ingredient or a label names it, or the baseline has a mark for it. She may hide some, as
  the next section says. An allergen with no column isn't ruled out. The matrix may scroll sideways,
  with the products' names kept in view.

These must always hold.

- Whatever an ingredient contains, or its supplier warns of, is marked on every product that's made
  with it. Nothing done to a station or a route clears that.
- No mark, flag or changed cell is ever without a column.
- Every contact mark traces to a place that lights up, and the page never declares a product or an
  ingredient safe.

## Typing a name into a list

*Recipe*, *Contains* and *May contain* share these rules.

- **An exact name comes first,** ignoring case and outer spaces, and Enter takes it unless she moves
  to another choice. If the list has it, it's shown as "already listed" and adds nothing. With no
  exact name, Enter takes the first match.
- **Leaving the field records an exact name,** as picking it would, and so does closing its panel by
  the button or pressing on the plan. Other text is cleared, with a notice that it wasn't added.
  Enter with no match does that too. A blank field, or a name that the list has, gets no notice.
- Escape clears the text and records nothing. Clicking a choice records only that choice. Removing a
  chip doesn't count as leaving the field.

## Hiding a column

- *Columns* lists, in order, the allergens that have a column by the rule above. She can hide any of
  them, the first seven included, unless it has a mark, a flag or a changed cell. A label that only
  names the allergen doesn't stop her.
- **A hidden column comes back by itself** while it has a mark, a flag or a changed cell, during a
  drag too. It isn't named as hidden then. Her choice is remembered, so it's hidden again once it
  has none.
- Her choice is also remembered while an allergen has no column by the rule above, and it isn't
  named as hidden then either.
- **A line under the matrix names the hidden columns,** and so does the sheet. *Show all* forgets
  every choice, including those that are only remembered.
- Hiding the selected cell's column closes that cell's panel, and showing it doesn't reopen it.
- Her choice is saved, shared between tabs and undone like any other change, but doesn't call for a
  new baseline. A new baseline and *Put the floor back* leave it alone, and *Start over* forgets it.
  A plan that was saved before she could hide columns opens with none hidden.

These must always hold.

- Hiding or showing a column alters no recipe, label, total or list of labels that need another look.
- She can always see which columns are hidden, and get each one back.

## When a mark rests on a guess

These notes change no mark. Where there's nothing to note, the page says nothing.

- **Route blocked.** A route is blocked when a stretch passes over any station but the stops at its
  two ends. Its row of the matrix says so, during a drag too, unless it says "Route incomplete". The
  product's panel and the sheet name each such stretch and the stations that it passes over, and so
  does the panel of a route that's being drawn. A new baseline doesn't clear the warning.
- **Another way.** When an affected product has the baseline's steps, but goes another way between
  two that haven't moved, the list of changes and the sheet ask her to check each such stretch. A
  station has moved if it stands on other squares, so turning one counts. A bend that only steps
  aside for a station hasn't moved, and goes by the name of the square that it stepped to.
- **Dust left out.** Where a recipe brings a powder to a mixer, bench, sieve or grinder, and it
  contains an allergen that none of that station's dust carries, the station's panel points it out.
  *Your assumptions* and the sheet's assumptions name every such station with its powders, and
  selecting one in *Your assumptions* opens it.

## Limits

Up to **twelve products** each have their own color and their own lane on the plan, so no line hides
another. Five of the twelve are also dashed. More can be added, but they repeat an earlier one's
look. A product keeps its look as others come and go, unless it was added to a plan that already
had twelve, or by an earlier version of the page.

Dust has **eight colors**. The four starting powders keep theirs, and her own take turns with the other
four, so a fifth repeats one. The pantry itself has no limit.

The owner also accepts these limits.

- If two tabs save within a few milliseconds, one change can be lost, with no notice.
- A reload forgets a route that isn't finished, and a name that's still being typed.
- Where routes share a square, a press takes the selected product's, or else the earliest product's.
- Backspace in an empty list field removes its last entry.
- Arrow keys move the focused station, even with Alt or while she draws. A pinch on a station drags it.
- Two products may share a name.
- One station twice in a row counts as two stops.
- After a new baseline, no list mentions a label that declares an untraced allergen.
- High-contrast colors aren't supported.

## The rules that it keeps

### Proved

These hold for any plan, whenever the page comes to an answer. They share four gaps.

- It isn't proved that the page never stops with an error or hangs.
- The findings are proved, but showing them is only tested. That covers the plan's drawing, the
  matrix and its totals, the panels, all the wording and the whole review sheet.
- That a click, a drag or typing asks for the right change is only tested. So are saving, Undo and
  *Start over*, which replace the whole plan.
- Which way a route goes between its steps, and each kind of station's size, are only tested.

**Marks and labels**

- **Whatever an ingredient contains, or its supplier warns of, is marked** on every product that's
  made with it. No change to a station or a route alters a recipe, the pantry or a supplier mark.
  What the seventeen starting ingredients contain is only tested.
- **A supplier mark comes from the product's own recipe alone.** A cell lists just the ingredients
  that warn of its allergen, and none if the allergen is in the recipe.
- **A contact mark clears only when its last cause is gone.** A cell lists every cause, and no false
  one. Moving, editing or removing a station neither adds nor clears a cause that it has no part in,
  unless a route then crosses other squares.
- **Every cause has a place to light up:** a station where the product stops, or the dusty squares
  of its route. A route runs unbroken through its stops, so it can't jump a zone.
- **Dust covers exactly its station and the squares within reach,** and carries just the allergens
  that the chosen powders contain.
- **A mark is flagged just when the label says too little:** nothing at all, or only "May contain"
  for an allergen in the recipe. A new baseline doesn't take a flag off the list.
- **A label is affected just when one of its cells has changed** since the baseline, among "in the
  recipe", "possible" and "untraced". So a supplier mark that comes or goes beside a contact mark
  doesn't count, and nor does the reverse. A new product starts from untraced cells.

**Columns**

- **No mark, flag or changed cell is without a column,** whatever she has chosen to hide. An allergen
  has a column just when the rule under "The pantry" gives it one.
- **Each column is either shown or listed as hidden,** and never both. It's hidden just when she chose
  that and it has no mark, flag or changed cell. The columns' order is only tested.

**Changes**

- **A change does what it says, and nothing else.** Moving or editing a station leaves the routes'
  steps, the labels and the other stations alone. Removing one also takes its stops off the routes.
  Putting the floor back keeps the pantry, recipes and labels. Editing or removing an ingredient
  leaves the other ingredients, the stations and the products alone, though marks may change.
- **A station keeps its powders, reach and cleaning** through any change to something else, as long
  as it stays on the floor. If she removes it, *Put the floor back* brings it back with the
  baseline's, less any powder that has gone.
- **A change to the floor or a product is refused only if** there's no room, or it needs a station, a
  product, an ingredient or a powder that isn't there.
- **A change to the pantry is refused just when** the name is taken, or a recipe or a station still
  needs the ingredient, or a station needs it to stay a powder. A station that *Put the floor back*
  would bring back counts. How names are compared, and refusing a blank one, are only tested.
- **An allergen that's put on one of an ingredient's lists leaves the other list.** The rest stay.
- **The plan always fits together.** Stations never overlap, a route only stops at stations on the
  floor, a recipe only uses what's in the pantry, and dust only comes from the pantry's powders.

**Warnings and notes**

- **A route that passes over a station always gets a warning,** and no other is called blocked. Just
  those stretches are found, each with just the stations that it passes over. The warning may be
  "Route incomplete" instead, and which routes are incomplete is only tested.
- **Another way is noted.** If a label is affected while the product's steps are the same and none of
  its stops has moved, then just the stretches that go another way are noted. When the note appears
  in any other case is only tested.
- **Dust that's left out is found,** for just the powders that a recipe brings to a mixer, bench,
  sieve or grinder, and that contain an allergen which none of that station's dust carries.
- **Where cleaning sets sharing aside,** the cell lists just the stations that would otherwise be a
  cause.
- **Each of the first twelve products has its own lane,** which sets its color and where its line
  runs. That the lanes look different, and that a product keeps its lane, are only tested.

### Checked at run time

- A saved plan is refused if it doesn't fit together in the way given above, or has an allergen on
  both of an ingredient's lists.
- Before each save, the plan is compared with what's in the browser's storage. That has no lock,
  hence the limit on two tabs.

### Only tested

- **The page never declares a product or an ingredient safe.** Its source and styles are searched
  for words such as "safe", "free" and "suitable". Two strings that the owner asked for are let off:
  "No allergens entered", and the one about an allergen with no column. The places where good news
  would go, such as an empty cell, a cell's tag, an empty list, a route with no warning, Salt's
  panel and the sheet, are read back word for word. A verdict in other words, in some other place,
  would need a reader to notice it.
- **A cause's place lights up.** Screenshots show which of the floor's squares are lit, for a
  stretch and for shared stations, in light and dark mode and on a phone. Others show that the dust,
  the marks and the red flag can be seen.
- **Twelve products can be told apart.** Screenshots show twelve colors in the matrix, and a line of
  each color where they all share a route, in light and dark mode.
- **A click only selects, and the plan stays put while she holds something.** Tests aim at points of
  the screen, by mouse and by emulated touch, in four windows with different panels and scrolls.
- **The page shows what's saved.** Tests leave each list's field in ten ways, and end touches on the
  reach's slider in six, and then read the page and the sheet. Also which choice Enter takes.
- **Every mark is on paper.** A script prints the example with and without background graphics, and
  expects the same PDF. Screenshots show the marks on white, and up to 24 columns are measured to fit
  A4 upright and US Letter on its side.
- Every starting ingredient's allergen, against a list that's written apart from the code's.
- That a plan from before the pantry opens as it was. The test reads one that the earlier page saved.
- **Hiding or showing a column alters nothing else.** Her choice is kept outside the plan and its
  baseline, which are all that the marks come from. Tests compare both, the totals, the lists and
  the sheet, before and after.
- **She can get each hidden column back,** by mouse, touch or keyboard, and with all 24 hidden on a
  phone. Also what keeps or forgets her choice, and that a plan which the earlier page saved opens
  with none hidden.
- That all 24 columns can be reached with the names in view, and that a tag stays on one line.
- The rest of what's drawn and said. Page tests compare the matrix, the lists and the plan with
  answers that were worked out by hand.
- That moving or editing a station, or bending a route, saves that change alone. Also drawing, Undo,
  two open tabs, full storage, and gestures that are interrupted.
- That the plan is saved in the storage that outlasts a crash. Killing Chromium was tried by hand.
- That the plan and the top of the matrix are in view together on twelve sizes of screen, and that
  long names fit a phone.
- That a route keeps off other stations whenever it can, by the shortest way if a turn counts as a
  square and a half. Also the figures of *Try every spot*.
- That random floors, recipes and pantries give the same marks as a slow, plain model. It has its own
  station sizes, but takes each route's squares from the code. It also works out the columns and
  which are hidden, the affected labels, and the sheet's notes on suppliers, blocked routes, other
  ways and dust that's left out.

To check it all, run `stet prove --thorough` and `stet test --thorough --scripts`. The page tests
need Chromium. Those that read screenshots start host/pictures.mjs, so they need `--scripts`, as
does test/printing.mjs. That looks for `chromium` on the PATH, unless CHROME_PATH is set.

## The code

| In site/src | Has |
|-|-|
| rules/ | The rules and their claims, with no vars or views. Start at contact.stet and matrix.stet. The pantry is in ingredients.stet, hiding is in columns.stet, and the notes on guesses are in guesses.stet. |
| state/ | The saved plan, the selection, and any drag, draft or typed name that's under way. |
| floor/ | The drawing of the plan. |
| panels/ | The matrix and the other panels. |

It uses Stet's look, icons, data_table, sortable, undo, MultiSelect, menus, dialog, toasts, tooltips
and shortcuts. It leaves out two parts that might have fitted:

- extra/zoomable takes the drags, double clicks and arrow keys that edit the plan, and a zoomed plan
  could hide a lit cause.
- extra/panes would have little to resize, since the plan has a fixed shape and the matrix scrolls
  its own columns. The two also have to be interleaved on a phone.

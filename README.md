# Bakery Allergen Floor Plan

This page shows which of a bakery's allergen labels need another look when its floor is rearranged.
It's for the food technologist who writes those labels, and "she" means that person, here and in the
code. She moves equipment and routes around a plan, and a matrix of products against allergens
follows at once. The page reports possible contact under her own assumptions, and never declares a
product safe.

It starts with the invented Fennel Street Bakery. It has no server, and keeps her plan in the
browser. It's written in Stet, whose pages are experimental, and has only been tried in Chromium.

## The words it uses

- A **station** is a piece of equipment, such as a mixer or a bench. It may raise **dust** from a
  powder, out to a **reach** that she sets.
- A **route** is a product's way across the floor. Its **steps** are **stops** at stations and
  **bends** on open squares, and a **stretch** joins one step to the next.
- A **mark** in a cell of the matrix says that the allergen is in the product's recipe, or is
  possible. A **contact mark** comes from shared equipment or dust, and a **supplier mark** from an
  ingredient's "may contain". A cell with no mark is **untraced**, which doesn't rule the allergen out.
- A **flag** is a red "!" on a mark that the label says too little about. The page counts flags as
  "marks missing from labels".
- The **baseline** is the plan that changes are measured from. At first it's the example, and she
  takes a new one when she has dealt with the labels.
- A **tag** shows that a cell has changed since the baseline. It reads "changed" if the mark has
  cleared, and "new" if the mark is new. A label is **affected** if one of its cells has a tag.

## Try it

You need Stet, and Node 22.15 or later. Run this in the project's folder.

    stet run --watch

1. Open http://127.0.0.1:8080. Above the matrix, it says "0 labels affected" and "3 marks missing
   from labels". One of the three flags is on the croissant's almond, since the croissant's route
   crosses the almond grinder's dust along row 7.
2. Find the almond grinder, whose top left corner is on square K9. Drag it three squares down, so
   that this corner is on K12.
3. Read the result. The page now says "1 label affected" and "2 marks missing from labels". The
   croissant's almond has lost its mark and its flag, and is tagged "changed". *Labels that need
   another look* lists the croissant, with the reason "Almond contact is no longer traced, and the
   label says nothing."

Ctrl+Z puts the grinder back. If this browser already has a plan, press *Start over* first.

To publish the page, run this. It proves the claims, runs all the tests and writes the site to
site/dist. That takes several minutes, and needs Chromium, as "Working on the code" explains.

    stet release --scripts

## Using it

- **Drag a station,** or move it with the arrow keys. A press that never travels four pixels is a
  click, which only selects. While she holds a station or a line, the plan stays put on screen.
- **Select a cell** to light up its causes, or to record what the label says.
- **Select a station** to set its dust, the dust's reach, and whether it's cleaned between products.
  If a touch on the reach's slider is cancelled, or turns into scrolling, the reach goes back. *Try
  every spot* maps how the total of contact marks would change wherever the station stood. It doesn't
  count cells that have a supplier mark.
- **Select a product** to edit its recipe, or to click out a new route. Dragging a route's line bends
  it, and dropping the line on a station adds a stop. With a keyboard, draw a new route and type each
  bend's square. A route that's left with fewer than two stops is called incomplete.
- **Open the pantry** to add an ingredient by name, or select one there to edit or remove it.
- **Open *Columns*,** above the matrix, to hide a column or show it again.
- *Put the floor back* restores the baseline's stations, where they stand, and the routes. It leaves
  the pantry, recipes and labels alone. It also keeps the name, dust and cleaning of each station
  that's in both plans, even if she was only trying them out, so any label that they affect stays on
  the list.
- *Start over* resets everything, including the pantry and the hidden columns.
- *Review sheet* downloads the findings, the ingredients that a recipe or a station uses, and the
  assumptions.
- A printout has every sign, flag, tag and swatch, with or without background graphics, from light or
  dark mode. All 24 columns fit A4 upright, or US Letter on its side.
- The plan and the top of the matrix are in view together, even on a phone. Long names fit the screen,
  and a tag stays on one line.
- Each change is saved at once, in storage that outlasts a crash. Ctrl+Z undoes it until the page is
  reloaded, and Escape backs out.
- Open tabs share one plan. A tab that has missed another's save catches up at its next change, and
  asks for that change again.

## Rules that must always hold

1. The page never declares a product or an ingredient safe.
2. Whatever an ingredient contains, or its supplier warns of, is marked on every product that's made
   with it. Nothing done to a station or a route clears that.
3. Every contact mark traces to a place that lights up, and clears only when its last cause is gone.
4. Every mark, flag and changed cell has a column, and every mark on screen is also on paper. She can
   always see which columns are hidden, and get each one back.
5. Clicking to select never moves a station or bends a route. Hiding or showing a column alters no
   recipe, label, total or list of labels that need another look.
6. Once she has left a field or a gesture has ended, the page shows what's saved, and the sheet
   agrees. *New ingredient* and *Or type a square* keep their text, since each waits for its own button.

## The other rules

### Contact

- A product has possible contact with an allergen if it shares a station with a product that's made
  with it, or if that allergen's dust reaches one of its stops or a square of its route.
- A product brings its whole recipe to every stop, whatever the order. What it picks up by contact
  isn't passed on again, so the croissant doesn't bring almond dust to the rack that it shares.
- Assuming that a station is cleaned sets sharing aside there, but never dust. The cell's panel says
  where that was done.
- She says which dust each station raises, and none is added for her. So the example's cake bench
  raises none, though flour and ground nuts come to it. But a new sieve starts with Wheat flour's, and
  a new grinder with Ground almonds', if that's still a powder in the pantry.
- A station can raise dust from any powder, and it carries every allergen that the powder contains.
  One reach covers all of a station's dust. A square is in the zone if any part of it is within
  reach, and nothing blocks dust.
- Between two steps, a route finds its own short way round the stations. So putting a bench across a
  route can push it into a zone, or out of one. A route that's walled in passes over a station. That
  move is allowed, and passing over isn't sharing.

### Suppliers, flags and tags

- A supplier's "may contain" gives a supplier mark to each product that's made with the ingredient,
  unless the allergen is in the recipe. It lights nothing, and isn't passed on by sharing or dust.
- A mark is flagged when the label says nothing, or says only "May contain" for an allergen in the
  recipe. "May contain" is enough for contact and for a supplier mark.
- A cell is in the recipe, possible or untraced, and only a change among those three affects a label
  or earns a tag. So a supplier mark that comes or goes beside a contact mark doesn't count, and nor
  does the reverse. The baseline remembers its own pantry, and a new product starts from untraced cells.

### The pantry

- The pantry starts with seventeen ingredients. Spelt counts as wheat, and both flours and both ground
  nuts are powders. A plan that was saved before there was a pantry gets these, and its "Flour" dust
  becomes Wheat flour's.
- An ingredient has a name, a list of what it contains and a list of what it may contain, and it may
  be a powder. Putting an allergen on one list takes it off the other. With both lists empty, it reads
  "No allergens entered". An edit reaches every recipe and zone at once.
- A name is refused if it's blank or another ingredient's, ignoring case and outer spaces.
- An ingredient can't be removed while a recipe uses it or a station raises its dust, and it has to
  stay a powder while a station raises it. The refusal names them.
- A station that *Put the floor back* would bring back counts too, with the dust that it had in the
  baseline. One that's still on the floor counts only with the dust that it has now. So if she stops
  its dust, removes the powder and then removes the station, it comes back without that dust.

### Typing a name into *Recipe*, *Contains* or *May contain*

- An exact name comes first, ignoring case and outer spaces, and Enter takes it unless she moves to
  another choice. If the list has it, it's shown as "already listed" and adds nothing. With no exact
  name, Enter takes the first match.
- Leaving the field records an exact name, as picking it would. So does closing its panel by the
  button, or pressing on the plan. Other text is cleared, with a notice that it wasn't added, and
  Enter with no match does that too. A blank field, or a name that the list has, gets no notice.
- Escape clears the text and records nothing. Clicking a choice records only that choice. Removing a
  chip doesn't count as leaving the field.

### Columns

- There are 24 allergens, and the first seven always have a column. Each of the others has one just
  while an ingredient or a label names it, or the baseline has a mark for it. An allergen with no
  column isn't ruled out. The matrix may scroll sideways, with the products' names kept in view.
- *Columns* lists those columns in order. She can hide any of them, even one of the first seven,
  unless it has a mark, a flag or a changed cell. A label that only names the allergen doesn't stop her.
- A hidden column comes back by itself while it has one of those, during a drag too, and is hidden
  again once it has none. Her choice is also remembered while the allergen has no column at all. In
  neither case is it named as hidden.
- A line under the matrix names the hidden columns, and so does the sheet. *Show all* forgets every
  choice, including those that are only remembered.
- Hiding the selected cell's column closes that cell's panel, and showing it doesn't reopen it.
- Her choice is saved, shared between tabs and undone like any other change, but doesn't call for a
  new baseline. A new baseline and *Put the floor back* leave it alone. A plan that was saved before
  she could hide columns opens with none hidden.

### When a mark rests on a guess

These three notes change no mark. Where there's nothing to note, the page says nothing.

- **A route is blocked** when a stretch passes over any station but the stops at its two ends. Its row
  of the matrix says "Route blocked", during a drag too, unless it says "Route incomplete". The
  product's panel and the sheet name each such stretch and the stations that it passes over, and so
  does the panel of a route that's being drawn. A new baseline doesn't clear the note.
- **A route goes another way** when an affected product has the baseline's steps, but crosses other
  squares between two that haven't moved. The list of changes and the sheet ask her to check each such
  stretch. A station has moved if it stands on other squares, so turning one counts. A bend that only
  steps aside for a station hasn't moved, and goes by the name of the square that it stepped to.
- **Dust is left out** where a recipe brings a powder to a mixer, bench, sieve or grinder, and the
  powder contains an allergen that none of that station's dust carries. The station's panel points it
  out. *Your assumptions* and the sheet's assumptions name every such station with its powders, and
  selecting one in *Your assumptions* opens it.

## Limits

- Up to twelve products each have their own color and their own lane on the plan, so no line hides
  another. Five of the twelve are also dashed. More can be added, but they repeat an earlier one's
  look. A product keeps its look as others come and go, unless it was added to a plan that already had
  twelve, or by an earlier version of the page.
- Dust has eight colors. The four starting powders keep theirs, and her own take turns with the other
  four, so a fifth repeats one. The pantry itself has no limit.
- If two tabs save within a few milliseconds, one change can be lost, with no notice.
- A reload forgets a route that isn't finished, and a name that's still being typed.
- Where routes share a square, a press takes the selected product's, or else the earliest product's.
- Backspace in an empty list field removes its last entry.
- Arrow keys move the focused station, even with Alt or while she draws. A pinch on a station drags it.
- Two products may share a name.
- One station twice in a row counts as two stops.
- After a new baseline, no list mentions a label that declares an untraced allergen.
- High-contrast colors aren't supported.

## What is proved

These hold for any plan, whenever the page comes to an answer. It isn't proved that the page never
stops with an error or hangs. They cover what the page works out, and not how it's shown.

- **Rule 2 holds,** and a cell names just those of the product's own ingredients that give it a
  supplier mark. No change to a station or a route alters a recipe, the pantry or a supplier mark.
- **A cell lists every cause of contact, and no false one,** and just the stations where cleaning set
  sharing aside. Changing a station neither adds nor clears a cause that it has no part in, unless a
  route then crosses other squares.
- **Every cause has a place to light up** on the product's own route. A route runs unbroken through
  its stops, so it can't jump a zone.
- **Dust covers exactly its station and the squares within reach,** with just its powders' allergens.
- **The rules above decide which marks are flagged, which labels are affected, and which columns are
  shown or hidden.** So a new baseline can't hide a flag, and no mark, flag or changed cell is without
  a column.
- **A change does what it says,** and leaves every other station, step, recipe, label and ingredient
  alone. Removing a station also takes its stops off the routes. If *Put the floor back* brings it
  back, it has the baseline's assumptions, less any powder that has gone.
- **A change is refused just when** there's no room, it needs something that isn't there, it takes
  another ingredient's name, or it takes away an ingredient or a powder that's still needed.
- **The plan always fits together.** Stations never overlap, a route only stops at stations on the
  floor, a recipe only uses what's in the pantry, and dust only comes from the pantry's powders.
- **Blocked stretches and dust that's left out are found exactly.** So are the stretches of an affected
  product that go another way, as long as its steps are the same and none of its stops has moved.
- **Each of the first twelve products has its own lane,** which sets its color and where its line runs.

Two more things are checked as the page runs. A saved plan is refused if it doesn't fit together, or
has an allergen on both of an ingredient's lists. Before each save, the plan is compared with what's
in the browser's storage, though without a lock.

## What is only tested

- **Rule 1** is tested by searching the source for words such as "safe" and "free", and by reading back
  the places where good news would go, such as an empty cell or list. A verdict in other words,
  elsewhere, would need a reader to notice it.
- **All that's drawn or said** is tested, including the plan, the matrix and its totals, the panels and
  the review sheet. Page tests compare them with answers that were worked out by hand, and measure
  them on twelve sizes of screen. Screenshots show that causes light up, and that marks, flags, dust
  and twelve products' lines can be seen. A script prints the page with and without backgrounds.
- **Rules 5 and 6** are tested, and so is each gesture's asking for the right change, by mouse,
  keyboard and emulated touch. That includes getting a hidden column back.
- **Saving, Undo and *Start over*** are tested, with two tabs, full storage and plans that earlier
  versions saved. That a save outlasts a killed browser was tried by hand.
- **A route's way between its steps** is tested to keep off other stations whenever it can, and to be
  the shortest if a turn counts as a square and a half.
- **Some details** are left to tests. They are the stations' sizes, what the starting ingredients
  contain, the columns' order, which names are blank or alike, which routes are incomplete, the other
  cases of "another way", that a product keeps its lane, and the figures of *Try every spot*.

Tests also compare random floors, recipes and pantries with a slow, plain model. It takes each route's
squares from the code, and works out the marks and the sheet's notes by itself.

## Working on the code

A change has to pass both of these.

    stet prove --thorough
    stet test --thorough --scripts

The page tests need `chromium` on the PATH, or CHROME_PATH set. `--scripts` lets the tests start
host/pictures.mjs, which reads their screenshots, and runs test/printing.mjs.

The code is in four folders of site/src.

- rules/ has the rules and their claims, with no vars or views. Start at contact.stet and matrix.stet.
- state/ has the saved plan, the selection, and any drag, draft or typed name that's under way.
- floor/ draws the plan, and keeps it still under the pointer.
- panels/ has the matrix and the other panels.

A module's tests are beside it, and the files at the top of site/src test features that span several.
Page tests share driver.tests. rules/fixtures.tests has a small bakery, rules/example.tests names the
example's products and stations, and rules/slow_model.tests is the model.

The page uses Stet's look, icons, data_table, sortable, undo, MultiSelect, menus, dialog, toasts,
tooltips and shortcuts. It leaves out two parts that might have fitted.

- extra/zoomable takes the drags, double clicks and arrow keys that edit the plan, and a zoomed plan
  could hide a lit cause.
- extra/panes would have little to resize, since the plan has a fixed shape and the matrix scrolls its
  own columns. The two also have to be interleaved on a phone.

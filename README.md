# Bakery Allergen Floor Plan

A floor planner for whoever writes a bakery's allergen labels. Rearrange the invented Fennel Street
Bakery, and the matrix beside the plan shows at once which labels need another look. It runs in the
browser with no server, and keeps the plan there.

    stet run --watch    # serves it at http://127.0.0.1:8080, with Node 22.15 or later
    stet release        # writes the site to site/dist

It's written in Stet, whose pages are experimental. It has only been tried in Chromium.

## Using it

- **Drag a station,** or move it with the arrow keys. Start with the almond grinder.
- **Select a cell of the matrix** to light up its causes, or to record what the label says.
- **Select a station** to set its dust, the dust's reach, and whether it's cleaned between products.
  *Try every spot* maps how the total of contact marks would change wherever it stood.
- **Select a product** to edit its recipe, or to click out a new route. Dragging a route's line
  bends it, and dropping the line on a station adds a stop. Placing a bend needs a pointer.
- Changes are measured from a **baseline**. Take a new one when the labels have been dealt with.
  *Put the floor back* restores its stations and routes, and leaves recipes and labels alone.
- *Review sheet* downloads the findings and the assumptions. Ctrl+Z undoes, and Escape backs out.

## What counts as contact

The brief leaves these open, so they're choices for the owner to confirm.

- A product has possible contact with an allergen if it shares a station with a product that's made
  with it, or if that allergen's dust reaches one of its stops or a square of its route.
- A product brings its whole recipe to every stop, whatever the order. What it picks up by contact
  isn't passed on again.
- Assuming that a station is cleaned sets sharing aside there, but never dust. The cell's panel says
  where that was done.
- The technologist says which dust each station raises, and one reach covers all of it. A square is
  in the zone if any part of it is within reach, and nothing blocks dust. Where a recipe brings a
  powder to a mixer, bench, sieve or grinder with no such dust, the station's panel points it out.
- Between two clicks, a route finds a short way round the stations. So putting a bench across a
  route can push it into a zone, or out of one.

## The rules that it keeps

These are proved, for any plan, of each call that returns. It isn't proved that nothing panics.

- **Moving things never removes an ingredient's allergen.** No change to a station or a route alters
  a recipe, and a recipe's allergens are always marked as such.
- **A contact mark clears only when its last cause is gone.** A cell lists exactly the causes that
  hold. Unless the allergen is in the recipe, it has a contact mark just when there's at least one.
  Which squares are within a given reach is only tested, though it's proved that a longer reach
  never covers less.
- **Every cause has a place:** a station that the product stops at, or one or more squares of its
  route. A route runs unbroken from each step to the next, so it can't jump a zone.
- **A mark is flagged whenever its label says nothing,** or only warns of an ingredient. A new
  baseline doesn't take it off the list.
- **A label counts as affected** just when one of its marks differs from the baseline's. Looking up
  the baseline's mark is only tested.
- Stations never overlap, and a route never stops at one that isn't there.

These are only tested.

- **The page never declares a product safe.** The code has no such verdict, and an empty cell is
  described as "no contact traced". Tests look for "safe" and "free" on a screen and in the sheets.
- All that's drawn and said, including that a cause's place lights up. Page tests compare the
  matrix, the lists and the plan with answers that were worked out by hand.
- Dragging, drawing, Undo, saving and two open tabs, and gestures that are interrupted.
- That a route keeps off other stations whenever it can, and the figures of *Try every spot*.
- That randomly rearranged floors give the same marks as a slow, plain model.

To check it all, run `stet prove --thorough` and `stet test --thorough --scripts`. The page tests
need Chromium.

## The code

| In site/src | Has |
|-|-|
| rules/ | The rules and their claims, with no vars or views. Start at contact.stet and matrix.stet. |
| state/ | The saved plan, the selection, and any drag or draft that's under way. |
| floor/ | The drawing of the plan. |
| panels/ | The matrix and the other panels. |

It uses Stet's look, icons, data_table, sortable, undo, MultiSelect, menus, dialog, toasts, tooltips
and shortcuts. It leaves out two parts that might have fitted:

- extra/zoomable takes the drags, double clicks and arrow keys that edit the plan, and a zoomed plan
  could hide a lit cause.
- extra/panes would have little to resize, since the plan has a fixed shape and the matrix has seven
  narrow columns. The two also have to be interleaved on a phone.

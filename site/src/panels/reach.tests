// The slider for a dust's reach, under a finger.
import random
import test_tabs { BrowserTab, css }
import ../driver { affected, load, missing, open_on, sheet_lines, signs }
import ../rules/example
import ../rules/grid
import ../rules/stations

with test_tabs

const slider = "Dust reach"

fn open_grinder_on_a_phone() -> BrowserTab {
  tab = open_on(:phone)
  tab.tap("Almond grinder")
  tab
}

// How far along the slider a reach is, in pixels. A reach counts half meters.
fn place_of(tab: BrowserTab, reach: Int) -> F64 {
  thumb = 16.0
  track = tab.bounding_box(slider).width - thumb
  thumb / 2.0 + track * F64(reach) / F64(stations.max_reach)
}

fn slide(tab: BrowserTab, from: Int, to: Int) {
  tab.finger_down(slider, place_of(tab, from), 10.0)
  tab.finger_move(slider, place_of(tab, to), 10.0)
}

// What the panel, the slider and the sheet each say.
fn readings(tab: BrowserTab) -> List<Text> {
  shown = tab.texts(css("output b")) + [tab.value(slider)]
  line = sheet_lines(tab)
    .last_where(line => line.contains("Almond grinder") and line.contains("reaches"))
  shown + [(line else "").cut_text("reaches ").1 else ""]
}

fn expect_nothing_saved(tab: BrowserTab) {
  expect readings(tab) == ["2 m", "4", "2 m."]
  expect affected(tab) == [] and tab.is_disabled("Undo")
  expect signs(tab, "Croissant") == "R D! . . R R ."
}

test "a slide to 3.5 m goes back if its touch is cancelled" {
  tab = open_grinder_on_a_phone()
  slide(tab, 4, 7)
  expect tab.texts(css("output b")) == ["3.5 m"] and missing(tab) == 5
  tab.cancel_touch()
  expect_nothing_saved(tab)
}

test "a swipe from the slider's left end scrolls the page, and saves nothing" {
  tab = open_grinder_on_a_phone()
  tab.finger_down(slider, place_of(tab, 1), 10.0)
  top = tab.bounding_box(css("html")).y
  tab.finger_move(slider, place_of(tab, 1), -110.0)
  tab.finger_up()
  expect tab.bounding_box(css("html")).y < top
  expect_nothing_saved(tab)
}

test "a slide to 3.5 m is saved when the finger lifts" {
  tab = open_grinder_on_a_phone()
  slide(tab, 4, 7)
  tab.finger_up()
  for _ in 0..2 {
    expect affected(tab) == ["Sourdough loaf", "Sesame bagel"] and missing(tab) == 5
    expect readings(tab) == ["3.5 m", "7", "3.5 m."]
    expect sheet_lines(tab)
      .has("Labels affected since the baseline: Sourdough loaf and Sesame bagel.")
    tab.reload()
    tab.tap("Almond grinder")
  }
}

type Ending = lift | cancel | scroll | escape | other_tab | back_to_start

test "however one touch after another ends, the panel, the slider and the sheet agree" {
  set_time_limit(300s)
  var rng = random.new(each(1, 2))
  var endings = Ending.all[..] + Ending.all
  rng.shuffle(edit endings)
  tab = open_grinder_on_a_phone()
  var saved = 4
  for i, ending in endings {
    (from, to) = (rng.below(5), 6 + rng.below(5))
    if ending == :scroll {
      tab.finger_down(slider, place_of(tab, to), 10.0)
      tab.finger_move(slider, place_of(tab, to), -110.0)
    } else {
      slide(tab, from, to)
    }

    match ending {
      :lift => saved = to
      :escape => tab.press("escape")
      :other_tab => {
        renamed = example.fennel_street().after(:name_product(example.sourdough_loaf, "Loaf {i}"))
        load(tab, renamed, renamed)
        saved = 4
      }
      :back_to_start => tab.finger_move(slider, place_of(tab, saved), 10.0)
      :cancel | :scroll => {}
    }

    if ending == :cancel { tab.cancel_touch() } else { tab.finger_up() }
    if ending == :escape { tab.tap("Almond grinder") }
    meters = grid.in_meters(saved)
    expect (ending, readings(tab)) == (ending, [meters, "{saved}", "{meters}."])
  }
}

// The browser reports no change for a slider that ends where it began.
test "a slide that ends where it began is saved, if Undo changed the reach on the way" {
  tab = open_grinder_on_a_phone()
  slide(tab, 4, 7)
  tab.finger_up()
  slide(tab, 7, 9)
  tab.press("ctrl+z")
  tab.finger_move(slider, place_of(tab, 7), 10.0)
  tab.finger_up()
  expect readings(tab) == ["3.5 m", "7", "3.5 m."]
}

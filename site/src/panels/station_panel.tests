import random
import test_tabs { BrowserTab, css, open_tab, role }
import ../driver { affected, corner_of, drag, load, missing, open_on, sheet_lines, signs }
import ../rules/example

with test_tabs

test "dust and cleaning are hers to assume" {
  tab = open_tab("/")
  tab.click("Open Deck oven")
  expect tab.texts(css(".users")) == ["Used by Sourdough loaf, Sesame bagel and Croissant."]
  tab.click("Cleaned between products")
  tab.click("Ground hazelnuts")
  expect signs(tab, "Sesame bagel") == "R . D! R E! E! ."
  tab.click("Ground hazelnuts")
  expect signs(tab, "Sesame bagel") == "R . . R E! E! ."
}

test "a lit mark outlasts the removal of every station but its last cause" {
  tab = open_tab("/")
  tab.click("Frangipane tart, soy")
  tab.click("Shares Cake bench with Hazelnut torte")
  tab.click("Cake bench")
  tab.click("Remove")
  expect signs(tab, "Frangipane tart") == "R R E . R R E!"
  expect tab.texts(css(".station.lit")) == ["Cake rack"]
  tab.click("Cake rack")
  tab.click("Remove")
  expect signs(tab, "Frangipane tart") == "R R .? . R R ." and tab.count(css(".cause")) == 0
}

test "a new station finds room, and turns only where it fits" {
  tab = open_tab("/")
  tab.click("Add")
  tab.click("Bench")
  expect corner_of(tab, "Bench 1") == "M9" and tab.is_visible("No route stops here.")
  tab.click("Turn")
  expect tab.attribute(css("[aria-label='Bench 1'] .body"), "height") == "154"
  drag(tab, "M9", "I9")
  tab.click("Turn")
  expect tab.is_visible("There's no room to turn it here.")
  for _ in 0..3 { tab.click("Undo") }
  expect tab.count(css(".station")) == 14 and tab.is_visible("Your assumptions")
}

test "a blank name is put back, and a name that's left by clicking elsewhere is kept" {
  tab = open_tab("/")
  tab.click("Egg whisk")
  tab.type("Station name", "  ")
  tab.press("enter")
  expect tab.value("Station name") == "Egg whisk"
  tab.type("Station name", "Big whisk")
  drag(tab, "K9", "K5")
  expect corner_of(tab, "Big whisk") == "B11" and corner_of(tab, "Almond grinder") == "K5"
}

test "a powder that comes to a bench in a recipe is pointed out, until it's given dust" {
  tab = open_tab("/")
  tab.click("Pastry bench")
  expect tab.texts(css(".left-out"))
    == ["You assume no dust here from the ground almonds in the recipes."]
  tab.click("Ground almonds")
  expect tab.count(css(".left-out")) == 0
}

test "spelt flour is pointed out, until some dust there carries its wheat" {
  tab = open_tab("/")
  tab.click("Meringue")
  tab.type("Recipe", "spelt")
  tab.click(role(:option, "Spelt flour"))
  tab.click("Egg whisk")
  expect tab.texts(css(".left-out"))
    == ["You assume no dust here from the spelt flour in the recipes."]
  tab.click(each("Wheat flour", "Spelt flour"))
  expect tab.count(css(".left-out")) == 0
}

// The rest are about the slider for a dust's reach: by key, by mouse and then by finger.

test "a shorter reach clears the croissant's mark, one square short of its route" {
  tab = open_tab("/")
  tab.click("Almond grinder")
  tab.type("Dust reach", "2")
  expect signs(tab, "Croissant") == "R D! . . R R ."
  tab.press_in("Dust reach", "left")
  expect signs(tab, "Croissant") == "R . . . R R ." and tab.texts(css("output")) == ["Reach: 0.5 m"]
  tab.reload()
  expect tab.texts(css("dd"))[2] == "Almond grinder 0.5 m"
}

test "Escape abandons a reach that's still being slid" {
  tab = open_tab("/")
  tab.click("Almond grinder")
  tab.point_at("Dust reach", 3.0, 8.0)
  tab.pointer_down()
  expect signs(tab, "Croissant") == "R . . . R R ."
  tab.press("escape")
  tab.pointer_up()
  expect signs(tab, "Croissant") == "R D! . . R R ." and tab.is_disabled("Undo")
}

const slider = "Dust reach"

fn open_grinder_on_a_phone() -> BrowserTab {
  tab = open_on(:phone)
  tab.tap("Almond grinder")
  tab
}

// How far along the slider a reach is, in pixels. A reach counts half meters.
fn place_of(tab: BrowserTab, reach: Int) -> F64 {
  thumb = 16.0
  track = tab.bounding_box(slider).width - thumb
  thumb / 2.0 + track * F64(reach) / F64(stations.max_reach)
}

fn slide(tab: BrowserTab, from: Int, to: Int) {
  tab.finger_down(slider, place_of(tab, from), 10.0)
  tab.finger_move(slider, place_of(tab, to), 10.0)
}

// What the panel, the slider and the sheet each say.
fn readings(tab: BrowserTab) -> List<Text> {
  shown = tab.texts(css("output b")) + [tab.value(slider)]
  line = sheet_lines(tab)
    .last_where(line => line.contains("Almond grinder") and line.contains("reaches"))
  shown + [(line else "").cut_text("reaches ").1 else ""]
}

fn expect_nothing_saved(tab: BrowserTab) {
  expect readings(tab) == ["2 m", "4", "2 m."]
  expect affected(tab) == [] and tab.is_disabled("Undo")
  expect signs(tab, "Croissant") == "R D! . . R R ."
}

test "a slide to 3.5 m goes back if its touch is cancelled" {
  tab = open_grinder_on_a_phone()
  slide(tab, 4, 7)
  expect tab.texts(css("output b")) == ["3.5 m"] and missing(tab) == 5
  tab.cancel_touch()
  expect_nothing_saved(tab)
}

test "a swipe from the slider's left end scrolls the page, and saves nothing" {
  tab = open_grinder_on_a_phone()
  tab.finger_down(slider, place_of(tab, 1), 10.0)
  top = tab.bounding_box(css("html")).y
  tab.finger_move(slider, place_of(tab, 1), -110.0)
  tab.finger_up()
  expect tab.bounding_box(css("html")).y < top
  expect_nothing_saved(tab)
}

test "a slide to 3.5 m is saved when the finger lifts" {
  tab = open_grinder_on_a_phone()
  slide(tab, 4, 7)
  tab.finger_up()
  for _ in 0..2 {
    expect affected(tab) == ["Sourdough loaf", "Sesame bagel"] and missing(tab) == 5
    expect readings(tab) == ["3.5 m", "7", "3.5 m."]
    expect sheet_lines(tab)
      .has("Labels affected since the baseline: Sourdough loaf and Sesame bagel.")
    tab.reload()
    tab.tap("Almond grinder")
  }
}

type Ending = lift | cancel | scroll | escape | other_tab | back_to_start

test "however one touch after another ends, the panel, the slider and the sheet agree" {
  set_time_limit(300s)
  var rng = random.new(each(1, 2))
  var endings = Ending.all[..] + Ending.all
  rng.shuffle(edit endings)
  tab = open_grinder_on_a_phone()
  var saved = 4
  for i, ending in endings {
    (from, to) = (rng.below(5), 6 + rng.below(5))
    if ending == :scroll {
      tab.finger_down(slider, place_of(tab, to), 10.0)
      tab.finger_move(slider, place_of(tab, to), -110.0)
    } else {
      slide(tab, from, to)
    }

    match ending {
      :lift => saved = to
      :escape => tab.press("escape")
      :other_tab => {
        renamed = example.fennel_street().after(:name_product(example.sourdough_loaf, "Loaf {i}"))
        load(tab, renamed, renamed)
        saved = 4
      }
      :back_to_start => tab.finger_move(slider, place_of(tab, saved), 10.0)
      :cancel | :scroll => {}
    }

    if ending == :cancel { tab.cancel_touch() } else { tab.finger_up() }
    if ending == :escape { tab.tap("Almond grinder") }
    meters = grid.in_meters(saved)
    expect (ending, readings(tab)) == (ending, [meters, "{saved}", "{meters}."])
  }
}

// The browser reports no change for a slider that ends where it began.
test "a slide that ends where it began is saved, if Undo changed the reach on the way" {
  tab = open_grinder_on_a_phone()
  slide(tab, 4, 7)
  tab.finger_up()
  slide(tab, 7, 9)
  tab.press("ctrl+z")
  tab.finger_move(slider, place_of(tab, 7), 10.0)
  tab.finger_up()
  expect readings(tab) == ["3.5 m", "7", "3.5 m."]
}

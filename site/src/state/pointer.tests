import random
import test_tabs { BrowserTab, css, open_tab, role }
import ../driver { carry, corner_of, drag, point, signs }
import ../rules/example
import ../rules/fixtures { one_of }

with test_tabs

test "the matrix follows the grinder before it's let go, and the drag is one step to undo" {
  tab = open_tab("/")
  carry(tab, "L10", "L8")
  point(tab, "L6")
  expect corner_of(tab, "Almond grinder") == "K5"
  expect signs(tab, "Sesame bagel") == "R D! . R . . ."
  expect signs(tab, "Meringue") == "E! .? . . E R ."
  expect signs(tab, "Frangipane tart") == "R R E . R R E!"
  tab.pointer_up()
  tab.click("Undo")
  expect corner_of(tab, "Almond grinder") == "K9" and tab.is_disabled("Undo")
  tab.press("ctrl+shift+z")
  expect corner_of(tab, "Almond grinder") == "K5"
}

test "a station that's dropped on another stays where it last had room" {
  tab = open_tab("/")
  carry(tab, "K9", "K12")
  point(tab, "K14")
  expect tab.attribute(css(".refused"), "y") == "520"
  tab.pointer_up()
  expect corner_of(tab, "Almond grinder") == "K12" and tab.count(css(".refused")) == 0
}

test "Escape abandons a drag, and so does Undo" {
  tab = open_tab("/")
  tab.press_in("Egg whisk", "left")
  for key in ["escape", "ctrl+z"] {
    carry(tab, "K9", "K5")
    tab.press(key)
    point(tab, "K6")
    tab.pointer_up()
    expect corner_of(tab, "Almond grinder") == "K9"
  }

  expect corner_of(tab, "Egg whisk") == "B11"
}

test "a second finger is ignored, and a touch that's interrupted moves nothing" {
  tab = open_tab("/")
  tab.finger_down(css("#floor"), 420.0, 340.0)
  tab.finger_move(css("#floor"), 420.0, 180.0)
  tab.finger_down(css("#floor"), 60.0, 420.0, finger: 2)
  tab.finger_move(css("#floor"), 220.0, 420.0, finger: 2)
  tab.finger_up(finger: 2)
  expect corner_of(tab, "Almond grinder") == "K5" and corner_of(tab, "Egg whisk") == "B11"
  tab.cancel_touch()
  expect corner_of(tab, "Almond grinder") == "K9" and tab.is_disabled("Undo")
}

test "the arrow keys move a station, hop over another, and stop at a wall" {
  tab = open_tab("/")
  for _ in 0..3 { tab.press_in("Flour sieve", "right") }
  expect corner_of(tab, "Flour sieve") == "H2"
  for _ in 0..3 { tab.press("up") }
  expect corner_of(tab, "Flour sieve") == "H1"
}

test "a route's line is pulled into a bend, which can be moved again or merged into a stop" {
  tab = open_tab("/")
  drag(tab, "N7", "N6")
  drag(tab, "N6", "E4")
  expect tab.texts(css(".step"))[1..4] == ["Pastry bench", "E4", "Deck oven"]
  expect signs(tab, "Croissant") == "R . . . R R ."
  expect tab.attribute(css(".bend"), "cx") == "177" and tab.attribute(css(".bend"), "cy") == "137"
  expect tab.count(css(".route.followed.lane-2")) == 1 and tab.count(css(".route.faded")) == 5
  drag(tab, "E4", "P2")
  expect tab.count(css(".step")) == 5 and signs(tab, "Croissant") == "R D! . . R R ."
}

test "where routes run together, the selected one is pulled, and it stops where it's dropped" {
  tab = open_tab("/")
  tab.click("Sesame bagel")
  drag(tab, "W5", "S8")
  expect signs(tab, "Sesame bagel") == "R . . R E! E! ."
  expect signs(tab, "Sourdough loaf") == "R . . E . . ."
}

test "a line that's put back where it was gains no bend" {
  tab = open_tab("/")
  carry(tab, "N7", "N5")
  point(tab, "N7")
  tab.pointer_up()
  expect tab.value("Product name") == "Croissant" and tab.is_disabled("Undo")
}

// run_random_steps doesn't drag on the plan, so it never interrupts a gesture.
test "gestures that cut into each other never panic, and leave the page showing what's saved" {
  set_time_limit(300s)
  var rng = random.new(each(1, 10))
  tab = open_tab("/")
  var is_down = false
  keys: List<Text> = ["escape", "ctrl+z", "ctrl+shift+z", "left", "down"]
  buttons: List<Text> = [
    "Remove", "Turn", "Meringue", "Draw a new route", "Finish route", "Hazelnut torte, almond",
    "Put the floor back", "Make this the baseline", "Undo",
  ]

  for _ in 0..150 {
    match rng.below(8) {
      0..=4 => {
        point(tab, one_of(edit rng, grid.all_squares).name())
        if rng.below(3) == 0 { continue }
        if is_down { tab.pointer_up() } else { tab.pointer_down() }
        is_down = not is_down
      }
      5 => tab.press(one_of(edit rng, keys))
      else => {
        button = role(:button, one_of(edit rng, buttons))
        if tab.count(button) == 1 and tab.is_enabled(button) { tab.press_in(button, "enter") }
      }
    }
  }

  if is_down { tab.pointer_up() }
  before = findings_and_corners(tab)
  tab.reload()
  expect findings_and_corners(tab) == before
}

fn findings_and_corners(tab: BrowserTab) -> List<Text> {
  names = example.fennel_street().stations.map((_, station) => station.name)
  remaining = names.filter(name => tab.is_visible(role(:button, name)))
  tab.texts(css(".review, .totals")) + remaining.map(name => corner_of(tab, name))
}

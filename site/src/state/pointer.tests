import random
import test_tabs { BrowserTab, css, open_tab, role }
import ../driver { Screen, affected, carry, corner_of, drag, missing, open_on, point, signs }
import ../rules/example
import ../rules/fixtures { one_of }
import ../rules/matrix

with test_tabs

test "the matrix follows the grinder before it's let go, and the drag is one step to undo" {
  tab = open_tab("/")
  carry(tab, "L10", "L8")
  point(tab, "L6")
  expect corner_of(tab, "Almond grinder") == "K5"
  expect signs(tab, "Sesame bagel") == "R D! . R . . ."
  expect signs(tab, "Meringue") == "E! .? . . E R ."
  expect signs(tab, "Frangipane tart") == "R R E . R R E!"
  tab.pointer_up()
  tab.click("Undo")
  expect corner_of(tab, "Almond grinder") == "K9" and tab.is_disabled("Undo")
  tab.press("ctrl+shift+z")
  expect corner_of(tab, "Almond grinder") == "K5"
}

test "a station that's dropped on another stays where it last had room" {
  tab = open_tab("/")
  carry(tab, "K9", "K12")
  point(tab, "K14")
  expect tab.attribute(css(".refused"), "y") == "520"
  tab.pointer_up()
  expect corner_of(tab, "Almond grinder") == "K12" and tab.count(css(".refused")) == 0
}

test "Escape abandons a drag, and so does Undo" {
  tab = open_tab("/")
  tab.press_in("Egg whisk", "left")
  for key in ["escape", "ctrl+z"] {
    carry(tab, "K9", "K5")
    tab.press(key)
    point(tab, "K6")
    tab.pointer_up()
    expect corner_of(tab, "Almond grinder") == "K9"
  }

  expect corner_of(tab, "Egg whisk") == "B11"
}

test "a second finger is ignored, and a touch that's interrupted moves nothing" {
  tab = open_tab("/")
  tab.finger_down(css("#floor"), 420.0, 340.0)
  tab.finger_move(css("#floor"), 420.0, 180.0)
  tab.finger_down(css("#floor"), 60.0, 420.0, finger: 2)
  tab.finger_move(css("#floor"), 220.0, 420.0, finger: 2)
  tab.finger_up(finger: 2)
  expect corner_of(tab, "Almond grinder") == "K5" and corner_of(tab, "Egg whisk") == "B11"
  tab.cancel_touch()
  expect corner_of(tab, "Almond grinder") == "K9" and tab.is_disabled("Undo")
}

test "a route's line is pulled into a bend, which can be moved again or merged into a stop" {
  tab = open_tab("/")
  drag(tab, "N7", "N6")
  drag(tab, "N6", "E4")
  expect tab.texts(css(".step"))[1..4] == ["Pastry bench", "E4", "Deck oven"]
  expect signs(tab, "Croissant") == "R . . . R R ."
  expect tab.attribute(css(".bend"), "cx") == "177" and tab.attribute(css(".bend"), "cy") == "137"
  expect tab.count(css(".route.followed.lane-2")) == 1 and tab.count(css(".route.faded")) == 5
  drag(tab, "E4", "P2")
  expect tab.count(css(".step")) == 5 and signs(tab, "Croissant") == "R D! . . R R ."
}

test "where routes run together, the selected one is pulled, and it stops where it's dropped" {
  tab = open_tab("/")
  tab.click("Sesame bagel")
  drag(tab, "W5", "S8")
  expect signs(tab, "Sesame bagel") == "R . . R E! E! ."
  expect signs(tab, "Sourdough loaf") == "R . . E . . ."
}

test "a line that's put back where it was gains no bend" {
  tab = open_tab("/")
  carry(tab, "N7", "N5")
  point(tab, "N7")
  tab.pointer_up()
  expect tab.value("Product name") == "Croissant" and tab.is_disabled("Undo")
}

// run_random_steps doesn't drag on the plan, so it never interrupts a gesture.
test "gestures that cut into each other never panic, and leave the page showing what's saved" {
  set_time_limit(300s)
  var rng = random.new(each(1, 10))
  tab = open_tab("/")
  var is_down = false
  keys: List<Text> = ["escape", "ctrl+z", "ctrl+shift+z", "left", "down"]
  buttons: List<Text> = [
    "Remove", "Turn", "Meringue", "Draw a new route", "Finish route", "Hazelnut torte, almond",
    "Put the floor back", "Make this the baseline", "Undo",
  ]

  for _ in 0..150 {
    match rng.below(8) {
      0..=4 => {
        point(tab, one_of(edit rng, grid.all_squares).name())
        if rng.below(3) == 0 { continue }
        if is_down { tab.pointer_up() } else { tab.pointer_down() }
        is_down = not is_down
      }
      5 => tab.press(one_of(edit rng, keys))
      else => {
        button = role(:button, one_of(edit rng, buttons))
        if tab.count(button) == 1 and tab.is_enabled(button) { tab.press_in(button, "enter") }
      }
    }
  }

  if is_down { tab.pointer_up() }
  before = findings_and_corners(tab)
  tab.reload()
  expect findings_and_corners(tab) == before
}

fn findings_and_corners(tab: BrowserTab) -> List<Text> {
  names = example.fennel_street().stations.map((_, station) => station.name)
  remaining = names.filter(name => tab.is_visible(role(:button, name)))
  tab.texts(css(".review, .totals")) + remaining.map(name => corner_of(tab, name))
}

// The rest aim at points of the screen, since a hand doesn't follow a plan that moves.

// In pixels from the window's top left corner.
data Point { x: F64, y: F64 }

fn Point.plus(self, x: F64, y: F64) -> Point { Point { x: @x + x, y: @y + y } }

// Where a point of the floor is now. It's given in squares, from the floor's top left corner.
fn on_screen(tab: BrowserTab, across: F64, down: F64) -> Point {
  floor = tab.bounding_box(css("#floor > rect[fill]"))
  Point { x: floor.x + across * floor.width / 24.0, y: floor.y + down * floor.height / 16.0 }
}

fn point_to(tab: BrowserTab, point: Point) {
  whole = tab.bounding_box(css("html"))
  tab.point_at(css("html"), point.x - whole.x, point.y - whole.y)
}

fn press_and_let_go(tab: BrowserTab, from: Point, to: Point) {
  point_to(tab, from)
  tab.pointer_down()
  point_to(tab, to)
  tab.pointer_up()
}

fn open_laptop(scrolled_by: F64) -> BrowserTab {
  tab = open_on(:laptop)
  tab.scroll_by(css("#floor"), 0.0, scrolled_by)
  tab
}

const to_the_bottom = 5000.0

test "on a scrolled page, a click that slips a pixel selects the grinder and leaves it at K9" {
  tab = open_laptop(to_the_bottom)
  expect tab.bounding_box(css("html")).y < -50.0
  grinder = on_screen(tab, 11.0, 9.0)
  press_and_let_go(tab, grinder, grinder.plus(1.0, 0.0))
  expect on_screen(tab, 11.0, 9.0) == grinder
  expect tab.value("Station name") == "Almond grinder"
  expect corner_of(tab, "Almond grinder") == "K9" and tab.is_disabled("Undo")
}

test "on a scrolled page, a click that slips a pixel selects the croissant and adds no bend" {
  tab = open_laptop(to_the_bottom)
  line = on_screen(tab, 13.5, 6.5)
  press_and_let_go(tab, line, line.plus(1.0, 0.0))
  expect tab.value("Product name") == "Croissant"
  expect tab.count(css(".bend")) == 0 and tab.is_disabled("Undo")
}

test "a click that slips across a square's edge leaves the grinder at K9" {
  tab = open_laptop(0.0)
  edge = on_screen(tab, 10.5, 9.0)
  below = Point { x: edge.x, y: edge.y.ceil() }
  press_and_let_go(tab, below, below.plus(0.0, -1.0))
  expect corner_of(tab, "Almond grinder") == "K9" and tab.is_disabled("Undo")
}

test "on a scrolled page, the grinder lands where K12 was when she pressed" {
  tab = open_laptop(to_the_bottom)
  press_and_let_go(tab, on_screen(tab, 10.5, 8.5), on_screen(tab, 10.5, 11.5))
  expect corner_of(tab, "Almond grinder") == "K12"
  expect affected(tab) == ["Croissant"] and missing(tab) == 2
}

const screens: List<Screen> = [:laptop, :desktop, :phone, :sideways_phone]

fn put_down(tab: BrowserTab, screen: Screen, point: Point) {
  if screen.is_touched {
    whole = tab.bounding_box(css("html"))
    tab.finger_down(css("html"), point.x - whole.x, point.y - whole.y)
  } else {
    point_to(tab, point)
    tab.pointer_down()
  }
}

fn slide(tab: BrowserTab, screen: Screen, point: Point) {
  if not screen.is_touched { return point_to(tab, point) }
  whole = tab.bounding_box(css("html"))
  tab.finger_move(css("html"), point.x - whole.x, point.y - whole.y)
}

fn let_go(tab: BrowserTab, screen: Screen) {
  if screen.is_touched { tab.finger_up() } else { tab.pointer_up() }
}

// The panels differ in height, and a press on the plan swaps one for another.
fn open_a_panel_and_scroll(tab: BrowserTab, edit rng: random.Rng) {
  openers: List<Text> = ["Pantry", "Frangipane tart", "Cake bench", "Hazelnut torte, almond"]
  for _ in 0..2 { tab.press("escape") }
  if openers.get(rng.below(openers.size + 1)) is some(opener) { tab.press_in(opener, "enter") }
  tab.scroll_by(css("html"), 0.0, one_of(edit rng, [-to_the_bottom, 40.0, to_the_bottom]))
}

fn is_in_view(screen: Screen, point: Point) -> Bool { 5.0 < point.y < F64(screen.height) - 5.0 }

// The squares where there's a station or a line to take hold of.
fn holds() -> List<Square> {
  bakery = example.fennel_street()
  stretches = matrix.rows(bakery).flat_map(row => row.stretches)
  grid.all_squares.filter(
    square => bakery.station_at(square) is not none or stretches.any(line => line.has(square))
  )
}

test "wherever she has scrolled to, a press that travels under four pixels only selects" {
  set_time_limit(300s)
  screen = each(screens)
  var rng = random.new(screen.width)
  tab = open_on(screen)
  var clicks = 0
  while clicks < 10 {
    open_a_panel_and_scroll(tab, edit rng)

    // Each press is just inside a square's corner, and slips out over it.
    square = one_of(edit rng, holds())
    corner = on_screen(tab, F64(square.x), F64(square.y))
    start = Point { x: corner.x.ceil() + 1.0, y: corner.y.ceil() + 1.0 }
    if not is_in_view(screen, start) { continue }
    before = tab.bounding_box(css("#floor"))
    put_down(tab, screen, start)
    (x, y) = one_of(edit rng, [(-3.0, 0.0), (0.0, -3.0), (-3.0, -2.0), (-2.0, -3.0)])
    slide(tab, screen, start.plus(x, y))
    expect (square, tab.bounding_box(css("#floor"))) == (square, before)
    let_go(tab, screen)
    expect (square, tab.count(css("#name")), tab.is_disabled("Undo")) == (square, 1, true)
    clicks += 1
  }
}

test "whatever a drag does to the panels, the plan stays put and the station lands where she aimed" {
  set_time_limit(300s)
  screen = each(screens)
  var rng = random.new(screen.width)
  tab = open_on(screen)

  // The grinder has room at each of these, and they affect different numbers of labels.
  corners = ["K5", "O5", "G11", "K12", "S11", "R5"].filter_map(name => Square.from_name(name))
  var drags = 0
  while drags < 4 {
    open_a_panel_and_scroll(tab, edit rng)
    from = Square.from_name(corner_of(tab, "Almond grinder")) else panic("it's on the floor")
    way = [from] + List.filled_by(2, _ => one_of(edit rng, corners))
    points = way.map(square => on_screen(tab, F64(square.x) + 0.5, F64(square.y) + 1.5))
    if not points.all(point => is_in_view(screen, point)) { continue }
    before = tab.bounding_box(css("#floor"))
    put_down(tab, screen, points[0])
    for point in points[1..] {
      slide(tab, screen, point)
      expect tab.bounding_box(css("#floor")) == before
    }

    let_go(tab, screen)
    expect corner_of(tab, "Almond grinder") == way[2].name()
    drags += 1
  }
}

test "the plan stays put if the wheel turns while she holds a line" {
  tab = open_laptop(to_the_bottom)
  before = tab.bounding_box(css("#floor"))
  put_down(tab, :laptop, on_screen(tab, 13.5, 6.5))
  tab.scroll_by(css("#floor"), 0.0, -to_the_bottom)
  expect tab.bounding_box(css("#floor")) == before
}

test "four pixels make a drag, which goes on being one near where it began" {
  tab = open_laptop(0.0)
  edge = on_screen(tab, 10.5, 9.0)
  below = Point { x: edge.x, y: edge.y.ceil() }
  put_down(tab, :laptop, below)
  point_to(tab, below.plus(0.0, -4.0))
  expect corner_of(tab, "Almond grinder") == "K8"
  point_to(tab, below)
  expect corner_of(tab, "Almond grinder") == "K9"
}

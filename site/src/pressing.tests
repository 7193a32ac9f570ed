// Presses on the plan, aimed at points of the screen, since a hand doesn't follow a plan that
// moves.
import test_tabs { BrowserTab, css, open_tab }
import ./driver { affected, corner_of, missing }

with test_tabs

// In pixels from the window's top left corner.
data Point { x: F64, y: F64 }

fn Point.plus(self, x: F64, y: F64) -> Point { Point { x: @x + x, y: @y + y } }

// Where a point of the floor is now. It's given in squares, from the floor's top left corner.
fn on_screen(tab: BrowserTab, across: F64, down: F64) -> Point {
  floor = tab.bounding_box(css("#floor > rect:not(.wall)"))
  Point { x: floor.x + across * floor.width / 24.0, y: floor.y + down * floor.height / 16.0 }
}

fn point_to(tab: BrowserTab, point: Point) {
  whole = tab.bounding_box(css("html"))
  tab.point_at(css("html"), point.x - whole.x, point.y - whole.y)
}

fn press_and_let_go(tab: BrowserTab, from: Point, to: Point) {
  point_to(tab, from)
  tab.pointer_down()
  point_to(tab, to)
  tab.pointer_up()
}

fn open_laptop(scrolled_by: F64) -> BrowserTab {
  tab = open_tab("/")
  tab.resize(1366, 768)
  tab.scroll_by(css("#floor"), 0.0, scrolled_by)
  tab
}

const to_the_bottom = 5000.0

test "on a scrolled page, a click that slips a pixel selects the grinder and leaves it at K9" {
  tab = open_laptop(to_the_bottom)
  expect tab.bounding_box(css("html")).y < -50.0
  grinder = on_screen(tab, 11.0, 9.0)
  press_and_let_go(tab, grinder, grinder.plus(1.0, 0.0))
  expect tab.value("Station name") == "Almond grinder"
  expect corner_of(tab, "Almond grinder") == "K9" and tab.is_disabled("Undo")
}

test "on a scrolled page, a click that slips a pixel selects the croissant and adds no bend" {
  tab = open_laptop(to_the_bottom)
  line = on_screen(tab, 13.5, 6.5)
  press_and_let_go(tab, line, line.plus(1.0, 0.0))
  expect tab.value("Product name") == "Croissant"
  expect tab.count(css(".bend")) == 0 and tab.is_disabled("Undo")
}

test "a click that slips across a square's edge leaves the grinder at K9" {
  tab = open_laptop(0.0)
  edge = on_screen(tab, 10.5, 9.0)
  below = Point { x: edge.x, y: edge.y.ceil() }
  press_and_let_go(tab, below, below.plus(0.0, -1.0))
  expect corner_of(tab, "Almond grinder") == "K9" and tab.is_disabled("Undo")
}

test "on a scrolled page, the grinder lands where K12 was when she pressed" {
  tab = open_laptop(to_the_bottom)
  press_and_let_go(tab, on_screen(tab, 10.5, 8.5), on_screen(tab, 10.5, 11.5))
  expect corner_of(tab, "Almond grinder") == "K12"
  expect affected(tab) == ["Croissant"] and missing(tab) == 2
}

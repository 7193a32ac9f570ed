// A class name doesn't show that anything can be seen, so these tests read Chromium's own pixels.
// They only run with --scripts, and leave their pictures in tmp/screenshots.
import test_tabs { BoundingBox, BrowserTab, css, open_tab }
import ./driver { Screen, drag, load, open_on, read_stored }
import ./rules/allergens { Allergen }
import ./rules/example
import ./rules/fixtures { with_products }
import ./rules/grid { Square }
import ./rules/ingredients { Staple }

data Color { r: Int, g: Int, b: Int }

port Pictures {
  // Each box's median color in a screenshot. A thin line or a word in the box doesn't change that.
  colors(name: Str, window_width: F64, boxes: List<BoundingBox>) -> List<Color>
}

with test_tabs
with Pictures = process("../../host/pictures.mjs")

// The least difference in a color's channel, out of 255, that counts as plain to see.
const visible = 20

fn difference(a: Color, b: Color) -> Int {
  max((a.r - b.r).abs(), max((a.g - b.g).abs(), (a.b - b.b).abs()))
}

// The light is the only blue-green on the plan that fills a square.
fn Color.is_lit(self) -> Bool { min(@g, @b) - @r >= visible }

fn colors_in(tab: BrowserTab, picture: Str, boxes: [BoundingBox]) -> List<Color> {
  tab.screenshot(picture)
  Pictures.colors(picture, tab.bounding_box(css("html")).width, boxes)
}

fn colors_of(tab: BrowserTab, picture: Str, squares: [Square]) -> List<Color> {
  floor = tab.bounding_box(css("#floor > rect:not(.wall)"))
  side = floor.width / F64(grid.columns)
  colors_in(tab, picture, squares.map(square => BoundingBox {
    x: floor.x + F64(square.x) * side,
    y: floor.y + F64(square.y) * side,
    width: side,
    height: side,
  }))
}

fn lit_squares(tab: BrowserTab, picture: Str) -> Text {
  var names = List<Text>()
  for i, color in colors_of(tab, picture, grid.all_squares) {
    if color.is_lit() { names.push(grid.all_squares[i].name()) }
  }

  names.join(" ")
}

test "a stretch of route is seen to light up, until its mark is closed" {
  set_time_limit(120s)
  screen = each(Screen.light, Screen.dark, Screen.sharp_phone)
  tab = open_on(screen)
  tab.click("Croissant, almond")
  expect lit_squares(tab, "stretch-{screen.name}") == "G7 H7 I7 J7 K7 L7 M7 N7 O7 P7"
  tab.click("Close the mark")
  expect lit_squares(tab, "closed-{screen.name}") == ""
}

test "shared stations are seen to light up, and then just the one that's singled out" {
  set_time_limit(120s)
  screen = each(Screen.light, Screen.dark, Screen.sharp_phone)
  tab = open_on(screen)
  tab.click("Frangipane tart, soy")
  expect lit_squares(tab, "stations-{screen.name}")
    == "I14 J14 K14 L14 U14 V14 W14 I15 J15 K15 L15 U15 V15 W15"
  tab.click("Shares Cake rack with Hazelnut torte")

  // Selecting the station gives it another style, which mustn't put its light out.
  tab.click("Cake rack")
  expect lit_squares(tab, "station-{screen.name}") == "U14 V14 W14 U15 V15 W15"
}

test "each kind of dust is seen on the floor, out to the edge of its zone" {
  set_time_limit(120s)
  screen = each(Screen.light, Screen.dark)
  tab = open_on(screen)

  // Each pair lies across the edge of a zone: flour, almond and then hazelnut. X16 is bare floor.
  names: List<Text> = ["N1", "O1", "P9", "Q9", "B16", "C16", "X16"]
  squares = grid.all_squares.filter(square => names.has(square.name()))
  colors = colors_of(tab, "dust-{screen.name}", squares)
  expect colors.map(color => difference(color, colors[6]) >= visible)
    == [true, false, true, false, false, true, false]
}

test "the matrix's marks are seen to differ, and a red flag is on the one that a label lacks" {
  set_time_limit(120s)
  screen = each(Screen.light, Screen.dark)
  tab = open_on(screen)
  picture = "marks-{screen.name}"
  boxes = ["egg", "milk", "soy", "wheat"].map(
    allergen => tab.bounding_box(css("[aria-label='Meringue, {allergen}'] .sign"))
  )
  [recipe, contact, untraced, _] = colors_in(tab, picture, boxes) else panic("a color for each box")
  expect difference(recipe, contact) >= visible and difference(recipe, untraced) >= visible
  expect difference(contact, untraced) >= visible

  corners = boxes.map(box => BoundingBox {
    x: box.x + box.width - 8.0,
    y: box.y - 3.0,
    width: 10.0,
    height: 10.0,
  })

  expect colors_in(tab, picture, corners)
      .map(color => color.r - max(color.g, color.b) >= 3 * visible)
    == [false, false, false, true]
}

// The color of each column of pixels across the squares W4 to W8, which the bread's route runs
// down.
fn columns_across_the_route(tab: BrowserTab, picture: Str, pixel_ratio: F64) -> List<Color> {
  floor = tab.bounding_box(css("#floor > rect:not(.wall)"))
  side = floor.width / F64(grid.columns)
  colors_in(
    tab,
    picture,
    List.filled_by((side * pixel_ratio).to_int_clamped(0, 999), i => BoundingBox {
      x: floor.x + 22.0 * side + F64(i) / pixel_ratio,
      y: floor.y + 3.0 * side,
      width: 1.0 / pixel_ratio,
      height: 5.0 * side,
    }),
  )
}

test "twelve products on one route are seen to differ, and no line hides another" {
  set_time_limit(300s)
  screen = each(Screen.light, Screen.dark)
  tab = open_on(screen)
  tab.resize(1280, 800, pixel_ratio: 2.0)
  bakery = with_products(List.filled_by(12, id => id))
  load(tab, bakery, bakery)
  picture = "twelve-{screen.name}"
  swatches = colors_in(tab, picture, tab.bounding_boxes(css(".product .swatch")))
  columns = columns_across_the_route(tab, picture, 2.0)
  expect swatches.size == 12
  for i, swatch in swatches {
    expect (i, swatches.count(other => difference(swatch, other) < 2 * visible)) == (i, 1)
    expect (i, columns.count(color => difference(swatch, color) < visible) >= 2) == (i, true)
  }

  // A selected line is wider, and still leaves some of each line beside it.
  tab.click("Bread 3")
  selected = columns_across_the_route(tab, "selected-{screen.name}", 2.0)
  for i, swatch in swatches {
    var left = 0
    for x, color in columns {
      is_covered = difference(selected[x], swatches[3]) < 3 * visible
      if difference(swatch, color) < visible and not is_covered { left += 1 }
    }

    expect (i, i == 3 or left >= 2) == (i, true)
  }
}

// These have the page's print styles, with backgrounds. test/printing.mjs leaves those out.

test "from light or dark mode, every sign, flag, tag and swatch stands out from white paper" {
  set_time_limit(120s)
  screen = each(Screen.light, Screen.dark)
  tab = open_on(screen)
  drag(tab, "K9", "K12")
  tab.click("Close the station")
  tab.resize(718, 1800)
  tab.set_printing(true)
  picture = "paper-{screen.name}"
  white = Color { r: 255, g: 255, b: 255 }
  expect colors_in(tab, picture, [BoundingBox { x: 0.0, y: 0.0, width: 6.0, height: 900.0 }])
    == [white]

  flags = tab.bounding_boxes(css(".gap")).map(box => BoundingBox {
    x: box.x + box.width - 8.0,
    y: box.y - 3.0,
    width: 10.0,
    height: 10.0,
  })

  expect colors_in(tab, picture, flags).map(color => color.r - max(color.g, color.b) >= 3 * visible)
    == [true, true, true]

  // The key has one sign for the recipe, and three for possible contact.
  for (part, count) in [
    (".mark-in_recipe", 15 + 1),
    (".mark-possible", 8 + 3),
    (".tag", 1),
    (".product .swatch", 6),
    ("dt .swatch", 4),
  ] {
    colors = colors_in(tab, picture, tab.bounding_boxes(css(part)))
    expect (part, colors.count(color => difference(color, white) >= visible)) == (part, count)
  }
}

test "however many columns there are, every mark is on the paper and large enough to read" {
  set_time_limit(300s)

  // What A4 has inside its margins when it's upright, and US Letter when it's on its side.
  (width, height) = each((718, 1047), (980, 740))
  tab = open_tab("/")
  drag(tab, "K9", "K12")
  tab.resize(width, height)
  tab.set_printing(true)
  baseline = example.fennel_street()
  moved = read_stored(tab).bakery

  // A warning on the cocoa gives the torte's almond all three icons, and each new column a mark.
  for columns in [7, 8, 12, 16, 20, 24] {
    cocoa = moved.pantry[Staple.cocoa.id()].with_list(:may_contain, Allergen.all[..columns])
    load(tab, moved.after(:put_ingredient(Staple.cocoa.id(), cocoa, baseline)), baseline)
    expect tab.count(css("td .sign")) == 6 * columns
    is_cut_off =
      tab.bounding_boxes(css("td .sign, .tag")).any(box => box.x + box.width > F64(width))
    expect (columns, is_cut_off or tab.overflows_horizontally(css("html"))) == (columns, false)
    icon = tab.bounding_boxes(css("td .sign svg")).map(box => box.width).min()
    expect (columns, (icon else 0.0) >= 12.0) == (columns, true)
    tag = tab.bounding_box(css(".tag", text: "changed"))
    expect (columns, max(tag.width, tag.height) >= 32.0) == (columns, true)
  }
}

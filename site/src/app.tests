import test_tabs { BoundingBox, css, open_tab }
import ./driver { corner_of, drag, sign, signs, store_text, stored_text, tags }

with test_tabs

test "the first screen has the stations, their dust and the routes" {
  tab = open_tab("/")
  expect tab.count(css(".station")) == 14 and tab.count(css(".route")) == 6
  expect tab.count(css(".zone.shade-0")) == 4 and tab.count(css(".zone.shade-1")) == 1

  // A drop marks a cleaned station. The sieve's name takes two lines.
  expect tab.texts(css(".station:has(.drop) text"))
    == ["Flour", "sieve", "Deck oven", "Pastry bench", "Packing table", "Cake oven"]

  // The croissant goes along row 7 from the pastry bench, and up column Q to the deck oven.
  expect tab.attribute(css(".route.lane-2 .line:nth-child(2)"), "d")
    == "M97 257L645 257Q657 257 657 245L657 57"

  // The cake mixer's dust is a block of four squares by four, from C13.
  hazelnut = tab.attribute(css(".zone.shade-2 .wash"), "d") else ""
  expect hazelnut.starts_with("M80 480h") and hazelnut.bytes.count(byte => byte == 'M') == 16
}

test "the README's worked example runs as shown" {
  tab = open_tab("/")
  (totals, cell) = (css(".totals .badge"), "Croissant, almond")
  expect tab.texts(totals) == ["0 labels affected", "3 marks missing from labels"]
  expect sign(tab, cell) == "D!" and corner_of(tab, "Almond grinder") == "K9"
  drag(tab, "K9", "K12")
  expect tab.texts(totals) == ["1 label affected", "2 marks missing from labels"]
  expect sign(tab, cell) == "." and tags(tab, cell) == ["changed"]
  expect tab.texts(css(".affected li"))
    == ["Croissant Almond contact is no longer traced, and the label says nothing."]
  tab.press("ctrl+z")
  expect corner_of(tab, "Almond grinder") == "K9"
}

test "a product whose last contact has gone isn't called safe" {
  tab = open_tab("/")
  tab.click("Croissant, almond")
  drag(tab, "K9", "K12")
  expect signs(tab, "Croissant") == "R . . . R R ." and tab.count(css(".lit-stretch")) == 0
  screen = tab.screen().lower_ascii()
  expect screen.contains("that doesn't rule it out")
  expect not screen.contains("safe") and not screen.contains("free")
}

test "the page says so when there are no products" {
  tab = open_tab("/")
  for name in tab.texts(css(".product")) {
    tab.click(name)
    tab.click("Remove")
  }

  expect tab.is_visible("There are no products yet.") and tab.count(css(".route")) == 0
}

test "every panel fits a phone" {
  set_time_limit(120s)
  tab = open_tab("/")
  tab.resize(360, 740)
  for target in [
    "Hazelnut torte, almond",
    "Pantry",
    "Edit Butter",
    "Cake bench",
    "Frangipane tart",
    "Draw a new route",
  ] {
    tab.click(target)
    expect not tab.overflows_horizontally(css("html, .panel"))
  }
}

test "random use never panics" {
  set_time_limit(120s)
  open_tab("/").run_random_steps(80)
}

test "the matrix is beside the plan in a small laptop's window" {
  tab = open_tab("/")
  tab.resize(960, 540)
  (floor, matrix) = (tab.bounding_box(css("#floor")), tab.bounding_box(css("table")))
  expect matrix.x >= floor.x + floor.width and matrix.y + matrix.height <= 540.0
}

fn is_in_window(box: BoundingBox, width: Int, height: Int) -> Bool {
  0.0 <= box.x <= F64(width) - box.width and 0.0 <= box.y <= F64(height) - box.height
}

test "on any screen, either way up, the whole plan and the matrix's totals are seen together" {
  set_time_limit(120s)
  tab = open_tab("/")
  for (long, short) in [(667, 375), (844, 390), (960, 540), (1000, 700), (1024, 768), (1920, 950)] {
    for (width, height) in [(long, short), (short, long)] {
      tab.resize(width, height)
      for part in ["#floor", ".totals", "tr:has(.lane-0)"] {
        is_seen = is_in_window(tab.bounding_box(css(part)), width, height)
        expect (width, part, is_seen) == (width, part, true)
      }

      expect not tab.overflows_horizontally(css("html, .panel"))
    }
  }
}

test "a long name for the grinder doesn't push its reach off a phone's screen" {
  tab = open_tab("/")
  tab.resize(360, 740)
  tab.click("Almond grinder")
  tab.type("Station name", "Almond grinder by the north loading door, bought second hand")
  tab.click("Close the station")
  expect not tab.overflows_horizontally(css("html, .panel"))
}

test "every panel fits a phone, whatever the stations, products and ingredients are called" {
  set_time_limit(120s)
  long = each("by the door ", "W").repeat(40).first_bytes(70)
  tab = open_tab("/")
  drag(tab, "K9", "K5")
  text = stored_text(tab) else ""
  store_text(tab, text.replace(`"name":"`, `"name":"` + long))
  tab.resize(360, 740)
  for target in [
    "Close the station",
    "{long}Hazelnut torte, almond",
    "Pantry",
    "Edit {long}Wheat flour",
    "{long}Cake bench",
    "{long}Frangipane tart",
    "Draw a new route",
    "{long}Cake bench",
  ] {
    tab.press_in(target, "enter")
    expect (target, tab.overflows_horizontally(css("html, .panel"))) == (target, false)
  }
}

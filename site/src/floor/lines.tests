import random
import test_tabs { BrowserTab, css, open_tab }
import ../driver { click_squares, load }
import ../rules/fixtures { with_products }

with test_tabs

// Each product's lane in the matrix, which its line on the plan has to be in too.
fn lanes_of(tab: BrowserTab) -> List<Text> {
  List.filled_by(tab.count(css(".product")), i => {
    lane = lane_in(tab, "tr:nth-child({i + 1} of :has(.product)) .product")
    expect lane_in(tab, ":nth-child({i + 1} of .route)") == lane
    lane
  })
}

fn lane_in(tab: BrowserTab, selector: Str) -> Text {
  classes = tab.attribute(css(selector), "class") else ""
  classes.words().list().filter(word => word.starts_with("lane-")).join(" ")
}

fn add_on_the_bread_route(tab: BrowserTab) {
  for target in ["Add", "New product", "Draw a new route"] { tab.click(target) }
  click_squares(tab, ["B2", "F2", "J2", "P2", "U2", "V10"])
  tab.click("Finish route")
}

test "six more products on the sourdough's route each get their own lane and line" {
  set_time_limit(120s)
  tab = open_tab("/")
  for _ in 0..6 { add_on_the_bread_route(tab) }
  tab.click("Close the product")
  lanes = lanes_of(tab)
  expect lanes.size == 12 and Set.of(lanes).size == 12
  last_stretches = lanes.map(lane => tab.attribute(css(".{lane} .line:last-child"), "d"))
  expect Set.of(last_stretches).size == 12
}

test "two products that are added after two were removed look like no other" {
  set_time_limit(120s)
  tab = open_tab("/")
  for target in ["Sesame bagel", "Remove", "Croissant", "Remove"] { tab.click(target) }
  for _ in 0..2 { add_on_the_bread_route(tab) }
  lanes = lanes_of(tab)
  expect lanes.size == 6 and Set.of(lanes).size == 6
}

test "twelve products in a saved plan have twelve lanes, whatever their ids" {
  set_time_limit(120s)
  tab = open_tab("/")
  for spacing in [1, 2, 7, 12, 84] {
    bakery = with_products(List.filled_by(12, i => i * spacing))
    load(tab, bakery, bakery)
    expect (spacing, Set.of(lanes_of(tab)).size) == (spacing, 12)
  }
}

test "as products come and go, each has a lane of its own, and keeps it" {
  set_time_limit(300s)
  var rng = random.new(1)
  tab = open_tab("/")
  var lanes = lanes_of(tab)
  for _ in 0..36 {
    if lanes.size == 12 or (lanes.size > 0 and rng.below(3) == 0) {
      index = rng.below(lanes.size)
      tab.click(css("tr:nth-child({index + 1} of :has(.product)) .product"))
      for target in ["Remove", "Dismiss"] { tab.click(target) }
      lanes.remove(index)
    } else {
      for target in ["Add", "New product"] { tab.click(target) }
      added = lane_in(tab, "[aria-label='Selected product']")
      expect not lanes.has(added)
      lanes.push(added)
      tab.click("Close the product")
    }

    expect lanes_of(tab) == lanes
  }

  tab.reload()
  expect lanes_of(tab) == lanes
}

// The proofs say what a change does. These tests check that each gesture asks for the right one.
import test_tabs { BrowserTab, open_tab }
import ../driver { Stored, corner_of, drag, read_stored }
import ../rules/bakery { Bakery }
import ../rules/example { ExampleStation, croissant, fennel_street, pastry_bench }
import ../rules/fixtures { at }
import ../rules/ingredients { ids }

with test_tabs

fn expect_saved(tab: BrowserTab, bakery: Bakery) {
  expect read_stored(tab) == Stored { bakery, baseline: fennel_street() }
}

fn expect_bench(tab: BrowserTab, bench: Station) {
  expect_saved(tab, fennel_street().after(:put_station(pastry_bench, bench)))
}

// This bench's dust, reach and cleaning all differ from a new station's, so losing one would show.
test "each way of moving or editing a station changes that one thing in the saved plan" {
  tab = open_tab("/")
  var bench = copy fennel_street().stations[pastry_bench]
  drag(tab, "B7", "F7")
  bench.corner = at(5, 6)
  expect_bench(tab, bench)

  tab.click("Turn")
  bench.is_turned = true
  expect_bench(tab, bench)

  tab.press_in("Pastry bench", "down")
  bench.corner = at(5, 7)
  expect_bench(tab, bench)

  tab.click("Ground hazelnuts")
  bench.powders = ids([:flour, :ground_hazelnuts])
  expect_bench(tab, bench)

  tab.press_in("Dust reach", "left")
  bench.reach = 0
  expect_bench(tab, bench)

  tab.type("Station name", "Marble slab")
  tab.press("enter")
  bench.name = "Marble slab"
  expect_bench(tab, bench)

  tab.click("Cleaned between products")
  bench.is_cleaned = false
  expect_bench(tab, bench)
}

test "the arrow keys move a station, hop over another, and stop at a wall" {
  tab = open_tab("/")
  for _ in 0..3 { tab.press_in("Flour sieve", "right") }
  expect corner_of(tab, "Flour sieve") == "H2"
  for _ in 0..3 { tab.press("up") }
  expect corner_of(tab, "Flour sieve") == "H1"
}

test "a new sieve or grinder raises its usual dust, and takes no other station's place" {
  tab = open_tab("/")
  for target in ["Cake rack", "Remove", "Add", "Sieve", "Add", "Grinder"] { tab.click(target) }
  sieve = Station { name: "Sieve 1", kind: :sieve, corner: at(12, 8), powders: ids([:flour]) }
  grinder = Station {
    name: "Grinder 1",
    kind: :grinder,
    corner: at(12, 6),
    powders: ids([:ground_almonds]),
  }

  var expected = fennel_street()
  expected.apply(:remove_station(example.cake_rack))
  expected.apply(:put_station(StationId(ExampleStation.all.size), sieve))
  expected.apply(:put_station(StationId(ExampleStation.all.size + 1), grinder))
  expect_saved(tab, expected)
}

test "bending a route keeps its stops, and removing a step takes only that one" {
  tab = open_tab("/")
  var route = fennel_street().products[croissant].route
  drag(tab, "N7", "N6")
  route.insert(2, :bend(at(13, 5)))
  expect_saved(tab, fennel_street().after(:set_route(croissant, route)))

  tab.click("Remove step 4, Deck oven")
  route.remove(3)
  expect_saved(tab, fennel_street().after(:set_route(croissant, route)))
}

test "a new sieve raises no dust once Wheat flour has gone, even if another powder has come" {
  var bakery = fennel_street()
  for id in bakery.stations.keys() { bakery.apply(:remove_station(id)) }
  for id in bakery.products.keys() { bakery.apply(:remove_product(id)) }
  for id in bakery.pantry.keys() { bakery.apply(:remove_ingredient(id, Bakery())) }
  tab = open_tab("/")
  driver.load(tab, bakery, bakery)
  tab.click("Pantry")
  expect tab.is_visible("There are no ingredients yet.")
  tab.click("Add")
  tab.click("Grinder")
  expect tab.is_visible("The pantry has no powders.")
  driver.add_ingredient(tab, "Rye flour")
  for target in ["It's a powder", "Add", "Sieve"] { tab.click(target) }
  expect tab.value("Station name") == "Sieve 1"
    and tab.attribute("Rye flour", "aria-pressed") == "false"
}

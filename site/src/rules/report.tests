import ./fixtures { at, grinder, loaf, mixer, move, oven, small_bakery, stock }
import ./ingredients { Ingredient }

test "the sheet has each finding, its causes, the ingredients in use and the assumptions" {
  var bakery = small_bakery()
  move(edit bakery, grinder, at(10, 2))
  bakery.apply(:reword(loaf, :wheat, :contains))
  expect sheet(bakery, small_bakery()) == """
    ALLERGEN LABEL REVIEW
    This reports contact under the assumptions below. It doesn't rule any allergen out.
    The matrix has columns for wheat, almond, hazelnut, sesame, milk, egg and soy. An allergen with no column isn't ruled out.
    Labels affected since the baseline: Loaf.

    Loaf
    Label: Contains wheat.
    Route: Mixer → Oven
    - Wheat is in the recipe, and the label says “contains”.
    ! Almond contact is now possible, and the label says nothing.
        Crosses the dust from Grinder at I1–N1, between Mixer and Oven

    INGREDIENTS
    - Wheat flour. Contains: wheat. May contain: none entered.
    - Ground almonds. Contains: almond. May contain: none entered.
    - Salt. No allergens entered

    ASSUMPTIONS
    {sentences.method}
    - Mixer, at A1.
    - Oven, at U1.
    - Grinder, at K3. Dust from Ground almonds reaches 1 m.
    Dust left out: Mixer (wheat flour).

    """
}

test "the sheet leaves hidden columns out of its list, names them next, and is otherwise the same" {
  (bakery, usual) = (small_bakery(), sheet(small_bakery(), small_bakery()))
  expect sheet(bakery, bakery, unwanted: [:egg, :wheat, :fish, :almond]) == usual.replace(
    "wheat, almond, hazelnut, sesame, milk, egg and soy. {sentences.no_column}\n",
    "wheat, hazelnut, sesame, milk and soy. {sentences.no_column}\nHidden: almond and egg.\n",
  )
}

test "the sheet says so when every column is hidden" {
  expect sheet(Bakery(), Bakery(), unwanted: Allergen.all).lines()[2..4] == [
    "All of the matrix's columns are hidden. An allergen with no column isn't ruled out.",
    "Hidden: wheat, almond, hazelnut, sesame, milk, egg and soy.",
  ]
}

test "each warning has its own line, unless the allergen is in the recipe" {
  var bakery = small_bakery()
  stock(edit bakery, Ingredient {
    name: "Wheat flour",
    contains: [:wheat],
    may_contain: [:brazil_nut],
  })

  stock(edit bakery, Ingredient { name: "Salt", may_contain: [:wheat, :brazil_nut] })
  expect sheet(bakery, small_bakery()).lines().filter(line => line.contains("supplier of")) == [
    "    The supplier of Wheat flour says it may contain Brazil nut.",
    "    The supplier of Salt says it may contain Brazil nut.",
  ]
}

test "an allergen with a plural name takes a plural verb" {
  var bakery = small_bakery()
  stock(edit bakery, Ingredient { name: "Salt", contains: [:oats], may_contain: [:sulphites] })
  text = sheet(bakery, small_bakery())
  expect text.contains("! Oats are now in the recipe,") and text.contains("! Sulphites now have a")
}

// The loaf's almond mark is in the recipe (R), from dust (D), from a supplier (S), or none of them.
fn with_almond(signs: Str) -> Bakery {
  var bakery = small_bakery()
  if signs.has('R') {
    stock(edit bakery, Ingredient { name: "Salt", contains: [:almond] })
  }

  if signs.has('D') { move(edit bakery, grinder, at(10, 2)) }
  if signs.has('S') {
    stock(edit bakery, Ingredient { name: "Salt", may_contain: [:almond] })
  }

  bakery
}

test "a warning isn't called contact, and doesn't affect a label whose mark was already possible" {
  for (was, now, words, affected) in [
    ("", "S", "now has a supplier's warning", "Loaf"),
    ("S", "", "no longer has a supplier's warning", "Loaf"),
    ("R", "S", "has left the recipe, but has a supplier's warning", "Loaf"),
    ("S", "R", "is now in the recipe", "Loaf"),
    ("DS", "", "contact is no longer traced", "Loaf"),
    ("S", "S", "has a supplier's warning", "none"),
    ("D", "S", "has a supplier's warning", "none"),
    ("S", "D", "contact is possible", "none"),
    ("D", "DS", "contact is possible", "none"),
  ] {
    text = sheet(with_almond(now), with_almond(was))
    expect text.contains(" Almond {words}, and the label says nothing.\n")
    expect text.contains("Labels affected since the baseline: {affected}.\n")
  }
}

fn detours(bakery: Bakery, baseline: Bakery) -> List<Text> {
  sheet(bakery, baseline).lines().filter(line => line.contains("another way")).map(line => "{line}")
}

test "a bend that steps aside hasn't moved, so the stretches on both sides of it are noted" {
  baseline = small_bakery().after(:set_route(loaf, [:stop(mixer), :bend(at(10, 5)), :stop(oven)]))
  var bakery = copy baseline
  move(edit bakery, grinder, at(10, 5))
  expect detours(bakery, baseline) == [
    "It now goes another way between Mixer and K5. Check that it really does.",
    "It now goes another way between K5 and Oven. Check that it really does.",
  ]
}

test "a stop that's renamed hasn't moved, but one that's turned on its corner has" {
  var bakery = small_bakery()
  move(edit bakery, grinder, at(10, 0))
  bakery.apply(:put_station(oven, Station { ..bakery.stations[oven], name: "Deck", reach: 5 }))
  expect detours(bakery, small_bakery())
    == ["It now goes another way between Mixer and Deck. Check that it really does."]
  bakery.apply(:put_station(oven, bakery.stations[oven].placed(at(20, 0), true)))
  expect detours(bakery, small_bakery()) == []
}

test "another way isn't noted if no mark has changed, or if the product is new" {
  var bakery = small_bakery()
  move(edit bakery, grinder, at(10, 0))
  expect detours(bakery, small_bakery().after(:remove_product(loaf))) == []
  bakery.apply(:put_station(grinder, Station { ..bakery.stations[grinder], powders: [] }))
  expect detours(bakery, small_bakery()) == []
}

test "a station that's removed can send a route another way too" {
  var baseline = small_bakery()
  move(edit baseline, grinder, at(10, 0))
  expect detours(baseline.after(:remove_station(grinder)), baseline)
    == ["It now goes another way between Mixer and Oven. Check that it really does."]
}

import ./fixtures { at, grinder, loaf, move, small_bakery }

test "the sheet has each finding, its causes and the assumptions" {
  var bakery = small_bakery()
  move(edit bakery, grinder, at(10, 2))
  bakery.apply(:reword(loaf, :wheat, :contains))
  expect sheet(bakery, small_bakery()) == """
    ALLERGEN LABEL REVIEW
    This reports contact under the assumptions below. It doesn't rule any allergen out.
    Labels affected since the baseline: Loaf.

    Loaf
    Label: Contains wheat.
    Route: Mixer → Oven
    - Wheat is in the recipe, and the label says “contains”.
    ! Almond contact is now possible, and the label says nothing.
        Crosses the dust from Grinder at I1–N1, between Mixer and Oven

    ASSUMPTIONS
    {sentences.method}
    - Mixer, at A1.
    - Oven, at U1.
    - Grinder, at K3. Almond dust reaches 1 m.

    """
}

import test_tabs { becomes_true, css, open_tab }
import ../driver { corner_of }

with test_tabs

test "the dots foretell what a move does to the matrix" {
  set_time_limit(120s)
  tab = open_tab("/")
  tab.click("Almond grinder")
  tab.click("Try every spot")
  expect becomes_true(10s, () => tab.has_text(css(".scout"), "Each dot"))

  // At K5, both breads gain a mark and the meringue loses one.
  expect tab.texts(css(".spot[transform='translate(400 160)']")) == ["+1"]
  (fewer, more) = (tab.count(css(".spot.fewer")), tab.count(css(".spot.more")))
  expect tab.has_text(
    css(".scout"),
    "at {fewer} of the {tab.count(css(".spot"))}, and rises at {more}.",
  )
  expect tab.count(css("td .mark-possible")) == 9
  tab.click("Move it for 1 fewer")
  expect tab.count(css("td .mark-possible")) == 8 and corner_of(tab, "Almond grinder") == "K12"

  // The dots are worked out again from the new place.
  expect becomes_true(10s, () => tab.has_text(css(".scout"), "Each dot"))
  expect tab.texts(css(".spot[transform='translate(400 160)']")) == ["+2"]
  tab.point_at(css("#floor"), 440.0, 200.0)
  tab.pointer_down()
  tab.pointer_up()
  expect tab.count(css("td .mark-possible")) == 10 and corner_of(tab, "Almond grinder") == "K5"

  // The dots are for one station, so they go when another is selected.
  tab.click("Cake rack")
  expect tab.count(css(".spot")) == 0
}

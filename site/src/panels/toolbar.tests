import test_tabs { css, open_tab }
import ../driver { corner_of, drag }

with test_tabs

test "the review sheet is of the plan on the screen" {
  tab = open_tab("/")
  drag(tab, "K9", "K12")
  expect driver.download_sheet(tab)
    .contains("- Almond contact is no longer traced, and the label says nothing.")
}

test "starting over brings back the example and its baseline, and can be undone" {
  tab = open_tab("/")
  drag(tab, "K9", "K5")
  tab.click("Make this the baseline")
  tab.click("Start over")
  tab.click("Cancel")
  expect corner_of(tab, "Almond grinder") == "K5"
  tab.click("Start over")
  tab.click("Replace my plan")
  expect corner_of(tab, "Almond grinder") == "K9" and tab.count(css(".tag")) == 0
  tab.click("Undo")
  expect corner_of(tab, "Almond grinder") == "K5"
}

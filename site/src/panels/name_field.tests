import test_tabs { BrowserTab, open_blank_tab }

with test_tabs

fn open_touch_screen() -> BrowserTab {
  tab = open_blank_tab()
  tab.add_touch_screen()
  tab.visit("/")
  tab
}

test "a typed name is kept when a finger selects another station" {
  tab = open_touch_screen()
  tab.tap("Egg whisk")
  tab.type("Station name", "Big whisk")
  tab.tap("Cake rack")
  expect tab.is_visible("Big whisk") and tab.value("Station name") == "Cake rack"
}

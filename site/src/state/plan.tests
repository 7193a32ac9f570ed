import test_tabs { open_tab, role }
import ../driver { corner_of, drag, signs }

with test_tabs

test "the plan is still there after a reload" {
  tab = open_tab("/")
  drag(tab, "K9", "K5")
  tab.reload()
  expect corner_of(tab, "Almond grinder") == "K5" and signs(tab, "Meringue") == "E! .? . . E R ."
}

test "two tabs keep each other's work, even in the middle of a drag" {
  set_time_limit(120s)
  (first, second) = (open_tab("/"), open_tab("/"))
  drag(first, "K9", "K5")
  driver.carry(first, "K5", "A9")
  second.press_in("Egg whisk", "up")
  first.pointer_up()
  for tab in [first, second] {
    expect corner_of(tab, "Almond grinder") == "K5" and corner_of(tab, "Egg whisk") == "B10"
  }

  expect first.is_disabled("Undo")
}

test "a saved plan that breaks the rules is refused, and the page says so" {
  tab = open_tab("/")
  drag(tab, "K9", "K5")
  text = tab.stored(:local, "bakery") else ""
  tab.store(:local, "bakery", text.replace(`"x":10,"y":4`, `"x":10,"y":1`))
  tab.reload()
  expect tab.has_text(role(:alert), "couldn't be read") and corner_of(tab, "Almond grinder") == "K9"
}

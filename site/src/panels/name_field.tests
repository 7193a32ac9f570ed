import test_tabs
import ../driver { click_squares, open_on, tap_square }

with test_tabs

test "a typed name is kept when a finger selects another station" {
  tab = open_on(:tablet)
  tab.tap("Egg whisk")
  tab.type("Station name", "Big whisk")
  tab.tap("Cake rack")
  expect tab.is_visible("Big whisk") and tab.value("Station name") == "Cake rack"
}

type Exit = square(Text) | button(Text)

test "whatever is pressed next, by mouse or by finger, a typed name goes to its own subject" {
  set_time_limit(300s)
  is_finger = each(false, true)
  tab = open_on(:tablet)
  for (subject, first_name) in [("Station", "Egg whisk"), ("Product", "Meringue")] {
    // The squares are bare floor, the croissant's route and the cake rack.
    exits: List<Exit> = [
      :square("X16"),
      :square("N7"),
      :square("V14"),
      :button("Croissant"),
      :button("Croissant, almond"),
      :button("Close the {subject.lower_ascii()}"),
    ]

    var name: Text = first_name
    for i, exit in exits {
      tab.click(name)
      name = "{first_name} {i}"
      tab.type("{subject} name", name)
      match exit {
        :square(square) if is_finger => tap_square(tab, square)
        :square(square) => click_squares(tab, [square])
        :button(label) if is_finger => tab.tap(label)
        :button(label) => tab.click(label)
      }

      for _ in 0..2 { tab.press("escape") }
      expect (exit, tab.is_visible(name)) == (exit, true)
      expect tab.is_visible("Cake rack") and tab.is_visible("Croissant")
    }
  }
}

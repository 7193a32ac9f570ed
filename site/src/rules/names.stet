// The names of stations, products and ingredients.

pub type Name = Text where not it.is_blank()

// Returns the first of "Mixer 1", "Mixer 2" and so on that isn't taken.
pub fn numbered(stem: Str, taken: [Name]) -> Name {
  var number = 1
  while taken.any(name => name == "{stem} {number}") { number += 1 }
  "{stem} {number}"
}

expect numbered("Mixer", ["Mixer 1", "Mixer 3"]) == "Mixer 2"

// What a baker knows about each ingredient, by the names that the page shows. It's written out
// apart from the tables, so that a slip in one of them isn't repeated here.

pub table sources(allergen: Allergen) -> List<Text> {
  :wheat    => ["Wheat flour", "Spelt flour"]
  :almond   => ["Ground almonds", "Marzipan"]
  :hazelnut => ["Ground hazelnuts"]
  :sesame   => ["Sesame seeds", "Tahini"]
  :milk     => ["Butter", "Cream"]
  :egg      => ["Eggs"]
  :soy      => ["Soy lecithin"]
  else      => []
}

fn names_where(is_wanted: fn(Ingredient) -> Bool) -> List<Text> {
  starting_pantry.values().filter(item => is_wanted(item)).map(item => item.name)
}

test "each starting ingredient brings its own allergen, six bring none, and none has a warning" {
  for allergen in Allergen.all {
    expect names_where(item => item.contains.has(allergen)) == sources(allergen)
  }

  expect names_where(item => item.contains.is_empty())
    == ["Cocoa", "Pears", "Salt", "Sugar", "Vanilla", "Yeast"]
  expect names_where(item => item.may_contain.is_empty()).size == 17
}

test "both flours and both ground nuts start as powders" {
  expect powders(starting_pantry).map(id => starting_pantry[id].name)
    == ["Wheat flour", "Spelt flour", "Ground almonds", "Ground hazelnuts"]
}

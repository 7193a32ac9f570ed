// What a baker knows about each ingredient, by the names that the page shows. It's written out
// apart from the tables, so that a slip in one of them isn't repeated here.

pub table sources(allergen: Allergen) -> List<Text> {
  :wheat    => ["Wheat flour", "Spelt flour"]
  :almond   => ["Ground almonds", "Marzipan"]
  :hazelnut => ["Ground hazelnuts"]
  :sesame   => ["Sesame seeds", "Tahini"]
  :milk     => ["Butter", "Cream"]
  :egg      => ["Eggs"]
  :soy      => ["Soy lecithin"]
}

pub table dust_of(allergen: Allergen) -> Str? {
  :wheat    => "Flour dust"
  :almond   => "Almond dust"
  :hazelnut => "Hazelnut dust"
  else      => none
}

fn bringing(allergen: Allergen?) -> List<Text> {
  Ingredient.all.filter(item => item.allergen == allergen).map(item => "{item.label}")
}

test "each ingredient brings its own allergen, and six bring none" {
  for allergen in Allergen.all { expect bringing(allergen) == sources(allergen) }
  expect bringing(none) == ["Cocoa", "Pears", "Salt", "Sugar", "Vanilla", "Yeast"]
}

test "each powder's dust carries its own allergen" {
  expect Powder.all.map(powder => "{powder.label}: {powder.dust}, {powder.allergen.label}") == [
    "Flour: Flour dust, Wheat",
    "Ground almonds: Almond dust, Almond",
    "Ground hazelnuts: Hazelnut dust, Hazelnut",
  ]
}

test "both flours and both ground nuts are powders" {
  expect Ingredient.all.filter(item => powder_of(item) is not none).map(item => "{item.label}")
    == ["Wheat flour", "Spelt flour", "Ground almonds", "Ground hazelnuts"]
}

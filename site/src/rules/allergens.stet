// The allergens that the bakery tracks, the ingredients that bring them in, and what a label can
// say about one.

pub table Allergen | label: Str {
  wheat            | "Wheat"
  almond           | "Almond"
  hazelnut         | "Hazelnut"
  sesame           | "Sesame"
  milk             | "Milk"
  egg              | "Egg"
  soy              | "Soy"
}

pub table Ingredient | label: Str         | allergen: Allergen? {
  flour              | "Wheat flour"      | :wheat
  spelt              | "Spelt flour"      | :wheat
  ground_almonds     | "Ground almonds"   | :almond
  marzipan           | "Marzipan"         | :almond
  ground_hazelnuts   | "Ground hazelnuts" | :hazelnut
  sesame_seeds       | "Sesame seeds"     | :sesame
  tahini             | "Tahini"           | :sesame
  butter             | "Butter"           | :milk
  cream              | "Cream"            | :milk
  eggs               | "Eggs"             | :egg
  soy_lecithin       | "Soy lecithin"     | :soy
  cocoa              | "Cocoa"            | none
  pears              | "Pears"            | none
  salt               | "Salt"             | none
  sugar              | "Sugar"            | none
  vanilla            | "Vanilla"          | none
  yeast              | "Yeast"            | none
}

// These are fine enough to drift through the air from a station that handles them.
pub table Powder | label: Str         | dust: Str       | allergen: Allergen {
  flour          | "Flour"            | "Flour dust"    | :wheat
  almond         | "Ground almonds"   | "Almond dust"   | :almond
  hazelnut       | "Ground hazelnuts" | "Hazelnut dust" | :hazelnut
}

pub table powder_of(ingredient: Ingredient) -> Powder? {
  :flour or :spelt  => :flour
  :ground_almonds   => :almond
  :ground_hazelnuts => :hazelnut
  else              => none
}

// An ingredient's dust carries the same allergen as the ingredient does.
claim every ingredient: Ingredient {
  if powder_of(ingredient) is some(powder) { ingredient.allergen == powder.allergen }
}

// There is no case for "free from", since nothing that the page works out could support it.
pub table Wording | label: Str {
  nothing         | "Nothing"
  may_contain     | "May contain"
  contains        | "Contains"
}

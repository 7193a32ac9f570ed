// The allergens that the bakery tracks, and what a label can say about one.

pub table Allergen | label: Str {
  wheat            | "Wheat"
  almond           | "Almond"
  hazelnut         | "Hazelnut"
  sesame           | "Sesame"
  milk             | "Milk"
  egg              | "Egg"
  soy              | "Soy"
}

// There is no case for "free from", since nothing that the page works out could support it.
pub table Wording | label: Str {
  nothing         | "Nothing"
  may_contain     | "May contain"
  contains        | "Contains"
}

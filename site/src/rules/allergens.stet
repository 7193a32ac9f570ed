// The allergens that the bakery tracks, and what a label can say about one.

pub table Allergen | label: Str {
  wheat            | "Wheat"
  almond           | "Almond"
  hazelnut         | "Hazelnut"
  sesame           | "Sesame"
  milk             | "Milk"
  egg              | "Egg"
  soy              | "Soy"
  rye              | "Rye"
  barley           | "Barley"
  oats             | "Oats"
  walnut           | "Walnut"
  pecan            | "Pecan"
  cashew           | "Cashew"
  pistachio        | "Pistachio"
  brazil_nut       | "Brazil nut"
  macadamia        | "Macadamia"
  peanut           | "Peanut"
  lupin            | "Lupin"
  mustard          | "Mustard"
  celery           | "Celery"
  sulphites        | "Sulphites"
  fish             | "Fish"
  crustaceans      | "Crustaceans"
  molluscs         | "Molluscs"
}

// Its name in the middle of a sentence.
pub fn Allergen.word(self) -> Str {
  if self == :brazil_nut { @label } else { @name }
}

pub fn Allergen.is_plural(self) -> Bool { self is :oats | :sulphites | :crustaceans | :molluscs }

// There is no case for "free from", since nothing that the page works out could support it.
pub table Wording | label: Str {
  nothing         | "Nothing"
  may_contain     | "May contain"
  contains        | "Contains"
}

// A powder's shade is the color of its dust, which the plan and the panels share.
import ./ingredients { IngredientId, Pantry }

pub const shade_count = 8

// These keep their shades, whatever comes and goes. Her own powders take turns with the rest.
const first_powders: List<IngredientId> =
  ingredients.ids([:flour, :ground_almonds, :ground_hazelnuts, :spelt])

pub fn shade_of(pantry: Pantry, powder: IngredientId) -> Int {
  if first_powders.find(powder) is some(shade) { return shade }
  others = ingredients.powders(pantry).filter(id => not first_powders.has(id))
  turn = others.find(powder) else panic("only a powder has dust")
  first_powders.size + turn % (shade_count - first_powders.size)
}

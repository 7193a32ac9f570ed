// What the page tests do to the page, and how they read it back.
import test_tabs { BrowserTab, css }
import ./rules/allergens { Allergen }

// Reads a product's signs, for wheat, almond, hazelnut, sesame, milk, egg and soy. R is the recipe,
// E is shared equipment and D is dust. ! is missing from the label, and ? is only on the label.
pub fn signs(tab: BrowserTab, product: Str) -> Text {
  Allergen.all.map(allergen => sign(tab, "[aria-label='{product}, {allergen.name}']")).join(" ")
}

const letters = [
  (".mark-in_recipe", "R"), (".by-equipment", "E"), (".by-dust", "D"), (".mark-untraced", "."),
  (".gap", "!"), (".mark-untraced.named", "?"),
]

fn sign(tab: BrowserTab, cell: Str) -> Text {
  letters
    .filter(((part, _)) => tab.count(css("{cell} {part}")) > 0)
    .map(((_, letter)) => letter)
    .join("")
}

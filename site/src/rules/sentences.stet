// Puts the findings into words. They report contact, and never give a verdict on a product.
import ./allergens { Wording }
import ./matrix { Cell }

pub const caveat =
  "Contact follows from your assumptions. An empty cell doesn't rule an allergen out."

pub table label_says(wording: Wording) -> Str {
  :nothing     => "the label says nothing"
  :may_contain => "the label says “may contain”"
  :contains    => "the label says “contains”"
}

pub fn summary(cell: Cell) -> Text { "{cell.mark.label}, and {label_says(cell.wording)}" }

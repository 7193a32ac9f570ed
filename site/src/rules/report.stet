// The review sheet, which is plain text to file with the labels.
import ./allergens { Allergen }
import ./bakery { Bakery }
import ./columns { Columns }
import ./grid
import ./guesses
import ./matrix { Row }
import ./products { Step }
import ./review
import ./sentences
import ./stations { Station }

// `unwanted` has the allergens whose columns she has chosen to hide.
pub fn sheet(bakery: Bakery, baseline: Bakery, unwanted: [Allergen] = []) -> Text {
  (rows, earlier) = (matrix.rows(bakery), matrix.rows(baseline))
  affected = review.affected(rows, earlier).map(row => row.name)
  var lines: List<Text> = [
    "ALLERGEN LABEL REVIEW",
    "This reports contact under the assumptions below. It doesn't rule any allergen out.",
  ]

  lines.append(column_lines(columns.arrange(bakery, rows, earlier, unwanted)))
  lines.push(
    "Labels affected since the baseline: {if affected.is_empty() { "none" } else { sentences.listed(affected) }}."
  )
  for row in rows {
    lines.append(product_lines(bakery, row, earlier))
    lines.append(sentences.detours(bakery, row, baseline, earlier))
  }

  lines.append(ingredient_lines(bakery))
  lines.append(["", "ASSUMPTIONS", sentences.method])
  for _, station in bakery.stations { lines.push(station_line(bakery, station)) }
  left_out =
    guesses.stations_with_dust_left_out(bakery).map(id => sentences.with_dust_left_out(bakery, id))
  if not left_out.is_empty() { lines.push("Dust left out: {sentences.listed(left_out)}.") }
  lines.join("\n") + "\n"
}

fn column_lines(arranged: Columns) -> List<Text> {
  shown = if arranged.shown.is_empty() {
    "All of the matrix's columns are hidden."
  } else {
    "The matrix has columns for {sentences.allergen_names(arranged.shown)}."
  }

  var lines: List<Text> = ["{shown} {sentences.no_column}"]
  if sentences.hidden(arranged.hidden) is some(line) { lines.push(line) }
  lines
}

fn product_lines(bakery: Bakery, row: Row, earlier: [Row]) -> List<Text> {
  product = bakery.products[row.id]
  route = route_text(bakery, product.route)
  var lines: List<Text> = ["", row.name, "Label: {sentences.label(product)}", "Route: {route}"]
  lines.append(sentences.blockages(bakery, row))
  for cell in row.cells {
    was = review.mark_in(earlier, row.id, cell.allergen)
    if was == :untraced and cell.mark == :untraced { continue }
    lines.push("{if cell.is_gap() { "!" } else { "-" }} {sentences.reason(earlier, row, cell)}")
    if cell.mark != :possible { continue }
    for cause in cell.causes { lines.push("    {sentences.cause(bakery, row, cause)}") }
    for warning in sentences.supplier_warnings(bakery, cell) { lines.push("    {warning}") }
  }

  lines
}

fn route_text(bakery: Bakery, route: [Step]) -> Text {
  if route.is_empty() { return "none, so no contact can be traced" }
  steps = route.map(step => sentences.step(bakery, step)).join(" → ")
  if products.is_complete(route) {
    steps
  } else {
    "{steps} (incomplete, with fewer than two stops)"
  }
}

fn ingredient_lines(bakery: Bakery) -> List<Text> {
  used = bakery.pantry.filter(
    (id, _) => not bakery.made_with(id).is_empty() or not bakery.raising(id).is_empty()
  )
  if used.is_empty() { return [] }
  heading: List<Text> = ["", "INGREDIENTS"]
  heading + used.map((_, ingredient) => "- {ingredient.name}. {sentences.lists(ingredient)}")
}

fn station_line(bakery: Bakery, station: Station) -> Text {
  var line = "- {station.name}, at {station.corner.name()}."
  for powder in station.powders {
    line.add(" {sentences.dust(bakery, powder)} reaches {grid.in_meters(station.reach)}.")
  }

  if station.is_cleaned { line.add(" Cleaned between products.") }
  line
}

// On random plans, the matrix, its columns and the sheet have to agree with the slow model. Two
// tests check that those plans really have the cases that they're meant to.
import ./allergens { Allergen }
import ./columns
import ./example { fennel_street }
import ./guesses
import ./matrix { Row }
import ./random_plans { Move, after_moves, crowded, rearranged, restocked }
import ./report
import ./review
import ./sentences
import ./slow_model {
  is_named, plain_blockages, plain_detours, plain_left_out, plain_list, plain_mark, plain_warnings,
}

// The sheet's lines about one product that have these words in them.
fn said_of(sheet: Str, row: Row, words: Str) -> List<Text> {
  part = sheet.split_text("\n\n").list().first_where(part => part.starts_with("{row.name}\n"))
  (part else panic("every product is on the sheet")).lines()
    .filter(line => line.contains(words))
    .map(line => "{line}")
}

test "however the floor is rearranged, the marks match the model and nothing is called safe" (
  moves: [Move; 8],
) {
  set_time_limit(120s)
  bakery = after_moves(moves)
  for row in matrix.rows(bakery) {
    expect row.cells.map(cell => cell.mark)
      == Allergen.all.map(allergen => plain_mark(bakery, row, allergen))
  }

  // This also finds each cause's place on the plan, and puts it into words.
  sheet = report.sheet(bakery, fennel_street()).lower_ascii()
  expect not sheet.contains("safe") and not sheet.contains("free")
}

test "on a crowded floor, the sheet names just the stretches that pass over a station" (seed: u32) {
  set_time_limit(120s)
  bakery = crowded(seed)
  sheet = report.sheet(bakery, bakery)
  for row in matrix.rows(bakery) {
    expect said_of(sheet, row, "blocked") == plain_blockages(bakery, row)
  }
}

test "crowded floors have open routes, blocked ones, and stretches over several stations" {
  set_time_limit(120s)
  var found = List<List<Text>>()
  for seed in 0..5 {
    bakery = crowded(u32(seed))
    found.extend(matrix.rows(bakery).map(row => plain_blockages(bakery, row)))
  }

  expect found.has([]) and found.any(lines => lines.size > 1)
  expect found.any(lines => lines.any(line => line.cut_text(" between ").0.contains(" and ")))
}

test "the sheet notes just the stretches of an affected product that went another way" (seed: u32) {
  set_time_limit(120s)
  (bakery, baseline) = rearranged(seed)
  sheet = report.sheet(bakery, baseline)
  for row in matrix.rows(bakery) {
    former = matrix.row_for(baseline, row.id)
    expect said_of(sheet, row, "another way") == plain_detours(bakery, row, baseline, former)
  }
}

test "the sheet's assumptions name just the stations whose panels say that dust is left out" (
  moves: [Move; 8],
) {
  set_time_limit(120s)
  bakery = after_moves(moves)
  var named = List<Text>()
  for id, station in bakery.stations {
    powders = plain_list(plain_left_out(bakery, id))
    note = "You assume no dust here from the {powders} in the recipes."
    expect sentences.dust_left_out(bakery, id) == if powders == "" { none } else { some(note) }
    if powders != "" { named.push("{station.name} ({powders})") }
  }

  sheet = report.sheet(bakery, bakery)
  assumptions = sheet.cut_text("\nASSUMPTIONS\n").1 else panic("the sheet has assumptions")
  expect assumptions.lines().filter(line => line.contains("left out")).join("\n")
    == if named.is_empty() { "" } else { "Dust left out: {plain_list(named)}." }
}

test "whatever the pantry holds, the marks, warnings, columns and affected labels match the model" (
  seed: u32,
  unwanted: [Allergen; 16],
) {
  set_time_limit(120s)
  (bakery, baseline) = restocked(seed)
  (rows, earlier, sheet) =
    (matrix.rows(bakery), matrix.rows(baseline), report.sheet(bakery, baseline))
  var affected = List<Text>(), once_marked = List<Allergen>(), now_marked = List<Allergen>()
  for i, row in rows {
    marks = Allergen.all.map(allergen => plain_mark(bakery, row, allergen))
    former = Allergen.all.map(allergen => plain_mark(baseline, earlier[i], allergen))
    expect row.cells.map(cell => cell.mark) == marks
    if marks != former { affected.push(row.name) }
    once_marked.append(Allergen.all.filter(allergen => former[Int(allergen)] != :untraced))
    now_marked.append(Allergen.all.filter(allergen => marks[Int(allergen)] != :untraced))
    expect said_of(sheet, row, "supplier of") == Allergen.all.flat_map(allergen => {
      plain_warnings(bakery, row, allergen)
        .map(name => "    The supplier of {name} says it may contain {allergen.word()}.")
    })
  }

  expect review.affected(rows, earlier).map(row => row.name) == affected
  listed = Allergen.all.filter(allergen => {
    Int(allergen) < 7 or is_named(bakery, allergen) or once_marked.has(allergen)
  })

  expect columns.arrange(bakery, rows, earlier, []).shown == listed

  // No product comes or goes here, so a mark in the baseline is still a mark or a changed cell.
  hidden = listed.filter(
    allergen => unwanted.has(allergen) and not (now_marked + once_marked).has(allergen)
  )
  arranged = columns.arrange(bakery, rows, earlier, unwanted)
  expect arranged.listed == listed and arranged.hidden == hidden
  expect arranged.shown == listed.filter(allergen => not hidden.has(allergen))

  for id, _ in bakery.stations {
    expect guesses.powders_left_out(bakery, id)
        .map(powder => bakery.pantry[powder].name.lower_ascii())
      == plain_left_out(bakery, id)
  }
}

test "restocked plans have warnings with and without contact, and columns that only the baseline keeps" {
  set_time_limit(120s)
  var cells = List<matrix.Cell>(), kept = 0
  for seed in 0..10 {
    (bakery, baseline) = restocked(u32(seed))
    cells.append(matrix.rows(bakery).flat_map(row => row.cells))
    kept += columns.arrange(bakery, matrix.rows(bakery), matrix.rows(baseline), []).shown[7..]
      .count(allergen => not is_named(bakery, allergen))
  }

  warned = cells.filter(cell => not cell.supplier_warnings.is_empty())
  expect warned.any(cell => cell.causes.is_empty())
    and warned.any(cell => not cell.causes.is_empty())
  expect kept > 0
}

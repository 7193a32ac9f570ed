// The page never declares a product safe. This searches all of its source, so it covers screens
// that no test opens. It's outside src/ because a file can only embed what's beside or below it.

const verdict_words: List<Text> = [
  "safe", "safely", "safer", "safest", "free", "harmless", "suitable", "guaranteed", "certified",
  "approved", "compliant", "absent", "all clear", "ruled out", "no risk", "no allergen",
  "no allergens", "contains no", "not contain", "doesn t contain", "to eat", "can eat",
]

// These strings have such words, but give no verdict. Only a whole string is let off.
const excused: List<Text> = [
  `"An allergen with no column isn't ruled out."`,
  `"No allergens entered"`,
]

const source_files: [(Str, Str)] = embed "src/"
const index_page: Str = embed "index.html"
const style_sheet: Str = embed "style.css"

// Matches whole words, so "nut-free" is found and "freezer" isn't.
fn gives_verdict(text: Str) -> Bool {
  var rest: Text = text
  for string in excused { rest = rest.replace(string, "") }
  letters = rest.lower_ascii().bytes.map(byte => if byte is 'a'..='z' { byte } else { u8(' ') })
  words = " {letters.utf8_lossy().words().list().join(" ")} "
  verdict_words.any(word => words.contains(" {word} "))
}

fn verdicts_in(source: Str) -> List<Text> {
  source.lines()
    .map(line => "{line.trim()}")
    .filter(line => not line.starts_with("//") and gives_verdict(line))
}

expect verdicts_in("  <p>\"Every product is SAFE.\"</p>") == ["<p>\"Every product is SAFE.\"</p>"]
expect verdicts_in("  // It isn't called safe.\n\"Blast freezer\"").is_empty()
expect gives_verdict(`content: "nut-free"`) and gives_verdict("It doesn't contain egg.")

expect gives_verdict(`"An allergen with no column is ruled out."`)
  and gives_verdict(`"No allergens"`)

test "no view, sentence, tooltip or style has a word that gives a verdict" {
  shipped = source_files.filter(((name, _)) => not name.ends_with(".tests"))
  expect shipped.any(((_, source)) => source.contains("Labels that need another look"))
  for (name, source) in shipped { expect (name, verdicts_in(source)) == (name, []) }
  expect verdicts_in(index_page) == [] and verdicts_in(style_sheet) == []
}

import unicode
import ./old_module { Occurrence, OldModule }
import ./samples { Entry, Gap, Word }

fn found(text: Str, terms: [(Str, Int)]) -> Text {
  chars = text.char_list()
  scan(chars, samples.welsh(terms))
    .map(each => Text.from_chars(chars[each.start..each.end]))
    .join("|")
}

fn expect_agreement(text: Str, glossary: Glossary) {
  expect scan(text.char_list(), glossary)
      .map(each => Occurrence { start: each.start, end: each.end, form: each.form })
    == OldModule.scan(text, glossary.forms).occurrences
}

test "overlapping and nested occurrences are all found" {
  expect found("i gyngor sir y Fflint", [("sir y Fflint", 1), ("cyngor", 1), ("cyngor sir", 1)])
    == "gyngor sir|gyngor|sir y Fflint"
  expect found("da da da", [("da da", 1)]) == "da da|da da"
}

test "case, accents, apostrophes and white space may be written either way" {
  expect found("YNG NGHYMRU", [("Cymru", 1)]) == "NGHYMRU"
  expect found("Tŷ’r\r\n  Cyffredin, dy\u{302}'r cyffredin", [("tŷ'r cyffredin", 1)])
    == "Tŷ’r\r\n  Cyffredin|dy\u{302}'r cyffredin"
}

test "part of a word, an acronym in small letters and a phrase across paragraphs aren't found" {
  expect found("metal talaith ad-dal tâl", [("tal", 1)]) == ""
  expect found("ac AC Ac HAC", [("AC", 1)]) == "AC"
  expect found("treth\n\ndir", [("treth dir", 1)]) == ""
}

test "a spelling that two terms share is a candidate for each, with its own weight" {
  expect scan("bil".char_list(), samples.welsh([("pil", 2), ("bil", 7)])).map(each => each.weight)
    == [2, 7]
}

test "both scanners agree on generated texts" (entries: List<Entry>, pieces: List<(Word, Gap?)>) {
  expect_agreement(samples.text_of(pieces), samples.glossary_of(entries))
}

test "both scanners agree on terms of any characters" (terms: List<Text>, gap: Text) {
  filled = terms.filter(term => old_module.Filled.of(term) is not none)
  expect_agreement(filled.join(gap), samples.welsh(filled.map(term => (term[..], 1))))
}

test "both scanners agree on each Latin letter and each common symbol, in a term or beside one" {
  chars = List.filled_by(0x2200, code => Char.of(u32(code))).filter_map(char => char)
  text = chars.map(char => "{char}x x{char}x x{char}y ").join("")
  latin = chars.filter(char => unicode.script(char) == :latin).map(char => "x{char}x")
  terms = latin + ["x", "x y", "x-y", "x'y"]
  expect_agreement(text, samples.welsh(terms.map(term => (term[..], 1))))
}

import ./model
import ./samples { Layout }

fn marked(text: Str, terms: [(Str, Int)]) -> Text {
  samples.marking_of(text, samples.weighted(terms)).annotated()
}

// The proof is about the order of the forms, and it's Python that keeps those in the terms' order.
test "of terms that share a spelling, the heavier wins, then an unmutated one, then the first" {
  expect marked("fil", [("mil", 1), ("bil", 2)]) == `{fil|bil}`
  expect marked("fil", [("mil", 2), ("bil", 2), ("fil", 1)]) == `{fil|mil}`
  expect marked("fil", [("mil", 2), ("bil", 2), ("fil", 2)]) == `{fil|fil}`
  expect marked("fil", [("mil", 2), ("Fil", 2), ("fil", 2)]) == `{fil|Fil}`
  expect marked("fil", [("fil", 2), ("bil", 2), ("mil", 2)]) == `{fil|fil}`
}

test "a term that's listed twice has the greater of its weights" {
  expect marked("a b", [("a", 1), ("a b", 2), ("a", 3)]) == `{a|a} b`
  expect marked("a b", [("a", 3), ("a b", 2), ("a", 1)]) == `{a|a} b`
  expect marked("a b", [("a", 2), ("a b", 3), ("a", 2)]) == `{a b|a b}`
}

test "neither half of a word that's broken at the end of a line is marked" {
  text = each("cyd-\nbwyllgor", "me\u{ad}\r\n  tal", "tal-\naith")
  expect marked(text, [("pwyllgor", 1), ("tal", 1), ("cyd-", 1)]) == text
}

test "a term that was pasted with a zero-width space after it is still marked" {
  expect marked("y dreth", [("treth\u{200b}", 1)]) == `y {dreth|treth}`
}

test "a direction mark or a zero-width no-break space doesn't split a word" {
  text = each("me\u{200e}tal", "tal\u{feff}aith")
  expect marked(text, [("tal", 1)]) == text
}

test "the acronym RhAG isn't found in the word rhag" {
  expect marked("rhag ofn i RhAG", [("RhAG", 1)]) == `rhag ofn i {RhAG|RhAG}`
}

test "a table may put an apostrophe for a dropped g" {
  changes = glossary.parse_mutations("name,initial,becomes\nsoft,g,'\n")
  approved = samples.expanded_by(changes, ["gardd"])
  expect samples.marking_of("yr 'ardd", approved).annotated() == `yr {'ardd|gardd}`
}

test "the apostrophe U+02BC and a thin space hide no term" {
  expect marked("Cymru\u{2bc}n", [("Cymru", 1)]) == "\{Cymru|Cymru}\u{2bc}n"
  expect marked("cyngor\u{2009}sir", [("cyngor sir", 1)]) == "\{cyngor\u{2009}sir|cyngor sir}"
}

test "a term that layout has split is marked whole" {
  text = each("cyn\u{ad}gor", "cyn\u{2060}gor", "cyn\u{ad}\ngor")
  expect marked(text, [("cyngor", 1)]) == "\{{text}|cyngor}"
  expect marked("cyd-\nbwyllgor", [("cyd-bwyllgor", 1)]) == "\{cyd-\nbwyllgor|cyd-bwyllgor}"
}

test "a word processor's hyphens and page breaks don't start a new word" {
  text = each("cyd\u{1e}bwyllgor", "cyd-\n\u{c}bwyllgor", "me\u{1f}tal")
  expect marked(text, [("pwyllgor", 1), ("tal", 1)]) == text
}

test "an acronym in a phrase doesn't mark an ordinary word" {
  text = each("ac lleol", "daw ychwanegol")
  expect marked(text, [("AC lleol", 1), ("TAW ychwanegol", 1)]) == text
}

fn expect_labeled(listed: Str) {
  if glossary.Phrase.of(listed) is none { return }  // It has a blank line, and is refused.
  label = model.label(listed)

  // So the label is still a way to write its term.
  expect marked(label, [(listed, 1)]) == "\{{label}|{label}}"
}

test "a term is labeled as noted, however its cell is laid out" (
  before: List<Layout>,
  inside: List<Layout>,
  after: List<Layout>,
) {
  expect_labeled([before, inside, after].map(run => samples.text_of_run(run)).join("x"))
}

test "so it is with each short run of layout around a line break" {
  near = ["", " ", "\u{a0}", "-", "\u{1e}", "\u{ad}", "\u{200e}", "\u{200b}"]
  before = each(near) + each(near) + each("\n", "\r\n\u{c}", "\u{2028}")
  for after in near.flat_map(a => near.map(b => a + b)) { expect_labeled("x{before}{after}z") }
}

test "a label has nothing at either end that can't be seen" {
  for char in samples.unseen_chars() {
    expect marked("dreth", [("{char}\n{char}treth{char}\n{char}", 1)]) == `{dreth|treth}`
  }
}

import ./model
import ./samples { Layout }
import ./tables

fn marked(text: Str, terms: [(Str, Int)]) -> Text {
  samples.marking_of(text, samples.weighted(terms)).annotated()
}

// The proof is about the order of the forms, and it's Python that keeps those in the terms' order.
test "of terms that share a spelling, the heavier wins, then an unmutated one, then the first" {
  expect marked("fil", [("mil", 1), ("bil", 2)]) == `{fil|bil}`
  expect marked("fil", [("mil", 2), ("bil", 2), ("fil", 1)]) == `{fil|mil}`
  expect marked("fil", [("mil", 2), ("bil", 2), ("fil", 2)]) == `{fil|fil}`
  expect marked("fil", [("mil", 2), ("Fil", 2), ("fil", 2)]) == `{fil|Fil}`
  expect marked("fil", [("fil", 2), ("bil", 2), ("mil", 2)]) == `{fil|fil}`
}

test "a term that's listed twice has the greater of its weights" {
  expect marked("a b", [("a", 1), ("a b", 2), ("a", 3)]) == `{a|a} b`
  expect marked("a b", [("a", 3), ("a b", 2), ("a", 1)]) == `{a|a} b`
  expect marked("a b", [("a", 2), ("a b", 3), ("a", 2)]) == `{a b|a b}`
}

test "a table may put an apostrophe for a dropped g" {
  changes = tables.parse_mutations("name,initial,becomes\nsoft,g,'\n")
  approved = samples.expanded_by(changes, ["gardd"])
  expect samples.marking_of("yr 'ardd", approved).annotated() == `yr {'ardd|gardd}`
}

fn expect_labeled(listed: Str) {
  if tables.Phrase.of(listed) is none { return }  // It has a blank line, and is refused.
  label = model.label(listed)

  // So the label is still a way to write its term.
  expect marked(label, [(listed, 1)]) == "\{{label}|{label}}"
}

test "a term is labeled as noted, however its cell is laid out" (
  before: List<Layout>,
  inside: List<Layout>,
  after: List<Layout>,
) {
  expect_labeled([before, inside, after].map(run => samples.text_of_run(run)).join("x"))
}

test "so it is with each short run of layout around a line break" {
  near = ["", " ", "\u{a0}", "-", "\u{1e}", "\u{ad}", "\u{200e}", "\u{200b}"]
  before = each(near) + each(near) + each("\n", "\r\n\u{c}", "\u{2028}")
  for after in near.flat_map(a => near.map(b => a + b)) { expect_labeled("x{before}{after}z") }
}

test "a label has nothing at either end that can't be seen" {
  for char in samples.unseen_chars() {
    expect marked("y dreth", [("treth{char}", 1)]) == `y {dreth|treth}`
    expect marked("dreth", [("{char}\n{char}treth{char}\n{char}", 1)]) == `{dreth|treth}`
  }
}

import unicode
import ./annotations { Annotation }
import ./comparison
import ./model
import ./samples { Entry, Gap, Layout, Word }

// Two of these spell "gwm" alike, and one begins its form with an apostrophe.
const mutations_csv = "name,initial,becomes\nsoft,c,g\nsoft,t,d\nsoft,g,\nmixed,c,g\nelided,g,'\n"

// Holds both scanners and --include-triggers to the model, and returns how many occurrences count.
fn expect_as_noted(text: Str, terms: [Text], listed: [(Str, Str)]) -> Int {
  mutations = tables.parse_mutations(mutations_csv)
  rows = listed.map(((mutation, word)) => Trigger { mutation, word })
  approved = samples.expanded_by(mutations, terms)
  marked = samples.marking_of(text, approved, rows)
  actual = samples.triples(marked.found, approved)
  expect actual.sorted() == model.triggered_occurrences(text, terms, mutations, rows)
  _ = comparison.old_marks(marked)

  marks = samples.triples(marked.marks, approved)
  starts = model.starts_with_triggers(text, marks, terms, mutations, rows)
  widened = List.filled_by(marks.size, at => {
    Annotation { start: starts[at], end: marks[at].1, label: model.label(terms[marks[at].2]) }
  })

  expect marked.annotated(include_triggers: true)
    == Text.from_chars(annotations.annotate(marked.text, widened))
  actual.size
}

type Name = soft | mixed | elided

test "generated triggers are followed as noted" (
  entries: List<Entry>,
  rows: List<(Name, Bool, Word)>,
  pieces: List<(Word, Gap?)>,
  laid_out: List<(Word, List<Layout>)>,
) {
  listed =
    rows.map(((name, is_ending, word)) => (name, "{if is_ending { "'" } else { "" }}{word.text}"))
  _ = expect_as_noted(
    samples.text_of(pieces) + samples.laid_out(laid_out),
    entries.map(entry => entry.term()),
    listed.map(each => (each.0.name, each.1[..])),
  )
}

const between = ["", " ", "\n", "\u{c}", "\u{ad}", "\u{2060}", "\u{200b}", "-", "’", "(", ","]

test "each short run between a trigger and a form is taken as noted" {
  first = each(between) + each(between)
  runs = between.flat_map(a => between.map(b => "{first}{a}{b}"))
  text = runs.map(run => "i{run}gwm.o{run}gwm.i{run}'wm.").join("")
  _ = expect_as_noted(text, ["cwm", "gwm"], [("soft", "i"), ("mixed", "o-"), ("elided", "i")])
}

test "each short run before a trigger or an ending is taken as noted" {
  first = each(between)
  runs = between.flat_map(a => between.map(b => "{first}{a}{b}"))
  text = runs.map(run => "a{run}i dŷ.a{run}w dŷ.{run}w dŷ.").join("")
  _ = expect_as_noted(text, ["tŷ"], [("soft", "i"), ("soft", "'w")])
}

test "triggers are taken in as noted, however they overlap terms and each other" {
  pieces = ["i", "dŷ", "gwm", "'wm"].flat_map(word => [" ", "/", "’", " ("].map(gap => word + gap))
  first = each(pieces)
  text = pieces.flat_map(second => pieces.map(third => "{first}{second}{third}.")).join("")
  rows = [("soft", "i"), ("soft", "'i"), ("soft", "dŷ"), ("soft", "gwm'i"), ("elided", "i")]
  terms: List<Text> = ["tŷ", "cwm", "gwm", each("tŷ i", "(")]
  _ = expect_as_noted(text, terms, rows[..] + [(each("soft", "mixed"), "dŷ/i")])
}

test "just the listed quotation marks and brackets may come before a form" {
  chars = List.filled_by(95, code => Char(u8(code + 33))) + "“”„«»‹›‘’\u{2bc}–—…".char_list()
  allowed = chars.filter(char => expect_as_noted("i {char}dŷ", ["tŷ"], [("soft", "i")]) == 1)
  expect Text.from_chars(allowed) == "\"'([“‘’\u{2bc}"
}

test "a trigger matches as a term does, but never mutates and is never an acronym" {
  for (word, same, other) in [
    ("AM", "am", "âm"),
    ("tros", "TROS", "dros"),
    ("ŵâ", "W\u{302}a\u{302}", "ŵa\u{302}"),
    ("ŵa\u{302}", "ŵa\u{302}", "w\u{302}â"),
    ("a’i", "a\u{2bc}i", "ma'i"),
    ("\u{2060}‘W", "i\u{ad}\n'w", "i 'w"),
    ("h\u{ad}eb", "he\u{ad}\r\n b", "he b"),
    ("ar-\u{200b}y", "ar\u{2011} y", "ar y"),
  ] {
    expect expect_as_noted("{same} dŷ", ["tŷ"], [("soft", word)]) == 1
    expect expect_as_noted("{other} dŷ", ["tŷ"], [("soft", word)]) == 0
  }
}

test "any word that's accepted triggers a form in a text that copies it" (
  word: tables.TriggerWord,
) {
  seen = unicode.trim_where(word, samples.is_unseen)
  stem = if seen.chars.first() is some('\'' | '‘' | '’' | '\u{2bc}') { "a" } else { "" }
  rows = [Trigger { mutation: "soft", word }]
  marked = samples.marking_of("dŷ\n\n{stem}{seen} dŷ", samples.unweighted(["tŷ"]), rows)
  mutated =
    comparison.old_marks(marked).filter(mark => marked.glossary.forms[mark.form].mutations != [])
  expect mutated.map(mark => mark.end) == [marked.text.size]
}

// These characters come from Unicode's tables, and not from any list of the program's.
test "no character without width hides a phrase or a trigger by standing beside its space" {
  for char in samples.basic_chars().filter(samples.is_invisible) {
    for gap in ["{char} ", " {char}", " {char}{char} ", "\n{char}"] {
      expect expect_as_noted("cwm{gap}du", ["cwm du"], []) == 1
      expect expect_as_noted("cwm du", ["cwm{gap}du"], []) == 1
      expect expect_as_noted("i{gap}dŷ", ["tŷ"], [("soft", "i")]) == 1
    }
  }
}

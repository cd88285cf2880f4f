import ./glossary { Glossary }
import ./model
import ./samples { Entry, Gap, Layout, Word }
import ./tables { Mutation, Term, Trigger }
import ./triggers { Triggers }

fn explained(marking: Marking) -> Text { explain(marking, comparison.old_marks(marking)) }

fn report_on(text: Str, terms: [(Str, Int)]) -> Text {
  explained(samples.marking_of(text, samples.weighted(terms)))
}

test "a short early match hid a more important one" {
  expect report_on("Tŷ\ntŷ gyngor\r\n sir y Fflint", [("cyngor sir", 2), ("sir y Fflint", 5)])
    == """
      2:4: "gyngor sir y Fflint"
        old: "gyngor sir" (soft form of cyngor sir, weight 2)
        new: "sir y Fflint" (sir y Fflint, weight 5)
        why: The old rule chose "cyngor sir" over "sir y Fflint" because it starts earlier. That gave a weight of 2, where 5 was possible.
      1 disagreement with the old marking. The total weight was 2, and is now 5.

      """
}

test "a long match hid two that weigh more together" {
  expect report_on("treth dir", [("treth dir", 3), ("treth", 2), ("tir", 2)]).contains(
    `"treth dir" over "treth" because it is longer. That gave a weight of 3, where 4 was possible.`
  )
}

test "two terms are spelled alike, and the lighter is listed first" {
  expect report_on("dy fil", [("mil", 1), ("bil", 6)])
    .contains(`"mil" over "bil" because it is listed first.`)
}

test "a tie isn't a disagreement" {
  expect report_on("a b c", [("b c", 2), ("a b", 2)])
    == "0 disagreements with the old marking. The total weight was 2, and is now 2.\n"
}

test "a total may be larger than any one weight can be" {
  expect report_on("a a", [("a", Int.max_value())]).ends_with("is now 18446744073709551614.\n")
}

test "a term can't send control codes to the terminal" {
  expect not report_on("a\u{1b}c", [("a", 1), ("a\u{1b}c", 1), ("c", 1)]).has(0x1b)
}

// Joins the changed marks that overlap, without using `disagreements`.
fn chains(before: [Candidate], after: [Candidate]) -> List<List<Candidate>> {
  changed = (before + after).filter(mark => before.has(mark) != after.has(mark))
  var groups = List<List<Candidate>>()
  for mark in changed.sorted_by(each => each.start) {
    if not (groups.last() is some(last) and last.any(each => each.end > mark.start)) {
      groups.push([])
    }

    groups[groups.size - 1].push(mark)
  }

  groups
}

fn expect_reported(marking: Marking) {
  before = comparison.old_marks(marking)
  var expected = List<(Text, Text)>()  // how each line begins and ends
  groups = chains(before, marking.marks)
  for chain in groups {
    rows = Text.from_chars(marking.text[..chain[0].start]).split('\n').map(row => row.char_count())
    end = chain.map(mark => mark.end).max() else panic("a chain has marks")
    expected.push(
      ("{rows.size}:{rows[rows.size - 1] + 1}: ", quoted(marking.text[chain[0].start..end]))
    )
    lost = chain.filter(mark => before.has(mark))
    won = chain.filter(mark => not before.has(mark))
    for mark in lost + won {
      side = if lost.has(mark) { "old" } else { "new" }
      term = marking.glossary.term_of(mark.form)
      expected.push(
        (
          "  {side}: {quoted(marking.text[mark.start..mark.end])} (",
          "{term.term}, weight {term.weight})",
        )
      )
    }

    expected.push(("  why: ", "a weight of {weight(lost)}, where {weight(won)} was possible."))
  }

  expected.push(
    ("{groups.size} disagreement", "was {weight(before)}, and is now {weight(marking.marks)}.")
  )
  report = explain(marking, before)
  expect report.lines().size == expected.size
  for at, line in report.lines() {
    expect line.starts_with(expected[at].0) and line.ends_with(expected[at].1)
  }
}

fn weight(marks: [Candidate]) -> Int { marks.sum(mark => mark.weight) }

fn quoted(chars: [Char]) -> Text {
  "\"{Text.from_chars(chars).replace("\r\n", "").replace("\u{a0}", " ")}\""
}

test "the report has each change's place, words and weights" (
  entries: List<Entry>,
  pieces: List<(Word, Gap?)>,
) {
  expect_reported(samples.marking_of(samples.text_of(pieces), samples.glossary_of(entries)))
}

test "so it has for every small weighting of phrases that overlap in a chain" {
  terms = ["â", "â b", "b â", "â b c", "c â"].map(term => (term, each(1..=3)))
  expect_reported(
    samples.marking_of("â b hâ\r\n b c â b.\n\nŵ c â b â, â b", samples.weighted(terms))
  )
}

test "a byte-order mark isn't a column" {
  expect report_on("\u{feff}a b c", [("a b", 1), ("b c", 2)]).starts_with("1:1: ")
}

fn triggered_report(text: Str, terms: [Text]) -> Text {
  rows = tables.parse_triggers(samples.triggers_csv, samples.usual_mutations())
  explained(samples.marking_of(text, samples.unweighted(terms), rows))
}

test "each row that lost anything has a line, in order of place and then of the terms" {
  terms: List<Text> = ["tŷ", "bae", "Bae Colwyn", "bil", "bae"]
  expect triggered_report("\u{feff}Mae\r\n Colwyn, fy mil, nhŷ, ym mae nhy\u{302} mae", terms)
    == """
      1:1: no trigger before "Mae" (nasal form of bae), 2 in all
      1:1: no trigger before "Mae Colwyn" (nasal form of Bae Colwyn), 1 in all
      1:1: no trigger before "Mae" (nasal form of bae), 2 in all
      2:18: no trigger before "nhŷ" (nasal form of tŷ), 2 in all
      0 disagreements with the old marking. The total weight was 2, and is now 2.

      """
}

test "what wouldn't have been an occurrence anyway isn't reported as left out" {
  expect triggered_report("maes, is-mae, mil taw", ["bae", "bil TAW"])
    .starts_with("0 disagreements")
}

// Puts this in the middle of the text's words, the terms and the mutation's name, and reads each
// place where the report shows one.
fn expect_shown_as_noted(inside: Str) {
  (form, term, name) = ("nha{inside}z", "ta{inside}z", "na{inside}sal{inside}")
  if tables.Phrase.of(term) is none { return }  // It has a blank line, and is refused.

  terms = [Term { term: form, weight: 1 }, Term { term, weight: 2 }]
  approved = Glossary(terms, [Mutation { name, initial: "t", becomes: "nh" }])
  causes = Triggers([Trigger { mutation: name, word: "fy" }])
  (written, own, other) =
    (model.shown(form), model.shown(model.label(form)), model.shown(model.label(term)))
  source = "{model.shown(name)} form of {other}"
  expect explained(Marking(form, approved, causes)).lines()[0]
    == "1:1: no trigger before \"{written}\" ({source}), 1 in all"
  expect explained(Marking("fy {form}", approved, causes)) == """
    1:4: "{written}"
      old: "{written}" ({own}, weight 1)
      new: "{written}" ({source}, weight 2)
      why: The old rule chose "{own}" over "{other}" because it is unmutated. That gave a weight of 1, where 2 was possible.
    1 disagreement with the old marking. The total weight was 1, and is now 2.

    """
}

test "words are shown as noted, however they're laid out" (run: List<Layout>) {
  expect_shown_as_noted(samples.text_of_run(run))
}

test "so they are with each pair of pieces of layout" {
  expect_shown_as_noted(each(Layout.all).text + each(Layout.all).text)
}

test "so they are with each control character, and each other that can't be seen" {
  for char in samples.basic_chars() {
    if samples.is_unseen(char) or unicode.category(char) == :control {
      expect_shown_as_noted("{char}")
    }
  }
}

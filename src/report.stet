// Explains each disagreement with the old marking, in words for a terminologist.
import printf
import unicode
import ./candidates { Candidate, is_leftmost_longest }
import ./comparison { Disagreement }
import ./marking { Marking }
import ./positions { Lines }

pub fn explain(marking: Marking, old_marks: [Candidate]) -> Text {
  proved require is_leftmost_longest(old_marks, marking.found)

  lines = Lines(marking.text)
  passages = comparison.disagreements(old_marks, marking.marks)
  var report = ""
  for passage in passages {
    report.add("{lines.locate(passage.start)}: {excerpt(marking, passage.start, passage.end)}\n")
    for mark in passage.before { report.add("  old: {describe(marking, mark)}\n") }
    for mark in passage.after { report.add("  new: {describe(marking, mark)}\n") }
    report.add("  why: {reason(marking, passage)}\n")
  }

  noun = if passages.size == 1 { "disagreement" } else { "disagreements" }
  report.add("{passages.size} {noun} with the old marking. ")
  report.add("The total weight was {total(old_marks)}, and is now {total(marking.marks)}.\n")
  report
}

fn total(marks: [Candidate]) -> i128 { marks.sum(mark => i128(mark.weight)) }

// Puts text on one line, and makes it safe to show in a terminal.
fn one_line(text: Str) -> Text { printf.replace_control_chars(unicode.words(text).join(" ")) }

fn excerpt(marking: Marking, start: Size, end: Size) -> Text {
  "\"{one_line(Text.from_chars(marking.text[start..end]))}\""
}

fn describe(marking: Marking, mark: Candidate) -> Text {
  term = marking.glossary.term_of(mark.form).term
  source = match marking.glossary.forms[mark.form].mutation {
    some(name) => "{name} form of {term}"
    none => term
  }

  "{excerpt(marking, mark.start, mark.end)} ({one_line(source)}, weight {mark.weight})"
}

// The markings part at a passage's first marks, and the rest follows from that choice. Neither side
// is empty, since both rules mark a term that nothing is in the way of.
fn reason(marking: Marking, passage: Disagreement) -> Text {
  taken = passage.before[0]
  hidden = passage.after[0]
  preference = if taken.start < hidden.start {
    "starts earlier"
  } else if taken.end > hidden.end {
    "is longer"
  } else {
    "is listed first"
  }

  (taken_term, hidden_term) = (term_name(marking, taken), term_name(marking, hidden))
  "The old rule chose {taken_term} over {hidden_term} because it {preference}. "
    + "That gave a weight of {total(passage.before)}, where {total(passage.after)} was possible."
}

fn term_name(marking: Marking, mark: Candidate) -> Text {
  "\"{one_line(marking.glossary.term_of(mark.form).term)}\""
}

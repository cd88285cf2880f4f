// Explains each disagreement with the old marking, and what was left out for want of a trigger, in
// words for a terminologist.
import printf
import unicode
import ./candidates { Candidate, is_leftmost_longest, precedes, weight_of }
import ./characters { is_seen }
import ./comparison { Disagreement }
import ./gaps { gap_at }
import ./marking { Marking }
import ./positions { Lines }

pub fn explain(marking: Marking, old_marks: [Candidate]) -> Text {
  proved require is_leftmost_longest(old_marks, marking.found)
  claim never panics

  // **Every disagreement has its entry.**
  claim every passage in comparison.disagreements(old_marks, marking.marks) {
    result.contains(entry(marking, Lines(marking.text), passage))
  }

  lines = Lines(marking.text)
  passages = comparison.disagreements(old_marks, marking.marks)
  proof comparison.each_gains(marking, old_marks, passages)
  var report = ""
  for passage in passages { report.add(entry(marking, lines, passage)) }
  for loss in losses(marking) { report.add(loss_line(marking, lines, loss)) }

  noun = if passages.size == 1 { "disagreement" } else { "disagreements" }
  report.add("{passages.size} {noun} with the old marking. ")
  report.add("The total weight was {total(old_marks)}, and is now {total(marking.marks)}.\n")
  report
}

fn entry(marking: Marking, lines: Lines, passage: Disagreement) -> Text {
  proved require comparison.is_gain(passage) and comparison.is_in(passage, marking)
  claim never panics

  var out = "{lines.locate(passage.start)}: {excerpt(marking, passage.start, passage.end)}\n"
  for mark in passage.before { out.add("  old: {describe(marking, mark)}\n") }
  for mark in passage.after { out.add("  new: {describe(marking, mark)}\n") }
  out.add("  why: {reason(marking, passage)}\n")
  out
}

// What one row of the terms had left out.
data Loss { term: Size, first: Candidate, count: Size }

fn losses(marking: Marking) -> List<Loss> {
  claim every loss in result { marking.left_out.has(loss.first) }
  claim never panics

  var by_term = Map<Size, Loss>()
  for at, each in marking.left_out {
    invariant every _, loss in by_term { marking.left_out.has(loss.first) and loss.count <= at }

    term = marking.glossary.forms[each.form].term
    by_term.get_or_insert(term, Loss { term, first: each, count: 0 }).count += 1
  }

  by_term.values().sorted_by(loss => (loss.first.start, loss.term))
}

fn loss_line(marking: Marking, lines: Lines, loss: Loss) -> Text {
  proved require marking.left_out.has(loss.first)
  claim never panics

  Candidate { start, end, form, .. } = loss.first
  source = source_of(marking, form, marking.glossary.forms[form].mutations.first())
  "{lines.locate(start)}: no trigger before {excerpt(marking, start, end)} ({source}), "
    + "{loss.count} in all\n"
}

fn total(marks: [Candidate]) -> i128 {
  claim result == weight_of(marks)

  marks.sum(mark => i128(mark.weight))
}

// Puts words on one line, as they're read, and makes them safe to show in a terminal.
fn one_line(text: Str) -> Text {
  printf.replace_control_chars(unicode.words(as_read(text)).join(" "))
}

// Words as they're read, with no invisible characters, and with Word's hyphen as a plain one. A
// gap's white space becomes one space, unless a soft hyphen ends a line there.
fn as_read(written: Str) -> Text {
  text = written.char_list()
  var shown = "", at = 0
  while at < text.size {
    if is_seen(text[at]) {
      shown.push_char(if text[at] == '\u{1e}' { '-' } else { text[at] })
      at += 1
    } else {
      gap = gap_at(text, at)
      if not gap.reads_as_nothing() { shown.push(' ') }
      at = gap.end
    }
  }

  shown
}

fn excerpt(marking: Marking, start: Size, end: Size) -> Text {
  "\"{one_line(Text.from_chars(marking.text[start..end]))}\""
}

fn describe(marking: Marking, mark: Candidate) -> Text {
  source = source_of(marking, mark.form, marking.mutation_of(mark))
  "{excerpt(marking, mark.start, mark.end)} ({source}, weight {mark.weight})"
}

fn source_of(marking: Marking, form: Size, mutation: Text?) -> Text {
  term = one_line(marking.glossary.term_of(form).label())
  if mutation is some(name) { "{one_line(name)} form of {term}" } else { term }
}

// The markings part at a passage's first marks, and the rest follows from that choice.
fn reason(marking: Marking, passage: Disagreement) -> Text {
  proved require comparison.is_gain(passage)

  taken = passage.before[0]
  hidden = passage.after[0]
  preference = preference_for(taken, hidden).wording
  (taken_term, hidden_term) = (term_name(marking, taken), term_name(marking, hidden))
  "The old rule chose {taken_term} over {hidden_term} because it {preference}. "
    + "That gave a weight of {total(passage.before)}, where {total(passage.after)} was possible."
}

table Preference | wording: Str {
  earlier        | "starts earlier"
  longer         | "is longer"
  unmutated      | "is unmutated"
  listed_first   | "is listed first"
}

fn preference_for(taken: Candidate, hidden: Candidate) -> Preference {
  proved require precedes(taken, hidden)

  spec are_same_words = taken.start == hidden.start and taken.end == hidden.end

  // The reason that's given is true.
  claim match result {
    :earlier => taken.start < hidden.start
    :longer => taken.start == hidden.start and taken.end > hidden.end
    :unmutated => are_same_words and not taken.is_mutated and hidden.is_mutated
    :listed_first =>
      are_same_words and taken.is_mutated == hidden.is_mutated and taken.form < hidden.form
  }

  if taken.start < hidden.start { return :earlier }
  if taken.end > hidden.end { return :longer }
  if taken.is_mutated != hidden.is_mutated { :unmutated } else { :listed_first }
}

fn term_name(marking: Marking, mark: Candidate) -> Text {
  "\"{one_line(marking.glossary.term_of(mark.form).label())}\""
}

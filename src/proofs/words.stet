// Why the rules in words.stet never let a term begin where a reader sees the rest of a word, why a
// gap is only counted once, and why no word can stand between a trigger and its form.
part of words

pub proof fn never_begins_inside(text: [Char], at: Size) {
  require may_begin(text, at)
  claim not reading.is_inside_word(text, at)

  prove every last in 0..at {
    not (reading.is_in_welsh_word(text[last]) and reading.carries_word_on(text, last + 1, at))
  } by {
    if reading.is_in_welsh_word(text[last]) { word_is_over(text, last, at) }
  }
}

// If a reader saw the word at `last` go on to `at`, `may_begin` would look back to it and refuse.
proof fn word_is_over(text: [Char], last: Size, at: Size) {
  require last < at < text.size and may_begin(text, at) and reading.is_in_welsh_word(text[last])
  claim not reading.carries_word_on(text, last + 1, at)

  is_joined(text, last, at)
  prove every joint in last + 1..at {
    if is_hyphen(text[joint]) or is_apostrophe(text[joint]) {
      not (reading.is_unread(text, last + 1, joint)
        and (reading.is_unread(text, joint + 1, at)
          or (is_hyphen(text[joint]) and reading.is_rest_of_hyphen(text, joint + 1, at))))
    }
  } by {
    is_joined(text, last, joint)
    is_joined(text, joint, at)
  }
}

// Whatever a reader reads across, `joined_before` looks across.
proof fn is_joined(text: [Char], last: Size, next: Size) {
  require last < next < text.size and is_seen(text[last]) and is_seen(text[next])
  claim if reading.is_unread(text, last + 1, next)
      or (is_hyphen(text[last]) and reading.is_rest_of_hyphen(text, last + 1, next)) {
    joined_before(text, next) == last
  }

  if reading.is_unread(text, last + 1, next) {
    unread_is_bridged(text, last + 1, next)
  } else if is_hyphen(text[last]) and reading.is_rest_of_hyphen(text, last + 1, next) {
    rest_of_hyphen_is_bridged(text, last + 1, next)
  }
}

proof fn unread_is_bridged(text: [Char], start: Size, next: Size) {
  require 0 < start <= next < text.size and is_seen(text[start - 1]) and is_seen(text[next])
  require reading.is_unread(text, start, next)
  claim gap_at(text, start).end == next and is_bridged(text, start)

  if reading.is_wrap(text, start, next) { wrap_breaks_once(text, start, start, next) }
}

proof fn rest_of_hyphen_is_bridged(text: [Char], start: Size, next: Size) {
  require 0 < start <= next < text.size and is_hyphen(text[start - 1]) and is_seen(text[next])
  require reading.is_rest_of_hyphen(text, start, next)
  claim gap_at(text, start).end == next and is_bridged(text, start)

  prove gap_at(text, start).end == next
  prove is_after_hyphen(text, gap_at(text, start).white_start)
  prove every rest in start..=next {
    if reading.is_wrap(text, rest, next) and every at in start..rest { not is_line_end(text[at]) } {
      breaks_from(text, start) == 1
    }
  } by {
    wrap_breaks_once(text, start, rest, next)
  }
}

// The gap runs from `start` to `next`, and a reader sees a line wrap in the `rest` of it.
proof fn wrap_breaks_once(text: [Char], start: Size, rest: Size, next: Size) {
  require 0 < start <= rest <= next < text.size and is_seen(text[start - 1]) and is_seen(text[next])
  require every at in start..rest { not is_seen(text[at]) and not is_line_end(text[at]) }
  require reading.is_wrap(text, rest, next)
  claim breaks_from(text, start) == 1

  prove every first in start..next {
    if every at in start..next { begins_break(text, at) == (at == first) } {
      breaks_from(text, start) == 1
    }
  } by {
    breaks_once(text, start, first, next)
  }
}

proof fn breaks_once(text: [Char], start: Size, first: Size, next: Size) {
  require start <= next < text.size and first < next and is_seen(text[next])
  require every at in start..next {
    not is_seen(text[at]) and begins_break(text, at) == (at == first)
  }

  decreases next - start
  claim breaks_from(text, start) == if start <= first { 1 } else { 0 }

  if start < next { breaks_once(text, start + 1, first, next) }
}

proof fn rest_of_gap_adds_nothing(text: [Char], start: Size, from: Size, end: Size) {
  require start <= from <= end <= text.size and every at in from..end { splits_gap(text, at) }
  decreases end - from
  claim folded(text, start, end) == folded(text, start, from)

  if from < end { rest_of_gap_adds_nothing(text, start, from, end - 1) }
}

// Once something has cut a trigger off, nothing that follows can mend that.
proof fn stays_cut_off(text: [Char], end: Size, cut: Size, start: Size) {
  require end <= cut <= start <= text.size
  require not folded(text, end, cut).is_empty() and not is_lead_in(text, end, cut)
  decreases start
  claim not folded(text, end, start).is_empty() and not is_lead_in(text, end, start)

  if cut < start { stays_cut_off(text, end, cut, start - 1) }
}

pub proof fn nothing_comes_between(text: [Char], end: Size, start: Size) {
  require is_straight_after(text, end, start)
  claim reading.has_nothing_between(text, end, start)

  // Any other character would have cut the trigger off.
  prove every at in end..start { not is_seen(text[at]) or is_opener(text[at]) } by {
    if is_seen(text[at]) and not is_opener(text[at]) {
      if is_latin(text[at]) { case_makes_no_opener(u16(Int(text[at]))) }
      stays_cut_off(text, end, at + 1, start)  // Nothing after it can mend that.
    }
  }
}

// This takes a code, since there are few enough of those for the prover to try each.
proof fn case_makes_no_opener(code: u16) {
  claim if Char.of(code) is some(char) and is_seen(char) and not is_opener(char) {
    fold_char(char) != ' ' and not is_opener(fold_char(char))
  }
}

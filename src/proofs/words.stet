// Why the rules in words.stet never let a term begin where a reader sees the rest of a word.
part of words

pub proof fn never_begins_inside(text: [Char], at: Size) {
  require may_begin(text, at)
  claim not reading.is_inside_word(text, at)

  prove every last in 0..at {
    not (reading.is_in_welsh_word(text[last]) and reading.carries_word_on(text, last + 1, at))
  } by {
    if reading.is_in_welsh_word(text[last]) { word_is_over(text, last, at) }
  }
}

// If a reader saw the word at `last` go on to `at`, `may_begin` would look back to it and refuse.
proof fn word_is_over(text: [Char], last: Size, at: Size) {
  require last < at < text.size and may_begin(text, at) and reading.is_in_welsh_word(text[last])
  claim not reading.carries_word_on(text, last + 1, at)

  is_joined(text, last, at)
  prove every joint in last + 1..at {
    if is_hyphen(text[joint]) or is_apostrophe(text[joint]) {
      not (reading.is_unread(text, last + 1, joint)
        and (reading.is_unread(text, joint + 1, at)
          or (is_hyphen(text[joint]) and reading.is_rest_of_hyphen(text, joint + 1, at))))
    }
  } by {
    is_joined(text, last, joint)
    is_joined(text, joint, at)
  }
}

// Whatever a reader reads across, `joined_before` looks across.
proof fn is_joined(text: [Char], last: Size, next: Size) {
  require last < next < text.size and is_seen(text[last]) and is_seen(text[next])
  claim if reading.is_unread(text, last + 1, next)
      or (is_hyphen(text[last]) and reading.is_rest_of_hyphen(text, last + 1, next)) {
    joined_before(text, next) == last
  }

  if reading.is_unread(text, last + 1, next) {
    unread_is_bridged(text, last + 1, next)
  } else if is_hyphen(text[last]) and reading.is_rest_of_hyphen(text, last + 1, next) {
    rest_of_hyphen_is_bridged(text, last + 1, next)
  }
}

proof fn unread_is_bridged(text: [Char], start: Size, next: Size) {
  require 0 < start <= next < text.size and is_seen(text[start - 1]) and is_seen(text[next])
  require reading.is_unread(text, start, next)
  claim gap_at(text, start).end == next and is_bridged(text, start)

  if reading.is_wrap(text, start, next) { wrap_breaks_once(text, start, start, next) }
}

proof fn rest_of_hyphen_is_bridged(text: [Char], start: Size, next: Size) {
  require 0 < start <= next < text.size and is_hyphen(text[start - 1]) and is_seen(text[next])
  require reading.is_rest_of_hyphen(text, start, next)
  claim gap_at(text, start).end == next and is_bridged(text, start)

  prove every rest in start..=next {
    if reading.is_wrap(text, rest, next) and every at in start..rest { not is_line_end(text[at]) } {
      breaks_from(text, start) == 1
    }
  } by {
    wrap_breaks_once(text, start, rest, next)
  }
}

// The gap runs from `start` to `next`, and a reader sees a line wrap in the `rest` of it.
proof fn wrap_breaks_once(text: [Char], start: Size, rest: Size, next: Size) {
  require 0 < start <= rest <= next < text.size and is_seen(text[start - 1]) and is_seen(text[next])
  require every at in start..rest { not is_seen(text[at]) and not is_line_end(text[at]) }
  require reading.is_wrap(text, rest, next)
  claim breaks_from(text, start) == 1

  prove every first in start..next {
    if every at in start..next { begins_break(text, at) == (at == first) } {
      breaks_from(text, start) == 1
    }
  } by {
    breaks_once(text, start, first, next)
  }
}

proof fn breaks_once(text: [Char], start: Size, first: Size, next: Size) {
  require start <= next < text.size and first < next and is_seen(text[next])
  require every at in start..next {
    not is_seen(text[at]) and begins_break(text, at) == (at == first)
  }

  decreases next - start
  claim breaks_from(text, start) == if start <= first { 1 } else { 0 }

  if start < next { breaks_once(text, start + 1, first, next) }
}

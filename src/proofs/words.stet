// Why the rules in words.stet never let a term begin where a reader sees the rest of a word, why a
// gap is only counted once, and why no word can stand between a trigger and its form.
part of words

pub proof fn never_begins_inside(written: [Char], at: Size) {
  require may_begin(joined(written), at)
  claim not reading.is_inside_word(written, at)

  prove every last in 0..at {
    not (reading.is_in_welsh_word(written[last]) and reading.carries_word_on(written, last + 1, at))
  } by {
    if reading.is_in_welsh_word(written[last]) { word_is_over(written, joined(written), last, at) }
  }
}

// If a reader saw the word at `last` go on to `at`, `may_begin` would look back to it and refuse.
proof fn word_is_over(written: [Char], text: [Char], last: Size, at: Size) {
  require text == joined(written)
  require last < at < text.size and may_begin(text, at) and reading.is_in_welsh_word(text[last])
  claim not reading.carries_word_on(written, last + 1, at)

  is_joined(text, last, at)
  prove every joint in last + 1..at {
    if is_hyphen(written[joint]) or is_apostrophe(written[joint]) {
      not (reading.is_unread(written, last + 1, joint)
        and (reading.is_unread(written, joint + 1, at)
          or (is_hyphen(written[joint]) and reading.is_rest_of_hyphen(written, joint + 1, at))))
    }
  } by {
    unread_is_kept(written, text, last + 1, joint)
    unread_is_kept(written, text, joint + 1, at)
    if is_hyphen(written[joint]) { rest_of_hyphen_is_layout(written, text, joint, at) }
    is_joined(text, last, joint)
    is_joined(text, joint, at)
  }
}

// There's no zero-width space in it to be changed.
proof fn unread_is_kept(written: [Char], text: [Char], start: Size, end: Size) {
  require text == joined(written) and start <= end <= written.size
  claim if reading.is_unread(written, start, end) { reading.is_unread(text, start, end) }
}

// Its zero-width spaces have all become joiners.
proof fn rest_of_hyphen_is_layout(written: [Char], text: [Char], hyphen: Size, end: Size) {
  require text == joined(written) and hyphen < end <= written.size and is_hyphen(written[hyphen])
  claim if reading.is_rest_of_hyphen(written, hyphen + 1, end) {
    reading.is_unread(text, hyphen + 1, end) or reading.is_wrap(text, hyphen + 1, end)
  }

  prove every rest in hyphen + 1..=end {
    if every at in hyphen + 1..rest { written[at] == '\u{200b}' or is_invisible(written[at]) } {
      is_after_hyphen(written, rest)
    }
  }
}

// Whatever a reader reads across, `joined_before` looks across.
proof fn is_joined(text: [Char], last: Size, next: Size) {
  require last < next < text.size and is_seen(text[last]) and is_seen(text[next])
  claim if reading.is_unread(text, last + 1, next)
      or (is_hyphen(text[last]) and reading.is_wrap(text, last + 1, next)) {
    joined_before(text, next) == last
  }

  start = last + 1
  if reading.is_wrap(text, start, next) {
    prove every first in start..next {
      if every at in start..next { begins_break(text, at) == (at == first) } {
        breaks_from(text, start) == 1
      }
    } by {
      breaks_once(text, start, first, next)
    }

    prove every soft in start..next {
      if is_soft_hyphen(text[soft]) and every at in start..soft { is_invisible(text[at]) } {
        is_soft_from(text, start)
      }
    }
  }
}

proof fn breaks_once(text: [Char], start: Size, first: Size, next: Size) {
  require start <= next < text.size and first < next and is_seen(text[next])
  require every at in start..next {
    not is_seen(text[at]) and begins_break(text, at) == (at == first)
  }

  decreases next - start
  claim breaks_from(text, start) == if start <= first { 1 } else { 0 }

  if start < next { breaks_once(text, start + 1, first, next) }
}

proof fn rest_of_gap_adds_nothing(text: [Char], start: Size, from: Size, end: Size) {
  require start <= from <= end <= text.size and every at in from..end { splits_gap(text, at) }
  decreases end - from
  claim folded(text, start, end) == folded(text, start, from)

  if from < end { rest_of_gap_adds_nothing(text, start, from, end - 1) }
}

// Once something has cut a trigger off, nothing that follows can mend that.
proof fn stays_cut_off(text: [Char], end: Size, cut: Size, start: Size) {
  require end <= cut <= start <= text.size
  require not folded(text, end, cut).is_empty() and not is_lead_in(text, end, cut)
  decreases start
  claim not folded(text, end, start).is_empty() and not is_lead_in(text, end, start)

  if cut < start { stays_cut_off(text, end, cut, start - 1) }
}

pub proof fn nothing_comes_between(written: [Char], text: [Char], end: Size, start: Size) {
  require text == joined(written) and is_straight_after(text, end, start)
  claim reading.has_nothing_between(written, end, start)

  // Any other character would have cut the trigger off.
  prove every at in end..start { not is_seen(text[at]) or is_opener(text[at]) } by {
    if is_seen(text[at]) and not is_opener(text[at]) {
      if is_latin(text[at]) { case_makes_no_opener(u16(Int(text[at]))) }
      stays_cut_off(text, end, at + 1, start)  // Nothing after it can mend that.
    }
  }
}

// This takes a code, since there are few enough of those for the prover to try each.
proof fn case_makes_no_opener(code: u16) {
  claim if Char.of(code) is some(char) and is_seen(char) and not is_opener(char) {
    fold_char(char) != ' ' and not is_opener(fold_char(char))
  }
}

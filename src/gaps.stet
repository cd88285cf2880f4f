// A gap is all that's between one visible character and the next, which may be nothing.
import ./characters { is_hyphen, is_invisible, is_line_end, is_seen, is_soft_hyphen, is_white }

pub data Gap {
  white_start: Size,  // where its white space begins, or else its end
  end: Size,
  breaks: Size,
  is_soft: Bool,  // It has a soft hyphen before any white space.
}

pub fn Gap.has_white(self) -> Bool { @white_start < @end }

// A reader sees nothing here if there's no white space, or if a soft hyphen ends a line.
pub fn Gap.reads_as_nothing(self) -> Bool { not @has_white() or (@is_soft and @breaks == 1) }

// Web pages put one of these after a hyphen, to let a line break there. So in that place it's
// invisible, as a joiner is, and anywhere else it's a space.
const zero_width_space = '\u{200b}'

pub spec fn splits_gap(text: [Char], at: Int) -> Bool {
  0 < at < text.size and not is_seen(text[at - 1]) and not is_seen(text[at])
}

pub fn gap_at(text: [Char], start: Size) -> Gap {
  proved require start <= text.size and not splits_gap(text, start)
  claim start <= result.white_start <= result.end <= text.size
  claim result.end == text.size or is_seen(text[result.end])
  claim every at in start..result.end { not is_seen(text[at]) }
  claim result.white_start == text.size or not is_invisible_at(text, result.white_start)
  claim every at in start..result.white_start { is_invisible_at(text, at) }
  claim result.breaks == breaks_from(text, start)
  claim result.has_white() == is_white_from(text, start)
  claim result.is_soft == is_soft_from(text, start)
  claim never panics
  claim terminates

  var white_start = start, end = start, breaks = 0, is_soft = false
  while end < text.size and not is_seen(text[end]) {
    invariant white_start == text.size
      or is_seen(text[white_start])
      or is_after_hyphen(text, white_start) == follows_hyphen(text, start)
    invariant breaks + breaks_from(text, end) == breaks_from(text, start)
    invariant (is_soft or is_soft_from(text, white_start)) == is_soft_from(text, start)

    if begins_break(text, end) { breaks += 1 }
    may_join = text[end] == zero_width_space and follows_hyphen(text, start)
    if white_start == end and (may_join or not is_white(text[end])) {
      if is_soft_hyphen(text[end]) { is_soft = true }
      white_start += 1
    }

    end += 1
  }

  Gap { white_start, end, breaks, is_soft }
}

// CR LF is one line break, and a form feed is part of any that it follows.
pub fn begins_break(text: [Char], at: Size) -> Bool {
  require at < text.size

  match text[at] {
    '\n' => text.get(at - 1) != '\r'
    '\u{c}' => at == 0 or not is_line_end(text[at - 1])
    else => is_line_end(text[at])
  }
}

// A word goes on over a gap that has no white space, or that wraps a line after a hyphen of either
// kind.
pub fn is_bridged(text: [Char], start: Size) -> Bool {
  proved require start <= text.size and not splits_gap(text, start)

  gap = gap_at(text, start)
  gap.reads_as_nothing() or (gap.breaks == 1 and follows_hyphen(text, start))
}

pub fn follows_hyphen(text: [Char], at: Size) -> Bool {
  text.get(at - 1) is some(char) and is_hyphen(char)
}

// These describe the rest of a gap.
pub spec fn breaks_from(text: [Char], at: Int) -> Int {
  require 0 <= at <= text.size
  decreases text.size - at

  if at == text.size or is_seen(text[at]) { return 0 }
  breaks_from(text, at + 1) + if begins_break(text, at) { 1 } else { 0 }
}

pub spec fn is_white_from(text: [Char], at: Int) -> Bool {
  require 0 <= at <= text.size
  decreases text.size - at

  if at == text.size or is_seen(text[at]) { return false }
  not is_invisible_at(text, at) or is_white_from(text, at + 1)
}

pub spec fn is_soft_from(text: [Char], at: Int) -> Bool {
  require 0 <= at <= text.size
  decreases text.size - at

  if at == text.size or not is_invisible_at(text, at) { return false }
  is_soft_hyphen(text[at]) or is_soft_from(text, at + 1)
}

spec fn is_invisible_at(text: [Char], at: Int) -> Bool {
  require 0 <= at < text.size

  is_invisible(text[at]) or (text[at] == zero_width_space and is_after_hyphen(text, at))
}

pub spec fn is_after_hyphen(text: [Char], at: Int) -> Bool {
  require 0 <= at <= text.size
  decreases at

  last = text.get(at - 1) else return false
  is_hyphen(last)
    or ((last == zero_width_space or is_invisible(last)) and is_after_hyphen(text, at - 1))
}

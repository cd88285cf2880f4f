// Where words begin and end, and how text is compared with a form's spelling. The old module has
// the same rules, and scanner.tests holds both to the model of NOTES.md in model.tests.
part proofs/words

import unicode
import ./characters { is_apostrophe, is_hyphen, is_latin, is_line_end, is_seen, is_separator }
import ./gaps {
  begins_break, breaks_from, follows_hyphen, gap_at, is_after_hyphen, is_bridged, is_soft_from,
  is_white_from, splits_gap,
}
import ./old_module { Span }
import ./reading

// These find the visible character on each side of a place, unless the gap there ends a word.
fn joined_before(text: [Char], at: Size) -> Size? {
  last = try text.first_items(at).find_last_where(is_seen)
  if is_bridged(text, last + 1) { last } else { none }
}

fn joined_from(text: [Char], at: Size) -> Size? {
  proved require at <= text.size and not splits_gap(text, at)

  next = gap_at(text, at).end
  if next < text.size and is_bridged(text, at) { next } else { none }
}

// A hyphen or an apostrophe carries a word on, as in "cyd-bwyllgor".
pub fn may_begin(text: [Char], at: Size) -> Bool {
  if not (text.get(at) is some(first) and is_seen(first)) { return false }

  last = joined_before(text, at) else return true
  if not is_hyphen(text[last]) and not is_apostrophe(text[last]) { return is_separator(text[last]) }
  before = joined_before(text, last) else return true
  is_separator(text[before])
}

// An apostrophe may follow a term, as in "Cymru'n".
pub fn may_end(text: [Char], at: Size) -> Bool {
  if not (text.get(at - 1) is some(last) and is_seen(last)) { return false }

  next = joined_from(text, at) else return true
  if not is_hyphen(text[next]) { return is_separator(text[next]) }
  after = joined_from(text, next + 1) else return true
  is_separator(text[after])
}

// A trigger that begins with an apostrophe is an ending, as in "a'u".
pub fn is_ending(text: [Char], at: Size) -> Bool {
  text.get(at) is some(first) and is_apostrophe(first)
}

pub fn trigger_may_begin(text: [Char], at: Size) -> Bool {
  if not is_ending(text, at) { return may_begin(text, at) }
  joined_before(text, at) is some(last) and not is_separator(text[last])
}

// Whether text that matches a spelling has a small letter where the spelling has an acronym.
pub fn is_wrong_case(text: [Char], acronyms: [Span]) -> Bool {
  claim never panics
  claim terminates

  if acronyms.is_empty() { return false }
  var at = 0, place = 0, previous = ' '
  while at < text.size {
    invariant not splits_gap(text, at)
    decreases text.size - at

    (char, next) = fold_at(text, at)
    if char is not none {
      if is_small_letter(previous, text[at])
          and acronyms.any(word => word.start <= place < word.end) {
        return true
      }

      previous = text[at]
      place += 1
    }

    at = next
  }

  false
}

fn is_small_letter(previous: Char, char: Char) -> Bool {
  is_latin(char)
    and unicode.category(char) == :lowercase_letter
    and not is_one_capital(previous, char)
}

// Each of these is one letter in Welsh, so "RhAG" is all in capitals.
fn is_one_capital(first: Char, second: Char) -> Bool {
  (first, second) is ('C' | 'P' | 'R' | 'T', 'h')
    | ('D', 'd')
    | ('F', 'f')
    | ('N', 'g')
    | ('L', 'l')
}

fn fold_char(char: Char) -> Char {
  if is_hyphen(char) { return '-' }
  if is_apostrophe(char) { return '\'' }

  // There's no one small letter for İ, and "i" would lose its accent.
  if is_latin(char) and char != 'İ' { unicode.lower_char(char) } else { char }
}

// Part of a text, as it's compared with a spelling.
pub spec fn folded(text: [Char], start: Int, end: Int) -> [Char] {
  require 0 <= start <= end <= text.size
  decreases end - start

  if start == end { return [] }
  folded(text, start, end - 1)
    + if splits_gap(text, end - 1) { [] } else { listed(counts_as(text, end - 1)) }
}

pub spec fn listed(char: Char?) -> [Char] {
  if char is some(one) { [one] } else { [] }
}

// A gap counts as a line break if it has a blank line, and otherwise as one space. It doesn't count
// at all if it has no white space, if it follows a hyphen, or if a soft hyphen ends a line in it.
spec fn counts_as(text: [Char], at: Int) -> Char? {
  opaque

  require 0 <= at < text.size

  if is_seen(text[at]) { return fold_char(text[at]) }
  if breaks_from(text, at) > 1 { return '\n' }
  if not is_white_from(text, at) or (at > 0 and is_hyphen(text[at - 1])) { return none }
  if breaks_from(text, at) == 1 and is_soft_from(text, at) { none } else { ' ' }
}

// Returns the character, if any, that a spelling has to have to match the text here, and where the
// next one begins.
pub fn fold_at(text: [Char], at: Size) -> (Char?, Size) {
  proved require at < text.size and not splits_gap(text, at)
  claim at < result.1 <= text.size and not splits_gap(text, result.1)
  claim every inside in at + 1..result.1 { splits_gap(text, inside) }
  claim every start in 0..=at {
    folded(text, start, result.1) == folded(text, start, at) + listed(result.0)
  }

  if is_seen(text[at]) { return (fold_char(text[at]), at + 1) }
  gap = gap_at(text, at)
  prove every start in 0..=at { folded(text, start, gap.end) == folded(text, start, at + 1) } by {
    rest_of_gap_adds_nothing(text, start, at + 1, gap.end)
  }

  if gap.breaks > 1 { return ('\n', gap.end) }
  (if is_bridged(text, at) or follows_hyphen(text, at) { none } else { ' ' }, gap.end)
}

// Between a trigger's end and this start there's what a space in a term would match, and then any
// opening quotation marks and brackets.
pub spec fn is_straight_after(text: [Char], end: Int, start: Int) -> Bool {
  opaque

  0 <= end <= start < text.size and is_seen(text[start]) and is_lead_in(text, end, start)
}

spec fn is_lead_in(text: [Char], end: Int, start: Int) -> Bool {
  require 0 <= end <= start <= text.size

  between = folded(text, end, start)
  if end > 0 and is_hyphen(text[end - 1]) { return between.all(is_opener) }
  between.first() == ' ' and between[1..].all(is_opener)
}

fn is_opener(char: Char) -> Bool { char is '"' | '“' | '(' | '[' or is_apostrophe(char) }

// There may be several, since a form can itself begin with an apostrophe or a bracket.
pub fn starts_after(text: [Char], end: Size) -> List<Size> {
  proved require end <= text.size and not splits_gap(text, end)
  claim every start: Size { result.has(start) == is_straight_after(text, end, start) }
  claim never panics

  var starts = List<Size>(), at = end, is_spaced = follows_hyphen(text, end)
  while at < text.size {
    invariant end <= at <= text.size and not splits_gap(text, at)
    invariant is_spaced == is_lead_in(text, end, at)
    invariant is_spaced or folded(text, end, at).is_empty()
    invariant every start: Size {
      starts.has(start) == (start < at and is_straight_after(text, end, start))
    }

    if is_spaced and is_seen(text[at]) { starts.push(at) }
    (counted, next) = fold_at(text, at)
    if counted is some(char) {
      if not (if is_spaced { is_opener(char) } else { char == ' ' }) {
        prove every start in next..text.size { not is_lead_in(text, end, start) } by {
          stays_cut_off(text, end, next, start)
        }

        break
      }

      is_spaced = true
    }

    at = next
  }

  starts
}

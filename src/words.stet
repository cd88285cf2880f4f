// Where words begin and end. The old module has the same rules, and scanner.tests holds both to the
// model in model.tests.
part proofs/words

import ./characters { is_apostrophe, is_hyphen, is_line_end, is_seen, is_separator }
import ./gaps { begins_break, breaks_from, gap_at, is_after_hyphen, is_bridged, splits_gap }
import ./reading

// These find the visible character on each side of a place, unless the gap there ends a word.
fn joined_before(text: [Char], at: Size) -> Size? {
  last = try text.first_items(at).find_last_where(is_seen)
  if is_bridged(text, last + 1) { last } else { none }
}

fn joined_from(text: [Char], at: Size) -> Size? {
  proved require at <= text.size and not splits_gap(text, at)

  next = gap_at(text, at).end
  if next < text.size and is_bridged(text, at) { next } else { none }
}

// A hyphen or an apostrophe carries a word on, as in "cyd-bwyllgor".
pub fn may_begin(text: [Char], at: Size) -> Bool {
  if not (text.get(at) is some(first) and is_seen(first)) { return false }

  last = joined_before(text, at) else return true
  if not is_hyphen(text[last]) and not is_apostrophe(text[last]) { return is_separator(text[last]) }
  before = joined_before(text, last) else return true
  is_separator(text[before])
}

// An apostrophe may follow a term, as in "Cymru'n".
pub fn may_end(text: [Char], at: Size) -> Bool {
  if not (text.get(at - 1) is some(last) and is_seen(last)) { return false }

  next = joined_from(text, at) else return true
  if not is_hyphen(text[next]) { return is_separator(text[next]) }
  after = joined_from(text, next + 1) else return true
  is_separator(text[after])
}

// A trigger that begins with an apostrophe is an ending, as in "a'u".
pub fn is_ending(text: [Char], at: Size) -> Bool {
  text.get(at) is some(first) and is_apostrophe(first)
}

pub fn trigger_may_begin(text: [Char], at: Size) -> Bool {
  if not is_ending(text, at) { return may_begin(text, at) }
  joined_before(text, at) is some(last) and not is_separator(text[last])
}

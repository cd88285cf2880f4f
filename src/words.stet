// Where words begin and end, and how text is compared with a form's spelling. The old module has
// the same rules, and scanner.tests holds both to the model of NOTES.md in model.tests.
part proofs/words

import unicode
import ./old_module { Span }
import ./reading

// Separators are listed, and not looked up by category, since Python and Stet have different
// versions of Unicode. A character that isn't listed is part of a word.
fn is_separator(char: Char) -> Bool {
  match char {
    'a'..='z' | 'A'..='Z' | '0'..='9' => false
    'ª' | 'µ' | 'º' => false
    '\u{0}'..='¿' | '×' | '÷' | '\u{2bc}' => true                    // The last is an apostrophe.
    '\u{2000}'..='⁰' | '⁴'..='⁾' | '\u{3000}'..='\u{3003}' => true   // punctuation and footnotes
    '\u{20a0}'..='\u{20cf}' | '™' | '\u{2190}'..='\u{2bff}' => true  // currencies and symbols
    '\u{e000}'..='\u{f8ff}' => true                                  // Word's bullets
    '\u{1f000}'..='\u{1faff}' | '\u{fe0e}' | '\u{fe0f}' => true      // emoji
    else => false
  }
}

// Soft hyphens, joiners, direction marks and the like, which neither join words nor separate them.
fn is_invisible(char: Char) -> Bool {
  char is '\u{61c}' | '\u{180e}' | '\u{200c}'..='\u{200f}' | '\u{202a}'..='\u{202e}'
    or char is '\u{2060}'..='\u{206f}' | '\u{feff}'
    or is_soft_hyphen(char)
}

fn is_soft_hyphen(char: Char) -> Bool { char is '\u{ad}' | '\u{1f}' }
fn is_hyphen(char: Char) -> Bool { char is '-' | '\u{1e}' | '\u{2010}' | '\u{2011}' }
fn is_apostrophe(char: Char) -> Bool { char is '\'' | '‘' | '’' | '\u{2bc}' }

fn is_space(char: Char) -> Bool {
  char is ' ' | '\t' | '\u{a0}' | '\u{2000}'..='\u{200b}' | '\u{202f}'
}

fn is_line_end(char: Char) -> Bool { char is '\n' | '\r' | '\u{b}' | '\u{c}' | '\u{2028}' }
fn is_white(char: Char) -> Bool { is_space(char) or is_line_end(char) }
fn is_seen(char: Char) -> Bool { not is_white(char) and not is_invisible(char) }

// Web pages put one of these after a hyphen, to let a line break there. So in that place it's
// invisible, as a joiner is, and anywhere else it's a space.
const zero_width_space = '\u{200b}'

spec fn is_invisible_at(text: [Char], at: Int) -> Bool {
  require 0 <= at < text.size

  is_invisible(text[at]) or (text[at] == zero_width_space and is_after_hyphen(text, at))
}

spec fn is_after_hyphen(text: [Char], at: Int) -> Bool {
  require 0 <= at <= text.size
  decreases at

  last = text.get(at - 1) else return false
  is_hyphen(last)
    or ((last == zero_width_space or is_invisible(last)) and is_after_hyphen(text, at - 1))
}

// CR LF is one line break, and a form feed is part of any that it follows.
fn begins_break(text: [Char], at: Size) -> Bool {
  require at < text.size

  match text[at] {
    '\n' => text.get(at - 1) != '\r'
    '\u{c}' => at == 0 or not is_line_end(text[at - 1])
    else => is_line_end(text[at])
  }
}

// All that's between one visible character and the next, which may be nothing.
data Gap {
  white_start: Size,  // where its white space begins, or else its end
  end: Size,
  breaks: Size,
  is_soft: Bool,  // It has a soft hyphen before any white space.
}

fn Gap.has_white(self) -> Bool { @white_start < @end }

fn gap_at(text: [Char], start: Size) -> Gap {
  proved require start <= text.size and not splits_gap(text, start)
  claim start <= result.white_start <= result.end <= text.size
  claim result.end == text.size or is_seen(text[result.end])
  claim every at in start..result.end { not is_seen(text[at]) }
  claim result.white_start == text.size or not is_invisible_at(text, result.white_start)
  claim every at in start..result.white_start { is_invisible_at(text, at) }
  claim result.breaks == breaks_from(text, start)
  claim result.has_white() == is_white_from(text, start)
  claim result.is_soft == is_soft_from(text, start)
  claim never panics
  claim terminates

  var end = start, is_soft = false
  while text.get(end) is some(char)
      and (is_invisible(char) or (char == zero_width_space and follows_hyphen(text, start))) {
    invariant end == text.size
      or is_seen(text[end])
      or is_after_hyphen(text, end) == follows_hyphen(text, start)
    invariant every at in start..end { is_invisible_at(text, at) }
    invariant breaks_from(text, end) == breaks_from(text, start)
    invariant is_white_from(text, end) == is_white_from(text, start)
    invariant (is_soft or is_soft_from(text, end)) == is_soft_from(text, start)

    if is_soft_hyphen(char) { is_soft = true }
    end += 1
  }

  white_start = end
  var breaks = 0
  while end < text.size and not is_seen(text[end]) {
    invariant breaks + breaks_from(text, end) == breaks_from(text, start)

    if begins_break(text, end) { breaks += 1 }
    end += 1
  }

  Gap { white_start, end, breaks, is_soft }
}

// A word goes on over a gap that has no white space, or that wraps a line after a hyphen of either
// kind.
fn is_bridged(text: [Char], start: Size) -> Bool {
  proved require start <= text.size and not splits_gap(text, start)

  gap = gap_at(text, start)
  not gap.has_white() or (gap.breaks == 1 and (gap.is_soft or follows_hyphen(text, start)))
}

fn follows_hyphen(text: [Char], at: Size) -> Bool {
  text.get(at - 1) is some(char) and is_hyphen(char)
}

// These find the visible character on each side of a place, unless the gap there ends a word.
fn joined_before(text: [Char], at: Size) -> Size? {
  last = try text.first_items(at).find_last_where(is_seen)
  if is_bridged(text, last + 1) { last } else { none }
}

fn joined_from(text: [Char], at: Size) -> Size? {
  proved require at <= text.size and not splits_gap(text, at)

  next = gap_at(text, at).end
  if next < text.size and is_bridged(text, at) { next } else { none }
}

// A hyphen or an apostrophe carries a word on, as in "cyd-bwyllgor".
pub fn may_begin(text: [Char], at: Size) -> Bool {
  if not (text.get(at) is some(first) and is_seen(first)) { return false }

  last = joined_before(text, at) else return true
  if not is_hyphen(text[last]) and not is_apostrophe(text[last]) { return is_separator(text[last]) }
  before = joined_before(text, last) else return true
  is_separator(text[before])
}

// An apostrophe may follow a term, as in "Cymru'n".
pub fn may_end(text: [Char], at: Size) -> Bool {
  if not (text.get(at - 1) is some(last) and is_seen(last)) { return false }

  next = joined_from(text, at) else return true
  if not is_hyphen(text[next]) { return is_separator(text[next]) }
  after = joined_from(text, next + 1) else return true
  is_separator(text[after])
}

// A trigger that begins with an apostrophe is an ending, as in "a'u".
pub fn is_ending(text: [Char], at: Size) -> Bool {
  text.get(at) is some(first) and is_apostrophe(first)
}

pub fn trigger_may_begin(text: [Char], at: Size) -> Bool {
  if not is_ending(text, at) { return may_begin(text, at) }
  joined_before(text, at) is some(last) and not is_separator(text[last])
}

// These hold every Latin letter that has two cases in Unicode 14, which is Python 3.11's.
fn is_latin(char: Char) -> Bool {
  match char {
    '\u{0}'..='\u{2af}' | '\u{1d79}'..='\u{1d8e}' | '\u{1e00}'..='\u{1eff}' => true
    '\u{212a}' | '\u{212b}' | '\u{2132}' | '\u{214e}' | '\u{2183}' | '\u{2184}' => true
    '\u{2c60}'..='\u{2c7f}' | '\u{a722}'..='\u{a7ca}' | '\u{a7d0}' | '\u{a7d1}' => true
    '\u{a7d6}'..='\u{a7d9}' | '\u{a7f5}' | '\u{a7f6}' | '\u{ab53}' | '\u{ff21}'..='\u{ff5a}' => true
    else => false
  }
}

// Whether text that matches a spelling has a small letter where the spelling has an acronym.
pub fn is_wrong_case(text: [Char], acronyms: [Span]) -> Bool {
  claim never panics
  claim terminates

  if acronyms.is_empty() { return false }
  var at = 0, place = 0, previous = ' '
  while at < text.size {
    invariant not splits_gap(text, at)
    decreases text.size - at

    (char, next) = fold_at(text, at)
    if char is not none {
      if is_small_letter(previous, text[at])
          and acronyms.any(word => word.start <= place < word.end) {
        return true
      }

      previous = text[at]
      place += 1
    }

    at = next
  }

  false
}

fn is_small_letter(previous: Char, char: Char) -> Bool {
  is_latin(char)
    and unicode.category(char) == :lowercase_letter
    and not is_one_capital(previous, char)
}

// Each of these is one letter in Welsh, so "RhAG" is all in capitals.
fn is_one_capital(first: Char, second: Char) -> Bool {
  (first, second) is ('C' | 'P' | 'R' | 'T', 'h')
    | ('D', 'd')
    | ('F', 'f')
    | ('N', 'g')
    | ('L', 'l')
}

fn fold_char(char: Char) -> Char {
  if is_hyphen(char) { return '-' }
  if is_apostrophe(char) { return '\'' }

  // There's no one small letter for İ, and "i" would lose its accent.
  if is_latin(char) and char != 'İ' { unicode.lower_char(char) } else { char }
}

// Part of a text, as it's compared with a spelling.
pub spec fn folded(text: [Char], start: Int, end: Int) -> [Char] {
  require 0 <= start <= end <= text.size
  decreases end - start

  if start == end { return [] }
  folded(text, start, end - 1)
    + if splits_gap(text, end - 1) { [] } else { listed(counts_as(text, end - 1)) }
}

pub spec fn listed(char: Char?) -> [Char] {
  if char is some(one) { [one] } else { [] }
}

pub spec fn splits_gap(text: [Char], at: Int) -> Bool {
  0 < at < text.size and not is_seen(text[at - 1]) and not is_seen(text[at])
}

// A gap counts as a line break if it has a blank line, and otherwise as one space. It doesn't count
// at all if it has no white space, if it follows a hyphen, or if a soft hyphen ends a line in it.
spec fn counts_as(text: [Char], at: Int) -> Char? {
  opaque

  require 0 <= at < text.size

  if is_seen(text[at]) { return fold_char(text[at]) }
  if breaks_from(text, at) > 1 { return '\n' }
  if not is_white_from(text, at) or (at > 0 and is_hyphen(text[at - 1])) { return none }
  if breaks_from(text, at) == 1 and is_soft_from(text, at) { none } else { ' ' }
}

// These describe the rest of a gap.
spec fn breaks_from(text: [Char], at: Int) -> Int {
  require 0 <= at <= text.size
  decreases text.size - at

  if at == text.size or is_seen(text[at]) { return 0 }
  breaks_from(text, at + 1) + if begins_break(text, at) { 1 } else { 0 }
}

spec fn is_white_from(text: [Char], at: Int) -> Bool {
  require 0 <= at <= text.size
  decreases text.size - at

  if at == text.size or is_seen(text[at]) { return false }
  not is_invisible_at(text, at) or is_white_from(text, at + 1)
}

spec fn is_soft_from(text: [Char], at: Int) -> Bool {
  require 0 <= at <= text.size
  decreases text.size - at

  if at == text.size or not is_invisible_at(text, at) { return false }
  is_soft_hyphen(text[at]) or is_soft_from(text, at + 1)
}

// Returns the character, if any, that a spelling has to have to match the text here, and where the
// next one begins.
pub fn fold_at(text: [Char], at: Size) -> (Char?, Size) {
  proved require at < text.size and not splits_gap(text, at)
  claim at < result.1 <= text.size and not splits_gap(text, result.1)
  claim every inside in at + 1..result.1 { splits_gap(text, inside) }
  claim every start in 0..=at {
    folded(text, start, result.1) == folded(text, start, at) + listed(result.0)
  }

  if is_seen(text[at]) { return (fold_char(text[at]), at + 1) }
  gap = gap_at(text, at)
  prove every start in 0..=at { folded(text, start, gap.end) == folded(text, start, at + 1) } by {
    rest_of_gap_adds_nothing(text, start, at + 1, gap.end)
  }

  if gap.breaks > 1 { return ('\n', gap.end) }
  (if is_bridged(text, at) or follows_hyphen(text, at) { none } else { ' ' }, gap.end)
}

// Between a trigger's end and this start there's what a space in a term would match, and then any
// opening quotation marks and brackets.
pub spec fn is_straight_after(text: [Char], end: Int, start: Int) -> Bool {
  opaque

  0 <= end <= start < text.size and is_seen(text[start]) and is_lead_in(text, end, start)
}

spec fn is_lead_in(text: [Char], end: Int, start: Int) -> Bool {
  require 0 <= end <= start <= text.size

  between = folded(text, end, start)
  if end > 0 and is_hyphen(text[end - 1]) { return between.all(is_opener) }
  between.first() == ' ' and between[1..].all(is_opener)
}

fn is_opener(char: Char) -> Bool { char is '"' | '“' | '(' | '[' or is_apostrophe(char) }

// There may be several, since a form can itself begin with an apostrophe or a bracket.
pub fn starts_after(text: [Char], end: Size) -> List<Size> {
  proved require end <= text.size and not splits_gap(text, end)
  claim every start: Size { result.has(start) == is_straight_after(text, end, start) }
  claim never panics

  var starts = List<Size>(), at = end, is_spaced = follows_hyphen(text, end)
  while at < text.size {
    invariant end <= at <= text.size and not splits_gap(text, at)
    invariant is_spaced == is_lead_in(text, end, at)
    invariant is_spaced or folded(text, end, at).is_empty()
    invariant every start: Size {
      starts.has(start) == (start < at and is_straight_after(text, end, start))
    }

    if is_spaced and is_seen(text[at]) { starts.push(at) }
    (counted, next) = fold_at(text, at)
    if counted is some(char) {
      if not (if is_spaced { is_opener(char) } else { char == ' ' }) {
        prove every start in next..text.size { not is_lead_in(text, end, start) } by {
          stays_cut_off(text, end, next, start)
        }

        break
      }

      is_spaced = true
    }

    at = next
  }

  starts
}

// A table's cell without what can't be seen at either end, which the expansion drops.
fn unpadded(cell: Str) -> List<Char> {
  claim reading.visible(result) == reading.visible(cell.char_list())

  chars = cell.char_list()
  first = chars.find_where(char => not is_padding(char)) else return []
  last = chars.find_last_where(char => not is_padding(char)) else return []
  copy chars[first..last + 1]
}

fn is_padding(char: Char) -> Bool { char.is_space() or not is_seen(char) }

fn has_gap_inside(cell: Str, is_wanted: fn(Gap) -> Bool) -> Bool {
  text = unpadded(cell)
  for at, char in text {
    if is_seen(char) and is_wanted(gap_at(text, at + 1)) { return true }
  }

  false
}

pub fn has_blank_line_inside(cell: Str) -> Bool { has_gap_inside(cell, gap => gap.breaks > 1) }
pub fn has_white_inside(cell: Str) -> Bool { has_gap_inside(cell, gap => gap.has_white()) }

pub fn is_only_apostrophes(cell: Str) -> Bool {
  unpadded(cell).all(char => is_apostrophe(char) or is_invisible(char))
}

// A term's cell without its padding, and on one line. In a gap that has a line break, the white
// space becomes one space, or nothing if it doesn't count in matching. All else stays as it's
// listed.
pub fn as_label(cell: Str) -> Text {
  claim reading.line_ends(result.char_list()).is_empty()
  claim reading.visible(result.char_list()) == reading.visible(cell.char_list())
  claim never panics
  claim terminates

  text = unpadded(cell)
  var label = List<Char>(), at = 0
  while at < text.size {
    invariant label.size <= at <= text.size and reading.line_ends(label).is_empty()
    invariant reading.visible(label) == reading.visible(text[..at])
    invariant not splits_gap(text, at)
    decreases text.size - at

    (counted, next) = fold_at(text, at)
    is_wrapped = text[at..next].any(is_line_end)
    kept_to = if is_wrapped { gap_at(text, at).white_start } else { next }
    var needs_space = counted is not none
    for inside in at..next {
      invariant label.size <= inside and reading.line_ends(label).is_empty()
      invariant reading.visible(label) == reading.visible(text[..inside])

      if inside < kept_to or not is_white(text[inside]) {
        label.push(text[inside])
      } else if needs_space {
        label.push(' ')
        needs_space = false
      }
    }

    at = next
  }

  Text.from_chars(label)
}

// Words as they're read, with no invisible characters, and with Word's hyphen as a plain one. A
// gap's white space becomes one space, unless a soft hyphen ends a line there.
pub fn as_read(written: Str) -> Text {
  text = written.char_list()
  var shown = "", at = 0
  while at < text.size {
    if is_seen(text[at]) {
      shown.push_char(if text[at] == '\u{1e}' { '-' } else { text[at] })
      at += 1
    } else {
      gap = gap_at(text, at)
      if gap.has_white() and not (gap.is_soft and gap.breaks == 1) { shown.push(' ') }
      at = gap.end
    }
  }

  shown
}

// Where words begin and end, and how text is compared with a form's spelling. The old module has
// the same rules, and scanner.tests holds both to the model of NOTES.md in model.tests.
import unicode

// Separators are listed, and not looked up by category, since Python and Stet have different
// versions of Unicode. A character that isn't listed is part of a word.
fn is_separator(char: Char) -> Bool {
  match char {
    'a'..='z' | 'A'..='Z' | '0'..='9' => false
    'ª' | 'µ' | 'º' | '\u{ad}' => false                              // The last is a soft hyphen.
    '\u{0}'..='¿' | '×' | '÷' | '\u{2bc}' => true                    // The last is an apostrophe.
    '\u{2000}'..='⁰' | '⁴'..='⁾' | '\u{3000}'..='\u{3003}' => true   // punctuation and footnotes
    '\u{20a0}'..='\u{20cf}' | '™' | '\u{2190}'..='\u{2bff}' => true  // currencies and symbols
    '\u{e000}'..='\u{f8ff}' => true                                  // Word's bullets
    '\u{1f000}'..='\u{1faff}' | '\u{fe0e}' | '\u{fe0f}' => true      // emoji
    else => false
  }
}

// Joiners, direction marks and the like, which neither join words nor separate them.
fn is_invisible(char: Char) -> Bool {
  char is '\u{61c}' | '\u{180e}' | '\u{200c}'..='\u{200f}' | '\u{202a}'..='\u{202e}'
    or char is '\u{2060}'..='\u{206f}' | '\u{feff}'
}

fn is_hyphen(char: Char) -> Bool { char is '-' | '\u{2010}' | '\u{2011}' }
fn is_apostrophe(char: Char) -> Bool { char is '\'' | '‘' | '’' | '\u{2bc}' }

fn is_space(char: Char) -> Bool {
  char is ' ' | '\t' | '\r' | '\n' | '\u{a0}' | '\u{2000}'..='\u{200a}' | '\u{202f}'
}

// A line ends with LF, CR LF or CR.
pub fn ends_line(text: [Char], at: Int) -> Bool {
  text.get(at) == '\n' or (text.get(at) == '\r' and text.get(at + 1) != '\n')
}

fn is_word_char(text: [Char], at: Int) -> Bool {
  text.get(at) is some(char) and not is_separator(char)
}

// A hyphen or an apostrophe carries a word on, as in "cyd-bwyllgor".
pub fn may_begin(text: [Char], at: Size) -> Bool {
  // No spelling begins with a blank, and looking back from each one of a long run would be slow.
  if text.get(at) is some(first) and is_blank(first) { return false }

  last = last_before(text, at)
  before = text.get(last) else return true
  is_joined =
    (is_hyphen(before) or is_apostrophe(before)) and is_word_char(text, visible_before(text, last))
  is_separator(before) and not is_joined
}

// An apostrophe may follow a term, as in "Cymru'n".
pub fn may_end(text: [Char], at: Size) -> Bool {
  next = next_from(text, at)
  after = text.get(next) else return true
  is_separator(after) and not (is_hyphen(after) and is_word_char(text, next_from(text, next + 1)))
}

// These find the visible character on each side of a place. If a line ends with a hyphen, the next
// line counts as coming straight after it.
fn last_before(text: [Char], at: Size) -> Int {
  if wrap_start(text, at) is some(start) and follows_hyphen(text, start) {
    start - 1
  } else {
    visible_before(text, at)
  }
}

fn next_from(text: [Char], at: Size) -> Size {
  if follows_hyphen(text, at) and wrap_end(text, at) is some(end) { return end }
  if at >= text.size { return at }
  at + (text[at..].find_where(char => not is_invisible(char)) else (text.size - at))
}

fn visible_before(text: [Char], at: Size) -> Int {
  text.first_items(at).find_last_where(char => not is_invisible(char)) else -1
}

fn follows_hyphen(text: [Char], at: Size) -> Bool {
  text.get(at - 1) is some(char) and (is_hyphen(char) or char == '\u{ad}')
}

// A wrap is one line break, with any blanks around it. This finds the one that ends at `end`.
fn wrap_start(text: [Char], end: Size) -> Size? {
  last = try text.first_items(end).find_last_where(char => not is_blank(char))
  if text[last] is not '\r' | '\n' { return none }
  first = if text[last] == '\n' and text.get(last - 1) == '\r' { last - 1 } else { last }
  (text[..first].find_last_where(char => not is_blank(char)) else -1) + 1
}

fn wrap_end(text: [Char], start: Size) -> Size? {
  first = start + (try text[start..].find_where(char => not is_blank(char)))
  if text[first] is not '\r' | '\n' { return none }
  next = if ends_line(text, first) { first + 1 } else { first + 2 }
  next + (text[next..].find_where(char => not is_blank(char)) else (text.size - next))
}

fn is_blank(char: Char) -> Bool {
  is_invisible(char) or (is_space(char) and char is not '\r' | '\n')
}

// These hold every Latin letter that has two cases in Unicode 14, which is Python 3.11's.
fn is_latin(char: Char) -> Bool {
  match char {
    '\u{0}'..='\u{2af}' | '\u{1d79}'..='\u{1d8e}' | '\u{1e00}'..='\u{1eff}' => true
    '\u{212a}' | '\u{212b}' | '\u{2132}' | '\u{214e}' | '\u{2183}' | '\u{2184}' => true
    '\u{2c60}'..='\u{2c7f}' | '\u{a722}'..='\u{a7ca}' | '\u{a7d0}' | '\u{a7d1}' => true
    '\u{a7d6}'..='\u{a7d9}' | '\u{a7f5}' | '\u{a7f6}' | '\u{ab53}' | '\u{ff21}'..='\u{ff5a}' => true
    else => false
  }
}

pub fn has_small_letter(text: [Char]) -> Bool {
  for at, char in text {
    if at > 0 and is_one_capital(text[at - 1], char) { continue }
    if is_latin(char) and unicode.category(char) == :lowercase_letter { return true }
  }

  false
}

// Each of these is one letter in Welsh, so "RhAG" is all in capitals.
fn is_one_capital(first: Char, second: Char) -> Bool {
  (first, second) is ('C' | 'P' | 'R' | 'T', 'h')
    | ('D', 'd')
    | ('F', 'f')
    | ('N', 'g')
    | ('L', 'l')
}

fn fold_char(char: Char) -> Char {
  if is_hyphen(char) { return '-' }
  if is_apostrophe(char) { return '\'' }

  // There's no one small letter for İ, and "i" would lose its accent.
  if is_latin(char) and char != 'İ' { unicode.lower_char(char) } else { char }
}

// Part of a text, as it's compared with a spelling. A run of white space counts as one space, or as
// a line break if it has a blank line.
pub spec fn folded(text: [Char], start: Int, end: Int) -> [Char] {
  require 0 <= start <= end <= text.size
  decreases end - start

  if start == end { return [] }
  folded(text, start, end - 1)
    + if splits_space(text, end - 1) { [] } else { [counts_as(text, end - 1)] }
}

pub spec fn splits_space(text: [Char], at: Int) -> Bool {
  0 < at < text.size and is_space(text[at - 1]) and is_space(text[at])
}

spec fn counts_as(text: [Char], at: Int) -> Char {
  opaque

  require 0 <= at < text.size

  if not is_space(text[at]) {
    fold_char(text[at])
  } else if breaks_from(text, at) > 1 {
    '\n'
  } else {
    ' '
  }
}

spec fn breaks_from(text: [Char], at: Int) -> Int {
  require 0 <= at <= text.size
  decreases text.size - at

  if at == text.size or not is_space(text[at]) { return 0 }
  breaks_from(text, at + 1) + if ends_line(text, at) { 1 } else { 0 }
}

// Returns the character that a spelling has to have to match the text here, and where the next one
// begins.
pub fn fold_at(text: [Char], at: Size) -> (Char, Size) {
  require at < text.size
  claim at < result.1 <= text.size and not splits_space(text, result.1)
  claim every inside in at + 1..result.1 { splits_space(text, inside) }
  claim if not splits_space(text, at) {
    every start in 0..=at {
      folded(text, start, result.1) == folded(text, start, at) + [result.0]
    }
  }

  if not is_space(text[at]) { return (fold_char(text[at]), at + 1) }
  var end = at, breaks = 0
  while end < text.size and is_space(text[end]) {
    invariant breaks + breaks_from(text, end) == breaks_from(text, at)
    invariant end == at or is_space(text[end - 1])
    invariant if at < end and not splits_space(text, at) {
      every start in 0..=at {
        folded(text, start, end) == folded(text, start, at) + [counts_as(text, at)]
      }
    }

    if ends_line(text, end) { breaks += 1 }
    end += 1
  }

  (if breaks > 1 { '\n' } else { ' ' }, end)
}

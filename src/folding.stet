// How a text is compared with a spelling. Folding it takes away what makes no difference to a
// match, such as case and layout. Only an acronym's case counts, which is tested afterward.
import unicode
import ./characters { is_apostrophe, is_hyphen, is_latin, is_seen }
import ./forms { Span }
import ./gaps { breaks_from, follows_hyphen, gap_at, is_soft_from, is_white_from, splits_gap }

// Returns the character, if any, that a spelling has to have to match the text here, and where the
// next one begins.
pub fn fold_at(text: [Char], at: Size) -> (Char?, Size) {
  proved require at < text.size and not splits_gap(text, at)
  claim at < result.1 <= text.size and not splits_gap(text, result.1)
  claim every inside in at + 1..result.1 { splits_gap(text, inside) }
  claim every start in 0..=at {
    folded(text, start, result.1) == folded(text, start, at) + listed(result.0)
  }

  if is_seen(text[at]) { return (fold_char(text[at]), at + 1) }
  gap = gap_at(text, at)
  prove every start in 0..=at { folded(text, start, gap.end) == folded(text, start, at + 1) } by {
    rest_of_gap_adds_nothing(text, start, at + 1, gap.end)
  }

  if gap.breaks > 1 { return ('\n', gap.end) }
  (if gap.reads_as_nothing() or follows_hyphen(text, at) { none } else { ' ' }, gap.end)
}

pub fn fold_char(char: Char) -> Char {
  if is_hyphen(char) { return '-' }
  if is_apostrophe(char) { return '\'' }

  // There's no one small letter for İ, and "i" would lose its accent.
  if is_latin(char) and char != 'İ' { unicode.lower_char(char) } else { char }
}

// Part of a text, as it's compared with a spelling.
pub spec fn folded(text: [Char], start: Int, end: Int) -> [Char] {
  require 0 <= start <= end <= text.size
  decreases end - start

  if start == end { return [] }
  folded(text, start, end - 1)
    + if splits_gap(text, end - 1) { [] } else { listed(counts_as(text, end - 1)) }
}

pub spec fn listed(char: Char?) -> [Char] {
  if char is some(one) { [one] } else { [] }
}

// A gap counts as a line break if it has a blank line, and otherwise as one space. It doesn't count
// at all if it has no white space, if it follows a hyphen, or if a soft hyphen ends a line in it.
spec fn counts_as(text: [Char], at: Int) -> Char? {
  opaque

  require 0 <= at < text.size

  if is_seen(text[at]) { return fold_char(text[at]) }
  if breaks_from(text, at) > 1 { return '\n' }
  if not is_white_from(text, at) or (at > 0 and is_hyphen(text[at - 1])) { return none }
  if breaks_from(text, at) == 1 and is_soft_from(text, at) { none } else { ' ' }
}

proof fn rest_of_gap_adds_nothing(text: [Char], start: Size, from: Size, end: Size) {
  require start <= from <= end <= text.size and every at in from..end { splits_gap(text, at) }
  decreases end - from
  claim folded(text, start, end) == folded(text, start, from)

  if from < end { rest_of_gap_adds_nothing(text, start, from, end - 1) }
}

// Whether text that matches a spelling has a small letter where the spelling has an acronym.
pub fn is_wrong_case(text: [Char], acronyms: [Span]) -> Bool {
  claim never panics
  claim terminates

  if acronyms.is_empty() { return false }
  var at = 0, place = 0, previous = ' '
  while at < text.size {
    decreases text.size - at

    (char, next) = fold_at(text, at)
    if char is not none {
      if is_small_letter(previous, text[at])
          and acronyms.any(word => word.start <= place < word.end) {
        return true
      }

      previous = text[at]
      place += 1
    }

    at = next
  }

  false
}

fn is_small_letter(previous: Char, char: Char) -> Bool {
  is_latin(char)
    and unicode.category(char) == :lowercase_letter
    and not is_one_capital(previous, char)
}

// Each of these is one letter in Welsh, so "RhAG" is all in capitals.
fn is_one_capital(first: Char, second: Char) -> Bool {
  (first, second) is ('C' | 'P' | 'R' | 'T', 'h')
    | ('D', 'd')
    | ('F', 'f')
    | ('N', 'g')
    | ('L', 'l')
}

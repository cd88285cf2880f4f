// The kinds of character that the rules tell apart. The old module has the same lists, and the two
// must change together.
import ./reading

// Separators are listed, and not looked up by category, since Python and Stet have different
// versions of Unicode. A character that isn't listed is part of a word.
pub fn is_separator(char: Char) -> Bool {
  match char {
    'a'..='z' | 'A'..='Z' | '0'..='9' => false
    'ª' | 'µ' | 'º' => false
    '\u{0}'..='¿' | '×' | '÷' | '\u{2bc}' => true                    // The last is an apostrophe.
    '\u{2000}'..='⁰' | '⁴'..='⁾' | '\u{3000}'..='\u{3003}' => true   // punctuation and footnotes
    '\u{20a0}'..='\u{20cf}' | '™' | '\u{2190}'..='\u{2bff}' => true  // currencies and symbols
    '\u{e000}'..='\u{f8ff}' => true                                  // Word's bullets
    '\u{1f000}'..='\u{1faff}' | '\u{fe0e}' | '\u{fe0f}' => true      // emoji
    else => false
  }
}

// Soft hyphens, joiners, direction marks and the like, which neither join words nor separate them.
pub fn is_invisible(char: Char) -> Bool {
  char is '\u{61c}' | '\u{180e}' | '\u{200c}'..='\u{200f}' | '\u{202a}'..='\u{202e}'
    or char is '\u{2060}'..='\u{206f}' | '\u{feff}'
    or is_soft_hyphen(char)
}

pub fn is_soft_hyphen(char: Char) -> Bool { char is '\u{ad}' | '\u{1f}' }
pub fn is_hyphen(char: Char) -> Bool { char is '-' | '\u{1e}' | '\u{2010}' | '\u{2011}' }
pub fn is_apostrophe(char: Char) -> Bool { char is '\'' | '‘' | '’' | '\u{2bc}' }

// The zero-width one only counts as a space in some places, which `gaps.gap_at` knows.
fn is_space(char: Char) -> Bool {
  char is ' ' | '\t' | '\u{a0}' | '\u{2000}'..='\u{200b}' | '\u{202f}'
}

pub fn is_line_end(char: Char) -> Bool { char is '\n' | '\r' | '\u{b}' | '\u{c}' | '\u{2028}' }
pub fn is_white(char: Char) -> Bool { is_space(char) or is_line_end(char) }
pub fn is_seen(char: Char) -> Bool { not is_white(char) and not is_invisible(char) }

// These hold every Latin letter that has two cases in Unicode 14, which is Python 3.11's.
pub fn is_latin(char: Char) -> Bool {
  match char {
    '\u{0}'..='\u{2af}' | '\u{1d79}'..='\u{1d8e}' | '\u{1e00}'..='\u{1eff}' => true
    '\u{212a}' | '\u{212b}' | '\u{2132}' | '\u{214e}' | '\u{2183}' | '\u{2184}' => true
    '\u{2c60}'..='\u{2c7f}' | '\u{a722}'..='\u{a7ca}' | '\u{a7d0}' | '\u{a7d1}' => true
    '\u{a7d6}'..='\u{a7d9}' | '\u{a7f5}' | '\u{a7f6}' | '\u{ab53}' | '\u{ff21}'..='\u{ff5a}' => true
    else => false
  }
}

// A table's cell without what can't be seen at either end, which the expansion drops.
pub fn unpadded(cell: Str) -> List<Char> {
  claim reading.visible(result) == reading.visible(cell.char_list())

  chars = cell.char_list()
  first = chars.find_where(char => not is_padding(char)) else return []
  last = chars.find_last_where(char => not is_padding(char)) else return []
  copy chars[first..last + 1]
}

// Padding is all that isn't `is_seen`, and also the rest of Unicode's white space, such as U+0085.
// Inside a cell or a text, those few have to match as any visible character does.
pub fn is_padding(char: Char) -> Bool { char.is_space() or not is_seen(char) }

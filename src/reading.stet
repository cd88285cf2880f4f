// What a reader takes for one word, and for the next, for the claims on Marking. It shares nothing
// with words.stet, so that a slip there can't change both.

// A word has begun, and nothing since has ended it.
pub spec fn is_inside_word(text: [Char], at: Int) -> Bool {
  at <= text.size and any last in 0..at {
    is_in_welsh_word(text[last]) and carries_word_on(text, last + 1, at)
  }
}

// There's nothing to read here, or just an apostrophe, or a hyphen, which may end a line.
pub spec fn carries_word_on(text: [Char], start: Int, end: Int) -> Bool {
  require 0 <= start <= end <= text.size

  is_unread(text, start, end) or any at in start..end {
    is_unread(text, start, at) and match text[at] {
      '\'' | '’' | '\u{2bc}' => is_unread(text, at + 1, end)
      '-' | '\u{1e}' | '\u{2010}' | '\u{2011}' => is_rest_of_hyphen(text, at + 1, end)
      else => false
    }
  }
}

// Any zero-width spaces, and then nothing to read, or the end of a line.
pub spec fn is_rest_of_hyphen(text: [Char], start: Int, end: Int) -> Bool {
  require 0 <= start <= end <= text.size

  any rest in start..=end {
    (every at in start..rest { text[at] == '\u{200b}' or is_hidden(text[at]) })
      and (is_unread(text, rest, end) or is_wrap(text, rest, end))
  }
}

// Any hidden characters, of which a soft hyphen may end a line.
pub spec fn is_unread(text: [Char], start: Int, end: Int) -> Bool {
  require 0 <= start <= end <= text.size

  (every at in start..end { is_hidden(text[at]) })
    or (is_wrap(text, start, end) and any soft in start..end {
      text[soft] is '\u{1f}' | '\u{ad}' and every at in start..soft { is_hidden(text[at]) }
    })
}

// One line break, with any spaces and hidden characters around it. A page may end there too.
pub spec fn is_wrap(text: [Char], start: Int, end: Int) -> Bool {
  require 0 <= start <= end <= text.size

  any first in start..end {
    is_new_line(text[first]) and every at in start..end {
      at == first
        or is_blank(text[at])
        or (at == first + 1 and text[first] == '\r' and text[at] == '\n')
        or (at > first and text[at] == '\u{c}' and is_new_line(text[at - 1]))
    }
  }
}

// No word or stop is here, but only layout, apostrophes, and opening quotation marks and brackets.
pub spec fn has_nothing_between(text: [Char], start: Int, end: Int) -> Bool {
  0 <= start <= end <= text.size and every at in start..end {
    is_layout(text[at])
      or is_rare_format(text[at])
      or text[at] is '"' | '“' | '(' | '[' | '\'' | '‘' | '’' | '\u{2bc}'
  }
}

// Soft hyphens, joiners and direction marks.
spec fn is_hidden(char: Char) -> Bool {
  char is '\u{1f}' | '\u{ad}' | '\u{61c}' | '\u{200c}'..='\u{200f}' | '\u{202a}'..='\u{202e}'
    or char is '\u{2060}'..='\u{2069}' | '\u{feff}'
}

// These have no width either, but are hardly ever used.
spec fn is_rare_format(char: Char) -> Bool { char is '\u{180e}' | '\u{206a}'..='\u{206f}' }

spec fn is_blank(char: Char) -> Bool {
  is_hidden(char) or char is ' ' | '\t' | '\u{a0}' | '\u{2000}'..='\u{200b}' | '\u{202f}'
}

pub spec fn is_new_line(char: Char) -> Bool { char is '\n'..='\r' | '\u{2028}' }
pub spec fn is_layout(char: Char) -> Bool { is_blank(char) or is_new_line(char) }

pub spec fn line_ends(text: [Char]) -> [Char] { text.filter(is_new_line) }

// All but white space of any kind, and the characters that have no width.
pub spec fn visible(text: [Char]) -> [Char] {
  text.filter(char => not char.is_space() and not is_layout(char) and not is_rare_format(char))
}

// A letter, with or without an accent, an accent by itself, or a digit.
pub spec fn is_in_welsh_word(char: Char) -> Bool {
  char is 'a'..='z' | 'A'..='Z' | '0'..='9' | 'À'..='Ö' | 'Ø'..='ö' | 'ø'..='ÿ' | 'Ŵ'..='Ÿ'
    or char is 'Ẁ'..='ẅ' | 'Ỳ' | 'ỳ' | '\u{300}'..='\u{36f}'
}

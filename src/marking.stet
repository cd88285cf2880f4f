// A text with its terms chosen. The claims on Marking hold for all that the command prints.
import unicode
import ./annotations { Annotation }
import ./candidates { Candidate, are_apart, is_in_order, is_marking, weight_of, wins_ties }
import ./glossary { Glossary }
import ./scanner
import ./selection
import ./words

pub type Marking {
  pub readonly glossary: Glossary,
  pub readonly text: List<Char>,
  pub readonly found: List<Candidate>,
  pub readonly marks: List<Candidate>,
}
  // **What was found is every occurrence of every form,** and nothing else.
  claim every each: Candidate { @found.has(each) == scanner.occurs(@text, @glossary, each) }
  claim is_in_order(@found)

  // **No two marks overlap,** and each is an occurrence.
  claim is_marking(@marks, @found)

  // **No mark begins inside a word,** or ends inside one.
  claim every mark in @marks {
    mark.end <= @text.size and words.may_begin(@text, mark.start) and words.may_end(@text, mark.end)
  }

  // The same from a reader's side, whatever `may_begin` takes a word to be.
  claim every mark in @marks { not is_inside_word(@text, mark.start) }

  // A mark runs from one visible character to another.
  claim every mark in @marks {
    not is_layout(@text[mark.start]) and not is_layout(@text[mark.end - 1])
  }

  // **No other choice weighs more.**
  claim every other: List<Candidate> {
    if are_apart(other) and every mark in other { scanner.occurs(@text, @glossary, mark) } {
      weight_of(other) <= weight_of(@marks)
    }
  }

  // Of equally heavy choices, it's the leftmost, then the longest, and then the first listed.
  claim wins_ties(@marks, @found)

// A word has begun, and nothing since has ended it.
spec fn is_inside_word(text: [Char], at: Int) -> Bool {
  at <= text.size and any last in 0..at {
    is_in_welsh_word(text[last]) and carries_word_on(text, last + 1, at)
  }
}

// There's nothing to read here, or just an apostrophe, or a hyphen, which may end a line.
spec fn carries_word_on(text: [Char], start: Int, end: Int) -> Bool {
  require 0 <= start <= end <= text.size

  is_unread(text, start, end) or any at in start..end {
    is_unread(text, start, at) and match text[at] {
      '\'' | '’' | '\u{2bc}' => is_unread(text, at + 1, end)
      '-' | '\u{1e}' | '\u{2010}' | '\u{2011}' =>
        is_unread(text, at + 1, end) or is_wrap(text, at + 1, end)
      else => false
    }
  }
}

// Any hidden characters, of which a soft hyphen may end a line.
spec fn is_unread(text: [Char], start: Int, end: Int) -> Bool {
  require 0 <= start <= end <= text.size

  (every at in start..end { is_hidden(text[at]) })
    or (is_wrap(text, start, end) and any soft in start..end {
      text[soft] is '\u{1f}' | '\u{ad}' and every at in start..soft { is_hidden(text[at]) }
    })
}

// One line break, with any spaces and hidden characters around it. A page may end there too.
spec fn is_wrap(text: [Char], start: Int, end: Int) -> Bool {
  require 0 <= start <= end <= text.size

  any first in start..end {
    is_new_line(text[first]) and every at in start..end {
      at == first
        or is_blank(text[at])
        or (at == first + 1 and text[first] == '\r' and text[at] == '\n')
        or (at > first and text[at] == '\u{c}' and is_new_line(text[at - 1]))
    }
  }
}

// Soft hyphens, joiners and direction marks.
spec fn is_hidden(char: Char) -> Bool {
  char is '\u{1f}' | '\u{ad}' | '\u{61c}' | '\u{200c}'..='\u{200f}' | '\u{202a}'..='\u{202e}'
    or char is '\u{2060}'..='\u{2069}' | '\u{feff}'
}

spec fn is_blank(char: Char) -> Bool {
  is_hidden(char) or char is ' ' | '\t' | '\u{a0}' | '\u{2000}'..='\u{200a}' | '\u{202f}'
}

spec fn is_new_line(char: Char) -> Bool { char is '\n'..='\r' | '\u{2028}' }
spec fn is_layout(char: Char) -> Bool { is_blank(char) or is_new_line(char) }

// A letter, with or without an accent, an accent by itself, or a digit.
spec fn is_in_welsh_word(char: Char) -> Bool {
  char is 'a'..='z' | 'A'..='Z' | '0'..='9' | 'À'..='Ö' | 'Ø'..='ö' | 'ø'..='ÿ' | 'Ŵ'..='Ÿ'
    or char is 'Ẁ'..='ẅ' | 'Ỳ' | 'ỳ' | '\u{300}'..='\u{36f}'
}

pub fn Marking.new(source: Str, take glossary: Glossary) -> Marking {
  claim result.text == source.char_list() and result.glossary == glossary

  text = source.char_list()
  found = scanner.scan(text, glossary)
  marks = selection.heaviest(found)
  Marking { glossary, text, found, marks }
}

// The output is the text with braces around just the chosen marks, each labeled with its term.
pub spec fn Marking.is_shown_by(self, output: [Char]) -> Bool {
  shown = annotations.marks_in(output)
  annotations.strips_to(output, @text) and shown.size == @marks.size and every at, mark in @marks {
    shown[at].start == mark.start
      and shown[at].end == mark.end
      and shown[at].label == @glossary.term_of(mark.form).term.char_list()
  }
}

// What must never be printed, whatever was chosen: marks that overlap, or begin inside a word.
pub spec fn is_harmless(output: [Char], text: [Char]) -> Bool {
  shown = annotations.marks_in(output)
  annotations.strips_to(output, text) and every j, mark in shown {
    0 <= mark.start < mark.end <= text.size
      and not is_inside_word(text, mark.start)
      and every i in 0..j { shown[i].end <= mark.start }
  }
}

pub fn Marking.annotated(self) -> Text {
  claim @is_shown_by(result.char_list())
  claim is_harmless(result.char_list(), @text)
  claim never panics

  labeled = @marks.map(mark => {
    Annotation { start: mark.start, end: mark.end, label: @glossary.term_of(mark.form).term }
  })

  Text.from_chars(annotations.annotate(@text, labeled))
}

pub fn unannotated(annotated: Str) -> Text {
  claim if succeeds {
    annotations.strips_to(annotated.char_list(), result.char_list())
  }

  claim every source: Text {
    if annotations.strips_to(annotated.char_list(), source.char_list()) {
      succeeds and result == source
    }
  }

  chars = annotations.strip(annotated.char_list())
  text = Text.from_chars(chars)
  prove every source: Text {
    if source.char_list() == chars { text == source }
  } by {
    unicode.utf8_round_trips_text(source)
  }

  text
}

// **Removing the annotations restores the text,** byte for byte.
pub proof fn text_is_restored(source: Str, glossary: Glossary) {
  claim if Marking(source, glossary) returns marking {
    if marking.annotated() returns annotated { unannotated(annotated) == source }
  }
}

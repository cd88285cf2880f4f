// The old Python module, legacy/term_marker.py. old_module.py answers this port by calling it.
import csv
import unicode
import ./words

pub type Filled = Text where it.chars.any(is_visible), "can't be blank"

fn is_visible(char: Char) -> Bool {
  // U+001F is Word's soft hyphen.
  not char.is_space() and not unicode.is_default_ignorable(char) and char != '\u{1f}'
}

pub type Unbroken = Text where not words.has_blank_line_inside(it), "can't have a blank line in it"

// A change of initial letter, such as the soft one from c to g. `becomes` may be empty.
pub data Mutation { name: Filled, initial: Filled, becomes: Unbroken }

pub Mutation is csv.Csv

// A word that causes a mutation in the next one, as "fy" causes the nasal.
pub data Trigger { mutation: Filled, word: TriggerWord }

pub Trigger is csv.Csv

pub type OneWord = Filled
  where not words.has_white_inside(it), "can't have a space or a line break in it"

pub type TriggerWord = OneWord where not words.is_only_apostrophes(it), "can't be only apostrophes"

pub type Spelling = Text where not it.is_empty()

// One way in which a term can appear in a text.
pub data Form {
  spelling: Spelling,     // as it's compared: in small letters, with single spaces
  term: Size,             // a position in the list of terms
  mutations: List<Text>,  // the changes that spell it so, or none if it's the term itself
  acronyms: List<Span>,   // the words that only match in capitals
}

pub fn Form.is_mutated(self) -> Bool { not @mutations.is_empty() }

// Part of a spelling. Positions count characters.
pub data Span { start: Size, end: Size }

// Positions count characters, and `form` is a position in the list of forms.
pub data Occurrence { start: Size, end: Size, form: Size }

pub data OldScan {
  occurrences: List<Occurrence>,  // in the order of `candidates.precedes`
  marked: List<Size>,             // the positions in that list of those that it marks
}

pub port OldModule {
  expand(terms: [Text], mutations: [Mutation]) readonly -> List<Form>

  // A form for each spelling, whose `term` is its first row, and whose `mutations` are all it
  // causes.
  expand_triggers(triggers: [Trigger]) readonly -> List<Form>
  scan(text: Str, forms: [Form], triggers: [Form]) readonly -> OldScan
}

// The old Python module, legacy/term_marker.py. old_module.py answers this port by calling it.
import ./tables { Mutation, Trigger }

pub type Spelling = Text where not it.is_empty()

// One way in which a term can appear in a text.
pub data Form {
  spelling: Spelling,     // as it's compared: in small letters, with single spaces
  term: Size,             // a position in the list of terms
  mutations: List<Text>,  // the changes that spell it so, or none if it's the term itself
  acronyms: List<Span>,   // the words that only match in capitals
}

pub fn Form.is_mutated(self) -> Bool { not @mutations.is_empty() }

// Part of a spelling. Positions count characters.
pub data Span { start: Size, end: Size }

// Positions count characters, and `form` is a position in the list of forms.
pub data Occurrence { start: Size, end: Size, form: Size }

pub data OldScan {
  occurrences: List<Occurrence>,  // in the order of `candidates.precedes`
  marked: List<Size>,             // the positions in that list of those that it marks
}

pub port OldModule {
  expand(terms: [Text], mutations: [Mutation]) readonly -> List<Form>

  // A form for each spelling, whose `term` is its first row, and whose `mutations` are all it
  // causes.
  expand_triggers(triggers: [Trigger]) readonly -> List<Form>
  scan(text: Str, forms: [Form], triggers: [Form]) readonly -> OldScan
}

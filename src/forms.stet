// The spellings of terms and of triggers, as the old module makes them and the scanner looks for
// them.
import ./words

pub type Spelling = Text where not it.is_empty()

// One way in which a term can appear in a text.
pub data Form {
  spelling: Spelling,     // as it's compared: in small letters, with single spaces
  term: Size,             // a position in the list of terms
  mutations: List<Text>,  // the changes that spell it so, or none if it's the term itself
  acronyms: List<Span>,   // the words that only match in capitals
}

pub fn Form.is_mutated(self) -> Bool { not @mutations.is_empty() }

// Part of a spelling. Positions count characters.
pub data Span { start: Size, end: Size }

// One way in which a trigger can appear in a text. Rows that are spelled alike share one.
pub data TriggerForm {
  spelling: Spelling,
  causes: List<Text>,  // the mutations that it causes in the next word
}

// What the scanner needs to know of a form of either kind.
pub trait Findable {
  spelled(self) -> Str
  may_begin(text: [Char], at: Size) -> Bool
}

pub Form is Findable {
  fn spelled(self) -> Str { @spelling }
  fn may_begin(text: [Char], at: Size) -> Bool { words.may_begin(text, at) }
}

pub TriggerForm is Findable {
  fn spelled(self) -> Str { @spelling }
  fn may_begin(text: [Char], at: Size) -> Bool { words.trigger_may_begin(text, at) }
}

// The tables of terms, mutations and triggers: what a row of each holds, and which rows are
// refused.
import csv
import unicode
import ./characters { is_apostrophe, is_invisible, is_padding, is_seen, unpadded }
import ./gaps { Gap, gap_at }
import ./labels
import ./reading { visible }

pub data Term { term: Phrase, weight: Weight }

Term is csv.Csv

pub fn Term.label(self) -> Text {
  claim visible(result.char_list()) == visible(@term.char_list())

  labels.as_label(@term)
}

// A change of initial letter, such as the soft one from c to g. `becomes` may be empty.
pub data Mutation { name: Filled, initial: Filled, becomes: Unbroken }

Mutation is csv.Csv

// A word that causes a mutation in the next one, as "fy" causes the nasal.
pub data Trigger { mutation: Filled, word: TriggerWord }

Trigger is csv.Csv

pub type Weight = Int where it >= 1, "has to be at least 1"
pub type Filled = Text where not is_blank(it), "can't be blank"
pub type Phrase = Filled where not has_blank_line_inside(it), "can't have a blank line in it"
pub type Unbroken = Text where not has_blank_line_inside(it), "can't have a blank line in it"

pub type OneWord = Filled where not has_white_inside(it), "can't have a space or a line break in it"

pub type TriggerWord = OneWord where not is_only_apostrophes(it), "can't be only apostrophes"

const trimmed = csv.RecordOptions { trim_cells: true }

pub fn parse_terms(text: Str) -> List<Term> { csv.decode<Term>(text, ',', trimmed) }
pub fn parse_mutations(text: Str) -> List<Mutation> { csv.decode<Mutation>(text, ',', trimmed) }

pub data UnknownMutation { name: Text }

pub UnknownMutation is Shown {
  fn text(self) -> Text { "mutation: \"{@name}\" isn't a name in the mutations table" }
}

pub fn parse_triggers(text: Str, mutations: [Mutation]) -> List<Trigger> {
  names = Set.of(mutations.map(each => each.name))
  rows = csv.decode<Trigger>(text, ',', trimmed)
  for row in rows {
    if not names.has(row.mutation) { fail UnknownMutation { name: row.mutation } }
  }

  rows
}

// Unicode has more characters that show nothing than padding does, such as variation selectors.
// They count in matching, and aren't trimmed, but a cell that has nothing else still looks empty.
fn is_blank(cell: Str) -> Bool {
  cell.chars.all(char => is_padding(char) or unicode.is_default_ignorable(char))
}

fn has_gap_inside(cell: Str, is_wanted: fn(Gap) -> Bool) -> Bool {
  text = unpadded(cell)
  for at, char in text {
    if is_seen(char) and is_wanted(gap_at(text, at + 1)) { return true }
  }

  false
}

fn has_blank_line_inside(cell: Str) -> Bool { has_gap_inside(cell, gap => gap.breaks > 1) }
fn has_white_inside(cell: Str) -> Bool { has_gap_inside(cell, gap => gap.has_white()) }

fn is_only_apostrophes(cell: Str) -> Bool {
  unpadded(cell).all(char => is_apostrophe(char) or is_invisible(char))
}

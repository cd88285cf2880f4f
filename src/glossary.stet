// The approved terms, and the forms into which the old module expands them.
import csv
import ./labels
import ./old_module { Filled, Form, Mutation, OldModule, Trigger }
import ./reading { visible }
import ./words

pub type Weight = Int where it >= 1, "has to be at least 1"
pub type Phrase = Filled where not words.has_blank_line_inside(it), "can't have a blank line in it"
pub data Term { term: Phrase, weight: Weight }

Term is csv.Csv

pub fn Term.label(self) -> Text {
  claim visible(result.char_list()) == visible(@term.char_list())

  labels.as_label(@term)
}

pub type Glossary { pub readonly terms: List<Term>, pub readonly forms: List<Form> }
  where every form in forms { form.term < terms.size }

pub fn Glossary.new(take terms: List<Term>, mutations: [Mutation]) -> Glossary {
  claim result.terms == old terms
  claim any OldModule.expand(listed, changes) returned expanded {
    listed == result.terms.map(each => each.term)
      and changes == mutations
      and result.forms == expanded
  }

  forms = OldModule.expand(terms.map(each => each.term), mutations)
  Glossary { terms, forms }
}

// Triggers are scanned for as terms are. They're never chosen among, so their weight isn't used.
pub fn Glossary.of_triggers(rows: [Trigger]) -> Glossary {
  terms = rows.map(row => Term { term: row.word, weight: 1 })
  Glossary { terms, forms: OldModule.expand_triggers(rows) }
}

// Takes a position in `forms`.
pub fn Glossary.term_of(self, form: Size) -> read Term {
  require form < @forms.size
  claim never panics

  @terms[@forms[form].term]
}

const trimmed = csv.RecordOptions { trim_cells: true }

pub fn parse_terms(text: Str) -> List<Term> { csv.decode<Term>(text, ',', trimmed) }
pub fn parse_mutations(text: Str) -> List<Mutation> { csv.decode<Mutation>(text, ',', trimmed) }

pub data UnknownMutation { name: Text }

pub UnknownMutation is Shown {
  fn text(self) -> Text { "mutation: \"{@name}\" isn't a name in the mutations table" }
}

pub fn parse_triggers(text: Str, mutations: [Mutation]) -> List<Trigger> {
  names = Set.of(mutations.map(each => each.name))
  rows = csv.decode<Trigger>(text, ',', trimmed)
  for row in rows {
    if not names.has(row.mutation) { fail UnknownMutation { name: row.mutation } }
  }

  rows
}

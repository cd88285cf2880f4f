// The approved terms, and the forms into which the old module expands them.
import ./old_module { Form, OldModule }
import ./tables { Mutation, Term, Trigger }

pub type Glossary { pub readonly terms: List<Term>, pub readonly forms: List<Form> }
  where every form in forms { form.term < terms.size }

pub fn Glossary.new(take terms: List<Term>, mutations: [Mutation]) -> Glossary {
  claim result.terms == old terms
  claim any OldModule.expand(listed, changes) returned expanded {
    listed == result.terms.map(each => each.term)
      and changes == mutations
      and result.forms == expanded
  }

  forms = OldModule.expand(terms.map(each => each.term), mutations)
  Glossary { terms, forms }
}

// Triggers are scanned for as terms are. They're never chosen among, so their weight isn't used.
pub fn Glossary.of_triggers(rows: [Trigger]) -> Glossary {
  terms = rows.map(row => Term { term: row.word, weight: 1 })
  Glossary { terms, forms: OldModule.expand_triggers(rows) }
}

// Takes a position in `forms`.
pub fn Glossary.term_of(self, form: Size) -> read Term {
  require form < @forms.size
  claim never panics

  @terms[@forms[form].term]
}

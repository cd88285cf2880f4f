// The approved terms, and the forms into which the old module expands them.
import ./forms { Form }
import ./old_module { OldModule }
import ./tables { Mutation, Term }

pub type Glossary { pub readonly terms: List<Term>, pub readonly forms: List<Form> }
  where every form in forms { form.term < terms.size }

pub fn Glossary.new(take terms: List<Term>, mutations: [Mutation]) -> Glossary {
  claim result.terms == old terms
  claim any OldModule.expand(listed, changes) returned expanded {
    listed == result.terms.map(each => each.term)
      and changes == mutations
      and result.forms == expanded
  }

  forms = OldModule.expand(terms.map(each => each.term), mutations)
  Glossary { terms, forms }
}

// Takes a position in `forms`.
pub fn Glossary.term_of(self, form: Size) -> read Term {
  require form < @forms.size
  claim never panics

  @terms[@forms[form].term]
}

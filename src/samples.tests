// Glossaries for the tests.
import ./glossary { Glossary, Term }

pub const mutations_csv: Str = embed "../example/mutations.csv"

// Expands the terms, each with its weight, by the usual table.
pub fn welsh(terms: [(Str, Int)]) -> Glossary {
  Glossary(
    terms.map(((term, weight)) => Term { term, weight }),
    glossary.parse_mutations(mutations_csv),
  )
}

import ./samples

test "Python expands each term, and each form leads back to its term" {
  welsh = samples.weighted([("Cymru", 3), ("gofal", 5)])
  expect welsh.forms.map(form => "{form.spelling} {form.mutations.first() else "-"}").join(", ")
    == "cymru -, gymru soft, nghymru nasal, chymru aspirate, gofal -, ofal soft, ngofal nasal"
  expect welsh.term_of(3) == Term { term: "Cymru", weight: 3 }
  expect welsh.term_of(4) == Term { term: "gofal", weight: 5 }
}

test "mutations that give one spelling share a form, unless it's the term's own" {
  rows = "mixed,p,ph\naspirate,t,th\nsame,t,T\nmixed,t,TH\naspirate,t,th\nn,t,n-t\nspaced,t,n- t\n"
  changes = tables.parse_mutations("name,initial,becomes\n{rows}")
  forms = samples.expanded_by(changes, ["tal"]).forms
  expect forms.map(form => "{form.spelling}:{form.mutations.join("+")}").join(" ")
    == "tal: thal:aspirate+mixed n-tal:n+spaced"
}

fn forms_with(padding: Str) -> List<Form> {
  terms = ["cyngor sir", "gŵr", "TAW"].map(term => "\"{padding}{term}{padding}\",1\n")
  changes = [("c", "g"), ("g", "")].map(((initial, becomes)) => {
    "soft,\"{padding}{initial}{padding}\",\"{padding}{becomes}{padding}\"\n"
  })

  Glossary(
    tables.parse_terms("term,weight\n{terms.join("")}"),
    tables.parse_mutations("name,initial,becomes\n{changes.join("")}"),
  ).forms
}

test "nothing that can't be seen counts at either end of a cell" {
  for char in samples.unseen_chars() { expect forms_with("{char} {char}") == forms_with("") }
}

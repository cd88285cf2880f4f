// The places where a term could be marked.
import ./folding { is_wrong_case }
import ./glossary { Glossary }
import ./scanner { Match }
import ./tables { Weight }

// Positions count characters, and `form` is a position in the glossary's forms.
pub data Candidate { start: Size, end: Size, form: Size, weight: Weight, is_mutated: Bool }
  where start < end

// The text has this form in this place, as whole words, and the weight is its term's.
pub spec fn is_candidate(text: [Char], glossary: Glossary, each: Candidate) -> Bool {
  scanner.is_match(text, glossary.forms, match_of(each)) and fits_form(text, glossary, each)
}

spec fn match_of(each: Candidate) -> Match {
  Match { start: each.start, end: each.end, form: each.form }
}

// All that a candidate needs, apart from being a match.
spec fn fits_form(text: [Char], glossary: Glossary, each: Candidate) -> Bool {
  each.end <= text.size
    and each.form < glossary.forms.size
    and not is_wrong_case(text[each.start..each.end], glossary.forms[each.form].acronyms)
    and each.weight == glossary.term_of(each.form).weight
    and each.is_mutated == glossary.forms[each.form].is_mutated()
}

pub fn find(text: [Char], glossary: Glossary) -> List<Candidate> {
  // **Every candidate is found, once, and nothing else is.**
  claim every each: Candidate { result.has(each) == is_candidate(text, glossary, each) }
  claim is_in_order(result)
  claim never panics

  matches = scanner.scan(text, glossary.forms)
  var found = List<Candidate>()
  found.reserve(matches.size)
  for at, Match { start, end, form } in matches {
    invariant every each: Candidate {
      found.has(each) == (matches[..at].has(match_of(each)) and fits_form(text, glossary, each))
    }

    invariant every j in 0..found.size {
      every i in 0..j { scanner.is_met_first(match_of(found[i]), match_of(found[j])) }
    }

    if is_wrong_case(text[start..end], glossary.forms[form].acronyms) { continue }
    is_mutated = glossary.forms[form].is_mutated()
    found.push(Candidate { start, end, form, weight: glossary.term_of(form).weight, is_mutated })
  }

  found.sort_by(each => (each.start, -each.end, each.is_mutated))
  found
}

// Each mark is over before the next one begins.
pub spec fn are_apart(marks: [Candidate]) -> Bool {
  every j in 0..marks.size {
    every i in 0..j { marks[i].end <= marks[j].start }
  }
}

// A marking is some of the candidates, in the text's order, with no two overlapping.
pub spec fn is_marking(marks: [Candidate], found: [Candidate]) -> Bool {
  are_apart(marks) and every mark in marks { found.has(mark) }
}

// Leftmost first, then longest first, then unmutated first, and then in the glossary's order.
pub spec fn precedes(a: Candidate, b: Candidate) -> Bool {
  if a.start != b.start {
    a.start < b.start
  } else if a.end != b.end {
    a.end > b.end
  } else if a.is_mutated != b.is_mutated {
    b.is_mutated
  } else {
    a.form < b.form
  }
}

// Nothing precedes itself, so a list that's in order has nothing twice.
pub spec fn is_in_order(found: [Candidate]) -> Bool {
  every j in 0..found.size {
    every i in 0..j { precedes(found[i], found[j]) }
  }
}

pub spec fn is_by_start(found: [Candidate]) -> Bool {
  every j in 0..found.size {
    every i in 0..j { found[i].start <= found[j].start }
  }
}

pub spec fn weight_of(marks: [Candidate]) -> Int { marks.sum(mark => mark.weight) }

// The old rule: a candidate is only left out if an earlier one that's marked is in its way.
pub spec fn is_leftmost_longest(marks: [Candidate], found: [Candidate]) -> Bool {
  is_marking(marks, found) and every each in found {
    marks.has(each) or any mark in marks { precedes(mark, each) and each.start < mark.end }
  }
}

// The two begin with the same `common` marks, and then the old rule would take `other`'s next one.
pub spec fn parts_earlier(other: [Candidate], marks: [Candidate], common: Int) -> Bool {
  0 <= common < other.size
    and common <= marks.size
    and other[..common] == marks[..common]
    and (common == marks.size or precedes(other[common], marks[common]))
}

// A list that a proof puts together, which may be of any size.
pub spec data Choice { marks: List<Candidate> }

// Any marking that the old rule would prefer to this one is lighter.
pub spec fn wins_ties(marks: [Candidate], found: [Candidate]) -> Bool {
  opaque

  every other: Choice {
    every common in 0..other.marks.size {
      if is_marking(other.marks, found) and parts_earlier(other.marks, marks, common) {
        weight_of(other.marks) < weight_of(marks)
      }
    }
  }
}

pub proof fn loses_tie(found: [Candidate], other: Choice, marks: [Candidate], common: Int) {
  require wins_ties(marks, found)
  require is_marking(other.marks, found) and parts_earlier(other.marks, marks, common)
  claim weight_of(other.marks) < weight_of(marks)
}

// What the old rule prefers to a mark, and could stand in that mark's place, has to be lighter.
pub proof fn rival_is_lighter(found: [Candidate], marks: [Candidate], at: Int, rival: Candidate) {
  require is_marking(marks, found) and wins_ties(marks, found) and 0 <= at < marks.size
  require found.has(rival) and precedes(rival, marks[at])
  require rival.end == marks[at].end and every i in 0..at { marks[i].end <= rival.start }
  claim rival.weight < marks[at].weight

  prove marks == marks[..at] + [marks[at]] + marks[at + 1..]

  loses_tie(found, Choice { marks: marks[..at] + [rival] + marks[at + 1..] }, marks, at)
}

// Finds every occurrence of every form in one pass over the text.
//
// The spellings are in a trie. A match can only begin where a word does, so the scan carries along
// one partial match for each recent word, and needs no failure links.
part proofs/scanner

import ./candidates { Candidate, is_in_order }
import ./folding { folded }
import ./gaps { splits_gap }
import ./glossary { Glossary }
import ./trie { Node, Trie, root }
import ./words

// They only differ in where they may begin.
pub type Sought = terms | triggers

// The text has this form in this place, as whole words, and the weight is its term's.
pub spec fn occurs(text: [Char], glossary: Glossary, sought: Sought, each: Candidate) -> Bool {
  each.end <= text.size
    and each.form < glossary.forms.size
    and is_start(text, sought, each.start)
    and is_end(text, each.end)
    and glossary.forms[each.form].spelling.char_list() == folded(text, each.start, each.end)
    and not folding.is_wrong_case(text[each.start..each.end], glossary.forms[each.form].acronyms)
    and each.weight == glossary.term_of(each.form).weight
    and each.is_mutated == glossary.forms[each.form].is_mutated()
}

spec fn is_start(text: [Char], sought: Sought, at: Size) -> Bool {
  opaque
  may_begin(text, sought, at)
}

spec fn is_end(text: [Char], at: Size) -> Bool {
  opaque
  words.may_end(text, at)
}

fn may_begin(text: [Char], sought: Sought, at: Size) -> Bool {
  match sought {
    :terms => words.may_begin(text, at)
    :triggers => words.trigger_may_begin(text, at)
  }
}

type Partial { start: Size, node: Node }

pub fn scan(text: [Char], glossary: Glossary, sought: Sought = :terms) -> List<Candidate> {
  // **Every occurrence is found, once, and nothing else is.**
  claim every each: Candidate { result.has(each) == occurs(text, glossary, sought, each) }
  claim is_in_order(result)
  claim never panics

  spellings = Trie(glossary.forms)
  var found = List<Candidate>(), partials = List<Partial>(), advanced = List<Partial>(), at = 0
  while at < text.size {
    invariant not splits_gap(text, at) and advanced.is_empty()
    invariant are_partials(partials, spellings, text, sought, at, at)
    invariant are_found(found, text, glossary, sought, at)

    if may_begin(text, sought, at) { partials.push(Partial { start: at, node: root }) }
    (char, end) = folding.fold_at(text, at)
    advance(partials, spellings, char, edit advanced)
    proof partials_advance(partials, advanced, spellings, text, sought, at, end, char)

    spec had = found
    if not advanced.is_empty() and words.may_end(text, end) {
      add_complete(edit found, advanced, spellings, text, glossary, end)
    }

    proof found_advance(had, found, advanced, spellings, text, glossary, sought, at, end)
    swap(edit partials, edit advanced)
    advanced.clear()
    at = end
  }

  found.sort_by(each => (each.start, -each.end, each.is_mutated))
  found
}

// With no character, as at a soft hyphen, each match stays as it is.
fn advance(partials: [Partial], spellings: Trie, char: Char?, edit advanced: List<Partial>) {
  proved require advanced.is_empty() and are_rising(partials)
  claim are_advanced(advanced, partials, spellings, char)

  for Partial { start, node } in partials {
    next = if char is some(one) { spellings.child(node, one) } else { node }
    if next is some(reached) { advanced.push(Partial { start, node: reached }) }
  }
}

// Adds a candidate for each form that a partial match has spelled in full.
fn add_complete(
  edit found: List<Candidate>,
  partials: [Partial],
  spellings: Trie,
  text: [Char],
  glossary: Glossary,
  end: Size,
) {
  proved require end <= text.size and spellings.holds(glossary.forms)
  proved require are_rising(partials) and every each in partials { each.start < end }
  proved require is_by_end(found) and every each in found { each.end < end }
  claim is_by_end(found)
  claim every each: Candidate {
    found.has(each)
      == ((old found).has(each)
        or any partial in partials { completes(each, partial, spellings, text, glossary, end) })
  }

  for at, partial in partials {
    invariant every each in found {
      each.end < end or (each.end == end and at > 0 and each.start <= partials[at - 1].start)
    }

    add_forms(edit found, spellings.forms_at(partial.node), text, glossary, partial.start, end)
  }
}

fn add_forms(
  edit found: List<Candidate>,
  forms: [Size],
  text: [Char],
  glossary: Glossary,
  start: Size,
  end: Size,
) {
  proved require start < end <= text.size
  proved require trie.is_rising(forms) and every form in forms { form < glossary.forms.size }
  proved require is_by_end(found)
    and every each in found { each.end < end or (each.end == end and each.start < start) }
  claim is_by_end(found)
  claim every each: Candidate {
    found.has(each)
      == ((old found).has(each)
        or (forms.has(each.form) and is_at(each, text, glossary, start, end)))
  }

  for at, form in forms {
    invariant every each in found {
      each.end < end
        or (each.end == end
          and (each.start < start
            or (each.start == start and at > 0 and each.form <= forms[at - 1])))
    }

    if folding.is_wrong_case(text[start..end], glossary.forms[form].acronyms) { continue }
    is_mutated = glossary.forms[form].is_mutated()
    found.push(Candidate { start, end, form, weight: glossary.term_of(form).weight, is_mutated })
  }
}

// Finds every place where a text spells any of a list of forms, in one pass.
//
// The spellings are in a trie. A match can only begin where a word does, so the scan carries along
// one partial match for each recent word, and needs no failure links.
part proofs/scanner

import ./folding { folded }
import ./forms { Findable }
import ./gaps { splits_gap }
import ./trie { Node, Trie, root }
import ./words

// Positions count characters, and `form` is a position in the list of forms.
pub data Match { start: Size, end: Size, form: Size } where start < end

// The text spells this form in this place, from where it may begin to the end of a word.
pub spec fn is_match<F: Findable>(text: [Char], forms: [F], each: Match) -> Bool {
  each.end <= text.size
    and each.form < forms.size
    and is_start<F>(text, each.start)
    and is_end(text, each.end)
    and forms[each.form].spelled().char_list() == folded(text, each.start, each.end)
}

spec fn is_start<F: Findable>(text: [Char], at: Size) -> Bool {
  opaque
  F.may_begin(text, at)
}

spec fn is_end(text: [Char], at: Size) -> Bool {
  opaque
  words.may_end(text, at)
}

// The order in which the scan comes upon them.
pub spec fn is_by_end(found: [Match]) -> Bool {
  every j in 0..found.size {
    every i in 0..j { is_met_first(found[i], found[j]) }
  }
}

pub spec fn is_met_first(a: Match, b: Match) -> Bool {
  if a.end != b.end {
    a.end < b.end
  } else if a.start != b.start {
    a.start < b.start
  } else {
    a.form < b.form
  }
}

type Partial { start: Size, node: Node }

pub fn scan<F: Findable>(text: [Char], forms: [F]) -> List<Match> {
  // **Every match is found, once, and nothing else is.**
  claim every each: Match { result.has(each) == is_match(text, forms, each) }
  claim is_by_end(result)
  claim never panics

  spellings = Trie(forms)
  var found = List<Match>(), partials = List<Partial>(), advanced = List<Partial>(), at = 0
  while at < text.size {
    // Each step crosses one visible character or one whole gap.
    invariant not splits_gap(text, at) and advanced.is_empty()
    invariant are_partials<F>(partials, spellings, text, at, at)
    invariant are_found(found, text, forms, at)

    if F.may_begin(text, at) { partials.push(Partial { start: at, node: root }) }
    (char, end) = folding.fold_at(text, at)
    advance(partials, spellings, char, edit advanced)
    proof partials_advance<F>(partials, advanced, spellings, text, at, end, char)

    spec had = found
    if not advanced.is_empty() and words.may_end(text, end) {
      add_complete(edit found, advanced, spellings, end)
    }

    proof found_advance(had, found, advanced, spellings, text, forms, at, end)
    swap(edit partials, edit advanced)
    advanced.clear()
    at = end
  }

  found
}

// With no character, as at a soft hyphen, each match stays as it is.
fn advance(partials: [Partial], spellings: Trie, char: Char?, edit advanced: List<Partial>) {
  proved require advanced.is_empty() and are_rising(partials)
  claim are_advanced(advanced, partials, spellings, char)

  for Partial { start, node } in partials {
    next = if char is some(one) { spellings.child(node, one) } else { node }
    if next is some(reached) { advanced.push(Partial { start, node: reached }) }
  }
}

// Adds a match for each form that a partial match has spelled in full.
fn add_complete(edit found: List<Match>, partials: [Partial], spellings: Trie, end: Size) {
  proved require every node: Node { trie.is_rising(spellings.forms_of(node)) }
  proved require are_rising(partials) and every each in partials { each.start < end }
  proved require is_by_end(found) and every each in found { each.end < end }
  claim is_by_end(found)
  claim every each: Match {
    found.has(each)
      == ((old found).has(each)
        or any partial in partials { completes(each, partial, spellings, end) })
  }

  for at, partial in partials {
    invariant every each in found {
      each.end < end or (each.end == end and at > 0 and each.start <= partials[at - 1].start)
    }

    add_forms(edit found, spellings.forms_at(partial.node), partial.start, end)
  }
}

fn add_forms(edit found: List<Match>, forms: [Size], start: Size, end: Size) {
  proved require start < end and trie.is_rising(forms)
  proved require is_by_end(found)
    and every each in found { each.end < end or (each.end == end and each.start < start) }
  claim is_by_end(found)
  claim every each: Match {
    found.has(each)
      == ((old found).has(each)
        or (forms.has(each.form) and each.start == start and each.end == end))
  }

  for form in forms { found.push(Match { start, end, form }) }
}

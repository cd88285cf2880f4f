// Finds every occurrence of every form in one pass over the text.
//
// The spellings are in a trie. A match can only begin where a word does, so the scan carries along
// one partial match for each recent word, and needs no failure links.
import ./candidates { Candidate, is_by_start }
import ./glossary { Glossary }
import ./trie { Node, Trie, root }
import ./words

type Partial { start: Size, node: Node }

spec fn is_whole_words(text: [Char], found: Candidate) -> Bool {
  found.end <= text.size and words.may_begin(text, found.start) and words.may_end(text, found.end)
}

// The result is leftmost first, then longest first, and then in the glossary's order.
pub fn scan(text: [Char], glossary: Glossary) -> List<Candidate> {
  claim is_by_start(result)
  claim every each in result { is_whole_words(text, each) }

  spellings = Trie(glossary.forms)
  var found = List<Candidate>(), partials = List<Partial>(), advanced = List<Partial>(), at = 0
  while at < text.size {
    invariant every each in found { is_whole_words(text, each) }
    invariant every each in partials { words.may_begin(text, each.start) }
    invariant advanced.is_empty()

    if words.may_begin(text, at) { partials.push(Partial { start: at, node: root }) }
    (char, end) = words.fold_at(text, at)
    for Partial { start, node } in partials {
      invariant every each in found { is_whole_words(text, each) }

      child = spellings.child(node, char) else continue
      advanced.push(Partial { start, node: child })
      if not words.may_end(text, end) { continue }
      for form in spellings.forms_at(child) {
        if glossary.forms[form].is_acronym and words.has_small_letter(text[start..end]) { continue }
        found.push(Candidate { start, end, form, weight: glossary.term_of(form).weight })
      }
    }

    swap(edit partials, edit advanced)
    advanced.clear()
    at = end
  }

  found.sort_by(each => (each.start, -each.end))
  found
}

// What the scan knows partway through a text, and why each character keeps that true.
part of scanner

// There's one for each start below `limit` from which the text up to `at` is in the trie.
spec fn are_partials<F: Findable>(
  partials: [Partial],
  spellings: Trie,
  text: [Char],
  limit: Size,
  at: Size,
) -> Bool {
  at <= text.size
    and limit <= at + 1
    and are_rising(partials)
    and (every each in partials {
      each.start < limit
        and is_start<F>(text, each.start)
        and spellings.node_of(folded(text, each.start, at)) == each.node
    })
    and every start in 0..limit {
      if is_start<F>(text, start) and spellings.node_of(folded(text, start, at)) is some(node) {
        partials.has(Partial { start, node })
      }
    }
}

spec fn are_rising(partials: [Partial]) -> Bool {
  every j in 0..partials.size {
    every i in 0..j { partials[i].start < partials[j].start }
  }
}

spec fn are_advanced(
  advanced: [Partial],
  partials: [Partial],
  spellings: Trie,
  char: Char?,
) -> Bool {
  are_rising(advanced)
    and (every each in advanced {
      any was in partials {
        was.start == each.start and node_after(spellings, was.node, char) == each.node
      }
    })
    and every was in partials {
      if node_after(spellings, was.node, char) is some(node) {
        advanced.has(Partial { start: was.start, node })
      }
    }
}

spec fn node_after(spellings: Trie, node: Node, char: Char?) -> Node? {
  if char is some(one) { spellings.child_of(node, one) } else { node }
}

// These are the matches that are over by `at`.
spec fn are_found<F: Findable>(found: [Match], text: [Char], forms: [F], at: Int) -> Bool {
  is_by_end(found) and every each: Match {
    found.has(each) == (each.end <= at and is_match(text, forms, each))
  }
}

spec fn completes(each: Match, partial: Partial, spellings: Trie, end: Size) -> Bool {
  spellings.forms_of(partial.node).has(each.form)
    and each.start == partial.start
    and each.end == end
}

proof fn partials_advance<F: Findable>(
  partials: [Partial],
  advanced: [Partial],
  spellings: Trie,
  text: [Char],
  at: Size,
  end: Size,
  char: Char?,
) {
  require at < end <= text.size and every inside in at + 1..end { splits_gap(text, inside) }
  require every start in 0..=at {
    folded(text, start, end) == folded(text, start, at) + folding.listed(char)
  }

  require are_partials<F>(partials, spellings, text, at + 1, at)
  require are_advanced(advanced, partials, spellings, char)
  claim are_partials<F>(advanced, spellings, text, end, end)
}

proof fn found_advance<F: Findable>(
  had: [Match],
  found: [Match],
  partials: [Partial],
  spellings: Trie,
  text: [Char],
  forms: [F],
  at: Size,
  end: Size,
) {
  require at < end <= text.size and every inside in at + 1..end { splits_gap(text, inside) }
  require spellings.holds(forms) and are_partials<F>(partials, spellings, text, end, end)
  require are_found(had, text, forms, at) and is_by_end(found)
  require every each: Match {
    found.has(each)
      == (had.has(each)
        or (is_end(text, end)
          and any partial in partials { completes(each, partial, spellings, end) }))
  }

  claim are_found(found, text, forms, end)

  prove every each: Match {
    if each.end == end {
      is_match(text, forms, each)
        == (is_end(text, end)
          and any partial in partials { completes(each, partial, spellings, end) })
    }
  } by {
    trie.lookup_is_exact(spellings, forms, folded(text, each.start, end))
  }
}

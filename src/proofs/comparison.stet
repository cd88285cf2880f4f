// Why the disagreements are what they claim to be.
part of comparison

// No mark that has been passed in one list is still to come in the other.
spec fn are_behind(marks: [Candidate], at: Int, others: [Candidate], other_at: Int) -> Bool {
  require at <= marks.size and 0 <= other_at

  every i in 0..at {
    every j in other_at..others.size { marks[i] != others[j] }
  }
}

spec fn can_join(passage: Disagreement, mark: Candidate, is_old: Bool) -> Bool {
  side = if is_old { passage.before } else { passage.after }
  passage.start <= mark.start and every earlier in side { earlier.end <= mark.start }
}

spec fn is_added(
  had: [Disagreement],
  passages: [Disagreement],
  mark: Candidate,
  is_old: Bool,
) -> Bool {
  last = passages.last() else return false
  was = had.get(passages.size - 1) else Disagreement { start: 0, end: 0, before: [], after: [] }
  had.size <= passages.size <= had.size + 1
    and last.start <= mark.start
    and has_one_more(was, last, mark, is_old)
    and every i in 0..passages.size - 1 { passages[i] == had[i] }
}

spec fn has_one_more(was: Disagreement, now: Disagreement, mark: Candidate, is_old: Bool) -> Bool {
  if is_old {
    now.before == was.before + [mark] and now.after == was.after
  } else {
    now.before == was.before and now.after == was.after + [mark]
  }
}

// A side has all of its marking's marks that reach into the passage.
spec fn is_side_of(side: [Candidate], marks: [Candidate], passage: Disagreement) -> Bool {
  are_inside(side, passage) and (every mark in side { marks.has(mark) }) and every mark in marks {
    side.has(mark) or mark.end <= passage.start or passage.end <= mark.start
  }
}

spec fn meets(marks: [Candidate], other: Candidate) -> Bool {
  any mark in marks { mark.start < other.end and other.start < mark.end }
}

proof fn chain_has_no_gap(passage: Disagreement, mark: Candidate) {
  require is_chain(passage)
  claim if mark.start < passage.end and passage.start < mark.end {
    meets(passage.before, mark) or meets(passage.after, mark)
  }
}

proof fn chain_ends_with_a_mark(passage: Disagreement) {
  require is_chain(passage)
  claim passage.start < passage.end
  claim passage.before.any(mark => mark.end == passage.end)
    or passage.after.any(mark => mark.end == passage.end)
}

// Any other mark that reached in would overlap one of its own marking's, or be in another passage.
proof fn others_are_outside(
  passages: [Disagreement],
  before: [Candidate],
  after: [Candidate],
  passage: Disagreement,
) {
  require are_apart(before) and are_apart(after) and cover(passages, before, after)
  require passages.has(passage)
  claim is_side_of(passage.before, before, passage) and is_side_of(passage.after, after, passage)

  // An old mark that isn't the passage's own lies wholly outside it.
  prove every mark in before {
    passage.before.has(mark) or mark.end <= passage.start or passage.end <= mark.start
  } by {
    chain_has_no_gap(passage, mark)
  }

  // The same goes for the new marking.
  prove every mark in after {
    passage.after.has(mark) or mark.end <= passage.start or passage.end <= mark.start
  } by {
    chain_has_no_gap(passage, mark)  // So the mark can't fit between the passage's own.
  }
}

// Putting one passage's old marks back gives a marking that the old rule prefers, so it's lighter.
proof fn swapping_back_loses(
  found: [Candidate],
  before: [Candidate],
  after: [Candidate],
  passage: Disagreement,
) {
  require is_leftmost_longest(before, found)
    and is_marking(after, found)
    and wins_ties(after, found)
  require is_chain(passage) and has_only_changes(passage, before, after)
  require is_side_of(passage.before, before, passage) and is_side_of(passage.after, after, passage)
  claim is_gain(passage)

  old_side_leads(found, before, passage)
  side_is_slice(passage.after, after, passage)
  from = first_from(after, passage.start)
  to = first_from(after, passage.end)
  other = after[..from] + passage.before + after[to..]
  loses_tie(found, Choice { marks: other }, after, from)
}

proof fn old_side_leads(found: [Candidate], before: [Candidate], passage: Disagreement) {
  require is_leftmost_longest(before, found) and is_chain(passage)
  require is_side_of(passage.before, before, passage)
  require every mark in passage.after { found.has(mark) and not before.has(mark) }
  claim passage.before.size > 0
  claim if passage.after.first() is some(hidden) {
    precedes(passage.before[0], hidden) and hidden.start < passage.before[0].end
  }

  if passage.after.first() is some(hidden) {
    prove not crosses(passage.before, passage.before[0].end)
  }
}

spec fn first_from(marks: [Candidate], at: Int) -> Int {
  require are_apart(marks)
  claim 0 <= result <= marks.size
  claim every i in 0..marks.size { (i >= result) == (marks[i].start >= at) }

  marks.find_where(mark => mark.start >= at) else marks.size
}

proof fn side_is_slice(side: [Candidate], marks: [Candidate], passage: Disagreement) {
  require are_apart(marks) and is_side_of(side, marks, passage) and passage.start < passage.end

  spec from = first_from(marks, passage.start)
  spec to = first_from(marks, passage.end)
  claim marks == marks[..from] + side + marks[to..]
  claim every mark in marks[..from] { mark.end <= passage.start }

  same_members_sorted(side, marks[from..to], (a, b) => a.start < b.start)
}

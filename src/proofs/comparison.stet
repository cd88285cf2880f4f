// Why the disagreements are what they claim to be.
part of comparison

// No mark that has been passed in one list is still to come in the other.
spec fn are_behind(marks: [Candidate], at: Int, others: [Candidate], other_at: Int) -> Bool {
  require at <= marks.size and 0 <= other_at

  every i in 0..at {
    every j in other_at..others.size { marks[i] != others[j] }
  }
}

spec fn can_join(passage: Disagreement, mark: Candidate, is_old: Bool) -> Bool {
  side = if is_old { passage.before } else { passage.after }
  passage.start <= mark.start and every earlier in side { earlier.end <= mark.start }
}

spec fn is_added(
  had: [Disagreement],
  passages: [Disagreement],
  mark: Candidate,
  is_old: Bool,
) -> Bool {
  last = passages.last() else return false
  was = had.get(passages.size - 1) else Disagreement { start: 0, end: 0, before: [], after: [] }
  had.size <= passages.size <= had.size + 1
    and last.start <= mark.start
    and has_one_more(was, last, mark, is_old)
    and every i in 0..passages.size - 1 { passages[i] == had[i] }
}

spec fn has_one_more(was: Disagreement, now: Disagreement, mark: Candidate, is_old: Bool) -> Bool {
  if is_old {
    now.before == was.before + [mark] and now.after == was.after
  } else {
    now.before == was.before and now.after == was.after + [mark]
  }
}

proof fn chain_grows(was: Disagreement, now: Disagreement, mark: Candidate, is_old: Bool) {
  require is_chain(was)
    or was == Disagreement { start: mark.start, end: mark.end, before: [], after: [] }
  require can_join(was, mark, is_old)
    and mark.start < was.end
    and has_one_more(was, now, mark, is_old)
  require now.start == was.start and now.end == max(was.end, mark.end)
  claim is_chain(now)

  prove every at in mark.start + 1..mark.end { crosses(now.before, at) or crosses(now.after, at) }
}

// Runs the old module on a text that has been marked, and finds where the two markings differ.
// Nothing can be proved about Python, so its answer is checked here on every call.
part proofs/comparison

import ./candidates {
  Candidate, Choice, are_apart, is_in_order, is_leftmost_longest, is_marking, loses_tie, precedes,
  weight_of, wins_ties,
}
import ./marking { Marking }
import ./old_module { Occurrence, OldModule, OldScan }

// The old module's answer is wrong, or else the new scanner's is.
pub type Mismatch =
  | scanners_differ(Size)  // where the first occurrence that only one of them found begins
  | invalid_marking

// Returns what the old module marks in the same text.
pub fn old_marks(marking: Marking) -> List<Candidate> {
  // **The total weight is never lower than before.**
  claim if succeeds { weight_of(result) <= weight_of(marking.marks) }
  claim if succeeds { is_leftmost_longest(result, marking.found) }

  // **Both scanners found the same occurrences,** with the same forms, triggers and text.
  claim if succeeds {
    any OldModule.scan(text, forms, triggers) returned scan {
      text.char_list() == marking.text
        and forms == marking.glossary.forms
        and triggers == marking.triggers.forms
        and scan.occurrences == marking.found.map(occurrence_of)
        and result == scan.marked.map(position => marking.found[position])
    }
  }

  source = Text.from_chars(marking.text)
  answer = OldModule.scan(source, marking.glossary.forms, marking.triggers.forms)
  checked(marking.found, answer)
}

fn occurrence_of(candidate: Candidate) -> Occurrence {
  Occurrence { start: candidate.start, end: candidate.end, form: candidate.form }
}

fn checked(found: [Candidate], scan: OldScan) -> List<Candidate> {
  proved require is_in_order(found)
  claim if succeeds { scan.occurrences == found.map(occurrence_of) }
  claim if succeeds { result == scan.marked.map(position => found[position]) }
  claim if succeeds { is_leftmost_longest(result, found) }

  occurrences = found.map(occurrence_of)
  if occurrences != scan.occurrences {
    fail Mismatch.scanners_differ(first_difference(occurrences, scan.occurrences))
  }

  // The report gives the old rule as the reason for each old mark, so they have to follow it.
  var marks = List<Candidate>()
  for position, each in found {
    invariant is_leftmost_longest(marks, found[..position]) and marks.size <= scan.marked.size
    invariant every i in 0..marks.size {
      scan.marked[i] < found.size and marks[i] == found[scan.marked[i]]
    }

    if marks.last() is some(last) and each.start < last.end { continue }
    if scan.marked.get(marks.size) != position { fail Mismatch.invalid_marking }
    marks.push(each)
  }

  if marks.size != scan.marked.size { fail Mismatch.invalid_marking }
  marks
}

fn first_difference(ours: [Occurrence], theirs: [Occurrence]) -> Size {
  var at = 0
  while at < ours.size and theirs.get(at) == ours[at] { at += 1 }
  [ours.get(at), theirs.get(at)].filter_map(each => each?.start).min()
    else panic("the lists differ")
}

// A passage in which the markings have no mark in common, and that no mark crosses out of.
pub data Disagreement { start: Size, end: Size, before: List<Candidate>, after: List<Candidate> }

// The passages are in the text's order, and between them have just the marks that changed.
pub spec fn cover(passages: [Disagreement], before: [Candidate], after: [Candidate]) -> Bool {
  are_separate(passages)
    and (every passage in passages {
      is_chain(passage) and has_only_changes(passage, before, after)
    })
    and (every mark in before {
      after.has(mark) or any passage in passages { passage.before.has(mark) }
    })
    and every mark in after {
      before.has(mark) or any passage in passages { passage.after.has(mark) }
    }
}

spec fn are_separate(passages: [Disagreement]) -> Bool {
  every j in 0..passages.size {
    every i in 0..j { passages[i].end <= passages[j].start }
  }
}

spec fn has_only_changes(passage: Disagreement, before: [Candidate], after: [Candidate]) -> Bool {
  (every mark in passage.before { before.has(mark) and not after.has(mark) })
    and every mark in passage.after { after.has(mark) and not before.has(mark) }
}

// Its marks fill it, and it can't be cut anywhere without cutting one of them.
spec fn is_chain(passage: Disagreement) -> Bool {
  opaque

  passage.before.size + passage.after.size > 0
    and are_inside(passage.before, passage)
    and are_inside(passage.after, passage)
    and every at in passage.start + 1..passage.end {
      crosses(passage.before, at) or crosses(passage.after, at)
    }
}

spec fn are_inside(marks: [Candidate], passage: Disagreement) -> Bool {
  are_apart(marks)
    and every mark in marks { passage.start <= mark.start and mark.end <= passage.end }
}

spec fn crosses(marks: [Candidate], at: Int) -> Bool {
  any mark in marks { mark.start < at < mark.end }
}

pub fn disagreements(before: [Candidate], after: [Candidate]) -> List<Disagreement> {
  proved require are_apart(before) and are_apart(after)

  // **Every change is in one disagreement,** and nothing else is in any.
  claim cover(result, before, after)

  var passages = List<Disagreement>(), old_at = 0, new_at = 0
  while old_at < before.size or new_at < after.size {
    invariant 0 <= old_at <= before.size and 0 <= new_at <= after.size
    invariant are_separate(passages)
    invariant every passage in passages { is_chain(passage) }
    invariant every passage in passages { has_only_changes(passage, before, after) }
    invariant every mark in before[..old_at] {
      after.has(mark) or any passage in passages { passage.before.has(mark) }
    }

    invariant every mark in after[..new_at] {
      before.has(mark) or any passage in passages { passage.after.has(mark) }
    }

    invariant are_behind(before, old_at, after, new_at)
      and are_behind(after, new_at, before, old_at)
    invariant if passages.last() is some(last) {
      (old_at == before.size or can_join(last, before[old_at], true))
        and (new_at == after.size or can_join(last, after[new_at], false))
    }

    if before.get(old_at) == after.get(new_at) {
      old_at += 1
      new_at += 1
      continue
    }

    is_old =
      new_at == after.size or (old_at < before.size and before[old_at].start <= after[new_at].start)
    mark = if is_old { before[old_at] } else { after[new_at] }
    prove before.has(mark) == is_old and after.has(mark) != is_old
    add_change(edit passages, mark, is_old)
    if is_old { old_at += 1 } else { new_at += 1 }
  }

  passages
}

// Adds a mark to the last passage if they overlap, or else to a new one.
fn add_change(edit passages: List<Disagreement>, mark: Candidate, is_old: Bool) {
  proved require are_separate(passages) and every passage in passages { is_chain(passage) }
  proved require if passages.last() is some(last) { can_join(last, mark, is_old) }
  claim are_separate(passages) and every passage in passages { is_chain(passage) }
  claim is_added(old passages, passages, mark, is_old)

  if not (passages.last() is some(last) and mark.start < last.end) {
    passages.push(Disagreement { start: mark.start, end: mark.end, before: [], after: [] })
  }

  edit passage = passages[passages.size - 1]
  passage.end = max(passage.end, mark.end)
  if is_old { passage.before.push(mark) } else { passage.after.push(mark) }
}

// The old rule's first mark hid the new marking's first, and the new marks weigh more.
pub spec fn is_gain(passage: Disagreement) -> Bool {
  taken = passage.before.first() else return false
  hidden = passage.after.first() else return false
  precedes(taken, hidden)
    and hidden.start < taken.end
    and weight_of(passage.before) < weight_of(passage.after)
}

pub spec fn is_in(passage: Disagreement, marking: Marking) -> Bool {
  passage.start < passage.end <= marking.text.size
    and passage.before.all(mark => marking.found.has(mark))
    and passage.after.all(mark => marking.found.has(mark))
}

// **Every disagreement gains weight,** and neither of its sides is empty.
pub proof fn each_gains(marking: Marking, before: [Candidate], passages: [Disagreement]) {
  require is_leftmost_longest(before, marking.found) and cover(passages, before, marking.marks)
  claim every passage in passages { is_gain(passage) } by {
    others_are_outside(passages, before, marking.marks, passage)
    swapping_back_loses(marking.found, before, marking.marks, passage)
  }

  claim every passage in passages { is_in(passage, marking) } by { chain_ends_with_a_mark(passage) }
}

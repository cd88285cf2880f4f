// Runs the old module on a text that has been marked, and finds where the two markings differ.
// Nothing can be proved about Python, so its answer is checked here on every call.
import ./candidates { Candidate, is_in_order, is_leftmost_longest, is_marking, weight_of }
import ./marking { Marking }
import ./old_module { Occurrence, OldModule, OldScan }

// The old module's answer is wrong, or else the new scanner's is.
pub type Mismatch =
  | scanners_differ(Size)  // where the first occurrence that only one of them found begins
  | invalid_marking

// Returns what the old module marks in the same text.
pub fn old_marks(marking: Marking) -> List<Candidate> {
  // **The total weight is never lower than before.**
  claim if succeeds { weight_of(result) <= weight_of(marking.marks) }
  claim if succeeds { is_leftmost_longest(result, marking.found) }

  // **Both scanners found the same occurrences,** of the same forms in the same text.
  claim if succeeds {
    any OldModule.scan(text, forms) returned scan {
      text.char_list() == marking.text
        and forms == marking.glossary.forms
        and scan.occurrences == marking.found.map(occurrence_of)
        and result == scan.marked.map(position => marking.found[position])
    }
  }

  checked(marking.found, OldModule.scan(Text.from_chars(marking.text), marking.glossary.forms))
}

fn occurrence_of(candidate: Candidate) -> Occurrence {
  Occurrence { start: candidate.start, end: candidate.end, form: candidate.form }
}

fn checked(found: [Candidate], scan: OldScan) -> List<Candidate> {
  proved require is_in_order(found)
  claim if succeeds { scan.occurrences == found.map(occurrence_of) }
  claim if succeeds { result == scan.marked.map(position => found[position]) }
  claim if succeeds { is_leftmost_longest(result, found) }

  occurrences = found.map(occurrence_of)
  if occurrences != scan.occurrences {
    fail Mismatch.scanners_differ(first_difference(occurrences, scan.occurrences))
  }

  // The report gives the old rule as the reason for each old mark, so they have to follow it.
  var marks = List<Candidate>()
  for position, each in found {
    invariant is_leftmost_longest(marks, found[..position]) and marks.size <= scan.marked.size
    invariant every i in 0..marks.size {
      scan.marked[i] < found.size and marks[i] == found[scan.marked[i]]
    }

    if marks.last() is some(last) and each.start < last.end { continue }
    if scan.marked.get(marks.size) != position { fail Mismatch.invalid_marking }
    marks.push(each)
  }

  if marks.size != scan.marked.size { fail Mismatch.invalid_marking }
  marks
}

fn first_difference(ours: [Occurrence], theirs: [Occurrence]) -> Size {
  var at = 0
  while at < ours.size and theirs.get(at) == ours[at] { at += 1 }
  [ours.get(at), theirs.get(at)].filter_map(each => each?.start).min()
    else panic("the lists differ")
}

// A passage in which the markings have no mark in common, and that no mark crosses out of.
pub data Disagreement { start: Size, end: Size, before: List<Candidate>, after: List<Candidate> }

pub fn disagreements(before: [Candidate], after: [Candidate]) -> List<Disagreement> {
  var passages = List<Disagreement>(), old_at = 0, new_at = 0
  while old_at < before.size or new_at < after.size {
    if before.get(old_at) == after.get(new_at) {
      old_at += 1
      new_at += 1
      continue
    }

    is_old =
      new_at == after.size or (old_at < before.size and before[old_at].start <= after[new_at].start)
    mark = if is_old { before[old_at] } else { after[new_at] }
    if not (passages.last() is some(last) and mark.start < last.end) {
      passages.push(Disagreement { start: mark.start, end: mark.end, before: [], after: [] })
    }

    edit passage = passages[passages.size - 1]
    passage.end = max(passage.end, mark.end)
    if is_old {
      passage.before.push(mark)
      old_at += 1
    } else {
      passage.after.push(mark)
      new_at += 1
    }
  }

  passages
}

import ./samples { Entry, Gap, Word }

fn overlap(a: Candidate, b: Candidate) -> Bool { a.start < b.end and b.start < a.end }
fn total(marks: [Candidate]) -> Int { marks.sum(mark => mark.weight) }

fn expect_explained(marking: Marking) {
  before = old_marks(marking)
  passages = disagreements(before, marking.marks)
  expect passages.flat_map(passage => passage.before)
    == before.filter(mark => not marking.marks.has(mark))
  expect passages.flat_map(passage => passage.after)
    == marking.marks.filter(mark => not before.has(mark))

  for at, passage in passages {
    both = passage.before + passage.after
    expect both.map(mark => mark.start).min() == passage.start
    expect both.map(mark => mark.end).max() == passage.end
    expect at == 0 or passages[at - 1].end <= passage.start
    expect passage.before.all(lost => passage.after.any(won => overlap(lost, won)))

    // The report relies on these: something was gained, and the old rule's choice came first.
    expect total(passage.after) > total(passage.before)
    expect marking.found.find(passage.before[0]) is some(old_at)
      and marking.found.find(passage.after[0]) is some(new_at)
      and old_at < new_at
  }
}

test "every changed mark is in one disagreement, which gains weight" (
  entries: List<Entry>,
  pieces: List<(Word, Gap?)>,
) {
  expect_explained(samples.marking_of(samples.text_of(pieces), samples.glossary_of(entries)))
}

test "so it is for every small weighting of phrases that overlap in a chain" {
  terms = ["a", "a b", "b a", "a b c", "c a"].map(term => (term, each(1..=3)))
  expect_explained(samples.marking_of("a b a b c a b. c a b a", samples.weighted(terms)))
}

fn two_terms() -> Marking {
  samples.marking_of("y tal da", samples.unweighted(["tal", "tal da"]))
}

const longer = Occurrence { start: 2, end: 8, form: 4 }
const shorter = Occurrence { start: 2, end: 5, form: 0 }

test "an occurrence that only one scanner finds is reported" {
  extra = Occurrence { start: 6, end: 8, form: 0 }
  OldModule.scan.answer_next(OldScan { occurrences: [longer], marked: [0] })
  expect old_marks(two_terms()) fails :scanners_differ(2)
  OldModule.scan.answer_next(OldScan { occurrences: [longer, shorter, extra], marked: [0] })
  expect old_marks(two_terms()) fails :scanners_differ(6)
}

test "an old marking that overlaps, or that isn't of what was found, is refused" {
  marked: List<Size> = if each(true, false) { [0, 1] } else { [2] }
  OldModule.scan.answer_next(OldScan { occurrences: [longer, shorter], marked })
  expect old_marks(two_terms()) fails :invalid_marking
}

test "an old marking that isn't the leftmost and longest is refused" {
  wrong: List<List<Size>> = [[], [1], [0, 0]]
  OldModule.scan.answer_next(OldScan { occurrences: [longer, shorter], marked: each(wrong) })
  expect old_marks(two_terms()) fails :invalid_marking
}

test "the right old marking is accepted" {
  OldModule.scan.answer_next(OldScan { occurrences: [longer, shorter], marked: [0] })
  expect old_marks(two_terms()).map(occurrence_of) == [longer]
}

// Chooses the heaviest set of candidates that don't overlap (weighted interval scheduling).
import ./candidates {
  Candidate, Choice, is_by_start, is_in_order, is_marking, parts_earlier, weight_of, wins_ties,
}

// Of equally heavy markings, this returns the one that takes the earliest candidates. In the
// scanner's order that's the old rule, so a marking only changes where the change adds weight.
pub fn heaviest(found: [Candidate]) -> List<Candidate> {
  proved require is_by_start(found)
  claim is_marking(result, found)
  claim every other: List<Candidate> {
    if is_marking(other, found) { weight_of(other) <= weight_of(result) }
  } by {
    none_is_heavier(found, other, 0)
  }

  claim if is_in_order(found) { wins_ties(result, found) } by { chosen_wins_ties(found) }

  best = best_weights(found)
  var marks = List<Candidate>(), at = 0
  while at < found.size {
    invariant marks + chosen_from(found, at) == chosen_from(found, 0)

    // Whatever is taken next can't overlap what has been taken so far.
    invariant every mark in marks {
      every later in at..found.size { mark.end <= found[later].start }
    }

    next = first_after(found, at)
    if best[next] + found[at].weight >= best[at + 1] {
      marks.push(found[at])
      at = next
    } else {
      at += 1
    }
  }

  marks
}

// Returns the position of the first candidate that can follow the one at `at`, or the list's size.
fn first_after(found: [Candidate], at: Size) -> Size {
  proved require is_by_start(found) and at < found.size
  claim result == follower(found, at)

  found.partition_point(each => each.start < found[at].end)
}

// For each position, returns the most that can be had from the candidates from there on.
fn best_weights(found: [Candidate]) -> List<i128> {
  proved require is_by_start(found)
  claim result.size == found.size + 1
  claim every at in 0..=found.size { result[at] == best_from(found, at) }

  var best = List.filled(found.size + 1, i128(0))
  for at in reverse 0..found.size {
    best[at] = max(best[at + 1], best[first_after(found, at)] + found[at].weight)
  }

  best
}

spec fn follower(found: [Candidate], at: Int) -> Int {
  require 0 <= at < found.size and is_by_start(found)
  claim at < result <= found.size
  claim every i in 0..found.size { (i >= result) == (found[i].start >= found[at].end) }

  found.find_where(each => each.start >= found[at].end) else found.size
}

spec fn best_from(found: [Candidate], at: Int) -> Int {
  require 0 <= at <= found.size and is_by_start(found)
  decreases found.size - at
  claim result >= 0

  if at == found.size { return 0 }
  max(best_from(found, at + 1), best_from(found, follower(found, at)) + found[at].weight)
}

proof fn best_never_rises(found: [Candidate], from: Int, to: Int) {
  require 0 <= from <= to <= found.size and is_by_start(found)
  decreases to - from
  claim best_from(found, to) <= best_from(found, from)

  if from < to { best_never_rises(found, from + 1, to) }
}

// A marking's first mark is some candidate, and the rest all come from that one's follower on.
proof fn none_is_heavier(found: [Candidate], marks: [Candidate], from: Int) {
  require 0 <= from <= found.size and is_by_start(found)
  decreases marks.size
  claim if is_marking(marks, found) and every mark in marks { not found[..from].has(mark) } {
    weight_of(marks) <= best_from(found, from)
  }

  if marks.size > 0
      and is_marking(marks, found)
      and every mark in marks { not found[..from].has(mark) } {
    if found.find(marks[0]) is some(first) {
      next = follower(found, first)
      none_is_heavier(found, marks[1..], next)
      best_never_rises(found, from, first)
    }
  }
}

spec fn chosen_from(found: [Candidate], at: Int) -> [Candidate] {
  require 0 <= at <= found.size and is_by_start(found)
  decreases found.size - at
  claim weight_of(result) == best_from(found, at)

  if at == found.size { return [] }
  next = follower(found, at)
  if best_from(found, next) + found[at].weight < best_from(found, at + 1) {
    return chosen_from(found, at + 1)
  }

  [found[at]] + chosen_from(found, next)
}

proof fn chosen_wins_ties(found: [Candidate]) {
  require is_in_order(found)
  claim wins_ties(chosen_from(found, 0), found)

  prove every other: Choice {
    every common in 0..other.marks.size {
      if is_marking(other.marks, found)
          and parts_earlier(other.marks, chosen_from(found, 0), common) {
        weight_of(other.marks) < best_from(found, 0)
      }
    }
  } by {
    earlier_is_lighter(found, other.marks, common, 0)
  }
}

// A candidate is only passed over if every marking that takes it is lighter.
proof fn earlier_is_lighter(found: [Candidate], other: [Candidate], common: Int, from: Int) {
  require 0 <= from <= found.size and is_in_order(found) and is_by_start(found)
  require is_marking(other, found) and every mark in other { not found[..from].has(mark) }
  require parts_earlier(other, chosen_from(found, from), common)
  decreases found.size - from
  claim weight_of(other) < best_from(found, from)

  next = follower(found, from)
  if best_from(found, next) + found[from].weight < best_from(found, from + 1) {
    if other[0] == found[from] {
      none_is_heavier(found, other[1..], next)
    } else {
      earlier_is_lighter(found, other, common, from + 1)
    }
  } else {
    // Nothing that's left precedes this candidate, so the markings can't part here.
    prove common > 0 and other[0] == found[from]
    earlier_is_lighter(found, other[1..], common - 1, next)
  }
}

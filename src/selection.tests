fn span(start: Size, end: Size, weight: Int) -> Candidate {
  Candidate { start, end, form: 0, weight, is_mutated: false }
}

fn chosen(found: [Candidate]) -> List<Candidate> {
  heaviest(found.sorted_by(each => (each.start, -each.end)))
}

test "a heavy term wins over a light one that starts first" {
  expect chosen([span(0, 4, 1), span(2, 9, 5)]) == [span(2, 9, 5)]
}

test "two terms that only touch can outweigh a longer one" {
  expect chosen([span(0, 9, 5), span(0, 4, 3), span(4, 9, 3)]) == [span(0, 4, 3), span(4, 9, 3)]
}

test "a tie goes to the leftmost, and then the longest" {
  expect chosen([span(0, 4, 2), span(2, 9, 2)]) == [span(0, 4, 2)]
  expect chosen([span(0, 9, 2), span(0, 4, 1), span(5, 9, 1)]) == [span(0, 9, 2)]
}

test "the largest weights add up exactly" {
  most = Int.max_value()
  expect chosen([span(0, 9, most), span(0, 4, most), span(5, 9, 1)])
    == [span(0, 4, most), span(5, 9, 1)]
}

test "no candidates give no marks" { expect chosen([]).is_empty() }

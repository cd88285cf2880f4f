import ./samples

fn report_on(text: Str, terms: [(Str, Int)]) -> Text {
  marking = Marking(text, samples.welsh(terms))
  explain(marking, comparison.old_marks(marking))
}

test "a short early match hid a more important one" {
  expect report_on("Tŷ\ntŷ gyngor\r\n sir y Fflint", [("cyngor sir", 2), ("sir y Fflint", 5)])
    == """
      2:4: "gyngor sir y Fflint"
        old: "gyngor sir" (soft form of cyngor sir, weight 2)
        new: "sir y Fflint" (sir y Fflint, weight 5)
        why: The old rule chose "cyngor sir" over "sir y Fflint" because it starts earlier. That gave a weight of 2, where 5 was possible.
      1 disagreement with the old marking. The total weight was 2, and is now 5.

      """
}

test "a long match hid two that weigh more together" {
  expect report_on("treth dir", [("treth dir", 3), ("treth", 2), ("tir", 2)]).contains(
    `"treth dir" over "treth" because it is longer. That gave a weight of 3, where 4 was possible.`
  )
}

test "two terms are spelled alike, and the lighter is listed first" {
  expect report_on("dy fil", [("mil", 1), ("bil", 6)])
    .contains(`"mil" over "bil" because it is listed first.`)
}

test "a tie isn't a disagreement" {
  expect report_on("a b c", [("b c", 2), ("a b", 2)])
    == "0 disagreements with the old marking. The total weight was 2, and is now 2.\n"
}

test "a total may be larger than any one weight can be" {
  expect report_on("a a", [("a", Int.max_value())]).ends_with("is now 18446744073709551614.\n")
}

test "a term can't send control codes to the terminal" {
  expect not report_on("a\u{1b}c", [("a", 1), ("a\u{1b}c", 1), ("c", 1)]).has(0x1b)
}

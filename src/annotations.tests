fn annotated(text: Str, annotations: [Annotation]) -> Text {
  Text.from_chars(annotate(text.char_list(), annotations))
}

test "each mark holds the words as they were written, and the approved term" {
  marks = [
    Annotation { start: 2, end: 4, label: "tŷ" },
    Annotation { start: 8, end: 15, label: "Cymru" },
  ]

  expect annotated("i dŷ yn Nghymru.\r\n", marks) == "i \{dŷ|tŷ} yn \{Nghymru|Cymru}.\r\n"
}

test "special characters are escaped in the text, in a mark and in its label" {
  expect annotated(`{a|b}\`, [Annotation { start: 1, end: 4, label: `}\` }]) == `\{{a\|b|\}\\}\}\\`
}

test "stripping keeps what a translator has changed" {
  expect Text.from_chars(strip(`y {dreth newydd|treth} \{1\}`.char_list())) == `y dreth newydd {1}`
}

test "damaged annotations are refused at the first wrong character" {
  (text, at) = each(("a}", 1), ("a|b", 1), (`{a}`, 2), (`{a{`, 2), (`{a|b|`, 4), (`\n`, 1))
  expect strip(text.char_list()) fails Malformed(e) and e.at == at
}

test "a text that ends inside a mark or an escape is refused" {
  expect strip(each(`{ab`, `{a|`, `ab\`).char_list()) fails Malformed { at: 3 }
}

// The proofs share `State.next` with `strip`, so this says again what an undamaged text is.
fn is_undamaged(text: Str) -> Bool {
  unescaped = text.replace(`\\`, "a").replace(`\{`, "a").replace(`\|`, "a").replace(`\}`, "a")
  unescaped.replace("a", "").replace(`{|}`, "").is_empty()
}

test "a short text is refused just if it's damaged" {
  var texts: List<Text> = [""]
  for _ in 0..6 {
    texts = texts.flat_map(text => `a{|}\`.char_list().map(char => "{text}{char}"))
    for text in texts {
      if is_undamaged(text) {
        expect strip(text.char_list()) succeeds
      } else {
        expect strip(text.char_list()) fails Malformed { .. }
      }
    }
  }
}

import unicode

test "a term can't begin after any letter, accent or digit that Unicode has" {
  for code in u32(0)..=0x10ffff {
    char = Char.of(code) else continue
    is_accent = unicode.category(char) == :nonspacing_mark and char is not '\u{fe0e}' | '\u{fe0f}'
    is_letter = unicode.is_letter(char) and char != '\u{2bc}'  // That one is an apostrophe.
    if is_letter or unicode.is_digit(char) or is_accent {
      expect not may_begin([char, 'a'], 1) and not may_begin([char, '-', 'a'], 2)
    }
  }
}

test "a term can begin after a space, a quotation mark or a bullet" {
  before =
    each("", "y ", "y\n", "y\u{a0}", "y '", "y ‘", "“", "(", "- ", "y—", "•", "\u{feff}", "⚠️")
  expect may_begin("{before}tal".char_list(), before.char_count())
}

test "a term can end before punctuation or a footnote, but not before the rest of a word" {
  expect may_end("tal{each("", ".", "'n", "’r", "²", "- a", "-", "—a")}".char_list(), 3)
  expect not may_end("tal{each("u", "2", "-y-bont", "\u{302}", "\u{ad}u")}".char_list(), 3)
}

// Lines and columns, for messages.

pub type Lines { starts: List<Size>, has_byte_order_mark: Bool }
  claim @starts.first() == 0 and @starts.is_sorted()

pub fn Lines.new(text: [Char]) -> Lines {
  var starts: List<Size> = [0]
  for at in 0..text.size {
    invariant starts.first() == 0 and starts.is_sorted() and every start in starts { start <= at }

    if ends_line(text, at) { starts.push(at + 1) }
  }

  Lines { starts, has_byte_order_mark: text.first() == '\u{feff}' }
}

// Only LF, CR LF and CR count here, though a term may wrap at other line breaks too.
fn ends_line(text: [Char], at: Int) -> Bool {
  text.get(at) == '\n' or (text.get(at) == '\r' and text.get(at + 1) != '\n')
}

// Returns "line:column" for a position in the text. Both count from 1, and a column is a character.
pub fn Lines.locate(self, at: Size) -> Text {
  line = @starts.partition_point(start => start <= at)
  unseen = if @has_byte_order_mark and line == 1 and at > 0 { 1 } else { 0 }
  "{line}:{at - @starts[line - 1] - unseen + 1}"
}

expect [0, 2, 3, 5].map(at => Lines("tŷ\nab".char_list()).locate(at))
  == ["1:1", "1:3", "2:1", "2:3"]

expect [2, 5].map(at => Lines("a\rb\r\nc".char_list()).locate(at)) == ["2:1", "3:1"]

expect Lines("a\u{b}b\u{c}c\u{2028}d\n\u{c}e".char_list()).locate(9) == "2:2"

// How an approved term is written in its marks.
import ./characters { is_line_end, is_white, unpadded }
import ./folding { fold_at }
import ./gaps { gap_at, splits_gap }
import ./reading

// A term's cell without its padding, and on one line. In a gap that has a line break, the white
// space becomes one space, or nothing if it doesn't count in matching. All else stays as it's
// listed.
pub fn as_label(cell: Str) -> Text {
  claim reading.line_ends(result.char_list()).is_empty()
  claim reading.visible(result.char_list()) == reading.visible(cell.char_list())
  claim never panics
  claim terminates

  text = unpadded(cell)
  var label = List<Char>(), at = 0
  while at < text.size {
    invariant label.size <= at <= text.size and reading.line_ends(label).is_empty()
    invariant reading.visible(label) == reading.visible(text[..at])
    invariant not splits_gap(text, at)
    decreases text.size - at

    (counted, next) = fold_at(text, at)
    is_wrapped = text[at..next].any(is_line_end)

    // A zero-width space that comes before the gap's white space is a joiner, and stays.
    kept_to = if is_wrapped { gap_at(text, at).white_start } else { next }
    var needs_space = counted is not none
    for inside in at..next {
      invariant label.size <= inside and reading.line_ends(label).is_empty()
      invariant reading.visible(label) == reading.visible(text[..inside])

      if inside < kept_to or not is_white(text[inside]) {
        label.push(text[inside])
      } else if needs_space {
        label.push(' ')
        needs_space = false
      }
    }

    at = next
  }

  Text.from_chars(label)
}

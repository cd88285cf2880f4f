// The annotated text. A mark is written {as in the text|approved term}, and a backslash goes before
// each {, |, } or \ that's meant as itself.
import ./reading { line_ends }

pub data Annotation { start: Size, end: Size, label: Text }

pub spec fn fit(annotations: [Annotation], size: Int) -> Bool {
  every j in 0..annotations.size {
    annotations[j].start <= annotations[j].end <= size
      and (j == 0 or annotations[j - 1].end <= annotations[j].start)
  }
}

spec fn have_one_line_labels(annotations: [Annotation]) -> Bool {
  every each in annotations { line_ends(each.label.char_list()).is_empty() }
}

fn is_special(char: Char) -> Bool { char is '{' | '|' | '}' | '\\' }

pub fn annotate(text: [Char], annotations: [Annotation]) -> List<Char> {
  proved require fit(annotations, text.size)
  claim strips_to(result, text)
  claim marks_in(result) == annotations.map(as_read)
  claim if have_one_line_labels(annotations) { line_ends(result) == line_ends(text) }

  var out = List<Char>(), done = 0
  for at, annotation in annotations {
    invariant state_after(out) == State { part: :plain } and kept(out) == text[..done]
    invariant if have_one_line_labels(annotations) { line_ends(out) == line_ends(text[..done]) }

    // A reader of what has been written so far finds just the marks that are done.
    invariant marks_in(out) == annotations[..at].map(as_read)

    add_escaped(edit out, text[done..annotation.start])
    add_mark(edit out, text[annotation.start..annotation.end], annotation.label.char_list())
    done = annotation.end
  }

  add_escaped(edit out, text[done..])
  out
}

fn add_mark(edit out: List<Char>, marked: [Char], label: [Char]) {
  proved require state_after(out) == State { part: :plain }
  claim state_after(out) == State { part: :plain } and kept(out) == kept(old out) + marked
  claim marks_in(out)
    == marks_in(old out) + [Mark { start: kept(old out).size, end: kept(out).size, label }]
  claim line_ends(out) == line_ends(old out) + line_ends(marked) + line_ends(label)

  add(edit out, '{')
  add_escaped(edit out, marked)
  add(edit out, '|')
  add_escaped(edit out, label)
  add(edit out, '}')
}

fn add_escaped(edit out: List<Char>, chars: [Char]) {
  proved require not state_after(out).is_escaped and state_after(out).part != :broken
  claim state_after(out) == state_after(old out)
  claim kept(out) == kept(old out) + if state_after(out).part == :label { [] } else { chars }
  claim marks_in(out) == marks_in(old out) and opened_at(out) == opened_at(old out)
  claim if state_after(out).part == :label { label_so_far(out) == label_so_far(old out) + chars }
  claim line_ends(out) == line_ends(old out) + line_ends(chars)

  for at, char in chars {
    invariant line_ends(out) == line_ends(old out) + line_ends(chars[..at])
    invariant state_after(out) == state_after(old out)
    invariant marks_in(out) == marks_in(old out) and opened_at(out) == opened_at(old out)
    invariant if state_after(out).part == :label {
      label_so_far(out) == label_so_far(old out) + chars[..at]
    }

    if is_special(char) { add(edit out, '\\') }
    add(edit out, char)
  }
}

fn add(edit out: List<Char>, char: Char) {
  claim state_after(out) == state_after(old out).next(char)
  claim kept(out) == kept(old out) + if state_after(old out).keeps(char) { [char] } else { [] }
  claim out == old out + [char]

  out.push(char)
}

type Part = plain | marked | label | broken

// Where a reader of annotated text has got to.
type State { part: Part, is_escaped: Bool = false }

fn State.next(self, char: Char) -> State {
  if @is_escaped {
    return State { part: if is_special(char) { @part } else { :broken } }
  }

  if char == '\\' { return State { part: @part, is_escaped: true } }
  State {
    part: match (@part, char) {
      (:plain, '{') => :marked
      (:marked, '|') => :label
      (:label, '}') => :plain
      else => if is_special(char) { :broken } else { @part }
    },
  }
}

// Whether the next character is one of the original text's.
fn State.keeps(self, char: Char) -> Bool {
  @part != :label and (@is_escaped or not is_special(char))
}

// `at` is the first character that's wrong, or the size of a text that ends too soon.
pub data Malformed { at: Size }

pub fn strip(annotated: [Char]) -> List<Char> {
  claim succeeds == (state_after(annotated) == State { part: :plain })
  claim if succeeds { strips_to(annotated, result) }

  var text = List<Char>(), state = State { part: :plain }
  for at, char in annotated {
    invariant state == state_after(annotated[..at]) and text == kept(annotated[..at])

    if state.keeps(char) { text.push(char) }
    state = state.next(char)
    if state.part == :broken {
      proof stays_broken(annotated, at + 1)
      fail Malformed { at }
    }
  }

  if state != (State { part: :plain }) { fail Malformed { at: annotated.size } }
  text
}

// **Removing the annotations gives the text back exactly,** and never fails.
pub proof fn strip_undoes_annotate(text: [Char], annotations: [Annotation]) {
  require fit(annotations, text.size)
  claim strip(annotate(text, annotations)) == text
}

pub spec fn strips_to(annotated: [Char], text: [Char]) -> Bool {
  state_after(annotated) == State { part: :plain } and kept(annotated) == text
}

spec fn state_after(annotated: [Char]) -> State {
  last = annotated.last() else return State { part: :plain }
  state_after(annotated[..annotated.size - 1]).next(last)
}

spec fn kept(annotated: [Char]) -> [Char] {
  last = annotated.last() else return []
  before = annotated[..annotated.size - 1]
  kept(before) + if state_after(before).keeps(last) { [last] } else { [] }
}

// A mark as a reader sees it. Its positions are in the text that's left after stripping.
pub spec data Mark { start: Int, end: Int, label: List<Char> }

pub spec fn as_read(annotation: Annotation) -> Mark {
  Mark { start: annotation.start, end: annotation.end, label: annotation.label.char_list() }
}

// Reads the marks back from an annotated text.
pub spec fn marks_in(annotated: [Char]) -> [Mark] {
  last = annotated.last() else return []
  before = annotated[..annotated.size - 1]
  if last != '}' or state_after(before).is_escaped { return marks_in(before) }
  mark = Mark { start: opened_at(before), end: kept(before).size, label: label_so_far(before) }
  marks_in(before) + [mark]
}

spec fn opened_at(annotated: [Char]) -> Int {
  last = annotated.last() else return 0
  before = annotated[..annotated.size - 1]
  if last == '{' and not state_after(before).is_escaped { return kept(before).size }
  opened_at(before)
}

spec fn label_so_far(annotated: [Char]) -> [Char] {
  last = annotated.last() else return []
  before = annotated[..annotated.size - 1]
  state = state_after(before)
  if state.part != :label { return [] }
  label_so_far(before) + if state.is_escaped or not is_special(last) { [last] } else { [] }
}

proof fn stays_broken(annotated: [Char], size: Int) {
  require 0 <= size <= annotated.size and state_after(annotated[..size]).part == :broken
  decreases annotated.size - size
  claim state_after(annotated).part == :broken

  if size < annotated.size { stays_broken(annotated, size + 1) }
}

// What counts as an occurrence, and how it's labeled and shown, written from README.md and NOTES.md
// alone. It starts from the terms as they're listed, and shares no code with the expansion or
// either scanner. Keep it that way, or a mistake that they all make would pass.
import unicode
import ./tables { Mutation, Trigger }

// Returns each occurrence's start, its end and its term's position, in ascending order.
pub fn occurrences(source: Str, terms: [Text], mutations: [Mutation]) -> List<(Int, Int, Int)> {
  (text, origins) = as_seen(source)
  kinds = shape(text)
  starts = List.filled_by(text.size, at => at).filter(at => not continues_word(kinds[..at]))
  var found = List<(Int, Int, Int)>()
  for index, listed in terms {
    term = Text.from_chars(as_seen(listed).0)
    for spelling in spellings(term, mutations) {
      for start in starts {
        end = match_end(text, start, spelling) else continue
        if is_rest_of_word(kinds[end..]) { continue }
        if loses_capitals(term, words_at(text, start, spelling)) { continue }
        found.push((origins[start], origins[end - 1] + 1, index))
      }
    }
  }

  found.sort()
  found.dedup()
  found
}

// The same, but with only those that are unmutated, or whose mutation counts where they are.
pub fn triggered_occurrences(
  source: Str,
  terms: [Text],
  mutations: [Mutation],
  triggers: [Trigger],
) -> List<(Int, Int, Int)> {
  var found = occurrences(source, terms, [])
  for mutation in mutations {
    causes = triggers.filter(each => each.mutation == mutation.name)
    starts = causes.flat_map(each => places_after(source, each.word)).map(each => each.place)
    found += occurrences(source, terms, [mutation])
      .filter(each => causes.is_empty() or starts.has(each.0))
  }

  found.sort()
  found.dedup()
  found
}

// Where each of these marks begins with --include-triggers. They're given as occurrences are.
pub fn starts_with_triggers(
  source: Str,
  marks: [(Int, Int, Int)],
  terms: [Text],
  mutations: [Mutation],
  triggers: [Trigger],
) -> List<Int> {
  unnamed = mutations.filter(each => triggers.all(trigger => trigger.mutation != each.name))
  needing_none = occurrences(source, terms, unnamed)
  var starts = marks.map(mark => mark.0)
  for trigger in triggers {
    if apostrophes.has(as_seen(trigger.word).0[0]) { continue }

    caused = occurrences(source, terms, mutations.filter(each => each.name == trigger.mutation))
    for After { trigger_start, place } in places_after(source, trigger.word) {
      at = marks.find_where(mark => mark.0 == place) else continue
      if needing_none.has(marks[at]) or not caused.has(marks[at]) { continue }
      if marks.any(other => other.0 < place and other.1 > trigger_start) { continue }
      starts[at] = min(starts[at], trigger_start)
    }
  }

  starts
}

// What a term's marks are labeled with.
pub fn label(listed: Str) -> Text {
  term = unicode
    .trim_where(listed, char => char.is_space() or is_white(char) or is_invisible(char))
    .char_list()
  var labeled = "", run_start = 0
  for at, char in term {
    if not is_white(char) and not is_invisible(char) { run_start = at + 1 }
    is_joiner = char == '\u{200b}' and ends_with_hyphen(term[..at])
    if is_joiner or not is_white(char) or line_breaks(blank_run(term, run_start)) == 0 {
      labeled.push_char(char)
    } else if not hyphens.has(term[run_start - 1])
        and not term[run_start..at].any(each => is_white(each) or soft_hyphens.has(each)) {
      labeled.push(' ')
    }
  }

  labeled
}

// How the report shows some words.
pub fn shown(source: Str) -> Text {
  seen = as_seen(source).0.map(char => match char {
    '\u{1e}' => '-'
    _ if char.is_space() or is_white(char) => ' '
    _ if unicode.category(char) == :control => '\u{fffd}'
    else => char
  })

  Text.from_chars(seen).words().list().join(" ")
}

data After { trigger_start: Int, place: Int }

fn places_after(source: Str, listed: Str) -> List<After> {
  (text, origins) = as_seen(source)
  kinds = shape(text)
  word = as_seen(listed).0
  var places = List<After>()
  for spelling in spellings(Text.from_chars(word), []) {
    for start in 0..text.size {
      end = match_end(text, start, spelling) else continue
      is_whole = if apostrophes.has(word[0]) {
        start > 0 and is_in_word(text[start - 1])
      } else {
        not continues_word(kinds[..start])
      }

      if not is_whole or is_rest_of_word(kinds[end..]) { continue }

      // A term of the trigger, a space and the next character that's seen would match here.
      next = end + blank_run(text, end).size
      if next == text.size or match_end(text, start, spelling + [' ', text[next]]) is none {
        continue
      }

      for at in next..text.size {
        places.push(After { trigger_start: origins[start], place: origins[at] })
        if text[at] is not '"' | '“' | '(' | '[' and not apostrophes.has(text[at]) { break }
      }
    }
  }

  places
}

const hyphens = ['-', '\u{1e}', '\u{2010}', '\u{2011}']
const soft_hyphens = ['\u{1f}', '\u{ad}']
const line_ends = ['\n', '\r', '\u{b}', '\u{c}', '\u{2028}']
const apostrophes = ['\'', '‘', '’', '\u{2bc}']
const digraphs: List<Text> = ["ch", "dd", "ff", "ng", "ll", "ph", "rh", "th"]

fn is_white(char: Char) -> Bool {
  char is ' ' | '\t' | '\u{a0}' | '\u{2000}'..='\u{200b}' | '\u{202f}' or line_ends.has(char)
}

fn is_invisible(char: Char) -> Bool {
  if soft_hyphens.has(char) { return true }
  unicode.category(char) == :format and unicode.is_default_ignorable(char) and char != '\u{200b}'
}

// The characters that count, with where each one is. Each line break is given as one LF.
fn as_seen(source: Str) -> (List<Char>, List<Int>) {
  text = source.char_list()
  var seen = List<Char>(), origins = List<Int>(), skip_to = 0
  for at, char in text {
    ends_half_word = soft_hyphens.has(char) and not (seen.last() is some(last) and is_white(last))
    if ends_half_word and line_breaks(blank_run(text, at)) == 1 {
      skip_to = at + blank_run(text, at).size
    }

    if at < skip_to or is_invisible(char) or is_rest_of_break(text, at) { continue }
    if char == '\u{200b}' and ends_with_hyphen(text[..at]) { continue }

    seen.push(if line_ends.has(char) { '\n' } else { char })
    origins.push(at)
  }

  (seen, origins)
}

fn ends_with_hyphen(text: [Char]) -> Bool {
  text.last_where(char => char != '\u{200b}' and not is_invisible(char)) is some(last)
    and hyphens.has(last)
}

// The program takes a symbol that it doesn't list for part of a word, so give this only usual ones.
fn is_in_word(char: Char) -> Bool {
  if apostrophes.has(char) { return false }
  unicode.is_letter(char) or unicode.is_digit(char) or unicode.category(char) == :nonspacing_mark
}

// Gives each character as w for part of a word, - or ', or else a dot. White space that only wraps
// a line after a hyphen is left out.
fn shape(text: [Char]) -> List<Text> {
  var kinds = text.map(char => copy kind_of(char))
  for at, char in text {
    if hyphens.has(char) and line_breaks(blank_run(text, at + 1)) == 1 {
      for blank in 0..blank_run(text, at + 1).size { kinds[at + 1 + blank] = "" }
    }
  }

  kinds
}

fn kind_of(char: Char) -> Str {
  if is_in_word(char) { return "w" }
  if hyphens.has(char) { "-" } else if apostrophes.has(char) { "'" } else { "." }
}

fn continues_word(before: [Text]) -> Bool {
  var near = ""
  for kind in reverse before {
    near = kind + near
    if near.size == 2 { break }
  }

  near.ends_with("w") or near == "w-" or near == "w'"
}

fn is_rest_of_word(after: [Text]) -> Bool {
  var near = ""
  for kind in after {
    near += kind
    if near.size == 2 { break }
  }

  near.starts_with("w") or near == "-w"
}

fn blank_run(text: [Char], at: Int) -> [Char] {
  size = text[at..].find_where(char => not is_white(char) and not is_invisible(char))
  text[at..].first_items(size else text.size)
}

fn line_breaks(run: [Char]) -> Int {
  List
    .filled_by(run.size, at => at)
    .count(at => line_ends.has(run[at]) and not is_rest_of_break(run, at))
}

fn is_rest_of_break(text: [Char], at: Int) -> Bool {
  previous = text.get(at - 1) else return false
  (previous == '\r' and text[at] == '\n') or (line_ends.has(previous) and text[at] == '\u{c}')
}

fn is_in_capitals(term: Str) -> Bool {
  term.chars.any(unicode.is_upper) and not has_small_letter(term)
}

fn is_acronym(word: Str) -> Bool {
  word.char_list().count(unicode.is_upper) >= 2 and not has_small_letter(word)
}

fn words_of(term: [Char]) -> List<Text> {
  term.split_where(is_white).filter(word => not word.is_empty()).map(word => Text.from_chars(word))
}

// What the text has for each word of a spelling that matches here.
fn words_at(text: [Char], start: Int, spelling: [Char]) -> List<Text> {
  var written = List<Text>(), from = start
  for at, char in spelling {
    if is_white(char) or (at + 1 < spelling.size and not is_white(spelling[at + 1])) { continue }
    to = match_end(text, start, spelling[..at + 1]) else panic("the whole spelling matches")
    written.push(Text.from_chars(text[from..to]))
    from = to
  }

  written
}

fn loses_capitals(term: Str, written: [Text]) -> Bool {
  for at, word in words_of(term.char_list()) {
    if (is_in_capitals(term) or is_acronym(word)) and has_small_letter(written[at]) { return true }
  }

  false
}

fn has_small_letter(text: Str) -> Bool {
  var rest = copy text
  for digraph in digraphs {
    rest = rest.replace(digraph[..1].upper_ascii() + digraph[1..], "X")
  }

  rest.chars.any(unicode.is_lower)
}

fn spellings(term: Str, mutations: [Mutation]) -> List<List<Char>> {
  letters = unicode.nfd(term).char_list()
  is_digraph = digraphs.has(unicode.lower(Text.from_chars(letters.first_items(2))))
  initial = Text.from_chars(letters[..if is_digraph { 2 } else { 1 }])
  rest = Text.from_chars(letters[initial.char_count()..])
  var forms: List<Text> = [term]
  is_fixed = is_in_capitals(term) or is_acronym(words_of(letters)[0])
  for mutation in mutations {
    if is_fixed or not unicode.equals_no_case(mutation.initial, initial) { continue }
    is_word_left = rest.chars.first() is some(first) and is_in_word(first)
    if is_word_left or mutation.becomes.chars.any(is_in_word) {
      forms.push(mutation.becomes + rest)
    }
  }

  [term.char_list()]
    + forms.flat_map(form => [unicode.nfc(form).char_list(), unicode.nfd(form).char_list()])
}

fn match_end(text: [Char], start: Int, spelling: [Char]) -> Int? {
  var at = start
  for index, wanted in spelling {
    if is_white(wanted) { continue }

    // White space has to be in both or in neither, unless it's after a hyphen.
    if index > 0 {
      run = blank_run(text, at)
      if line_breaks(run) > 1 { return none }
      if run.is_empty() == is_white(spelling[index - 1]) and not hyphens.has(text[at - 1]) {
        return none
      }

      at += run.size
    }

    if not are_alike(try text.get(at), wanted) { return none }
    at += 1
  }

  at
}

fn are_alike(a: Char, b: Char) -> Bool {
  a == b
    or (hyphens.has(a) and hyphens.has(b))
    or (apostrophes.has(a) and apostrophes.has(b))
    or (unicode.fold_char(a) == unicode.fold_char(b) and unicode.script(a) == :latin)
}

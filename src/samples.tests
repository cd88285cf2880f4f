// The glossaries, texts and small steps that the tests share.
import unicode
import ./candidates { Candidate }
import ./glossary { Glossary }
import ./marking { Marking }
import ./tables { Mutation, Term, Trigger }
import ./triggers { Triggers }

pub const mutations_csv: Str = embed "../example/mutations.csv"
pub const triggers_csv: Str = embed "../example/triggers.csv"

pub fn usual_mutations() -> List<Mutation> { tables.parse_mutations(mutations_csv) }

// Expands the terms, each with its weight, by the usual table.
pub fn weighted(terms: [(Str, Int)]) -> Glossary {
  Glossary(terms.map(((term, weight)) => Term { term, weight }), usual_mutations())
}

// The same where weights don't matter, so each term has a weight of 1.
pub fn unweighted(terms: [Text]) -> Glossary { expanded_by(usual_mutations(), terms) }

pub fn expanded_by(mutations: [Mutation], terms: [Text]) -> Glossary {
  Glossary(terms.map(term => Term { term, weight: 1 }), mutations)
}

pub fn marking_of(text: Str, take approved: Glossary, rows: [Trigger] = []) -> Marking {
  Marking(text, approved, Triggers(rows))
}

// Each one's start, its end and its term's position, which is how the model gives an occurrence.
pub fn triples(found: [Candidate], approved: Glossary) -> List<(Int, Int, Int)> {
  found.map(each => (each.start, each.end, approved.forms[each.form].term))
}

// Soft hyphens, zero-width spaces, joiners, direction marks and the like.
pub fn is_invisible(char: Char) -> Bool {
  if char == '\u{1f}' { return true }
  char <= '\u{ffff}' and unicode.category(char) == :format and unicode.is_default_ignorable(char)
}

pub fn is_unseen(char: Char) -> Bool { char.is_space() or is_invisible(char) }

pub fn basic_chars() -> List<Char> {
  List.filled_by(0x10000, code => Char.of(u32(code))).filter_map(char => char)
}

pub fn unseen_chars() -> List<Char> { basic_chars().filter(is_unseen) }

// Generated terms and texts are made from these few pieces, so that they often overlap.
pub table Word | text: Str {
  cwm          | "cwm"
  gwm          | "Gwm"
  wm           | "wm"
  ty           | "tŷ"
  dy           | "dy\u{302}"
  acronym      | "CWM"
}

pub table Gap | text: Str {
  space       | " "
  wrap        | "\r\n "
  no_break    | "\u{a0}"
  paragraph   | "\n\n"
  hyphen      | "-"
  apostrophe  | "’"
  brace       | " \{"
  nothing     | ""
}

pub table Layout   | text: Str {
  space            | " "
  thin_space       | "\u{2009}"
  line_feed        | "\n"
  carriage_return  | "\r"
  hyphen           | "-"
  hanging_hyphen   | "- "
  apostrophe       | "\u{2bc}"
  soft_hyphen      | "\u{ad}"
  soft_wrap        | "\u{ad}\n"
  page_break       | "\u{c}"
  vertical_tab     | "\u{b}"
  word_hyphen      | "\u{1e}"
  word_soft_hyphen | "\u{1f}"
  joiner           | "\u{2060}"
  zero_width_space | "\u{200b}"
}

pub fn text_of_run(run: [Layout]) -> Text { run.map(each => each.text).join("") }

// Each word is followed by its run of layout.
pub fn laid_out(pieces: [(Word, List<Layout>)]) -> Text {
  pieces.map(((word, run)) => "{word.text}{text_of_run(run)}").join("")
}

pub data Entry { first: Word, second: Word?, third: Word?, weight: SmallWeight }
pub type SmallWeight = Int where 1 <= it <= 4

pub fn Entry.term(self) -> Text {
  parts: List<Word?> = [@first, @second, @third]
  parts.filter_map(word => word?.text).join(" ")
}

pub fn glossary_of(entries: [Entry]) -> Glossary {
  terms = entries.map(entry => Term { term: entry.term(), weight: entry.weight })
  Glossary(terms, usual_mutations())
}

// A word with no gap of its own is followed by a space.
pub fn text_of(pieces: [(Word, Gap?)]) -> Text {
  pieces.map(((word, gap)) => "{word.text}{gap?.text else " "}").join("")
}

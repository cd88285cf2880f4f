import unicode
import ./candidates
import ./glossary { Glossary }
import ./model
import ./old_module { Occurrence, OldModule }
import ./samples { Entry, Gap, Layout, Word }
import ./tables

fn found(text: Str, terms: [Text]) -> Text {
  chars = text.char_list()
  candidates.find(chars, samples.unweighted(terms))
    .map(each => Text.from_chars(chars[each.start..each.end]))
    .join("|")
}

fn expect_agreement(text: Str, glossary: Glossary) {
  expect candidates.find(text.char_list(), glossary)
      .map(each => Occurrence { start: each.start, end: each.end, form: each.form })
    == OldModule.scan(text, glossary.forms, []).occurrences
}

test "overlapping and nested occurrences are all found" {
  expect found("i gyngor sir y Fflint", ["sir y Fflint", "cyngor", "cyngor sir"])
    == "gyngor sir|gyngor|sir y Fflint"
  expect found("da da da", ["da da"]) == "da da|da da"
}

test "case, accents, apostrophes and white space may be written either way" {
  expect found("YNG NGHYMRU", ["Cymru"]) == "NGHYMRU"
  expect found("Tŷ’r\r\n  Cyffredin, dy\u{302}'r cyffredin", ["tŷ'r cyffredin"])
    == "Tŷ’r\r\n  Cyffredin|dy\u{302}'r cyffredin"
}

test "part of a word, an acronym in small letters and a phrase across paragraphs aren't found" {
  expect found("metal talaith ad-dal tâl", ["tal"]) == ""
  expect found("ac AC Ac HAC", ["AC"]) == "AC"
  expect found("treth\n\ndir", ["treth dir"]) == ""
  expect found("treth\r\rdir", ["treth dir"]) == ""
}

test "a spelling that two terms share is a candidate for each, with its own weight" {
  expect candidates.find("bil".char_list(), samples.weighted([("pil", 2), ("bil", 7)]))
      .map(each => each.weight)
    == [7, 2]
}

test "both scanners agree on generated texts" (entries: List<Entry>, pieces: List<(Word, Gap?)>) {
  expect_agreement(samples.text_of(pieces), samples.glossary_of(entries))
}

test "both scanners agree on terms of any characters" (terms: List<Text>, gap: Text) {
  filled = terms.filter(term => tables.Phrase.of(term) is not none)
  expect_agreement(filled.join(gap), samples.unweighted(filled))
}

test "both scanners agree if a dropped letter has an invisible character after it" {
  expect_agreement("\u{feff}ofal", samples.unweighted(["g\u{feff}ofal"]))
}

test "both scanners agree on each unseen character, wherever it is in a term" {
  for char in samples.unseen_chars() {
    terms =
      ["_gx", "g_x", "gx_", "g_-x", "g-_x", "g_ x", "g _x"].map(term => term.replace("_", "{char}"))
    text = terms.map(term => "{term}.{term.replace("g", "")}.").join("")
    expect_agreement(text, samples.unweighted(terms))
  }
}

test "both scanners agree on each Latin letter and each common symbol, in a term or beside one" {
  chars = List.filled_by(0x2200, code => Char.of(u32(code))).filter_map(char => char)
  text = chars.map(char => "{char}x x{char}x x{char}y ").join("")
  latin = chars.filter(char => unicode.script(char) == :latin).map(char => "x{char}x")
  terms = latin + ["x", "x y", "x-y", "x'y"]
  expect_agreement(text, samples.unweighted(terms))
}

// The scanners could agree and both be wrong, so this holds them and the expansion to NOTES.md.
fn expect_as_noted(text: Str, terms: [Text]) {
  welsh = samples.unweighted(terms)
  chars = text.char_list()
  actual = samples.triples(candidates.find(chars, welsh), welsh)
  expected = model.occurrences(text, terms, samples.usual_mutations())
  expect shown(Set.of(expected).difference(Set.of(actual)), chars, terms) == []
  expect shown(Set.of(actual).difference(Set.of(expected)), chars, terms) == []
  expect actual.size == expected.size
  expect_agreement(text, welsh)
}

fn shown(places: Set<(Int, Int, Int)>, text: [Char], terms: [Text]) -> List<Text> {
  places.map(((start, end, term)) => "{Text.from_chars(text[start..end])} for {terms[term]}")
}

test "generated layouts are matched as noted" (
  terms: List<(Word, Layout, Word)>,
  pieces: List<(Word, List<Layout>)>,
) {
  listed = terms.map(((first, gap, last)) => "{first.text}{gap.text}{last.text}")
  expect_as_noted(samples.laid_out(pieces), listed)
}

test "generated texts are matched as noted" (entries: List<Entry>, pieces: List<(Word, Gap?)>) {
  expect_as_noted(samples.text_of(pieces), entries.map(entry => entry.term()))
}

test "each initial letter changes as noted" {
  letters = "a b c ch d dd e f ff g ng h i j l ll m n o p ph r rh s t th u w y â ŵ Ll RH C Ch Ô"
  initials =
    "{letters} mh nh ngh nngh ddd gh bh ha he hi ho hu hw hy hâ hŵ hô ha\u{302} ".split(' ')
  text = initials.map(initial => "{initial}an tal, {initial}an dal, {initial} net").join(", ")
  expect_as_noted(text, letters.words().map(letter => "{letter}an tal") + ["g", "g net"])
}

test "whatever a table changes a letter to is found, unless no first word is left" {
  pieces = ["", "h", "Ŵ", "'", "’", "-", "("]
  (initial, becomes) = (each("g", "ll", "a"), "{each(pieces)}{each(pieces)}")
  rest = each("an", "an tal", "", " net", "-bost")
  changes = [tables.Mutation { name: "any", initial, becomes }]
  approved = samples.expanded_by(changes, [initial + rest])
  text = becomes + rest
  is_found = candidates.find(text.char_list(), approved)
    .any(each => each.start == 0 and each.end == text.char_count())
  expect is_found == (becomes.chars.any(unicode.is_letter) or rest.starts_with("an"))
  expect_agreement(text, approved)
}

test "words begin and end as noted" {
  marks = ["", " ", "-", "\u{2010}", "\u{2011}", "'", "‘", "’", ".", "—", "ŵ", "2", "\u{302}"]
  breaks = ["\n", " \r\n\t", "\r", "\n\r", "\n \n", "-\n"]
  first = each(marks[..] + breaks)
  text =
    (marks[..] + breaks).map(second => "{first}{second}x{first}{second}z{first}{second}").join(" ")
  expect_as_noted(text, ["x", "z", "x-z", "x\u{2011}z", "x'z", "x’z", "'z", "-z", "x-", "x'", "x."])
}

test "a line break after a hyphen ends no word, though a space or a blank line does" {
  hyphen = each("-", "\u{2010}", "\u{2011}", "\u{ad}", " -", "--")
  (before, after) = (each("", " \t"), each("", "\u{a0} "))
  line_break = each("\n", "\r\n", "\r")
  terms: List<Text> = ["x", "x-", "z"]
  expect found("x{hyphen}{before}{line_break}{after}z", terms) == found("x{hyphen}z", terms)
  expect found("x{hyphen}{line_break}{before}{line_break}{after}z", terms)
    == found("x{hyphen}.z", terms)
  expect found("x{hyphen}{before} {after}z", terms) == found("x{hyphen}.z", terms)
}

test "invisible characters neither split words nor join them" {
  gaps = ["", " ", "-", "’", ".", "\n"]
  terms: List<Text> = ["x", "x-", "z"]
  pattern = gaps.flat_map(a => gaps.map(b => "_x{a}_{b}_z_, x_{a}{b}z, ")).join("")
  plain = found(pattern.replace("_", ""), ["x", "z"])
  for char in samples.basic_chars().filter(samples.is_invisible) {
    // A zero-width space is there to end a word, and a soft hyphen does more at the end of a line.
    if char is '\u{1f}' | '\u{ad}' | '\u{200b}' { continue }
    text = pattern.replace("_", "{char}{char}")
    expect found(text, ["x", "z"]) == plain
    expect_agreement(text, samples.unweighted(terms))
  }
}

test "each ASCII character and each usual quotation mark or dash bounds a word as noted" {
  chars = List.filled_by(128, code => Char(u8(code))) + "“”„«»‹›–—…•·£€°".char_list()
  expect_as_noted(chars.map(char => "x{char}z ").join(""), ["x", "z", "x z", "x-z", "x'z"])
}

test "case, accents and acronyms count as noted" {
  terms = "ac AC Ac S4C s4c tŷ Tŷ TŶ ty TY â Â tal tâl TÂL tàl dŵr-tân İzmir izmir ω Ω 12"
  expect_as_noted(
    "{terms} {unicode.nfd(terms)} dŵr-ta\u{302}n DŶ dŷ HAC",
    terms.words().map(term => copy term),
  )
}

test "an accented small letter doesn't match an acronym, and the dot on İ counts" {
  expect found("TŶ Tŷ Ty\u{302}", ["TŶ"]) == "TŶ"
  expect found("İzmir Izmir", ["İzmir"]) == "İzmir"
  expect found("İzmir Izmir", ["Izmir"]) == "Izmir"
}

test "any Welsh capitals make an acronym, which only matches in capitals and never mutates" {
  for letter in "A B C Ch D Dd E F Ff G Ng H I J L Ll M N O P Ph R Rh S T Th U W Y".words() {
    for acronym in ["{letter}AG", "A{letter}G", "CA{letter}", "{letter}Ll"] {
      (upper, lower) = (unicode.upper(acronym), unicode.lower(acronym))
      text = "{acronym} {upper} {lower} {upper[..1]}{lower[1..]} {lower[..1]}{upper[1..]}"
      for term in [acronym, upper] {
        expect found(text, [term]) == "{acronym}|{upper}"
        expect samples.unweighted([term]).forms.size == 1
        expect_as_noted(text, [term])
      }
    }
  }
}

test "in any phrase of two words, just the acronyms keep their capitals, as noted" {
  listed = [
    "TAW", "RhAG", "LlC", "CLl", "hA", "HA", "TŶ", "S4C", "(AC)", "AC-", "Y", "Ll", "5G", "ACau",
    "tŷ-",
  ]
  (first, second) = (each(listed), each(listed))
  gap = if first.ends_with("-") { each("", " ", "\n") } else { " \u{200e}" }
  text = spelled(first).flat_map(a => spelled(second).map(b => "{a}{gap}{b}")).join(", ")
  expect_as_noted(text, ["{first} {second}"])
}

// A word in several cases, mutated, with its accents apart, and split after its first letter.
fn spelled(word: Str) -> List<Text> {
  (upper, lower) = (unicode.upper(word), unicode.lower(word))
  (first, rest) = (word[..1], word[1..])
  [
    word,
    upper,
    lower,
    upper[..1] + lower[1..],
    lower[..1] + upper[1..],
    unicode.nfd(word),
    "D{rest}",
    "H{word}",
    "{first}\u{ad}\n{rest}",
    "{first}\u{ad}{lower[1..]}",
  ]
}

test "an acronym keeps its capitals after words that mutate, change length or end in a hyphen" {
  term = "gŵr cyn- ac TAW tŷ ÔL isel"
  lead = each("gŵr cyn- ac", "ŴR CYN-AC", "ngw\u{302}r cyn-\n Ac")
  for (rest, is_found) in [
    ("TAW tŷ ÔL isel", true),
    ("TAW TŶ ÔL ISEL", true),
    ("tAW tŷ ÔL isel", false),
    ("TAw tŷ ÔL isel", false),
    ("TAW tŷ ôL isel", false),
    ("TAW tŷ Ôl isel", false),
  ] {
    for text in [unicode.nfc("{lead} {rest}"), unicode.nfd("{lead} {rest}")] {
      expect found(text, [term]) == if is_found { text } else { "" }
      expect_as_noted(text, [term])
    }
  }
}

test "each Latin letter matches in either case, but in an acronym only as a capital" {
  for code in u32(0)..=0x10ffff {
    capital = Char.of(code) else continue
    if unicode.category(capital) != :uppercase_letter or unicode.script(capital) != :latin {
      continue
    }

    small = unicode.lower("{capital}")
    text = "X{capital} X{small}"
    is_newer = "\u{a7cb}\u{a7cc}\u{a7ce}\u{a7d2}\u{a7d4}\u{a7da}\u{a7dc}".contains("{capital}")
    expect found(text, ["x{small}"]) == if is_newer { "X{small}" } else { "X{capital}|X{small}" }
    expect found(text, ["X{capital}"]) == "X{capital}"
  }
}

test "each short run of white space is matched as noted" {
  blanks = ["", " ", "\t", "\r", "\n", "\u{a0}", "\u{2007}", "\u{202f}", "\u{2003}", "\u{c}"]
  runs = blanks.flat_map(a => blanks.flat_map(b => blanks.map(c => "{a}{b}{c}"))) + ["\r\n\r\n"]
  expect_as_noted(runs.map(run => "x{run}z").join("."), ["x z", "x\u{a0}z", "x", "z"])
}

fn places(text: Str, terms: [Text]) -> List<(Int, Int, Int)> {
  welsh = samples.unweighted(terms)
  expect_agreement(text, welsh)
  samples.triples(candidates.find(text.char_list(), welsh), welsh)
}

// Whatever is next to it, and whether it's in the text or a term, `other` does just as `usual`
// does.
fn expect_stands_for(other: Char, usual: Char) {
  beside = ["", "_", " ", "-", "'", ".", "\n", "\u{ad}", "\u{200e}"]
  text = beside.flat_map(a => beside.map(b => "x{a}_{b}z, gx{a}_{b}Z, ")).join("")
  terms = ["x", "z", "xz", "x z", "x-z", "x'z", "x_z", "x_", "_z", "g_x", "gx_z", "x-_z", "GX_Z"]
  expected = places(text.replace("_", "{usual}"), terms.map(term => term.replace("_", "{usual}")))
  for (in_text, in_term) in [(other, usual), (usual, other), (other, other)] {
    listed = terms.map(term => term.replace("_", "{in_term}"))
    expect places(text.replace("_", "{in_text}"), listed) == expected
  }
}

test "each kind of apostrophe is an apostrophe in every rule" {
  expect_stands_for(each('‘', '’', '\u{2bc}'), '\'')
}

test "each kind of hyphen, soft hyphen and line break is one in every rule" {
  for other in "\u{1e}\u{2010}\u{2011}".chars { expect_stands_for(other, '-') }
  for other in "\u{b}\u{2028}".chars { expect_stands_for(other, '\n') }
  expect_stands_for('\u{1f}', '\u{ad}')
}

test "a form feed is a line break, or part of the one that it follows" {
  line_break = each("", "\n", "\r", "\r\n", "\u{b}", "\u{2028}", "\u{c}") + "\u{c}"
  text = "x_z, x-_z, x\u{ad}_z, x_ _z, x-_\nz"
  terms: List<Text> = ["x", "z", "xz", "x z", "x-z"]
  expect found(text.replace("_", line_break), terms).replace(line_break, "\n")
    == found(text.replace("_", "\n"), terms)
  expect_agreement(text.replace("_", line_break), samples.unweighted(terms))
}

test "each kind of space is a space in every rule" {
  for char in samples.basic_chars() {
    if char is '\t' | '\u{a0}' | '\u{2000}'..='\u{200a}' | '\u{202f}' {
      expect_stands_for(char, ' ')
    }
  }
}

test "each short run of layout between two letters is matched as noted" {
  layout = ["", " ", "\r", "\n", "\u{c}", "\u{ad}", "\u{2060}", "-", "'"]
  first = each(layout) + each(layout)
  runs = layout.flat_map(a => layout.map(b => "{first}{a}{b}"))
  terms: List<Text> = ["x", "z", "xz", "x z", "x-z", "x- z", "x -z", "x'z", "x-", "-z"]
  expect_as_noted(runs.map(run => "x{run}z").join("."), terms)
}

test "a zero-width space is matched as noted, whatever layout is around it" {
  layout = ["", " ", "\n", "\u{ad}", "\u{2060}", "\u{200b}", "-", "\u{1e}", "'"]
  before = each(layout) + each(layout)
  runs = layout.flat_map(a => layout.map(b => "{before}\u{200b}{a}{b}"))
  terms: List<Text> = [
    "x",
    "z",
    "x z",
    "x-z",
    "x-",
    "-z",
    "x\u{200b}z",
    "x-\u{200b}z",
    "x- \u{200b}z",
    "X-\u{200b}Z",
  ]
  expect_as_noted(runs.map(run => "x{run}z.X{run}Z").join("."), terms)
}

test "a term is marked whole, wherever layout splits it in the text or in the list" {
  split = each("\u{ad}", "\u{200d}", "\u{200f}\u{2060}", "\u{ad}\n", "\u{ad}\u{200e} \r\n\t")
  for (term, form) in [
    ("cyngor sir", "nghyngor sir"),
    ("gŵr", "w\u{302}r"),
    ("llyfr", "lyfr"),
    ("chwe-deg", "chwe-deg"),
    ("RhAG", "RhAG"),
  ] {
    for text in splits(form, split) {
      expect found("{split}{text}{split}.", [term]) == text
      expect_as_noted(text, [term])
    }

    for listed in splits(term, split) {
      expect samples.unweighted([listed]).forms == samples.unweighted([term]).forms
    }
  }
}

// Puts `split` in each place in turn, apart from before a space, which a soft hyphen could swallow.
fn splits(text: Str, split: Str) -> List<Text> {
  chars = text.char_list()
  List
    .filled_by(chars.size, at => at)
    .filter(at => at > 0 and chars[at] != ' ')
    .map(at => "{Text.from_chars(chars[..at])}{split}{Text.from_chars(chars[at..])}")
}

fn expect_finds_itself(term: Str) {
  expect candidates.find(term.char_list(), samples.unweighted([term]))
    .any(each => each.start == 0 and each.end == term.char_count())
}

test "any term is found in a text that copies it" (term: Text) {
  trimmed = unicode.trim_where(term, samples.is_unseen)
  if tables.Phrase.of(trimmed) is not none { expect_finds_itself(trimmed) }
}

test "so is one that has an ohm sign, or accents of both kinds" {
  expect_finds_itself(each("10 k\u{2126}", "dŵr ta\u{302}n"))
}

test "so is one that has an accent under İ" { expect_finds_itself("İ\u{1dff}") }

test "so is each usual Latin letter, with each kind of accent added" {
  for letter in samples.basic_chars().filter(char => char < '\u{180}' and unicode.is_letter(char)) {
    for accent in "\u{302}\u{307}\u{323}\u{327}\u{332}\u{335}".chars {
      expect_finds_itself("{letter}{accent}")
    }
  }
}

test "accents of both kinds match only as they're listed, as noted" {
  expect_as_noted("Gwm tŷ dy\u{302}, Gwm ty\u{302} dŷ, wm tŷ dy\u{302}", ["Gwm tŷ dy\u{302}"])
}

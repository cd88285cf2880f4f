import ./samples

test "a spreadsheet's export is read, whatever other columns it has" {
  expect parse_terms("\u{feff}english,weight,term\r\ntax, 2, treth \r\n,,\r\nx,1,\"a, b\"\r\n")
    == [Term { term: "treth", weight: 2 }, Term { term: "a, b", weight: 1 }]
}

test "a blank term or a weight that isn't a positive whole number is refused" {
  row = each(",1", "\u{a0},1", "tal,0", "tal,-1", "tal,1.5", "tal,", "tal,9223372036854775808")
  expect parse_terms("term,weight\ntreth,1\n{row}\n") fails csv.RecordError { line: 3, .. }
}

test "a change may drop a letter, but has to have a name and an initial" {
  expect parse_mutations("name,initial,becomes\nsoft,g,\n")
    == [Mutation { name: "soft", initial: "g", becomes: "" }]
  expect parse_mutations(
    "name,initial,becomes\n{each("soft,,h", ",c,g")}\n"
  ) fails csv.RecordError { line: 2, .. }
}

test "a term or an initial in which nothing can be seen is refused" {
  for char in samples.unseen_chars() {
    expect parse_terms("term,weight\n\"{char}\",1\n") fails csv.RecordError { .. }
    expect parse_mutations("name,initial,becomes\nsoft,\"{char}\",h\n") fails csv.RecordError { .. }
  }
}

test "a variation selector isn't padding, but doesn't fill a cell either" {
  expect unpadded(" \u{fe0f} ") == ['\u{fe0f}']
  expect parse_terms("term,weight\n\u{fe0f},1\n") fails csv.RecordError { line: 2, .. }
}

test "a term is refused if it has a blank line inside it" {
  line_break = each("\n", "\r\n", "\r", "\u{b}", "\u{2028}", "\n\u{c}")
  blank = line_break + each("", " \t", "\u{200b}", "\u{ad}\u{2060}") + line_break
  for first in ["treth", "cyd-", "cyn\u{ad}"] {
    expect parse_terms("term,weight\n\"{first}{blank}dir\",1\n") fails csv.RecordError {
      line: 2,
      ..,
    }
  }

  expect parse_terms("term,weight\n\"{blank}treth{line_break}dir{blank}\u{200b}\",1\n").size == 1
}

test "a change is refused if what its initial becomes has a blank line inside it" {
  line_break = each("\n", "\r\n", "\r", "\u{b}", "\u{2028}", "\n\u{c}")
  blank = line_break + each("", " \t", "\u{200b}", "\u{ad}\u{2060}") + line_break
  rows = "name,initial,becomes\nsoft,b,f\nnasal,b,"
  for first in ["m", "m-", "m\u{ad}"] {
    expect parse_mutations("{rows}\"{first}{blank}h\"\n") fails csv.RecordError { line: 3, .. }
  }

  expect parse_mutations("{rows}\"{blank}m{line_break}h{blank}\u{200b}\"\n").size == 2
  expect parse_mutations("{rows}\"{blank}\"\n").size == 2
}

test "U+0085 and U+2029 make no blank line" {
  gap = each("\u{85}\u{85}", "\u{2029}\u{2029}")
  expect parse_terms("term,weight\n\"treth{gap}dir\",1\n").size == 1
}

fn triggers_in(text: Str) -> List<Trigger> { parse_triggers(text, samples.usual_mutations()) }

test "triggers are read like the other tables, and may repeat, and there may be none" {
  fy = Trigger { mutation: "nasal", word: "fy" }
  expect triggers_in("\u{feff}word,note,mutation\r\n fy ,my, nasal\r\n,,\r\nfy,,nasal\r\n")
    == [fy, fy]
  expect triggers_in("mutation,word\n") == []
  expect triggers_in(samples.triggers_csv).size == 23
  expect triggers_in("name,word\n") fails csv.RecordError { column: "mutation", .. }
}

test "a trigger's mutation has to be exactly a name in the table" {
  name = each("Nasal", "nasa", "nasal\u{200b}", "nasal\u{a0}")
  expect triggers_in("mutation,word\nnasal,fy\n{name},ym\n") fails UnknownMutation { .. }
  expect triggers_in("mutation,word\n,ym\n") fails csv.RecordError { line: 2, .. }
}

test "a trigger is refused if it's blank, only apostrophes, or more than one word" {
  blank = ["", "\u{a0}", "\u{1f}\u{200b}"]
  apostrophes = ["'", "‘’\u{2bc}", "\u{a0}'\u{2060}'\u{200b}"]
  split = ["yn fy", "yn\u{2009}fy", "yn\nfy", "y\u{ad}\nn", "ar- yn", "yn\u{c}fy", "' u"]
  for word in blank[..] + apostrophes + split {
    expect triggers_in("mutation,word\nnasal,\"{word}\"\n") fails csv.RecordError { line: 2, .. }
  }
}

test "nothing that can't be seen at either end gets a trigger refused" {
  for char in samples.unseen_chars() {
    expect triggers_in("mutation,word\nnasal,\"{char} {char}'u{char} {char}\"\n").size == 1
  }
}

test "a zero-width space makes a trigger two words, unless it's straight after a hyphen" {
  spaces = each("\u{200b}", "\u{ad}\u{200b}\u{200b}")
  expect triggers_in("mutation,word\nnasal,ar{spaces}y\n") fails csv.RecordError { line: 2, .. }
  expect triggers_in("mutation,word\nnasal,ar-{spaces}y\n").size == 1
}

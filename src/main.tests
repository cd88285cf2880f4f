// These tests run the real main, and the real Python, on a simulated machine.
import server/scenarios { CommandResult, run_command }
import ./old_module { Occurrence, OldModule, OldScan }
import ./samples

const terms_csv: Str = embed "../example/terms.csv"
const mark_command = "mark --terms terms --mutations mutations"
const triggers_command = "{mark_command} --triggers triggers"

const some_triggers = "nasal,fy\nnasal,yn\nnasal,ym\nnasal,YNG\naspirate,â\naspirate,ei\n"
  + "h-prothesis,ei\nh-prothesis,eu\nh-prothesis,'u\n"

// The machine starts with the example's terms and mutations, and no table of triggers.
fn with_tool(scene: fn()) {
  files: [(Str, [u8])] = [
    ("terms", terms_csv),
    ("mutations", samples.mutations_csv),
    ("text", "y dreth\n"),
  ]
  scenarios.run(main, autostart: false, files: files, scene)
}

// How `mark` is run. Each table is given as its rows, with no header.
data Setup {
  terms: Text,
  more_mutations: Text = "",  // These follow the example's, which every test has.
  triggers: Text? = none,
  include_triggers: Bool = false,
}

fn write_tables(setup: Setup) {
  scenarios.write_file("terms", "term,weight\n{setup.terms}")
  scenarios.write_file("mutations", samples.mutations_csv + setup.more_mutations)
  if setup.triggers is some(rows) { scenarios.write_file("triggers", "mutation,word\n{rows}") }
}

// Checks that the text is marked so, with or without the old scan, that it can be got back, and
// that
// --include-triggers leaves the report as it is. Returns the report.
fn expect_marked(setup: Setup, text: Str, marked: Str) -> Text {
  write_tables(setup)
  plain = if setup.triggers is none { mark_command } else { triggers_command }
  command = plain + if setup.include_triggers { " --include-triggers" } else { "" }

  compared = run_command(command, input: text)
  expect compared.exit_code == 0 and compared.stdout == marked
  expect run_command("{command} --no-compare", input: text) == CommandResult { stdout: marked }
  expect run_command("strip", input: marked) == CommandResult { stdout: text }
  if setup.include_triggers {
    expect compared.stderr == run_command(plain, input: text).stderr
  }

  compared.stderr
}

fn refused(message: Str) -> CommandResult {
  CommandResult { exit_code: 2, stderr: "termau: {message}\n" }
}

// **The command and its input**

test "a file or standard input is marked" with scenarios {
  with_tool(() => {
    expect run_command("{mark_command} text").stdout == "y \{dreth|treth}\n"
    expect run_command(mark_command, input: "am ofal iechyd meddwl").stdout
      == `am {ofal|gofal} {iechyd meddwl|iechyd meddwl}`
  })
}

test "--no-compare marks the same, with no old scan and no report" with scenarios {
  with_tool(() => {
    expect run_command("{mark_command} --no-compare text")
      == CommandResult { stdout: "y \{dreth|treth}\n" }
    expect OldModule.scan never called
  })
}

test "no text is printed if the scanners differ" with scenarios {
  with_tool(() => {
    OldModule.scan.answer_next(OldScan { occurrences: [], marked: [] })
    expect run_command("{mark_command} text")
      == CommandResult { exit_code: 1, stderr: "termau: the old and new scanners differ at 1:3\n" }
  })
}

test "no text is printed if the old module skips a term that nothing is in the way of"
    with scenarios {
  with_tool(() => {
    scenarios.write_file("terms", "term,weight\ndreth,1\n")
    found = Occurrence { start: 2, end: 7, form: 0 }
    OldModule.scan.answer_next(OldScan { occurrences: [found], marked: [] })
    expect run_command("{mark_command} text") == CommandResult {
      exit_code: 1,
      stderr: "termau: the old module's marks aren't its leftmost and longest occurrences\n",
    }
  })
}

test "stripping what was marked gives any text back" (before: Text, after: Text) with scenarios {
  text = "{before} y dreth\r\ngyngor {after}"
  with_tool(() => {
    marked = run_command(mark_command, input: text)
    expect marked.exit_code == 0 and marked.stdout.contains("|treth gyngor}")
    expect run_command("strip", input: marked.stdout) == CommandResult { stdout: text }
  })
}

test "a byte-order mark is kept, and changes no mark or message" (before: Text) with scenarios {
  text = "a{before} am ofal iechyd meddwl\nam ofal iechyd meddwl"
  with_tool(() => {
    plain = run_command(mark_command, input: text)
    expect run_command(mark_command, input: "\u{feff}{text}")
      == CommandResult { ..plain, stdout: "\u{feff}{plain.stdout}" }
    expect run_command("strip", input: "\u{feff}{text} }}")
      == run_command("strip", input: "{text} }}")
  })
}

test "a spreadsheet's terms mark a file that has a byte-order mark and CR LF" with scenarios {
  terms = "\u{feff}english,weight,term\r\ncounty council,2,cyngor sir\r\n"
    + "Flintshire,5, sir y Fflint \r\nthousand,1,mil\r\nbill,6,bil\r\n"
  stdout = "\u{feff}i gyngor \{sir y Fflint|sir y Fflint}\r\ndy \{fil|bil}\r\n"
  stderr = """
    1:3: "gyngor sir y Fflint"
      old: "gyngor sir" (soft form of cyngor sir, weight 2)
      new: "sir y Fflint" (sir y Fflint, weight 5)
      why: The old rule chose "cyngor sir" over "sir y Fflint" because it starts earlier. That gave a weight of 2, where 5 was possible.
    2:4: "fil"
      old: "fil" (soft form of mil, weight 1)
      new: "fil" (soft form of bil, weight 6)
      why: The old rule chose "mil" over "bil" because it is listed first. That gave a weight of 1, where 6 was possible.
    2 disagreements with the old marking. The total weight was 3, and is now 11.

    """
  with_tool(() => {
    scenarios.write_file("terms", terms)
    scenarios.write_file("text", "\u{feff}i gyngor sir y Fflint\r\ndy fil\r\n")
    expect run_command("{mark_command} text") == CommandResult { stdout, stderr }
  })
}

test "braces, bars and backslashes are escaped, in the text and in a label" with scenarios {
  setup = Setup { terms: "treth,2\nie|na,1\n" }
  (text, marked) = (`{treth} \ ie|na`, `\{{treth|treth}\} \\ {ie\|na|ie\|na}`)
  with_tool(() => { _ = expect_marked(setup, "{text}\n", "{marked}\n") })
}

// **What's refused**

test "bad input is refused, with its file and its place" with scenarios {
  with_tool(() => {
    expect run_command("{mark_command} lost") == refused("lost: no such file or folder")
    expect run_command("strip", input: "a\ntŷ}")
      == refused("standard input: 2:3: a mark or an escape is damaged")
    expect run_command("strip", input: "y \{dreth|treth}\ny \{tŷ} hwn\n")
      == refused("standard input: 2:6: a mark or an escape is damaged")

    scenarios.write_file("text", concat(["t", [0xe2], "l"]))
    expect run_command("{mark_command} text") == refused("text: it isn't UTF-8")

    scenarios.write_file("mutations", "name,initial,becomes\nsoft,,g\n")
    expect run_command(mark_command) == refused("mutations: initial: can't be blank, on line 2")

    scenarios.write_file("mutations", "name,initial,becomes\nsoft,b,f\nnasal,b,\"m\n\nh\"\n")
    expect run_command(mark_command, input: "y bae\n")
      == refused("mutations: becomes: can't have a blank line in it, on line 3")

    scenarios.write_file("terms", "term,weight\ntal,0\n")
    expect run_command(mark_command) == refused("terms: weight: has to be at least 1, on line 2")

    scenarios.write_file("terms", "term,weight\n\"treth\n\ndir\",1\n")
    expect run_command(mark_command)
      == refused("terms: term: can't have a blank line in it, on line 2")

    scenarios.write_file("terms", "term,weight\n\"\n\n\",1\n")
    expect run_command(mark_command) == refused("terms: term: can't be blank, on line 2")
  })
}

test "a bad table of triggers is refused, with its line or its cell" with scenarios {
  with_tool(() => {
    expect run_command(triggers_command) == refused("triggers: no such file or folder")
    for (row, message) in [
      ("Nasal,ym", "mutation: \"Nasal\" isn't a name in the mutations table"),
      ("nasal,yn fy", "word: can't have a space or a line break in it, on line 3"),
      ("nasal,yn\u{200b}fy", "word: can't have a space or a line break in it, on line 3"),
      ("nasal,", "word: can't be blank, on line 3"),
      ("nasal,'’", "word: can't be only apostrophes, on line 3"),
    ] {
      scenarios.write_file("triggers", "mutation,word\nnasal,fy\n{row}\n")
      expect run_command(triggers_command, input: "ym Mae Colwyn\n")
        == refused("triggers: {message}")
    }
  })
}

test "a table's option is refused if it's given twice, even with the same file" with scenarios {
  with_tool(() => {
    write_tables(Setup { terms: "treth,1\n", triggers: some_triggers })
    scenarios.write_file("more", "term,weight\nCymru,1\n")
    for name in ["terms", "mutations", "triggers"] {
      for again in ["--{name} more", "--{name}=more", "--no-compare --{name} {name}"] {
        expect run_command("{triggers_command} {again}", input: "treth Cymru\n")
          == refused("--{name} was given twice (see --help)")
      }
    }
  })
}

test "--include-triggers needs a table of triggers, which may have no rows" with scenarios {
  setup = Setup { terms: "Cymru,1\n", triggers: "", include_triggers: true }
  (text, marked) = ("yng Nghymru\n", "yng \{Nghymru|Cymru}\n")
  with_tool(() => {
    _ = expect_marked(setup, text, marked)
    for command in [mark_command, "mark --terms lost --mutations lost"] {
      expect run_command("{command} --include-triggers", input: text)
        == refused("--include-triggers needs --triggers (see --help)")
    }

    expect run_command("mark --help").stdout.contains("--include-triggers")
  })
}

// **Choosing among terms**

test "of equally heavy markings, the leftmost and then the longest is kept" with scenarios {
  setup = Setup { terms: "iechyd meddwl,3\ngofal iechyd,3\ntreth,1\ntir,1\ntreth dir,2\n" }
  marked = "am \{ofal iechyd|gofal iechyd} meddwl; y \{dreth dir|treth dir}\n"
  with_tool(() => {
    expect expect_marked(setup, "am ofal iechyd meddwl; y dreth dir\n", marked)
      == "0 disagreements with the old marking. The total weight was 5, and is now 5.\n"
  })
}

test "a term keeps its own spelling from another's mutated form that's no heavier" with scenarios {
  setup = Setup { terms: "clo,1\nglo,1\npil,2\nbil,2\n" }
  marked = `pwll {glo|glo}; y {clo|clo}; y {Bil|bil}; dau {fil|bil}`
  with_tool(() => {
    expect expect_marked(setup, "pwll glo; y clo; y Bil; dau fil", marked)
      == "0 disagreements with the old marking. The total weight was 6, and is now 6.\n"
  })
}

test "a heavier mutated form wins, though the old rule takes the unmutated one" with scenarios {
  with_tool(() => {
    for terms in ["clo,3\nglo,1\n", "glo,1\nclo,3\n"] {
      expect expect_marked(Setup { terms }, "dan glo\n", "dan \{glo|clo}\n") == """
        1:5: "glo"
          old: "glo" (glo, weight 1)
          new: "glo" (soft form of clo, weight 3)
          why: The old rule chose "glo" over "clo" because it is unmutated. That gave a weight of 1, where 3 was possible.
        1 disagreement with the old marking. The total weight was 1, and is now 3.

        """
    }
  })
}

// **Letters and acronyms**

test "a digraph is one letter, and an accent counts however it's written" with scenarios {
  setup = Setup { terms: "chwaraeon,1\nllys,1\ntâl,1\ngŵr,1\n" }
  text = "chwaraeon, ghwaraeon; dau lys; tal, dâl, DA\u{302}L; ei ŵr, ei w\u{302}r, ei wr\n"
  marked = "\{chwaraeon|chwaraeon}, ghwaraeon; dau \{lys|llys}; tal, \{dâl|tâl}, "
    + "\{DA\u{302}L|tâl}; ei \{ŵr|gŵr}, ei \{w\u{302}r|gŵr}, ei wr\n"
  with_tool(() => {
    expect expect_marked(setup, text, marked).ends_with("The total weight was 6, and is now 6.\n")
  })
}

test "an acronym in a phrase only matches in capitals, and stops it mutating if it's first"
    with scenarios {
  setup = Setup { terms: "AC lleol,3\nTAW ychwanegol,3\ncyfradd TAW,2\nGIG Cymru,4\n" }
  text = "cenedlaethol ac lleol, yr AC Lleol; daw ychwanegol, DAW ychwanegol, "
    + "TAW YCHWANEGOL\ny gyfradd TAW, y gyfradd taw; gig Cymru, IG Cymru, GIG cymru\n"
  marked = "cenedlaethol ac lleol, yr \{AC Lleol|AC lleol}; daw ychwanegol, DAW ychwanegol, "
    + "\{TAW YCHWANEGOL|TAW ychwanegol}\ny \{gyfradd TAW|cyfradd TAW}, y gyfradd taw; "
    + "gig Cymru, IG Cymru, \{GIG cymru|GIG Cymru}\n"
  with_tool(() => { _ = expect_marked(setup, text, marked) })
}

test "one capital doesn't make an acronym in a phrase" with scenarios {
  setup = Setup { terms: "Y Senedd,2\ncangen RhAG,3\ncangen,1\nffurflen Ll,1\n5G,1\n" }
  text = "yn y Senedd; cangen rhag; dwy gangen RhAG; CANGEN RHAG; ffurflen ll; 5g, 5G\n"
  marked = "yn \{y Senedd|Y Senedd}; \{cangen|cangen} rhag; dwy \{gangen RhAG|cangen RhAG}; "
    + "\{CANGEN RHAG|cangen RhAG}; \{ffurflen ll|ffurflen Ll}; 5g, \{5G|5G}\n"
  with_tool(() => { _ = expect_marked(setup, text, marked) })
}

test "the acronym RhAG isn't found in the word rhag" with scenarios {
  setup = Setup { terms: "RhAG,1\n" }
  with_tool(() => {
    _ = expect_marked(setup, "rhag ofn i RhAG", `rhag ofn i {RhAG|RhAG}`)
  })
}

// **Layout**

test "neither half of a word is marked, across a line's end or an invisible character"
    with scenarios {
  setup = Setup { terms: "pwyllgor,1\ntal,1\ncyd-,1\n" }
  text = "cyd-\nbwyllgor, me\u{ad}\r\n  tal, tal-\naith, me\u{200e}tal, tal\u{feff}aith"
  with_tool(() => { _ = expect_marked(setup, text, text) })
}

test "no mark begins after a word processor's hyphen, or a page break in a word" with scenarios {
  setup = Setup { terms: "pwyllgor,1\ntal,1\ncyd,1\n" }
  text = "cyd\u{1e}bwyllgor, cyd-\n\u{c}bwyllgor, cyd-\u{b}bwyllgor, cyd-\u{2028}bwyllgor, "
    + "cyd-\u{c}bwyllgor, me\u{1f}tal, me\u{1f}\ntal, tal\u{1f}aith, "
    + "cyd-\n\n\u{c}bwyllgor\n"
  marked = "cyd\u{1e}bwyllgor, cyd-\n\u{c}bwyllgor, cyd-\u{b}bwyllgor, cyd-\u{2028}bwyllgor, "
    + "cyd-\u{c}bwyllgor, me\u{1f}tal, me\u{1f}\ntal, tal\u{1f}aith, "
    + "\{cyd|cyd}-\n\n\u{c}\{bwyllgor|pwyllgor}\n"
  with_tool(() => { _ = expect_marked(setup, text, marked) })
}

test "a mark holds the soft hyphens and joiners inside its term, and no others" with scenarios {
  setup = Setup { terms: "cyngor,1\ncyngor sir,3\npwyll\u{ad}gor,1\ntal,1\n" }
  text = "cyn\u{ad}gor, y gyn\u{2060}gor\u{200e} sir, cyn\u{ad}\r\n  gor, "
    + "\u{ad}cyngor\u{ad}. cyn-\ngor, cyn\u{ad}\n\ngor, pwyllgor, me\u{ad}tal, "
    + "cyn\u{2060}gor, cyn\u{ad}\ngor\n"
  marked = "\{cyn\u{ad}gor|cyngor}, y \{gyn\u{2060}gor\u{200e} sir|cyngor sir}, "
    + "\{cyn\u{ad}\r\n  gor|cyngor}, \u{ad}\{cyngor|cyngor}\u{ad}. cyn-\ngor, "
    + "cyn\u{ad}\n\ngor, \{pwyllgor|pwyll\u{ad}gor}, me\u{ad}tal, "
    + "\{cyn\u{2060}gor|cyngor}, \{cyn\u{ad}\ngor|cyngor}\n"
  with_tool(() => { _ = expect_marked(setup, text, marked) })
}

test "white space after a hyphen doesn't hide a term" with scenarios {
  setup = Setup { terms: "cyd-bwyllgor,3\npwyllgor,1\ncyn- ac ôl-ofal,2\n" }
  text = "y cyd-\n  bwyllgor, dau gyd\u{1e}bwyllgor, cyd- bwyllgor, cyd-\n\nbwyllgor, "
    + "cyn-\nac ôl-ofal, cyd-\nbwyllgor\n"
  marked = "y \{cyd-\n  bwyllgor|cyd-bwyllgor}, dau \{gyd\u{1e}bwyllgor|cyd-bwyllgor}, "
    + "\{cyd- bwyllgor|cyd-bwyllgor}, cyd-\n\n\{bwyllgor|pwyllgor}, "
    + "\{cyn-\nac ôl-ofal|cyn- ac ôl-ofal}, \{cyd-\nbwyllgor|cyd-bwyllgor}\n"
  with_tool(() => { _ = expect_marked(setup, text, marked) })
}

test "other apostrophes, spaces and line breaks don't hide a term" with scenarios {
  setup = Setup { terms: "Cymru,1\ncyngor sir,3\ntŷ'r cyffredin,2\nch,1\n" }
  text = "yng Nghymru\u{2bc}n, tŷ\u{2bc}r cyffredin, a\u{2bc}ch cyngor\u{2009}sir, "
    + "cyngor\u{b}sir, cyngor\n\u{c}sir, cyngor\u{b}\u{b}sir\n"
  marked = "yng \{Nghymru|Cymru}\u{2bc}n, \{tŷ\u{2bc}r cyffredin|tŷ'r cyffredin}, "
    + "a\u{2bc}ch \{cyngor\u{2009}sir|cyngor sir}, \{cyngor\u{b}sir|cyngor sir}, "
    + "\{cyngor\n\u{c}sir|cyngor sir}, cyngor\u{b}\u{b}sir\n"
  with_tool(() => { _ = expect_marked(setup, text, marked) })
}

test "a zero-width space ends a word, unless it's straight after a hyphen" with scenarios {
  setup = Setup { terms: "bae,1\ncyd-bwyllgor,3\npwyllgor,5\n" }
  text = "Mae cyd-\u{200b}bwyllgor, is-\u{200b}bwyllgor, dau\u{200b}bwyllgor\n"
  marked = "\{Mae|bae} \{cyd-\u{200b}bwyllgor|cyd-bwyllgor}, is-\u{200b}bwyllgor, "
    + "dau\u{200b}\{bwyllgor|pwyllgor}\n"
  with_tool(() => { _ = expect_marked(setup, text, marked) })
}

test "a zero-width space is a space in a phrase, after a trigger and on a blank line"
    with scenarios {
  setup = Setup {
    terms: "treth,2\ncyngor,1\ntreth gyngor,6\nCymru,1\npwyllgor,1\n",
    triggers: some_triggers,
    include_triggers: true,
  }

  text = "treth\u{200b} gyngor; yng \u{200b}\u{200b}Nghymru; treth\u{200b}gyngor; "
    + "treth\n\u{200b}\ngyngor; is-\u{200b}bwyllgor\n"
  marked = "\{treth\u{200b} gyngor|treth gyngor}; \{yng \u{200b}\u{200b}Nghymru|Cymru}; "
    + "\{treth\u{200b}gyngor|treth gyngor}; \{treth|treth}\n\u{200b}\n\{gyngor|cyngor}; "
    + "is-\u{200b}bwyllgor\n"
  with_tool(() => {
    expect expect_marked(setup, text, marked)
      == "0 disagreements with the old marking. The total weight was 16, and is now 16.\n"
  })
}

test "a zero-width space joins a trigger or a form to a hyphen before it" with scenarios {
  setup = Setup {
    terms: "treth,2\ncyd-bwyllgor,3\n",
    triggers: some_triggers,
    include_triggers: true,
  }

  text = "ad-\u{200b}ei threth; am\u{200b}ei\u{200b}threth\n"
    + "fy nghyd-\u{200b}bwyllgor; nghyd-\nbwyllgor\n"
  marked = "ad-\u{200b}ei threth; am\u{200b}\{ei\u{200b}threth|treth}\n"
    + "\{fy nghyd-\u{200b}bwyllgor|cyd-bwyllgor}; nghyd-\nbwyllgor\n"
  with_tool(() => {
    expect expect_marked(setup, text, marked) == """
      1:8: no trigger before "threth" (aspirate form of treth), 1 in all
      2:21: no trigger before "nghyd- bwyllgor" (nasal form of cyd-bwyllgor), 1 in all
      0 disagreements with the old marking. The total weight was 5, and is now 5.

      """
  })
}

// **Labels**

test "a label has none of its cell's line breaks or padding, and is otherwise as listed"
    with scenarios {
  setup = Setup {
    terms: "\"treth\n\",2\n\"cyngor \r\n sir\",3\n\u{200e}Cymru\u{a0},1\n\"cyd-\nbwyllgor\",1\n"
      + "\"go\u{ad}\nfal\",1\ntai\u{a0}haf,1\n",
  }

  text = "y dreth hon\ncyngor sir, Cymru, cyd-bwyllgor, gofal, tai haf\n"
  marked = "y \{dreth|treth} hon\n\{cyngor sir|cyngor sir}, \{Cymru|Cymru}, "
    + "\{cyd-bwyllgor|cyd-bwyllgor}, \{gofal|go\u{ad}fal}, \{tai haf|tai\u{a0}haf}\n"
  with_tool(() => { _ = expect_marked(setup, text, marked) })
}

// **Triggers**

test "everyday words aren't marked as nasal forms, and the report says what was left out"
    with scenarios {
  setup = Setup { terms: "bil,5\nbae,1\nmil,1\n", triggers: some_triggers }
  text = "Mae mil o bunnoedd yn fy mil, ac mae'r bil am fae arall ym Mae Colwyn.\n"
  marked = "Mae \{mil|mil} o bunnoedd yn fy \{mil|bil}, ac mae'r \{bil|bil} am \{fae|bae} "
    + "arall ym \{Mae|bae} Colwyn.\n"
  with_tool(() => {
    expect expect_marked(setup, text, marked) == """
      1:26: "mil"
        old: "mil" (mil, weight 1)
        new: "mil" (nasal form of bil, weight 5)
        why: The old rule chose "mil" over "bil" because it is unmutated. That gave a weight of 1, where 5 was possible.
      1:1: no trigger before "Mae" (nasal form of bae), 2 in all
      1:5: no trigger before "mil" (nasal form of bil), 1 in all
      1 disagreement with the old marking. The total weight was 9, and is now 13.

      """
  })
}

test "what's left out hides no term, and a trigger works from inside a mark" with scenarios {
  setup = Setup {
    terms: "Bae Caerdydd,9\nCaerdydd,1\nCaerdydd Canolog,2\ncanolog,3\nbuddsoddi yng,2\n",
    triggers: some_triggers,
  }

  text = "Mae Caerdydd Canolog am fuddsoddi yng Nghaerdydd ac ym Mae Caerdydd.\n"
  marked = "Mae \{Caerdydd|Caerdydd} \{Canolog|canolog} am \{fuddsoddi yng|buddsoddi yng} "
    + "\{Nghaerdydd|Caerdydd} ac ym \{Mae Caerdydd|Bae Caerdydd}.\n"
  ending = """
    where 4 was possible.
    1:1: no trigger before "Mae Caerdydd" (nasal form of Bae Caerdydd), 1 in all
    1 disagreement with the old marking. The total weight was 14, and is now 16.

    """
  with_tool(() => { expect expect_marked(setup, text, marked).ends_with(ending) })
}

test "a spelling counts if any of its mutations does, and the report names the first"
    with scenarios {
  setup = Setup {
    terms: "telir grant,1\ntelir,2\n",
    more_mutations: "mixed,t,th\n",
    triggers: "mixed,ni\nmixed,na\naspirate,a\naspirate,na\naspirate,a\n",
  }

  text = "Ni thelir grant; na thelir; a thelir; pan thelir; pan delir\n"
  marked = "Ni \{thelir|telir} grant; na \{thelir|telir}; a \{thelir|telir}; pan thelir; "
    + "pan \{delir|telir}\n"
  ending = """
      new: "thelir" (mixed form of telir, weight 2)
      why: The old rule chose "telir grant" over "telir" because it is longer. That gave a weight of 1, where 2 was possible.
    1:43: no trigger before "thelir" (aspirate form of telir), 1 in all
    1 disagreement with the old marking. The total weight was 7, and is now 8.

    """
  with_tool(() => {
    expect expect_marked(setup, text, marked).ends_with(ending)
    expect run_command(triggers_command, input: "na thelir grant").stderr
      .contains(`new: "thelir" (aspirate form`)
  })
}

test "only a space, opening quotation marks and brackets may follow a trigger" with scenarios {
  setup = Setup { terms: "Cymru,1\ntreth,2\n", triggers: some_triggers }
  cut_off = "yng, Nghymru; yng ( Nghymru; yng(Nghymru); yng\n\nNghymru; hyn nhreth; ar-yn nhreth; "
  text = "Yng\r\n  Nghymru; y\u{ad}ng\u{a0}(“Nghymru”); 'yng ‘Nghymru’; {cut_off}"
    + "a\u{302} threth; a threth; fy threth\n"
  marked = "Yng\r\n  \{Nghymru|Cymru}; y\u{ad}ng\u{a0}(“\{Nghymru|Cymru}”); "
    + "'yng ‘\{Nghymru|Cymru}’; {cut_off}a\u{302} \{threth|treth}; a threth; fy threth\n"
  with_tool(() => {
    expect expect_marked(setup, text, marked)
      .contains("(nasal form of treth), 4 in all\n0 disagreements")
  })
}

test "a trigger that begins with an apostrophe is only found as an ending" with scenarios {
  setup = Setup { terms: "incwm,2\ntreth,2\n", triggers: some_triggers }
  text = "eu hincwm a'u hincwm, O’U HINCWM; 'u hincwm; neu hincwm; "
    + "ei hincwm, ei threth, eu threth\n"
  marked = "eu \{hincwm|incwm} a'u \{hincwm|incwm}, O’U \{HINCWM|incwm}; 'u hincwm; neu hincwm; "
    + "ei \{hincwm|incwm}, ei \{threth|treth}, eu threth\n"
  with_tool(() => { _ = expect_marked(setup, text, marked) })
}

test "with no triggers, or an empty table, a mutated form counts anywhere" with scenarios {
  setup = Setup { terms: "bae,1\n", triggers: "" }
  (text, marked) = ("Mae bae", `{Mae|bae} {bae|bae}`)
  with_tool(() => {
    expect expect_marked(setup, text, marked)
      == expect_marked(Setup { ..setup, triggers: none }, text, marked)
  })
}

// **Taking triggers into marks**

test "--include-triggers begins a mark at the trigger that its form needs" with scenarios {
  setup = Setup {
    terms: "Cymru,1\nBae Caerdydd,4\ntreth,2\nincwm,2\n",
    triggers: some_triggers,
    include_triggers: true,
  }

  text = "Yng Nghymru, ym Mae Caerdydd: ei threth, eu hincwm, ei dreth, fy incwm, i Nghymru.\n"
  marked = "\{Yng Nghymru|Cymru}, \{ym Mae Caerdydd|Bae Caerdydd}: \{ei threth|treth}, "
    + "\{eu hincwm|incwm}, ei \{dreth|treth}, fy \{incwm|incwm}, i Nghymru.\n"
  with_tool(() => {
    expect expect_marked(setup, text, marked) == """
      1:75: no trigger before "Nghymru" (nasal form of Cymru), 1 in all
      0 disagreements with the old marking. The total weight was 13, and is now 13.

      """
  })
}

test "a mark holds all that's between its trigger and its form, as written" with scenarios {
  setup = Setup { terms: "Cymru,1\ntreth,2\n", triggers: some_triggers, include_triggers: true }
  text = "YNG\r\n  NGHYMRU; y\u{ad}ng\u{a0}(“Nghymru”); 'yng Nghymru'; \{a\u{302} threth}\n"
  marked = "\{YNG\r\n  NGHYMRU|Cymru}; \{y\u{ad}ng\u{a0}(“Nghymru|Cymru}”); "
    + "'\{yng Nghymru|Cymru}'; \\\{\{a\u{302} threth|treth}\\}\n"
  with_tool(() => { _ = expect_marked(setup, text, marked) })
}

test "a trigger that's taken in adds no weight, and moves no place in the report" with scenarios {
  setup = Setup {
    terms: "treth,3\ntreth incwm,4\nincwm,2\n",
    triggers: some_triggers,
    include_triggers: true,
  }

  marked = "Dyma \{fy nhreth|treth} \{incwm|incwm}.\n"
  with_tool(() => {
    expect expect_marked(setup, "Dyma fy nhreth incwm.\n", marked) == """
      1:9: "nhreth incwm"
        old: "nhreth incwm" (nasal form of treth incwm, weight 4)
        new: "nhreth" (nasal form of treth, weight 3)
        new: "incwm" (incwm, weight 2)
        why: The old rule chose "treth incwm" over "treth" because it is longer. That gave a weight of 4, where 5 was possible.
      1 disagreement with the old marking. The total weight was 4, and is now 5.

      """
  })
}

test "a form that needs no trigger takes none in" with scenarios {
  setup = Setup {
    terms: "treth,2\nbil,1\nmil,5\nbae,1\n",
    more_mutations: "mixed,t,th\n",
    triggers: some_triggers,
    include_triggers: true,
  }

  text = "ei threth; fy nhreth; fy mil; fy mae\n"
  marked = "ei \{threth|treth}; \{fy nhreth|treth}; fy \{mil|mil}; \{fy mae|bae}\n"
  with_tool(() => { _ = expect_marked(setup, text, marked) })
}

test "a trigger isn't taken in from another mark, or across one" with scenarios {
  with_tool(() => {
    for (term, text, marked) in [
      ("buddsoddi yng", "fuddsoddi yng Nghymru", `{fuddsoddi yng|buddsoddi yng} {Nghymru|Cymru}`),
      ("yng", "yng Nghymru", `{yng|yng} {Nghymru|Cymru}`),
      ("(", "yng (“Nghymru", `yng {(|(}“{Nghymru|Cymru}`),
      ("byw", "byw yng Nghymru", `{byw|byw} {yng Nghymru|Cymru}`),
    ] {
      setup = Setup {
        terms: "Cymru,1\n{term},1\n",
        triggers: some_triggers,
        include_triggers: true,
      }

      _ = expect_marked(setup, text, marked)
    }
  })
}

test "an ending isn't taken in, but a trigger that's its whole word is" with scenarios {
  setup = Setup {
    terms: "incwm,1\n",
    triggers: "{some_triggers}h-prothesis,o'u\n",
    include_triggers: true,
  }

  text = "a'u hincwm, o’u hincwm, i\u{ad}\n'u hincwm"
  marked = "a'u \{hincwm|incwm}, \{o’u hincwm|incwm}, i\u{ad}\n'u \{hincwm|incwm}"
  with_tool(() => { _ = expect_marked(setup, text, marked) })
}

test "a trigger that can't be taken in still lets its form count" with scenarios {
  setup = Setup {
    terms: "buddsoddi yng,2\nCymru,1\ntreth,2\nincwm,2\n",
    triggers: "{some_triggers}aspirate,'i\nh-prothesis,o'u\n",
    include_triggers: true,
  }

  text = "am fuddsoddi yng Nghymru; a'i threth; a'u hincwm; o'u hincwm\n"
  marked = "am \{fuddsoddi yng|buddsoddi yng} \{Nghymru|Cymru}; a'i \{threth|treth}; "
    + "a'u \{hincwm|incwm}; \{o'u hincwm|incwm}\n"
  with_tool(() => {
    expect expect_marked(setup, text, marked)
      == "0 disagreements with the old marking. The total weight was 9, and is now 9.\n"
  })
}

test "of a form's own triggers, the longest that's in no other mark is taken in" with scenarios {
  setup = Setup {
    terms: "treth,1\nincwm,1\nam eu,1\n",
    triggers: "{some_triggers}aspirate,eu/ei\n",
    include_triggers: true,
  }

  text = "eu/ei threth, eu/ei hincwm, am eu/ei threth"
  marked = `{eu/ei threth|treth}, eu/{ei hincwm|incwm}, {am eu|am eu}/{ei threth|treth}`
  with_tool(() => { _ = expect_marked(setup, text, marked) })
}

// **The report**

test "the report goes to standard error, and an empty text has one too" with scenarios {
  with_tool(() => {
    expect run_command(mark_command) == CommandResult {
      stderr: "0 disagreements with the old marking. The total weight was 0, and is now 0.\n",
    }
  })
}

test "a report's lines don't end at a vertical tab or a form feed" with scenarios {
  setup = Setup { terms: "gofal,1\ngofal iechyd,3\niechyd meddwl,8\n" }
  text = "Un\u{b}dau\nam\u{c}o\u{ad}fal iech\u{ad}yd medd\u{ad}\nwl\n"
  marked = "Un\u{b}dau\nam\u{c}\{o\u{ad}fal|gofal} \{iech\u{ad}yd medd\u{ad}\nwl|iechyd meddwl}\n"
  with_tool(() => {
    expect expect_marked(setup, text, marked).starts_with("2:4: ")
  })
}

test "the report shows words as they're read, and the marked text keeps every character"
    with scenarios {
  setup = Setup {
    terms: "go\u{1f}fal,1\ngofal iechyd,3\niechyd meddwl,8\ncyd-bwyllgor,1\n",
    triggers: some_triggers,
  }

  text = "go\u{1f}fal\u{200e} iech\u{ad}yd medd\u{ad}\nwl; nghyd\u{1e}bwyllgor\n"
  marked = "\{go\u{1f}fal|go\u{1f}fal}\u{200e} \{iech\u{ad}yd medd\u{ad}\nwl|iechyd meddwl}; "
    + "nghyd\u{1e}bwyllgor\n"
  with_tool(() => {
    expect expect_marked(setup, text, marked) == """
      1:1: "gofal iechyd meddwl"
        old: "gofal iechyd" (gofal iechyd, weight 3)
        new: "gofal" (gofal, weight 1)
        new: "iechyd meddwl" (iechyd meddwl, weight 8)
        why: The old rule chose "gofal iechyd" over "gofal" because it is longer. That gave a weight of 3, where 9 was possible.
      2:5: no trigger before "nghyd-bwyllgor" (nasal form of cyd-bwyllgor), 1 in all
      1 disagreement with the old marking. The total weight was 3, and is now 9.

      """
  })
}

// These tests run the real main, and the real Python, on a simulated machine.
import server/scenarios { CommandResult, run_command }
import ./old_module { Occurrence, OldModule, OldScan }
import ./samples

const terms_csv: Str = embed "../example/terms.csv"
const mark_command = "mark --terms terms --mutations mutations"

fn with_tool(scene: fn()) {
  files: [(Str, [u8])] = [
    ("terms", terms_csv),
    ("mutations", samples.mutations_csv),
    ("text", "y dreth\n"),
  ]
  scenarios.run(main, autostart: false, files: files, scene)
}

fn refused(message: Str) -> CommandResult {
  CommandResult { exit_code: 2, stderr: "termau: {message}\n" }
}

test "a file or standard input is marked" with scenarios {
  with_tool(() => {
    expect run_command("{mark_command} text").stdout == "y \{dreth|treth}\n"
    expect run_command(mark_command, input: "am ofal iechyd meddwl").stdout
      == `am {ofal|gofal} {iechyd meddwl|iechyd meddwl}`
  })
}

test "the report goes to standard error, and an empty text has one too" with scenarios {
  with_tool(() => {
    expect run_command(mark_command) == CommandResult {
      stderr: "0 disagreements with the old marking. The total weight was 0, and is now 0.\n",
    }
  })
}

test "--no-compare marks the same, with no old scan and no report" with scenarios {
  with_tool(() => {
    expect run_command("{mark_command} --no-compare text")
      == CommandResult { stdout: "y \{dreth|treth}\n" }
    expect OldModule.scan never called
  })
}

test "no text is printed if the scanners differ" with scenarios {
  with_tool(() => {
    OldModule.scan.answer_next(OldScan { occurrences: [], marked: [] })
    expect run_command("{mark_command} text")
      == CommandResult { exit_code: 1, stderr: "termau: the old and new scanners differ at 1:3\n" }
  })
}

test "no text is printed if the old module skips a term that nothing is in the way of"
    with scenarios {
  with_tool(() => {
    scenarios.write_file("terms", "term,weight\ndreth,1\n")
    found = Occurrence { start: 2, end: 7, form: 0 }
    OldModule.scan.answer_next(OldScan { occurrences: [found], marked: [] })
    expect run_command("{mark_command} text") == CommandResult {
      exit_code: 1,
      stderr: "termau: the old module's marks aren't its leftmost and longest occurrences\n",
    }
  })
}

test "stripping what was marked gives any text back" (before: Text, after: Text) with scenarios {
  text = "{before} y dreth\r\ngyngor {after}"
  with_tool(() => {
    marked = run_command(mark_command, input: text)
    expect marked.exit_code == 0 and marked.stdout.contains("|treth gyngor}")
    expect run_command("strip", input: marked.stdout) == CommandResult { stdout: text }
  })
}

test "bad input is refused, with its file and its place" with scenarios {
  with_tool(() => {
    expect run_command("{mark_command} lost") == refused("lost: no such file or folder")
    expect run_command("strip", input: "a\ntŷ}")
      == refused("standard input: 2:3: a mark or an escape is damaged")

    scenarios.write_file("text", concat(["t", [0xe2], "l"]))
    expect run_command("{mark_command} text") == refused("text: it isn't UTF-8")

    scenarios.write_file("mutations", "name,initial,becomes\nsoft,,g\n")
    expect run_command(mark_command) == refused("mutations: initial: can't be blank, on line 2")

    scenarios.write_file("terms", "term,weight\ntal,0\n")
    expect run_command(mark_command) == refused("terms: weight: has to be at least 1, on line 2")
  })
}

test "a byte-order mark is kept, and changes no mark or message" (before: Text) with scenarios {
  text = "a{before} am ofal iechyd meddwl\nam ofal iechyd meddwl"
  with_tool(() => {
    plain = run_command(mark_command, input: text)
    expect run_command(mark_command, input: "\u{feff}{text}")
      == CommandResult { ..plain, stdout: "\u{feff}{plain.stdout}" }
    expect run_command("strip", input: "\u{feff}{text} }}")
      == run_command("strip", input: "{text} }}")
  })
}

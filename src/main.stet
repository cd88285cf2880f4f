// termau mark --terms FILE --mutations FILE [--triggers FILE [--include-triggers]]
//             [--no-compare] [TEXT]
// termau strip [TEXT]
import cli
import io
import system
import ./comparison
import ./glossary { Glossary }
import ./marking { Marking }
import ./positions { Lines }
import ./report
import ./tables { Trigger }
import ./triggers { Triggers }

// So the claims on `mark` and `strip` cover all that's printed, apart from the help.
claim never uses Stdout except [mark, strip, cli.read, cli.report]
claim never uses Stdout except [print, cli.read, cli.report]

// Marks approved terms in Welsh text. Reads standard input if no text is named.
type Command =
  | mark(text: cli.File?, MarkOptions)  // print the text with its terms marked
  | strip(text: cli.File?)              // print a marked text without its marks

data MarkOptions {
  terms: cli.File,         // a CSV file with the columns term and weight
  mutations: cli.File,     // a CSV file with the columns name, initial and becomes
  triggers: cli.File?,     // a CSV file with the columns mutation and word
  include_triggers: Bool,  // begin a mark at the trigger that its form needs
  no_compare: Bool,        // skip the old scan, which is slow, and the report on standard error
} where triggers is not none or not include_triggers, "--include-triggers needs --triggers"

Command is cli.Cli

MarkOptions is cli.Cli {
  terms as "--terms FILE", mutations as "--mutations FILE", triggers as "--triggers FILE"
}

table Problem | exit_code: u8 {
  mismatch    | 1
  bad_input   | 2
  lost_output | 3
}

type Failure { problem: Problem, message: Text }

fn bad_input(file: cli.File?, reason: Str) -> Failure {
  Failure { problem: :bad_input, message: "{file?.text() else "standard input"}: {reason}" }
}

fn read_text(file: cli.File?) -> Text {
  // Nothing is tidied away, not even a byte-order mark or a CR.
  claim if succeeds {
    any io.Reader.read_all(_, _) returned contents { result.bytes == contents }
  }

  bytes = io.reader_or_stdin(file?.path()).read_all() catch e {
    fail Failure { problem: :bad_input, message: "{e.unquoted()}" }
  }

  bytes.into_text() else fail bad_input(file, "it isn't UTF-8")
}

fn read_tables(options: MarkOptions) -> (Glossary, Triggers) {
  terms_csv = read_text(options.terms)
  terms = tables.parse_terms(terms_csv) catch e { fail bad_input(options.terms, "{e}") }
  mutations_csv = read_text(options.mutations)
  mutations = tables.parse_mutations(mutations_csv) catch e {
    fail bad_input(options.mutations, "{e}")
  }

  var rows = List<Trigger>()
  if options.triggers is some(file) {
    triggers_csv = read_text(file)
    rows = tables.parse_triggers(triggers_csv, mutations) catch e { fail bad_input(file, "{e}") }
  }

  (Glossary(terms, mutations), Triggers(rows))
}

fn print(text: Str) {
  claim if succeeds { io.printed() == text }

  io.write_stdout(text) catch e {
    fail Failure { problem: :lost_output, message: "the output is incomplete: {e.unquoted()}" }
  }
}

fn compare(marked: Marking) -> Text {
  old_marks = comparison.old_marks(marked) catch e {
    message = match e {
      :scanners_differ(at) => "the old and new scanners differ at {Lines(marked.text).locate(at)}"
      :invalid_marking => "the old module's marks aren't its leftmost and longest occurrences"
    }

    fail Failure { problem: :mismatch, message }
  }

  report.explain(marked, old_marks)
}

fn mark(file: cli.File?, options: MarkOptions) {
  // **What's printed is the text that was read, with just its chosen terms marked.**
  claim if succeeds { print.calls.size == 1 }
  claim Marking.new.calls.size <= 1
  claim before print(output) {
    any Marking.new(source, terms, causes) returned chosen {
      chosen.is_shown_by(output.char_list(), options.include_triggers)
        and marking.is_harmless(output.char_list(), source.char_list())
        and read_text(file) returned source
        and read_tables(options) returned (terms, causes)
    }
  }

  // Nothing is printed unless the old module's answer has passed its check.
  claim before print(_) { options.no_compare or comparison.old_marks returned _ }
  claim if succeeds and not options.no_compare {
    any report.explain(_, _) returned explained { Stderr.write(explained) returned :done }
  }

  (approved, listed_triggers) = read_tables(options)
  marked = Marking(read_text(file), approved, listed_triggers)
  if options.no_compare { return print(marked.annotated(options.include_triggers)) }

  // This comes first, so that nothing is printed if the scanners differ.
  explanation = compare(marked)
  print(marked.annotated(options.include_triggers))
  if Stderr.write(explanation) is not :done {
    fail Failure { problem: :lost_output, message: "the report is incomplete" }
  }
}

fn strip(file: cli.File?) {
  claim if succeeds { print.calls.size == 1 }
  claim before print(output) {
    any read_text(named) returned input {
      named == file and marking.unannotated(input) returned output
    }
  }

  annotated = read_text(file)
  text = marking.unannotated(annotated) catch e {
    place = Lines(annotated.char_list()).locate(e.at)
    fail bad_input(file, "{place}: a mark or an escape is damaged")
  }

  print(text)
}

fn run(command: Command) {
  match command {
    :mark(file, options) => mark(file, options)
    :strip(file) => strip(file)
  }
}

fn main() -> u8 {
  command = cli.read<Command>("termau", reject_repeats: true) catch e { return cli.report(e) }
  run(command) catch failure {
    return io.report(failure.problem.exit_code, "termau: {system.unquoted_line(failure.message)}")
  }

  0
}

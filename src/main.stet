// The `beans` command. It exits with 1 for a mistake in the errand, with 2 for a wrong command line
// or an errand that can't be read, and with 3 if the output couldn't be written.
import cli
import io
import printf
import ./grammar
import ./ledger { Cell }
import ./market { Outcome }
import ./replay
import ./report
import ./seller { Mistake }
import ./still

// Runs an errand through the market, where each cacao bean buys one pixel. Prices are invented.
type Command =
  | draw(errand: cli.FileOrDash, Draw)  // draw the errand as an SVG
  | why(errand: cli.FileOrDash, column: Int, row: Int)  // name the line that placed a pixel
  | count(errand: cli.FileOrDash)  // count the pouch and the mat after each sentence
  | prices  // list what the market sells

data Draw {
  still: Bool,     // draw only the finished mat
  out: cli.File?,  // save to this file, and not to standard output
}

Command is cli.Cli
Draw is cli.Cli { out as "-o --out" }

type Failure { exit_code: u8, message: Text }

// An errand's bytes, and the file that they came from, unless they were piped or typed.
type Source { bytes: List<u8>, file: io.Stat? }

fn read_source(file: cli.FileOrDash) -> Source {
  {
    if file.path() is some(path) {
      Source { bytes: io.reader(path).read_all(), file: io.stat(path) }
    } else if io.open_stdin() is some(redirected) {
      Source { bytes: redirected.read_all(), file: redirected.stat() }
    } else {
      Source { bytes: io.stdin().read_all(), file: none }
    }
  } catch e {
    fail Failure { exit_code: 2, message: "beans: {e}" }
  }
}

// A pipe doesn't say where its text came from, so any file with the same text is taken to be it.
fn Source.is_at(self, path: Path) -> Bool {
  there = io.stat(path) else return false
  if @file is some(file) and file.kind is :file { return there.is_same_file(file) }
  there.kind is :file and there.size == @bytes.size and io.read(path) == @bytes
}

fn run_errand(source: Source) -> Outcome {
  text = source.bytes.utf8()
    else fail Failure { exit_code: 2, message: "beans: the errand isn't UTF-8" }
  market.run(grammar.parse(text)) catch mistake {
    fail Failure { exit_code: 1, message: quoted_reply(mistake, text) }
  }
}

fn quoted_reply(mistake: Mistake, text: Str) -> Text {
  said = text.lines().get(mistake.line - 1) else ""  // An empty errand has no line 1.
  "Line {mistake.line}: {said.trim()}\nThe seller says, \"{mistake.reply()}\""
}

fn draw(file: cli.FileOrDash, options: Draw) {
  source = read_source(file)
  outcome = run_errand(source)
  if options.out is some(out) and source.is_at(out.path()) {
    fail Failure { exit_code: 2, message: "beans: --out would overwrite the errand" }
  }

  io.save_or_print(options.out?.path(), add => {
    if options.still { add(still.picture(outcome)) } else { replay.write(outcome, add) }
  })
}

fn why(file: cli.FileOrDash, cell: Cell) {
  outcome = run_errand(read_source(file))
  mat = outcome.errand.mat
  story = report.why(outcome, cell) else fail Failure {
    exit_code: 2,
    message: "beans: the mat runs from 1 1 to {mat.columns} {mat.rows}",
  }

  print_safely(story)
}

// A report quotes the errand, which someone else may have written.
fn print_safely(text: Str) {
  io.with_stdout(add => {
    for line in text.lines() { add("{printf.replace_control_chars(line)}\n") }
  })
}

fn perform(command: Command) {
  match command {
    :draw(file, options) => draw(file, options)
    :why(file, column, row) => why(file, Cell { column, row })
    :count(file) => print_safely(report.count(run_errand(read_source(file))))
    :prices => print_safely(report.prices())
  }
}

fn main() -> u8 {
  command = cli.read<Command>("beans") catch e { return cli.report(e) }
  perform(command) catch e {
    return match e {
      Failure(failure) => {
        io.print_error(failure.message)
        failure.exit_code
      }
      io.Error(error) => io.report(3, "beans: {error}")
    }
  }

  0
}

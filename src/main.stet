// The `beans` command. It exits with 1 for a mistake in the errand, with 2 for a wrong command
// line, an errand that can't be read or a refusal to draw, and with 3 if the output couldn't be
// written.
import cli
import file_details
import io
import printf
import ./film { Reel, most_hops }
import ./grammar
import ./ledger { Cell }
import ./market { Outcome }
import ./replay
import ./report
import ./seller { Mistake }
import ./still

// No file is changed unless it has been looked at, and can be replaced.
claim before io.save_or_print(out, _) {
  if out is some(path) { last can_save_to(path) returned true }
}

claim never uses files except [files.read, io.save_or_print]

// Runs an errand through the market, where each cacao bean buys one pixel. Prices are invented.
type Command =
  | draw(errand: cli.FileOrDash, Draw)  // draw the errand as an SVG
  | why(errand: cli.FileOrDash, column: Int, row: Int)  // name the line that placed a pixel
  | count(errand: cli.FileOrDash)  // count the pouch and the mat after each sentence
  | prices  // list what the market sells

data Draw {
  still: Bool,     // draw only the finished mat
  out: cli.File?,  // save to this file, and not to standard output
}

Command is cli.Cli
Draw is cli.Cli { out as "-o --out" }

type Failure { exit_code: u8, message: Text }

fn run_errand(file: cli.FileOrDash) -> Outcome {
  bytes = io.reader_or_stdin(file.path()).read_all() catch e {
    fail Failure { exit_code: 2, message: "beans: {e}" }
  }

  text = bytes.utf8() else fail Failure { exit_code: 2, message: "beans: the errand isn't UTF-8" }
  market.run(grammar.parse(text)) catch mistake {
    fail Failure { exit_code: 1, message: quoted_reply(mistake, text) }
  }
}

fn quoted_reply(mistake: Mistake, text: Str) -> Text {
  said = text.lines().get(mistake.line - 1) else ""  // An empty errand has no line 1.
  "Line {mistake.line}: {said.trim()}\nThe seller says, \"{mistake.reply()}\""
}

// Whether a picture can go to this path without destroying anything but an older picture.
fn can_save_to(path: Path) -> Bool {
  there = io.stat(path) else return true
  there.kind is not :file or there.size == 0 or is_stream(path) or is_picture(path)
}

const stream_names: List<Text> = [
  "/dev/stdout", "/dev/stderr", "/dev/fd/1", "/dev/fd/2", "/proc/self/fd/1", "/proc/self/fd/2",
]

// A standard stream looks like a file if the shell has sent it to one, but it's never replaced.
fn is_stream(path: Path) -> Bool {
  if stream_names.has(path.display()) { return true }
  target = file_details.link_target(path) catch io.Error { reason: :invalid, .. } { return false }
  stream_names.has(target.utf8_lossy())
}

fn is_picture(path: Path) -> Bool {
  file = io.open(path)
  if file.read_exact(0, 4) != "<svg".bytes { return false }

  // Anyone can bring beans, so "<svg brings 9 beans." begins an errand too.
  first_line = file.reader().read_line() else return false
  not grammar.begins_errand(first_line.utf8_lossy())
}

fn draw(file: cli.FileOrDash, options: Draw) {
  outcome = run_errand(file)
  out = options.out?.path()
  if out is some(path) and not can_save_to(path) {
    fail Failure {
      exit_code: 2,
      message: "beans: --out would overwrite a file that isn't one of my pictures",
    }
  }

  if options.still {
    return io.save_or_print(out, add => add(still.picture(outcome)))
  }

  reel = Reel.of(outcome) else fail Failure {
    exit_code: 2,
    message: "beans: the replay would have more than {most_hops.with_commas()} hops, so draw it "
      + "with --still",
  }

  io.save_or_print(out, add => replay.write(outcome, reel, add))
}

fn why(file: cli.FileOrDash, cell: Cell) {
  outcome = run_errand(file)
  mat = outcome.errand.mat
  story = report.why(outcome, cell) else fail Failure {
    exit_code: 2,
    message: "beans: the mat runs from 1 1 to {mat.columns} {mat.rows}",
  }

  print_safely(story)
}

// A report quotes the errand, which someone else may have written.
fn print_safely(text: Str) {
  io.with_stdout(add => {
    for line in text.lines() { add("{printf.replace_control_chars(line)}\n") }
  })
}

fn perform(command: Command) {
  match command {
    :draw(file, options) => draw(file, options)
    :why(file, column, row) => why(file, Cell { column, row })
    :count(file) => print_safely(report.count(run_errand(file)))
    :prices => print_safely(report.prices())
  }
}

fn main() -> u8 {
  command = cli.read<Command>("beans") catch e { return cli.report(e) }
  perform(command) catch e {
    return match e {
      Failure(failure) => {
        io.print_error(failure.message)
        failure.exit_code
      }
      io.Error(error) => io.report(3, "beans: {error}")
    }
  }

  0
}

// These tests run the real main on a simulated machine.
import server/scenarios { CommandResult, read_file, read_file_bytes, run_command, write_file }
import ./generated { Plan }
import ./helpers { opening }

const sun = """
  Bring 30 beans.
  Unroll a mat 7 wide and 7 tall.
  Trade 21 beans for a yellow disc.
  Lay it at 4, 4.
  """

const not_a_picture = CommandResult {
  exit_code: 2,
  stderr: "beans: --out would overwrite a file that isn't one of my pictures\n",
}

fn with_tool(scene: fn()) {
  scenarios.run(main, autostart: false, files: [("sun", sun)], scene)
}

// Runs a command that reads the errand from standard input. Other files' tests use this, and the
// two checks below, to try a rule from end to end.
pub fn run_tool(command: Str, errand: Str) -> CommandResult {
  var answer = CommandResult {}
  with_tool(() => { answer = run_command(command, input: errand) })
  answer
}

pub fn check_answer(command: Str, errand: Str, printed: Str) {
  expect run_tool(command, errand) == CommandResult { stdout: printed }
}

// Expects a mistake, for which nothing is printed but a reply that has these words.
pub fn check_refusal(command: Str, errand: Str, words: Str) {
  refusal = run_tool(command, errand)
  expect refusal.exit_code == 1 and refusal.stdout.is_empty()
  expect refusal.stderr.contains(words)
}

test "a picture is printed or saved" with scenarios {
  with_tool(() => {
    printed = run_command("draw -", input: sun)
    expect printed.exit_code == 0 and printed.stdout.starts_with("<svg ")
    expect run_command("draw sun -o sun.svg") == CommandResult {}
    expect read_file("sun.svg") == printed.stdout
    expect printed.stdout.contains("the seller")
    expect not run_command("draw sun --still").stdout.contains("the seller")
  })
}

test "a mistake gets the seller's reply, and the old picture is left alone" with scenarios {
  with_tool(() => {
    write_file("sun.svg", "old")
    expect run_command("draw - -o sun.svg", input: sun.replace("21", "42")) == CommandResult {
      exit_code: 1,
      stderr: "Line 3: Trade 42 beans for a yellow disc.\nThe seller says, \"No hurry, friend. "
        + "You are short of 12 beans. That takes 42, and you have 30 loose.\"\n",
    }

    expect read_file("sun.svg") == "old"
    expect run_command("draw -", input: "").exit_code == 1
  })
}

test "files that can't be used are reported" with scenarios {
  with_tool(() => {
    expect run_command("draw moon")
      == CommandResult { exit_code: 2, stderr: "beans: \"moon\": no such file or folder\n" }
    expect run_command("draw sun -o sun").exit_code == 2 and read_file("sun") == sun
    expect run_command("draw sun -o nowhere/sun.svg").exit_code == 3
    write_file("binary", [u8(0xff)])
    expect run_command("draw binary").exit_code == 2
  })
}

test "why, count and prices answer in words" with scenarios {
  with_tool(() => {
    expect run_command("why sun 4 4").stdout
      .starts_with("The yellow bean at 4, 4 was placed by line 4: Lay it at 4, 4.\n")
    expect run_command("why sun 8 4")
      == CommandResult { exit_code: 2, stderr: "beans: the mat runs from 1 1 to 7 7\n" }
    expect run_command("count sun").stdout
      .ends_with("30 beans brought: 21 on the mat, and 9 in the pouch.\n")
    expect run_command("prices").stdout.contains("The prices are invented.")
  })
}

test "a mistake on the last line prints nothing but the reply" with scenarios {
  with_tool(() => {
    command = each("draw -", "draw - --still", "count -", "why - 4 4", "draw - -o new.svg")
    expect run_command(command, input: "{sun}\n\n  Trade 10 beans for a red disc.")
      == CommandResult {
        exit_code: 1,
        stderr: "Line 6: Trade 10 beans for a red disc.\nThe seller says, \"No hurry, friend. "
          + "You are short of 1 bean. That takes 10, and you have 9 loose.\"\n",
      }

    expect read_file("new.svg") is none
  })
}

test "an errand's control characters reach neither the terminal nor the SVG" with scenarios {
  with_tool(() => {
    errand = "{sun}\nKeep 1 bean back for the \u{1b}eye.\nLay the \u{1b}eye at 4, 4."
    command = each("draw -", "draw - --still", "count -", "why - 4 4")
    printed = run_command(command, input: errand).stdout
    expect printed.contains("eye at 4, 4.") and not printed.contains("\u{1b}")
  })
}

test "an errand that's piped in isn't saved over" with scenarios {
  with_tool(() => {
    expect run_command("draw - -o sun", input: sun) == not_a_picture
    expect read_file("sun") == sun
  })
}

test "another errand isn't saved over, and nor is one that's changed in a pipe" with scenarios {
  with_tool(() => {
    moon = sun.replace("yellow", "white")
    write_file("moon", moon)
    expect run_command(each("draw moon -o sun", "draw - -o sun"), input: moon) == not_a_picture
    expect read_file("sun") == sun
  })
}

const ways_to_draw: List<Text> = ["draw sun", "draw sun --still", "draw -", "draw - --still"]

fn check_left_alone(contents: [u8]) {
  write_file("out", contents)
  for command in ways_to_draw {
    expect run_command("{command} -o out", input: sun) == not_a_picture
    expect read_file_bytes("out") == contents
  }
}

test "no errand is saved over, however it begins, and even with a mistake" with scenarios {
  with_tool(() => {
    start =
      each("", "\n", "\u{feff}", "# <svg\n", "<svg brings 1 bean.\n", "<svg> bring 2 beans #\r\n")
    expect run_command("count -", input: start + sun).exit_code == 0
    check_left_alone(start + sun + each("", "\nDance.", "\nLay the change."))
  })
}

test "no file is saved over for being nearly a picture" with scenarios {
  with_tool(() => check_left_alone(each("\n", "<", "<sv", " <svg", "<SVG", "<?xml?><svg")))
}

test "a file that's neither empty nor a picture isn't saved over" (contents: List<u8>)
    with scenarios {
  if contents.is_empty() or contents.starts_with("<svg") { return }
  with_tool(() => check_left_alone(contents))
}

test "an empty file or a picture is replaced" (rest: List<u8>) with scenarios {
  with_tool(() => {
    pictures = ways_to_draw.map(command => run_command(command, input: sun).stdout)
    olds = ["", "<svg", "<svg><text>Ana brings 5 beans.</text></svg>", pictures[0], pictures[1]]
    at = each(0..ways_to_draw.size)
    for contents in olds.map(text => copy text.bytes) + [concat(["<svg", rest])] {
      write_file("out", contents)
      expect run_command("{ways_to_draw[at]} -o out", input: sun) == CommandResult {}
      expect read_file("out") == pictures[at]
    }
  })
}

const crowd = """
  Bring 500,000 beans.
  Unroll a mat 20 wide and 20 tall.
  Trade 499,999 beans for a red square.
  Trade 1 bean for a black disc.
  Lay it at 5, 5.
  """

test "a replay with too many hops is refused, and no file is made or changed" with scenarios {
  with_tool(() => {
    write_file("old.svg", "<svg/>")
    command = each("draw -", "draw - -o old.svg", "draw - -o new.svg")
    expect run_command(command, input: crowd) == CommandResult {
      exit_code: 2,
      stderr: "beans: the replay would have more than 1,000,000 hops, so draw it with --still\n",
    }

    expect read_file("old.svg") == "<svg/>" and read_file("new.svg") is none
  })
}

test "only a replay has a limit on hops, and a mistake and then a file come before it"
    with scenarios {
  with_tool(() => {
    for command in ["draw - --still", "count -", "why - 5 5"] {
      expect run_command(command, input: crowd).exit_code == 0
    }

    expect run_command("draw - -o sun", input: "{crowd}\nLay the change.").exit_code == 1
    expect run_command("draw - -o sun", input: crowd) == not_a_picture
  })
}

test "count and why print a tab between two words as a space" with scenarios {
  with_tool(() => {
    errand = opening(30, 20, 20) + "Trade 9\tbeans for a red square.\nLay it at\t5, 5.\n"
    expect run_command("count -", input: errand).stdout == """
      Line  Pouch  Mat  Sentence
         3     30    0  Trade 9 beans for a red square.
         4     21    9  Lay it at 5, 5.
      30 beans brought: 9 on the mat, and 21 in the pouch.

      """
    expect run_command("why - 5 5", input: errand).stdout == """
      The red bean at 5, 5 was placed by line 4: Lay it at 5, 5.
      Its way from the pouch:
        line 3  9 beans  red square  Trade 9 beans for a red square.

      """
  })
}

test "any errand gets the same reports with tabs as with spaces" (plan: Plan) with scenarios {
  with_tool(() => {
    spaced = "{plan.text()}Lay the eye at 1,   1."
    for command in ["count -", "why - 1 1", "why - 8 9"] {
      expect run_command(command, input: spaced.replace(" ", "\t"))
        == CommandResult { stdout: run_command(command, input: spaced).stdout }
    }
  })
}

test "control characters but a tab are replaced, even those that are read as a space"
    with scenarios {
  with_tool(() => {
    control = each("\u{0}", "\u{b}", "\u{c}", "\r", "\u{1b}", "\u{85}")
    errand = "{sun}\nKeep 1 bean back for the left{control}eye.\nLay it at 4, 4."
    expect run_command(each("count -", "why - 4 4"), input: errand).stdout
      .contains("left\u{fffd}eye")
  })
}

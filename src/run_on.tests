import server/scenarios
import ./generated { sample_sentences }
import ./grammar { action_of, parse, start }
import ./helpers { flag_errand, opening }
import ./main { check_answer, check_refusal }
import ./seller { Mistake }

test "a second sentence on a line isn't taken for part of a name" {
  line = each(
    "Her grandparents bring 3,000 beans, and Xochitl brings 1,199 beans.",
    "Keep 1 bean back for the eye. Trade 9 beans for a red disc.",
    "Keep 1 bean back for the eye, and 2 beans for the beak.",
    "Ana has 500 beans. Luis brings 3 beans.",
  )
  expect parse(start + line) fails Mistake { line: 3, .. }
}

test "half of a line isn't dropped" with scenarios {
  line = each(
    "Keep 1 bean back for the eye (lay it at 3, 3).",
    "Keep 2 beans back for the eyes—trade them for 2 black discs.",
    "Keep 1 bean back for the eye, and 4 more beans for the beak.",
    "Keep 1 bean back for the eye, and 4 for the beak.",
    "Xochitl saved 500 cacao beans and her grandfather brings 300 beans.",
  )
  check_refusal("count -", opening(30, 30, 30) + line, "You are short of a line for each sentence.")
}

// One of each kind of sentence.
const whole_sentences: List<Text> = sample_sentences + [
  "Bring 5 beans.",
  "Xochitl brings five beans.",
  "Her aunts bring 1,200 beans.",
  "Unroll a mat 4 wide and 4 tall.",
  "The vine stall takes a disc:",
  "Lay 2 shares as a disc.",
  "Give back one share as a leaf.",
]

test "any two sentences on one line are a mistake on that line" {
  first = each(whole_sentences)
  for second in whole_sentences {
    for line in [first + second, "{first} {second}", "{first[..first.size - 1]}, and {second}"] {
      expect parse(start + line + "\nLay 1 share as a disc.".repeat(2)) fails Mistake {
        line: 3,
        ..,
      }
    }
  }
}

test "an order with 'them' needs its own line" {
  line = each(
    "Put them back. Lay the change.",
    "Put the disc back. Put them back.",
    "Trade 9 beans for a red disc, and lay them at 1, 1.",
    "Take them to the fan stall, starting at 1, 1.Put them back.",
    "Bring 5 beans. Trade them for a red disc.",
  )
  expect parse(start + line) fails Mistake { line: 3, shortage: :own_line }
}

test "an order with 'them' counts inside a name too, as one with 'it' does" {
  word = each("it", "them")
  line = each(
    "Keep 2 beans back for the eyes. Trade {word} for 2 black discs.",
    "Keep 1 bean back for the keep {word} safe.",
    "Bring {word} all, says Ana, who brings 5 beans.",
    "The lay {word} down stall takes a disc:",
    "Take the change to the lay {word} down stall.",
  )
  expect parse(start + line) fails Mistake { line: 3, shortage: :own_line }
}

test "a second order with 'them' isn't taken for part of a name" with scenarios {
  line = "Keep 2 beans back for the eyes. Trade them for 2 black discs."
  check_refusal("count -", opening(30, 20, 20) + line, "You are short of a line for each sentence.")
}

test "a name can have a verb or a number in it" {
  name = each("castle keep", "old trade route", "give and take", "feather 2", "st. john")
  expect action_of("Keep 1 bean back for the {name}.") == :keep(1, name)
  expect parse(start + "Her 2 aunts from the {name} bring 5 beans.").brought == 105
}

test "a name can still have a number or punctuation in it" with scenarios {
  errand = """
    Xochitl and her two brothers bring 30 beans.
    Unroll a mat 30 wide and 30 tall.
    Keep 2 beans back for the two eyes.
    Keep 1 bean back for the bird's-eye.
    Trade the two eyes for 2 black discs.
    Lay them mirrored at 5, 5.
    Lay the bird's-eye at 9, 9.
    """
  check_answer("count -", errand, """
    Line  Pouch  Mat  Sentence
       3     30    0  Keep 2 beans back for the two eyes.
       4     30    0  Keep 1 bean back for the bird's-eye.
       5     30    0  Trade the two eyes for 2 black discs.
       6     28    2  Lay them mirrored at 5, 5.
       7     27    3  Lay the bird's-eye at 9, 9.
    30 beans brought: 3 on the mat, and 27 in the pouch.

    """)
}

test "a stall's name may hold one number of beans" with scenarios {
  errand = flag_errand(9, 5, "stick", "10, 15", stall: "two for one")
  check_answer("why - 10 13", errand, """
    The green bean at 10, 13 was placed by line 5: Lay 5 shares as a green stick, at the tip.
    Its way from the pouch:
      line 6  14 beans  red disc     Trade the rest for a red disc.
      line 5   5 beans  green stick  Lay 5 shares as a green stick, at the tip.

    """)
}

// Each of ASCII's marks but the one that begins a comment, and some from other keyboards.
const marks = "!\"$%&'()*+,-./:;<=>?@[\\]^_`\{|}~—–…‘’“”«»¿¡·•、。，（）→"

// Each has a place for a name, and a number of beans of its own.
const lines_with_beans: List<Text> = ["Keep 1 bean back for the NAME.", "NAME brings 5 beans."]

const lines_with_stalls: List<Text> = [
  "The NAME stall takes a disc:",
  "Take the change to the NAME stall.",
  "Take it to the NAME stall, starting at 1, 1.",
]

fn is_refused(line: Str, name: Str) -> Bool {
  _ = parse(start + line.replace("NAME", name)) catch mistake {
    return mistake == Mistake { line: 3, shortage: :own_line }
  }

  false
}

test "no punctuation hides a second sentence in a name" {
  line = each(lines_with_beans + lines_with_stalls)
  for mark in marks.chars {
    for second in whole_sentences {
      expect is_refused(line, "eye{mark}{second}")
      expect is_refused(line, "eye {mark}{second.replace(" ", "{mark}")}")
    }
  }
}

type NameWord = eye | two | four | thousand | bean | beans | for_ | more

table spelling(word: NameWord) -> Str {
  :eye      => "eye"
  :two      => "Two"
  :four     => "4"
  :thousand => "1,000"
  :bean     => "bean"
  :beans    => "beans"
  :for_     => "for"
  :more     => "more"
}

test "a line is refused just if a name gives it a second number of beans" (
  words: List<NameWord>,
  gap: u8,
) {
  gaps = marks.char_list().filter(mark => mark != ',').map(mark => "{mark}") + [" ", ", "]
  name = (["big"] + words.map(spelling)).join(gaps[gap % gaps.size])
  var amounts = 0
  for at, word in words {
    is_number = word is :two | :four | :thousand
    if is_number and words[at..].any(later => later is :bean | :beans | :for_) { amounts += 1 }
  }

  for line in lines_with_beans { expect is_refused(line, name) == (amounts >= 1) }
  for line in lines_with_stalls { expect is_refused(line, name) == (amounts >= 2) }
}

test "a number's own commas don't make two numbers of it, whatever is around it" {
  (line, number) = (each(lines_with_stalls), each("1,200", "1,000,000"))
  for mark in marks.chars {
    expect not is_refused(line, "big{mark}{number}{mark}bean")
    expect is_refused(line, "1{mark}20 bean")
    expect is_refused(line, "1{mark}200 bean") == (mark != ',')
  }
}

test "letters and accents don't separate words" {
  name = each("sōlay it", "o\u{304}lay it", "lay it\u{301}", "2nd bean", "4 forks")
  expect action_of("Keep 1 bean back for the {name}.") == :keep(1, name)
}

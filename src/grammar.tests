import ./generated { Plan, sample_sentences }
import ./helpers { opening }

const start = opening(100, 9, 8)

fn action_of(line: Str) -> Action { parse(start + line).steps[0].action }

test "savings are pooled, and the mat is white unless it's given a color" {
  errand = parse("""
    # Market day
    Xōchitl brings 1,200 beans.
    Her grandfather and aunt bring 300 beans.

    Unroll a blue mat 40 wide and 30 tall.
    """)
  expect errand.brought == 1500 and errand.opening == [2, 3, 5]
  expect errand.mat == Mat { line: 5, columns: 40, rows: 30, color: :blue }
  expect parse(start).mat.color == :white
}

test "each action is read" {
  disc = Look { color: :red, shape: :disc }
  expect action_of("Keep one bean back for its left eye.") == :keep(1, "left eye")
  expect action_of("Trade 50 beans for a red disc.") == :trade(:beans(50), disc, 1)
  expect action_of("Trade the eye for a red disc.") == :trade(:good(:named("eye")), disc, 1)
  expect action_of("Trade the rest for a wide red disc")
    == :trade(:rest, Look { ..disc, build: :wide }, 1)
  expect action_of("Lay it at 3, 4, turned 30 left.")
    == :lay(:newest, Place { column: 3, row: 4, turn: -30 })
  expect action_of("Put the disc back.") == :put_back(:named("disc"))
}

test "a file from another system is read the same way" {
  expect parse("\u{feff}" + start.replace("\n", "\r\n")) == parse(start)
}

test "beans and one mat come first" {
  expect parse("") fails Mistake { line: 1, shortage: :savings }
  expect parse("Bring 5 beans.\nLay it at 1, 1.\n" + start) fails Mistake {
    line: 2,
    shortage: :mat,
  }

  expect parse(start + start) fails Mistake { line: 4, shortage: :second_mat }
  expect parse(start + "Put it back.\nBring 1 bean.") fails Mistake {
    line: 4,
    shortage: :late_savings,
  }

  expect parse(start + "Bring 999,901 beans.") fails Mistake { line: 3, shortage: :pouch_room(1) }
}

test "a wrong word is a mistake" {
  expect action_of("Dance.") fails Mistake { line: 3, shortage: :known_sentence }
  expect action_of("Trade 5 beans for a pink disc.") fails Mistake {
    shortage: :wording(:color, _, _),
    ..,
  }

  expect action_of("Trade 5 beans for a red.") fails Mistake {
    shortage: :wording(:shape, _, _),
    ..,
  }

  expect action_of("Lay it at 1, 1, 1.") fails Mistake { shortage: :wording(:ending, _, _), .. }
  expect action_of("Keep 1 bean back for the rest.") fails Mistake {
    shortage: :wording(:name, _, _),
    ..,
  }
}

test "a stall is read, up to the next sentence that isn't a share" {
  errand = parse(
    start + """
      The big fan stall takes a feather:
        Lay 3 shares as a thin red stick.

        Give back one share as a leaf of the next color, at the tip, turned 30 left, moved 1/4 back.
      Put it back.
      """
  )
  stick = Portion {
    line: 4,
    fate: :laid,
    shares: 3,
    shape: :stick,
    build: :thin,
    dye: :fixed(:red),
  }

  leaf = Portion {
    line: 6,
    fate: :given_back,
    shares: 1,
    shape: :leaf,
    dye: :next,
    is_at_tip: true,
    motions: [:turn(-30), :move(-0.25, 0.0)],
  }

  expect errand.stalls
    == [Stall { line: 3, name: "big fan", takes: :feather, portions: [stick, leaf] }]
  expect errand.steps.size == 1
}

test "a stall needs its own name, and at least one line of shares" {
  (header, share) = ("The fan stall takes a disc:\n", "Give back 1 share as a disc.\n")
  expect parse(start + share) fails Mistake { line: 3, shortage: :open_stall }
  expect parse(start + header + each("", "Put it back.")) fails Mistake {
    line: 3,
    shortage: :portions,
  }

  expect parse(start + header + share).stalls[0].portions.size == 1
  expect parse(start + (header + share + share).repeat(2)) fails Mistake {
    line: 6,
    shortage: :new_name("fan"),
  }

  expect parse(start + header + "Lay 1 share as a disc, moved 1/0 left.") fails Mistake {
    line: 4,
    shortage: :wording(:number, _, _),
  }
}

test "a misspelled share is blamed, and not its stall" {
  header = start + "The fan stall takes a disc:\nLay 1 share as a disc.\n"
  expect parse(header + "Giv back 1 share as a disc.") fails Mistake {
    line: 5,
    shortage: :known_sentence,
  }

  expect parse(header + "Lay 1 shar as a disc.") fails Mistake {
    line: 5,
    shortage: :wording(:word("shares"), _, _),
  }
}

expect action_of("Lay the shares at 1, 1.") == :lay(:named("shares"), Place { column: 1, row: 1 })

test "the seller's example is of the part that went wrong" {
  expect action_of("Lay the change at 1, 1.") fails Mistake {
    shortage: :wording(:ending, _, "Lay the change."),
    ..,
  }

  expect parse(
    start + "The fan stall takes a disc:\nGive back 1 share as a disc, turned 3."
  ) fails Mistake { shortage: :wording(:side, _, "Lay 2 shares as a leaf, turned 30 left."), .. }
}

test "each step and share has the number of the line that it's written on" (plan: Plan) {
  text = plan.text()
  (source, errand) = (text.lines(), parse(text))
  var numbers = errand.opening
  for stall in errand.stalls {
    numbers.push(stall.line)
    for portion in stall.portions {
      verb = if portion.fate is :laid { "Lay" } else { "Give back" }
      expect source[portion.line - 1].starts_with("{verb} {portion.shares} share")
      numbers.push(portion.line)
    }
  }

  steps = errand.steps.map(step => step.line)
  expect steps.is_sorted()
  expect (numbers + steps).sorted()
    == List.filled_by(source.size, at => at + 1).filter(line => not source[line - 1].is_blank())
}

test "a share can be moved each way" {
  errand = parse(
    start + """
      The fan stall takes a disc:
        Lay 1 share as a disc, moved 1/2 ahead, moved 2 back, turned 5 right.
        Lay 1 share as a disc, moved 3/4 left, moved 3 right.
      """
  )
  expect errand.stalls[0].portions.map(portion => portion.motions)
    == [[:move(0.5, 0.0), :move(-2.0, 0.0), :turn(5)], [:move(0.0, -0.75), :move(0.0, 3.0)]]
}

test "a second sentence on a line isn't taken for part of a name" {
  line = each(
    "Her grandparents bring 3,000 beans, and Xochitl brings 1,199 beans.",
    "Keep 1 bean back for the eye. Trade 9 beans for a red disc.",
    "Keep 1 bean back for the eye, and 2 beans for the beak.",
    "Ana has 500 beans. Luis brings 3 beans.",
  )
  expect parse(start + line) fails Mistake { line: 3, .. }
}

// One of each kind of sentence.
const whole_sentences: List<Text> = sample_sentences + [
  "Bring 5 beans.",
  "Xochitl brings five beans.",
  "Her aunts bring 1,200 beans.",
  "Unroll a mat 4 wide and 4 tall.",
  "The vine stall takes a disc:",
  "Lay 2 shares as a disc.",
  "Give back one share as a leaf.",
]

test "any two sentences on one line are a mistake on that line" {
  first = each(whole_sentences)
  for second in whole_sentences {
    for line in [first + second, "{first} {second}", "{first[..first.size - 1]}, and {second}"] {
      expect parse(start + line + "\nLay 1 share as a disc.".repeat(2)) fails Mistake {
        line: 3,
        ..,
      }
    }
  }
}

test "a name can have a verb or a number in it" {
  name = each("castle keep", "old trade route", "give and take", "feather 2", "st. john")
  expect action_of("Keep 1 bean back for the {name}.") == :keep(1, name)
  expect parse(start + "Her 2 aunts from the {name} bring 5 beans.").brought == 105
}

test "a mat, a spot and a number of rounds can have a comma in their thousands" {
  expect parse("Bring 5 beans.\nUnroll a mat 1,200 wide and 5 tall.").mat.columns == 1200
  expect action_of("Lay it at 1,200, 50.") == :lay(:newest, Place { column: 1200, row: 50 })
  expect action_of("Send the change around again 1,000 times.") == :send_around(:times(1000))
}

// Has a number in each place where the language takes one.
fn with_numbers(a: Str, b: Str) -> Text {
  """
    Bring {a} beans.
    Unroll a mat {a} wide and {b} tall.
    The fan stall takes a disc:
      Lay {a} shares as a disc, turned {b} left, moved {a}/{b} ahead.
      Give back {b} shares as a disc, moved {a} left.
    Keep {a} beans back for the eye.
    Trade {b} beans for a red disc.
    Lay it at {a}, {b}.
    Lay it at {a} {b}, turned {a} right.
    Take it to the fan stall, starting at {b}, {a}, turned {b} degrees left.
    Lay them in a row from {a}, {b} to {b}, {a}, turned {a} left.
    Lay them in a fan, {a} degrees apart, {b} cells out, at {a}, {b}, turned {b} right.
    Trade {a} beans for {b} red discs.
    Send the change around again {a} times.
    """
}

const counts: List<Count> = [1, 20, 100, 999, 1000, 1200, 20_005, 100_200, 1_000_000]

test "any number means the same with its commas as without" {
  (a, b) = (each(counts), each(counts))
  plain = parse(with_numbers("{a}", "{b}"))
  grouped = parse(with_numbers(a.with_commas(), b.with_commas()))
  expect Errand { ..grouped, lines: [] } == Errand { ..plain, lines: [] }
}

test "a spot needs no space after its comma" {
  (column, row) = (each(counts), each(counts))
  expect action_of("Lay it at {column},{row}.") == :lay(:newest, Place { column, row })
  expect action_of("Lay it at {column},{row}, turned 100 right.")
    == :lay(:newest, Place { column, row, turn: 100 })
}

test "a spot that could be read in two ways is a mistake" {
  expect action_of(each("Lay it at 1,200,300.", "Lay it at 1, 200, 300.")) fails Mistake {
    shortage: :wording(_, _, _),
    ..,
  }
}

test "a name can have the word that follows it in a sentence" {
  errand = parse(start + "Keep 9 beans back for the back leg.\nPut the back leg back.")
  expect errand.steps[1].action == :put_back(:named("back leg"))
}

test "a stall's name can have 'bring' in it" {
  shares = "Lay 1 share as a disc.\n".repeat(2)
  errand = parse(start + "The bring and buy stall takes a disc:\n" + shares)
  expect errand.stalls[0].name == "bring and buy"
  expect parse(start + "The stall keeper who takes care brings 5 beans.").brought == 105
}

const grammar_words: List<Text> = [
  "at", "to", "for", "back", "the", "it", "as", "shares", "starting", "turned", "bring", "brings",
  "takes", "lay", "give", "eye", "them",
]

// Returns the names of up to three words that begin with this one, apart from those that read as
// an order.
fn names_from(first: Str) -> List<Text> {
  pairs = grammar_words.map(second => "{first} {second}")
  triples = pairs.flat_map(pair => grammar_words.map(third => "{pair} {third}"))
  names = ["{first}"] + pairs + triples
  orders = ["bring", "brings", "takes", "lay", "give"].map(verb => "{verb} ")
  names.filter(name => {
    not orders.any(verb => ["the ", "it ", "them "].any(word => "{name} ".contains(verb + word)))
  })
}

test "any name that's given can be used in every sentence" {
  place = Place { column: 1, row: 2 }
  for name in names_from(each(grammar_words)) {
    errand = parse(
      start + """
        The {name} stall takes a disc:
          Lay 1 share as a disc.
          Lay 1 share as a disc.
        Keep 1 bean back for the eye.
        Keep 2 beans back for the {name}.
        Lay the {name} at 1, 2.
        Put the {name} back.
        Trade the {name} for a red disc.
        Take the {name} to the fan stall, starting at 1, 2.
        Take it to the {name} stall, starting at 1, 2.
        Take the change to the {name} stall.
        """
    )
    expect errand.stalls[0].name == name
    expect errand.steps[1..].map(step => step.action) == [
      :keep(2, name),
      :lay(:named(name), place),
      :put_back(:named(name)),
      :trade(:good(:named(name)), Look { color: :red, shape: :disc }, 1),
      :visit(:named(name), "fan", place),
      :visit(:newest, name, place),
      :visit_with_change(name),
    ]
  }
}

test "a good and a stall can both have 'to the' in their names" {
  errand = parse(
    start + """
      Keep 2 beans back for the way to the lake.
      Take the way to the lake to the road to the temple stall, starting at 1, 2.
      """
  )
  expect errand.steps[1].action
    == :visit(:named("way to the lake"), "road to the temple", Place { column: 1, row: 2 })
}

test "a stall's name that's taken is reported before a mistake in its shares" {
  header = "The fan stall takes a disc:\n"
  stall = header + "Lay 1 share as a disc.\n".repeat(2)
  expect parse(start + stall + header + "Lay 1 share as a hat.") fails Mistake {
    line: 6,
    shortage: :new_name("fan"),
  }
}

test "'them' is another word for 'it'" {
  line = each(sample_sentences.filter(sentence => sentence.contains(" it ")))
  expect action_of(line.replace(" it ", " them ")) == action_of(line)
}

test "an order with 'them' needs its own line" {
  line = each(
    "Put them back. Lay the change.",
    "Put the disc back. Put them back.",
    "Trade 9 beans for a red disc, and lay them at 1, 1.",
    "Take them to the fan stall, starting at 1, 1.Put them back.",
    "Bring 5 beans. Trade them for a red disc.",
  )
  expect parse(start + line) fails Mistake { line: 3, shortage: :own_line }
}

test "an order with 'them' counts inside a name too, as one with 'it' does" {
  word = each("it", "them")
  line = each(
    "Keep 2 beans back for the eyes. Trade {word} for 2 black discs.",
    "Keep 1 bean back for the keep {word} safe.",
    "Bring {word} all, says Ana, who brings 5 beans.",
    "The lay {word} down stall takes a disc:",
    "Take the change to the lay {word} down stall.",
  )
  expect parse(start + line) fails Mistake { line: 3, shortage: :own_line }
}

// Each of ASCII's marks but the one that begins a comment, and some from other keyboards.
const marks = "!\"$%&'()*+,-./:;<=>?@[\\]^_`\{|}~—–…‘’“”«»¿¡·•、。，（）→"

// Each has a place for a name, and a number of beans of its own.
const lines_with_beans: List<Text> = ["Keep 1 bean back for the NAME.", "NAME brings 5 beans."]

const lines_with_stalls: List<Text> = [
  "The NAME stall takes a disc:",
  "Take the change to the NAME stall.",
  "Take it to the NAME stall, starting at 1, 1.",
]

fn is_run_on(line: Str, name: Str) -> Bool {
  _ = parse(start + line.replace("NAME", name)) catch mistake {
    return mistake == Mistake { line: 3, shortage: :own_line }
  }

  false
}

test "no punctuation hides a second sentence in a name" {
  line = each(lines_with_beans + lines_with_stalls)
  for mark in marks.chars {
    for second in whole_sentences {
      expect is_run_on(line, "eye{mark}{second}")
      expect is_run_on(line, "eye {mark}{second.replace(" ", "{mark}")}")
    }
  }
}

type NameWord = eye | two | four | thousand | bean | beans | for_ | more

table spelling(word: NameWord) -> Str {
  :eye      => "eye"
  :two      => "Two"
  :four     => "4"
  :thousand => "1,000"
  :bean     => "bean"
  :beans    => "beans"
  :for_     => "for"
  :more     => "more"
}

test "a line is refused just if a name gives it a second number of beans" (
  words: List<NameWord>,
  gap: u8,
) {
  gaps = marks.char_list().filter(mark => mark != ',').map(mark => "{mark}") + [" ", ", "]
  name = (["big"] + words.map(spelling)).join(gaps[gap % gaps.size])
  var amounts = 0
  for at, word in words {
    is_number = word is :two | :four | :thousand
    if is_number and words[at..].any(later => later is :bean | :beans | :for_) { amounts += 1 }
  }

  for line in lines_with_beans { expect is_run_on(line, name) == (amounts >= 1) }
  for line in lines_with_stalls { expect is_run_on(line, name) == (amounts >= 2) }
}

test "a number's own commas don't make two numbers of it, whatever is around it" {
  (line, number) = (each(lines_with_stalls), each("1,200", "1,000,000"))
  for mark in marks.chars {
    expect not is_run_on(line, "big{mark}{number}{mark}bean")
    expect is_run_on(line, "1{mark}20 bean")
    expect is_run_on(line, "1{mark}200 bean") == (mark != ',')
  }
}

test "letters and accents don't separate words" {
  name = each("sōlay it", "o\u{304}lay it", "lay it\u{301}", "2nd bean", "4 forks")
  expect action_of("Keep 1 bean back for the {name}.") == :keep(1, name)
}

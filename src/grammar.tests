import ./generated { Plan, sample_sentences }
import ./helpers { opening }

pub const start = opening(100, 9, 8)

pub fn action_of(line: Str) -> Action { parse(start + line).steps[0].action }

test "savings are pooled, and the mat is white unless it's given a color" {
  errand = parse("""
    # Market day
    Xōchitl brings 1,200 beans.
    Her grandfather and aunt bring 300 beans.

    Unroll a blue mat 40 wide and 30 tall.
    """)
  expect errand.brought == 1500 and errand.opening == [2, 3, 5]
  expect errand.mat == Mat { line: 5, columns: 40, rows: 30, color: :blue }
  expect parse(start).mat.color == :white
}

test "each action is read" {
  disc = Look { color: :red, shape: :disc }
  expect action_of("Keep one bean back for its left eye.") == :keep(1, "left eye")
  expect action_of("Trade 50 beans for a red disc.") == :trade(:beans(50), disc, 1)
  expect action_of("Trade the eye for a red disc.") == :trade(:good(:named("eye")), disc, 1)
  expect action_of("Trade the rest for a wide red disc")
    == :trade(:rest, Look { ..disc, build: :wide }, 1)
  expect action_of("Lay it at 3, 4, turned 30 left.")
    == :lay(:newest, Place { column: 3, row: 4, turn: -30 })
  expect action_of("Put the disc back.") == :put_back(:named("disc"))
}

test "a file from another system is read the same way" {
  expect parse("\u{feff}" + start.replace("\n", "\r\n")) == parse(start)
}

test "beans and one mat come first" {
  expect parse("") fails Mistake { line: 1, shortage: :savings }
  expect parse("Bring 5 beans.\nLay it at 1, 1.\n" + start) fails Mistake {
    line: 2,
    shortage: :mat,
  }

  expect parse(start + start) fails Mistake { line: 4, shortage: :second_mat }
  expect parse(start + "Put it back.\nBring 1 bean.") fails Mistake {
    line: 4,
    shortage: :late_savings,
  }

  expect parse(start + "Bring 999,901 beans.") fails Mistake { line: 3, shortage: :pouch_room(1) }
}

test "a wrong word is a mistake" {
  expect action_of("Dance.") fails Mistake { line: 3, shortage: :known_sentence }
  expect action_of("Trade 5 beans for a pink disc.") fails Mistake {
    shortage: :wording(:color, _, _),
    ..,
  }

  expect action_of("Trade 5 beans for a red.") fails Mistake {
    shortage: :wording(:shape, _, _),
    ..,
  }

  expect action_of("Lay it at 1, 1, 1.") fails Mistake { shortage: :wording(:ending, _, _), .. }
  expect action_of("Keep 1 bean back for the rest.") fails Mistake {
    shortage: :wording(:name, _, _),
    ..,
  }
}

test "a stall is read, up to the next sentence that isn't a share" {
  errand = parse(
    start + """
      The big fan stall takes a feather:
        Lay 3 shares as a thin red stick.

        Give back one share as a leaf of the next color, at the tip, turned 30 left, moved 1/4 back.
      Put it back.
      """
  )
  stick = Portion {
    line: 4,
    fate: :laid,
    shares: 3,
    shape: :stick,
    build: :thin,
    dye: :fixed(:red),
  }

  leaf = Portion {
    line: 6,
    fate: :given_back,
    shares: 1,
    shape: :leaf,
    dye: :next,
    is_at_tip: true,
    motions: [:turn(-30), :move(-0.25, 0.0)],
  }

  expect errand.stalls
    == [Stall { line: 3, name: "big fan", takes: :feather, portions: [stick, leaf] }]
  expect errand.steps.size == 1
}

test "a stall needs its own name, and at least one line of shares" {
  (header, share) = ("The fan stall takes a disc:\n", "Give back 1 share as a disc.\n")
  expect parse(start + share) fails Mistake { line: 3, shortage: :open_stall }
  expect parse(start + header + each("", "Put it back.")) fails Mistake {
    line: 3,
    shortage: :portions,
  }

  expect parse(start + header + share).stalls[0].portions.size == 1
  expect parse(start + (header + share + share).repeat(2)) fails Mistake {
    line: 6,
    shortage: :new_name("fan"),
  }

  expect parse(start + header + "Lay 1 share as a disc, moved 1/0 left.") fails Mistake {
    line: 4,
    shortage: :wording(:number, _, _),
  }
}

test "a misspelled share is blamed, and not its stall" {
  header = start + "The fan stall takes a disc:\nLay 1 share as a disc.\n"
  expect parse(header + "Giv back 1 share as a disc.") fails Mistake {
    line: 5,
    shortage: :known_sentence,
  }

  expect parse(header + "Lay 1 shar as a disc.") fails Mistake {
    line: 5,
    shortage: :wording(:word("shares"), _, _),
  }
}

expect action_of("Lay the shares at 1, 1.") == :lay(:named("shares"), Place { column: 1, row: 1 })

test "the seller's example is of the part that went wrong" {
  expect action_of("Lay the change at 1, 1.") fails Mistake {
    shortage: :wording(:ending, _, "Lay the change."),
    ..,
  }

  expect parse(
    start + "The fan stall takes a disc:\nGive back 1 share as a disc, turned 3."
  ) fails Mistake { shortage: :wording(:side, _, "Lay 2 shares as a leaf, turned 30 left."), .. }
}

test "each step and share has the number of the line that it's written on" (plan: Plan) {
  text = plan.text()
  (source, errand) = (text.lines(), parse(text))
  var numbers = errand.opening
  for stall in errand.stalls {
    numbers.push(stall.line)
    for portion in stall.portions {
      verb = if portion.fate is :laid { "Lay" } else { "Give back" }
      expect source[portion.line - 1].starts_with("{verb} {portion.shares} share")
      numbers.push(portion.line)
    }
  }

  steps = errand.steps.map(step => step.line)
  expect steps.is_sorted()
  expect (numbers + steps).sorted()
    == List.filled_by(source.size, at => at + 1).filter(line => not source[line - 1].is_blank())
}

test "a share can be moved each way" {
  errand = parse(
    start + """
      The fan stall takes a disc:
        Lay 1 share as a disc, moved 1/2 ahead, moved 2 back, turned 5 right.
        Lay 1 share as a disc, moved 3/4 left, moved 3 right.
      """
  )
  expect errand.stalls[0].portions.map(portion => portion.motions)
    == [[:move(0.5, 0.0), :move(-2.0, 0.0), :turn(5)], [:move(0.0, -0.75), :move(0.0, 3.0)]]
}

test "a mat, a spot and a number of rounds can have a comma in their thousands" {
  expect parse("Bring 5 beans.\nUnroll a mat 1,200 wide and 5 tall.").mat.columns == 1200
  expect action_of("Lay it at 1,200, 50.") == :lay(:newest, Place { column: 1200, row: 50 })
  expect action_of("Send the change around again 1,000 times.") == :send_around(:times(1000))
}

// Has a number in each place where the language takes one.
fn with_numbers(a: Str, b: Str) -> Text {
  """
    Bring {a} beans.
    Unroll a mat {a} wide and {b} tall.
    The fan stall takes a disc:
      Lay {a} shares as a disc, turned {b} left, moved {a}/{b} ahead.
      Give back {b} shares as a disc, moved {a} left.
    Keep {a} beans back for the eye.
    Trade {b} beans for a red disc.
    Lay it at {a}, {b}.
    Lay it at {a} {b}, turned {a} right.
    Take it to the fan stall, starting at {b}, {a}, turned {b} degrees left.
    Lay them in a row from {a}, {b} to {b}, {a}, turned {a} left.
    Lay them in a fan, {a} degrees apart, {b} cells out, at {a}, {b}, turned {b} right.
    Trade {a} beans for {b} red discs.
    Send the change around again {a} times.
    """
}

const counts: List<Count> = [1, 20, 100, 999, 1000, 1200, 20_005, 100_200, 1_000_000]

test "any number means the same with its commas as without" {
  (a, b) = (each(counts), each(counts))
  plain = parse(with_numbers("{a}", "{b}"))
  grouped = parse(with_numbers(a.with_commas(), b.with_commas()))
  expect Errand { ..grouped, lines: [] } == Errand { ..plain, lines: [] }
}

test "a spot needs no space after its comma" {
  (column, row) = (each(counts), each(counts))
  expect action_of("Lay it at {column},{row}.") == :lay(:newest, Place { column, row })
  expect action_of("Lay it at {column},{row}, turned 100 right.")
    == :lay(:newest, Place { column, row, turn: 100 })
}

test "a spot that could be read in two ways is a mistake" {
  expect action_of(each("Lay it at 1,200,300.", "Lay it at 1, 200, 300.")) fails Mistake {
    shortage: :wording(_, _, _),
    ..,
  }
}

test "a name can have the word that follows it in a sentence" {
  errand = parse(start + "Keep 9 beans back for the back leg.\nPut the back leg back.")
  expect errand.steps[1].action == :put_back(:named("back leg"))
}

test "a stall's name can have 'bring' in it" {
  shares = "Lay 1 share as a disc.\n".repeat(2)
  errand = parse(start + "The bring and buy stall takes a disc:\n" + shares)
  expect errand.stalls[0].name == "bring and buy"
  expect parse(start + "The stall keeper who takes care brings 5 beans.").brought == 105
}

const grammar_words: List<Text> = [
  "at", "to", "for", "back", "the", "it", "as", "shares", "starting", "turned", "bring", "brings",
  "takes", "lay", "give", "eye", "them",
]

// Returns the names of up to three words that begin with this one, apart from those that read as
// an order.
fn names_from(first: Str) -> List<Text> {
  pairs = grammar_words.map(second => "{first} {second}")
  triples = pairs.flat_map(pair => grammar_words.map(third => "{pair} {third}"))
  names = ["{first}"] + pairs + triples
  orders = ["bring", "brings", "takes", "lay", "give"].map(verb => "{verb} ")
  names.filter(name => {
    not orders.any(verb => ["the ", "it ", "them "].any(word => "{name} ".contains(verb + word)))
  })
}

test "any name that's given can be used in every sentence" {
  place = Place { column: 1, row: 2 }
  for name in names_from(each(grammar_words)) {
    errand = parse(
      start + """
        The {name} stall takes a disc:
          Lay 1 share as a disc.
          Lay 1 share as a disc.
        Keep 1 bean back for the eye.
        Keep 2 beans back for the {name}.
        Lay the {name} at 1, 2.
        Put the {name} back.
        Trade the {name} for a red disc.
        Take the {name} to the fan stall, starting at 1, 2.
        Take it to the {name} stall, starting at 1, 2.
        Take the change to the {name} stall.
        """
    )
    expect errand.stalls[0].name == name
    expect errand.steps[1..].map(step => step.action) == [
      :keep(2, name),
      :lay(:named(name), place),
      :put_back(:named(name)),
      :trade(:good(:named(name)), Look { color: :red, shape: :disc }, 1),
      :visit(:named(name), "fan", place),
      :visit(:newest, name, place),
      :visit_with_change(name),
    ]
  }
}

test "a good and a stall can both have 'to the' in their names" {
  errand = parse(
    start + """
      Keep 2 beans back for the way to the lake.
      Take the way to the lake to the road to the temple stall, starting at 1, 2.
      """
  )
  expect errand.steps[1].action
    == :visit(:named("way to the lake"), "road to the temple", Place { column: 1, row: 2 })
}

test "a stall's name that's taken is reported before a mistake in its shares" {
  header = "The fan stall takes a disc:\n"
  stall = header + "Lay 1 share as a disc.\n".repeat(2)
  expect parse(start + stall + header + "Lay 1 share as a hat.") fails Mistake {
    line: 6,
    shortage: :new_name("fan"),
  }
}

test "'them' is another word for 'it'" {
  line = each(sample_sentences.filter(sentence => sentence.contains(" it ")))
  expect action_of(line.replace(" it ", " them ")) == action_of(line)
}

import ./grammar
import ./helpers { run_small }
import ./market

fn svg_of(outcome: Outcome) -> Text {
  var bytes = List<u8>()
  write(outcome, piece => bytes.extend(piece))
  bytes.into_text() else panic("an SVG is text")
}

test "the market has a booth for each stall, and says that its prices are invented" {
  svg = svg_of(run_small("""
    The <fan> stall takes a feather:
      Lay 1 share as a disc.
      Lay 1 share as a ring.
    Trade 9 beans for a red square.
    Lay it at 2, 2.
    """))
  expect svg.contains(">the seller<") and svg.contains(">&lt;fan&gt; stall<")
  expect svg.contains("The prices are invented.")
  expect svg.contains("100 beans brought: 9 on the mat, and 91 in the pouch.")
}

test "a bean hops to the seller, is dyed, hops home, and then hops onto the mat" {
  outcome = run_small("Trade 1 bean for a red disc.\nLay it at 2, 2.")
  lines = svg_of(outcome).lines().filter(line => line.contains(`href="#b`)).map(line => "{line}")
  expect lines.map(line => line.cut_text(" path=").0) == [
    `<animateMotion href="#b99" begin="2600ms" dur="450ms"`,
    `<set href="#b99" begin="3050ms" attributeName="fill" to="#c4283a"/>`,
    `<animateMotion href="#b99" begin="3050ms" dur="450ms"`,
    `<animateMotion href="#b99" begin="3650ms" dur="450ms"`,
  ]
}

const every_sentence = """
  Ana brings 60 beans.
  Unroll a blue mat 9 wide and 9 tall.
  Keep 2 beans back for the eye.
  The fan stall takes a leaf:
  Lay 2 shares as a thin white stick, moved 1 / 2 back.
  Give back 3 shares as a leaf of the next color, at the tip, turned 30 left.
  Trade 40 beans for a wide red leaf.
  Take it to the fan stall, starting at 5, 9, turned 10 right.
  Send the change around again 2 times.
  Take the change to the fan stall.
  Send the change around until nothing is left to split.
  Trade the change for green rings.
  Lay the change.
  Trade the rest for a black egg.
  Put it back.
  Lay the eye at 5, 5.
  """

const stray_words: List<Text> = [
  "",
  "0",
  "1",
  "1000000",
  "the",
  "it",
  "change",
  "<\u{0}é",
  "\n",
  "#",
]

test "with any one word changed, an errand is drawn or gets a reply about one of its lines" {
  var words = every_sentence.split(' ').map(word => "{word}")
  expect svg_of(market.run(grammar.parse(every_sentence))).ends_with("</svg>\n")
  index = each(0..words.size)
  for stray in stray_words {
    // A million beans in the pouch are left to test/largest.sh.
    if words[index] == "60" and stray == "1000000" { continue }
    kept = replace(edit words[index], stray)
    text = words.join(" ")
    words[index] = kept
    outcome = market.run(grammar.parse(text)) catch mistake {
      expect mistake.line <= text.lines().size and mistake.reply().contains("You are short of ")
      continue
    }

    expect svg_of(outcome).ends_with("</svg>\n")
  }
}

import ./helpers { run_small }

fn svg_of(outcome: Outcome) -> Text {
  var bytes = List<u8>()
  write(outcome, piece => bytes.extend(piece))
  bytes.into_text() else panic("an SVG is text")
}

test "the market has a booth for each stall, and says that its prices are invented" {
  svg = svg_of(run_small("""
    The <fan> stall takes a feather:
      Lay 1 share as a disc.
      Lay 1 share as a ring.
    Trade 9 beans for a red square.
    Lay it at 2, 2.
    """))
  expect svg.contains(">the seller<") and svg.contains(">&lt;fan&gt; stall<")
  expect svg.contains("The prices are invented.")
  expect svg.contains("100 beans brought: 9 on the mat, and 91 in the pouch.")
}

test "a bean hops to the seller, is dyed, hops home, and then hops onto the mat" {
  outcome = run_small("Trade 1 bean for a red disc.\nLay it at 2, 2.")
  lines = svg_of(outcome).lines().filter(line => line.contains(`href="#b`)).map(line => "{line}")
  expect lines.map(line => line.cut_text(" path=").0) == [
    `<animateMotion href="#b99" begin="2600ms" dur="450ms"`,
    `<set href="#b99" begin="3050ms" attributeName="fill" to="#c4283a"/>`,
    `<animateMotion href="#b99" begin="3050ms" dur="450ms"`,
    `<animateMotion href="#b99" begin="3650ms" dur="450ms"`,
  ]
}

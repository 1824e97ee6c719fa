import ./helpers { run_small }

fn svg_of(outcome: Outcome) -> Text {
  var bytes = List<u8>()
  write(outcome, piece => bytes.extend(piece))
  bytes.into_text() else panic("an SVG is text")
}

test "the market has a booth for each stall, and says that its prices are invented" {
  svg = svg_of(run_small("""
    The <fan> stall takes a feather:
      Lay 1 share as a disc.
      Lay 1 share as a ring.
    Trade 9 beans for a red square.
    Lay it at 2, 2.
    """))
  expect svg.contains(">the seller<") and svg.contains(">&lt;fan&gt; stall<")
  expect svg.contains("The prices are invented.")
  expect svg.contains("100 beans brought: 9 on the mat, and 91 in the pouch.")
}

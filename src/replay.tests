import ./generated { Plan, after_stocking, long_plan, sample_sentences }
import ./grammar
import ./helpers { examples, run_sentences, run_text }
import ./ledger { Cell }
import ./market
import ./model { Leg, Model }
import ./viewer { Hop, Journey, Stop, Subtitle, Svg }

fn svg_of(outcome: Outcome) -> Text {
  bytes = in_memory(outcome) else panic("these errands have few hops")
  bytes.into_text() else panic("an SVG is text")
}

test "the market has a booth for each stall, and says that its prices are invented" {
  svg = svg_of(run_sentences("""
    The <fan> stall takes a feather:
      Lay 1 share as a disc.
      Lay 1 share as a ring.
    Trade 9 beans for a red square.
    Lay it at 2, 2.
    """))
  expect svg.contains(">the seller<") and svg.contains(">&lt;fan&gt; stall<")
  expect svg.contains("The prices are invented.")
  expect svg.contains("100 beans brought: 9 on the mat, and 91 in the pouch.")
}

test "a bean hops to the seller, is dyed, hops home, and then hops onto the mat" {
  outcome = run_sentences("Trade 1 bean for a red disc.\nLay it at 2, 2.")
  lines = svg_of(outcome).lines().filter(line => line.contains(`href="#b`)).map(line => "{line}")
  expect lines.map(line => line.cut_text(" path=").0) == [
    `<animateMotion href="#b99" begin="2600ms" dur="450ms"`,
    `<set href="#b99" begin="3050ms" attributeName="fill" to="#c4283a"/>`,
    `<animateMotion href="#b99" begin="3050ms" dur="450ms"`,
    `<animateMotion href="#b99" begin="3650ms" dur="450ms"`,
  ]
}

const every_sentence = """
  Ana brings 60 beans.
  Unroll a blue mat 9 wide and 9 tall.
  Keep 2 beans back for the eye.
  The fan stall takes a leaf:
  Lay 2 shares as a thin white stick, moved 1 / 2 back.
  Give back 3 shares as a leaf of the next color, at the tip, turned 30 left.
  Trade 40 beans for a wide red leaf.
  Take it to the fan stall, starting at 5, 9, turned 10 right.
  Send the change around again 2 times.
  Take the change to the fan stall.
  Send the change around until nothing is left to split.
  Trade the change for green rings.
  Lay the change.
  Trade the rest for a black egg.
  Put it back.
  Lay the eye at 5, 5.
  """

const stray_words: List<Text> = [
  "",
  "0",
  "1",
  "1000000",
  "the",
  "it",
  "change",
  "<\u{0}é",
  "\n",
  "#",
]

test "with any one word changed, an errand is drawn or gets a reply about one of its lines" {
  var words = every_sentence.split(' ').map(word => "{word}")
  expect svg_of(run_text(every_sentence)).ends_with("</svg>\n")
  index = each(0..words.size)
  for stray in stray_words {
    // A million beans in the pouch are left to test/largest.sh.
    if words[index] == "60" and stray == "1000000" { continue }
    kept = replace(edit words[index], stray)
    text = words.join(" ")
    words[index] = kept
    outcome = run_text(text) catch mistake {
      expect mistake.line <= text.lines().size and mistake.reply().contains("You are short of ")
      continue
    }

    expect svg_of(outcome).ends_with("</svg>\n")
  }
}

// Plays the written SVG, and compares all that a viewer sees with the model.
fn check_replay(text: Str) {
  errand = grammar.parse(text)
  outcome = market.run(errand)
  (expected, svg) = (model.run(errand), Svg(svg_of(outcome)))
  expect svg.paints() == Set.of(Color.all.map(color => "{color.hex}"))

  source = text.lines().map(line => "{line.trim()}")
  check_picture(svg, expected, source)
  expect Svg(still.picture(outcome)).pixels() == svg.pixels()
  subtitles = svg.subtitles()
  check_subtitles(subtitles, expected, source)
  check_journeys(svg.journeys(), subtitles[errand.opening.size..], expected)
}

fn count_words(pouch: Int, mat: Int) -> List<Text> {
  [pouch.with_commas(), "in the pouch", mat.with_commas(), "on the mat"]
}

fn check_picture(svg: Svg, expected: Model, source: [Text]) {
  pixels = svg.pixels()
  expect pixels.size == expected.mat.size
  for cell, mark in expected.mat {
    expect pixels.get(cell) == ("{mark.color.hex}", "Line {mark.line}: {source[mark.line - 1]}")
  }

  pouch = expected.errand.brought - expected.mat.size
  expect svg.unspent() == pouch and svg.last_words()[..4] == count_words(pouch, expected.mat.size)
}

// Each sentence is shown with the count from before it.
fn check_subtitles(subtitles: [Subtitle], expected: Model, source: [Text]) {
  var count = count_words(expected.errand.brought, 0)
  var words = expected.errand.opening.map(line => [source[line - 1]] + count)
  for moment in expected.moments {
    words.push([source[moment.line - 1]] + count)
    count = count_words(moment.pouch, moment.mat)
  }

  expect subtitles.map(subtitle => subtitle.words) == words
}

// A bean's way from the pouch to where it comes to rest, and the color that it set out in.
data Seen { moment: Size, first_color: Text, last: Hop }

// Returns a bean's trips, having checked that each goes by the booth that its sentence names.
fn trips_of(journey: Journey, subtitles: [Subtitle], expected: Model) -> List<Seen> {
  var trips = List<Seen>()
  for at, hop in journey.hops {
    moment = subtitles.find_where(shown => shown.begins <= hop.begins and hop.ends <= shown.ends)
      else panic("a bean hops during a sentence")
    if hop.from is :mat(_) {
      expect hop.to == :pouch and hop.color == journey.hops[at - 1].color
    }

    if hop.from is not :pouch { continue }

    var last = hop
    if expected.moments[moment].booth is some(sign) {
      last = journey.hops[at + 1]
      expect hop.to == :booth(sign) and last.begins == hop.ends
    }

    expect last.to is not :booth(_)

    // It's only dyed at a booth, though it can turn back into a plain bean in the pouch.
    expect hop.color == cacao.hex or (at > 0 and hop.color == journey.hops[at - 1].color)
    trips.push(Seen { moment, first_color: hop.color, last })
  }

  trips
}

fn check_journeys(journeys: [Journey], subtitles: [Subtitle], expected: Model) {
  expect journeys.size == expected.errand.brought
  var travelers = List.filled(subtitles.size, 0), resting = Set<Cell>()
  var landings = Set<(Cell, Int)>(), leavings = List<(Cell, Int)>()
  for journey in journeys {
    trips = trips_of(journey, subtitles, expected)
    for trip in trips { travelers[trip.moment] += 1 }
    for hop in journey.hops {
      if hop.to is :mat(cell) { _ = landings.add((cell, hop.ends)) }
      if hop.from is :mat(cell) { leavings.push((cell, hop.begins)) }
    }

    // The bean that ends up as a pixel is one that went through that pixel's trades.
    some(:mat(cell)) = journey.hops.last()?.to else continue
    mark = expected.mat[cell]
    its_way = trips.last_items(mark.legs.size)
    expect its_way.map(trip => (trip.moment, trip.last.color))
      == mark.legs.map(leg => (leg.moment, "{leg.color.hex}"))
    expect its_way[0].first_color == cacao.hex and journey.color == mark.color.hex
    expect resting.add(cell)
  }

  expect travelers == expected.moments.map(moment => moment.travelers)
  expect resting.size == expected.mat.size
  expect leavings.all(leaving => landings.has(leaving))  // It leaves as another lands on it.

  // In the pouch, only goods and change are left with a color.
  at_home = journeys.filter(journey => journey.hops.last()?.to is not some(:mat(_)))
  heaps = expected.goods.map(good => good.1) + expected.change
  for color in Color.all.filter(color => color != cacao) {
    expect at_home.count(journey => journey.color == color.hex)
      == heaps.filter(heap => heap.look.color == color).sum(heap => heap.beans)
  }
}

test "every example's replay shows what the model did" {
  check_replay(examples[each(0..examples.size)].1.utf8_lossy())
}

test "the replay of every two sentences shows what the model did" {
  first = each(sample_sentences)
  for second in sample_sentences {
    text = after_stocking([first, second])
    _ = model.run(grammar.parse(text)) catch model.Refusal(_) { continue }
    check_replay(text)
  }
}

test "any errand's replay shows what the model did" (plan: Plan) { check_replay(plan.text()) }

test "a long errand's replay shows what the model did" {
  check_replay(long_plan(u8(each(0..20))).text())
}

fn with_thin_stick(columns: Int, rows: Int) -> Outcome {
  sentences = """
    Trade 50 beans for a thin green stick.
    Lay it at {columns.ceil_div(2)}, {rows.ceil_div(2)}.
    """
  run_sentences(sentences, beans: 50, columns: columns, rows: rows)
}

test "a thin stick on a large mat shows when the replay ends" {
  expect Svg(svg_of(with_thin_stick(1000, 1000))).shows_every_cell(1920.0, 1080.0)
}

type Side = Int where 1 <= it <= 4000

// A browser's bars take some of a window's height. Chromium's leave 625 of 768.
const pages: List<(F64, F64)> = [
  (1366.0, 600.0),
  (1366.0, 768.0),
  (1920.0, 937.0),
  (3840.0, 2160.0),
]

fn check_every_cell_shows(columns: Int, rows: Int) {
  svg = Svg(svg_of(with_thin_stick(columns, rows)))
  for (wide, tall) in pages { expect svg.shows_every_cell(wide, tall) }

  // Nothing is blurred without need.
  if svg.cell_dots(pages[0].0, pages[0].1) >= 1.0 { expect svg.is_sharp() }
}

test "every cell of any mat shows, in a window of 1366 by 768 or more" (columns: Side, rows: Side) {
  check_every_cell_shows(columns, rows)
}

test "every cell shows on the largest mats, and where cells are about a dot across" {
  check_every_cell_shows(each(1, 580, 581, 1920, 1_000_000), each(1, 480, 481, 1080, 1_000_000))
}

test "the examples' pixels are sharp, and so are those of any still picture" {
  example = run_text(examples[each(0..examples.size)].1.utf8_lossy())
  expect Svg(svg_of(example)).is_sharp() and Svg(still.picture(example)).is_sharp()
  expect Svg(still.picture(with_thin_stick(1920, 1080))).is_sharp()
}

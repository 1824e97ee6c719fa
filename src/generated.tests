// Makes up errands. The ranges are small, so that shapes often overlap and names often meet.
import random
import ./goods { Color, Shape }
import ./grammar
import ./helpers { run_text }
import ./market { Outcome }

pub type Few = Int where 1 <= it <= 9
pub type Handful = Int where 1 <= it <= 200

// Kept beans can have the name of a shape or a set. No outing names the eye.
pub type Name = seed | feather | disc | feathers | discs
pub type StallName = fan | vine | droop

// One more line for a stall. The droop stall has just one, so there it replaces the last.
pub data Share {
  stall: StallName,
  is_laid: Bool,
  shares: Few,
  is_feather: Bool,
  is_next: Bool,
  turn: Handful,
}

pub type Arrangement = row(column: Few, row: Few) | fan(apart: Handful, out: Few?) | mirrored

// Where a set goes. With no stall, it's laid.
pub data Display {
  stall: StallName?,
  arrangement: Arrangement,
  column: Few,
  row: Few,
  turn: Handful,
}

pub type Outing =
  | keep(Few, Name)
  | trade(Handful, Color, is_feather: Bool)
  | trade_rest(Color)
  | trade_good(Name, Color, is_feather: Bool)
  | lay(Name, column: Few, row: Few)
  | put_back(Name)
  | bring_to(Name, StallName, column: Few, row: Few)
  | keep_and_lay(Few, column: Few)
  | trade_and_lay(Handful, Color, Shape, column: Few, row: Few)
  | trade_and_put_back(Handful)
  | visit(Handful, column: Few, row: Few)
  | trade_for_set(Name, pieces: Few, Color, is_feather: Bool)
  | display(Name, Display)
  | trade_and_display(Handful, pieces: Few, Color, Display)
  | visit_with_change(StallName)
  | around(Few)
  | around_until_done
  | trade_change(Color, is_feather: Bool)
  | lay_change
  | put_change_back

// Most outings are mistakes with an empty pouch, so a plan can begin by stocking it.
pub data Plan { is_stocked: Bool, shares: List<Share>, outings: List<Outing> }

const stock: List<Outing> = [
  :keep(5, :seed),
  :trade(12, :white, false),
  :trade(14, :blue, true),
  :visit(45, 8, 9),
]

fn shape_word(is_feather: Bool) -> Str {
  if is_feather { "feather" } else { "disc" }
}

fn Share.sentence(self) -> Text {
  verb = if @is_laid { "Lay" } else { "Give back" }
  dye = if @is_next { " of the next color" } else { "" }
  "{verb} {@shares} shares as a {shape_word(@is_feather)}{dye}, at the tip, "
    + "turned {@turn} left, moved 1/3 back.\n"
}

fn Display.takes_feathers(self) -> Bool { @stall is some(:fan | :droop) }

fn Display.sentence(self, good: Str) -> Text {
  order = if @stall is some(stall) {
    "Take {good} to the {stall.name} stall,"
  } else {
    "Lay {good}"
  }

  spot = "{@column * 2}, {@row}"
  pattern = match @arrangement {
    :row(column, row) => "in a row from {spot} to {column}, {row * 2}"
    :fan(apart, none) => "in a fan, {apart} degrees apart, at {spot}"
    :fan(apart, some(out)) => "in a fan, {apart} degrees apart, {out} cells out, at {spot}"
    :mirrored => "mirrored at {spot}"
  }

  "{order} {pattern}, turned {@turn} right.\n"
}

fn Outing.sentences(self) -> Text {
  match self {
    :keep(beans, good) => "Keep {beans} beans back for the {good.name}.\n"
    :trade(beans, color, is_feather) =>
      "Trade {beans} beans for a {color.name} {shape_word(is_feather)}.\n"
    :trade_rest(color) => "Trade the rest for a {color.name} disc.\n"
    :trade_good(good, color, is_feather) =>
      "Trade the {good.name} for a {color.name} {shape_word(is_feather)}.\n"
    :lay(good, column, row) => "Lay the {good.name} at {column * 2}, {row * 2}.\n"
    :put_back(good) => "Put the {good.name} back.\n"
    :bring_to(good, stall, column, row) =>
      "Take the {good.name} to the {stall.name} stall, starting at {column}, {row}.\n"
    :keep_and_lay(beans, column) =>
      "Keep {beans} beans back for later.\nLay the later at {column}, 1.\n"
    :trade_and_lay(beans, color, shape, column, row) =>
      "Trade {beans} beans for a {color.name} {shape.name}.\nLay it at {column}, {row}.\n"
    :trade_and_put_back(beans) => "Trade {beans} beans for a red egg.\nPut it back.\n"
    :visit(beans, column, row) => "Trade {beans} beans for a red feather.\n"
      + "Take it to the fan stall, starting at {column}, {row}.\n"
    :trade_for_set(good, pieces, color, is_feather) =>
      "Trade the {good.name} for {pieces} {color.name} {shape_word(is_feather)}s.\n"
    :display(good, display) => display.sentence("the {good.name}")
    :trade_and_display(beans, pieces, color, display) =>
      "Trade {beans} beans for {pieces} {color.name} {shape_word(display.takes_feathers())}s.\n"
        + display.sentence("them")
    :visit_with_change(stall) => "Take the change to the {stall.name} stall.\n"
    :around(times) => "Send the change around again {times} times.\n"
    :around_until_done => "Send the change around again until nothing is left to split.\n"
    :trade_change(color, is_feather) =>
      "Trade the change for {color.name} {shape_word(is_feather)}s.\n"
    :lay_change => "Lay the change.\n"
    :put_change_back => "Put the change back.\n"
  }
}

fn Plan.shares_of(self, stall: StallName) -> Text {
  @shares.filter(share => share.stall == stall).map(share => share.sentence()).join("")
}

fn Plan.droop_share(self) -> Text {
  share = @shares.last_where(share => share.stall == :droop)
    else return "Give back 3 shares as a feather of the next color, moved 1/5 left, turned 40 right."
  share.sentence()
}

// Returns the errand up to its first outing. It has 600 beans and three stalls.
fn Plan.opening(self) -> Text {
  """
    Bring 600 beans.
    Unroll a mat 16 wide and 16 tall.
    Keep 7 beans back for the eye.
    The fan stall takes a feather:
    Lay 1 share as a stick.
    Give back 2 shares as a feather, turned 160 right.
    {@shares_of(:fan)}
    The vine stall takes a disc:
    Give back 2 shares as a disc of the next color, moved 1/2 left.
    Lay 2 shares as a green leaf.
    Lay 1 share as a disc, at the tip.
    Give back 1 share as a feather, at the tip, turned 30 right.
    {@shares_of(:vine)}
    The droop stall takes a feather:
    {@droop_share()}

    """
}

// Returns the errand after each outing. One that's a mistake is tried, and left out from then on.
pub fn Plan.attempts(self) -> List<Text> {
  var text = @opening(), attempts = List<Text>()
  for outing in if @is_stocked { stock + @outings } else { @outings } {
    longer = text + outing.sentences()
    attempts.push(longer)
    errand = grammar.parse(longer)
    _ = market.run(errand) catch _ { continue }
    text = longer
  }

  attempts + [text]
}

// Returns the whole errand, without its mistakes.
pub fn Plan.text(self) -> Text { @attempts().last() else panic("the whole errand comes last") }

pub fn Plan.run(self) -> Outcome { run_text(@text()) }

// With a stocked pouch, these reach every kind of action, and every mistake in trading.
pub const sample_sentences: List<Text> = [
  "Keep 3 beans back for the disc.",
  "Trade 9 beans for a black feather.",
  "Trade 550 beans for a red ring.",
  "Trade the rest for a yellow square.",
  "Trade the seed for a green feather.",
  "Trade it for an orange disc.",
  "Trade 41 beans for 2 red discs.",
  "Trade them for 6 green feathers.",
  "Lay the disc at 8, 8.",
  "Lay the eye at 8, 8.",
  "Lay it at 1, 16, turned 45 right.",
  "Lay the seed at 17, 18.",
  "Lay them in a row from 16, 3 to 9, 8, turned 20 left.",
  "Take them to the fan stall, in a fan, 25 degrees apart, 3 cells out, at 8, 8, turned 17 right.",
  "Take them to the vine stall, mirrored at 7, 9, turned 30 left.",
  "Put it back.",
  "Put the seed back.",
  "Take the disc to the vine stall, starting at 8, 8.",
  "Take the seed to the vine stall, starting at 8, 8.",
  "Take it to the fan stall, starting at 3, 12, turned 90 right.",
  "Take the change to the vine stall.",
  "Take the change to the droop stall.",
  "Take them to the droop stall, mirrored at 7, 9.",
  "Take the change to the moon stall.",
  "Send the change around again.",
  "Send the change around again until nothing is left to split.",
  "Trade the change for black discs.",
  "Lay the change.",
  "Put the change back.",
]

pub fn after_stocking(sentences: [Text]) -> Text {
  Plan { is_stocked: true, shares: [], outings: [] }.text() + sentences.join("\n")
}

// Generated plans are mostly short. This draws a long one, with stalls that
// are simple enough to be visited often.
pub fn long_plan(seed: u8) -> Plan {
  var rng = random.new(seed)
  shares = List.filled_by(rng.below(5), _ => any_share(edit rng))
  Plan { is_stocked: true, shares, outings: List.filled_by(70, _ => any_outing(edit rng)) }
}

fn pick<T: Copy>(edit rng: random.Rng, choices: [T]) -> T { choices[rng.below(choices.size)] }

fn any_share(edit rng: random.Rng) -> Share {
  Share {
    stall: pick(edit rng, StallName.all),
    is_laid: rng.below(2) == 0,
    shares: 1 + rng.below(3),
    is_feather: rng.below(2) == 0,
    is_next: rng.below(2) == 0,
    turn: 1 + rng.below(200),
  }
}

fn any_outing(edit rng: random.Rng) -> Outing {
  (good, stall) = (pick(edit rng, Name.all), pick(edit rng, StallName.all))
  (color, shape) = (pick(edit rng, Color.all), pick(edit rng, Shape.all))
  (few, beans, is_feather) = (1 + rng.below(9), 1 + rng.below(90), rng.below(2) == 0)
  (column, row) = (1 + rng.below(9), 1 + rng.below(9))
  arrangements: List<Arrangement> = [:row(row, few), :fan(beans, none), :fan(beans, row), :mirrored]
  display = Display {
    stall: if rng.below(2) == 0 { stall } else { none },
    arrangement: pick(edit rng, arrangements),
    column,
    row,
    turn: 1 + rng.below(200),
  }

  outings: List<Outing> = [
    :keep(few, good),
    :trade(beans, color, is_feather),
    :trade_good(good, color, is_feather),
    :lay(good, column, row),
    :put_back(good),
    :bring_to(good, stall, column, row),
    :bring_to(:disc, :vine, column, row),
    :trade_and_lay(beans, color, shape, column, row),
    :visit(beans, column, row),
    :trade_for_set(good, few, color, is_feather),
    :display(good, display),
    :trade_and_display(beans, few, color, display),
    :trade_and_display(beans, 2, color, Display { ..display, arrangement: :mirrored }),
    :visit_with_change(stall),
    :visit_with_change(:fan),
    :around(few),
    :around_until_done,
    :trade_change(color, is_feather),
    :lay_change,
    :put_change_back,
  ]

  pick(edit rng, outings)
}

test "long plans reach every stall, and every way to use change" {
  texts = List.filled_by(20, seed => long_plan(u8(seed)).text())
  words =
    each("to the vine", "change to the fan", "times.", "until", "Lay the change", "change back")
  expect texts.count(text => text.contains(words)) >= 10
}

test "long plans reach every pattern" {
  texts = List.filled_by(20, seed => long_plan(u8(seed)).text())
  words = "{each("Lay them", "stall,")} {each("in a row", "in a fan", "mirrored")}"
  expect texts.count(text => text.contains(words)) >= 3
}

test "long plans reach each kind of one-line stall" {
  texts = List.filled_by(20, seed => long_plan(u8(seed)).text())
  visited = texts
    .filter(text => text.contains("to the droop"))
    .map(text => grammar.parse(text).stalls[2].portions[0])
  expect visited.any(only => only.fate is :laid)
  shape: Shape = each(:feather, :disc)
  expect visited.any(only => only.fate is :given_back and only.shape == shape)
}

import ./goods { Color, Shape }
import ./grammar
import ./ledger { Cell }
import ./market { Outcome }

// Runs some sentences, which start on line 3, with 100 beans and a mat of 7 by 5.
pub fn run_small(sentences: Str) -> Outcome {
  market.run(grammar.parse("Bring 100 beans.\nUnroll a mat 7 wide and 5 tall.\n{sentences}"))
}

// Returns the line of the mistake that some sentences make, and the seller's reply.
pub fn reply_to(sentences: Str) -> Text {
  _ = run_small(sentences) catch mistake {
    return "{mistake.line}: {mistake.reply().trim_prefix("No hurry, friend. ")}"
  }

  "no mistake"
}

// Shows each pixel as the first letter of its color, with a space between rows.
pub fn sketch(outcome: Outcome) -> Text {
  var text = ""
  for row in 1..=outcome.errand.mat.rows {
    for column in 1..=outcome.errand.mat.columns {
      pixel = outcome.ledger.mat.get(Cell { column, row })
      text.add(if pixel is some(laid) { outcome.color_of(laid.bundle).name[..1] } else { "." })
    }

    text.add(" ")
  }

  text.trim()
}

pub const turkey: Str = embed "../examples/turkey.beans"

// The parts of a generated errand. The ranges are small so that shapes often overlap.
pub type Few = Int where 1 <= it <= 9
pub type Handful = Int where 1 <= it <= 200
pub data Share { is_laid: Bool, shares: Few, is_feather: Bool, is_next: Bool, turn: Handful }

pub type Outing =
  | keep_and_lay(Few, column: Few)
  | trade_and_lay(Handful, Color, Shape, column: Few, row: Few)
  | trade_and_put_back(Handful)
  | visit(Handful, column: Few, row: Few)
  | around(Few)
  | around_until_done
  | trade_change(Color)
  | lay_change
  | put_change_back

fn Share.sentence(self) -> Text {
  verb = if @is_laid { "Lay" } else { "Give back" }
  shape = if @is_feather { "feather" } else { "disc" }
  dye = if @is_next { " of the next color" } else { "" }
  "{verb} {@shares} shares as a {shape}{dye}, at the tip, turned {@turn} left, moved 1/3 back.\n"
}

fn Outing.sentences(self) -> Text {
  match self {
    :keep_and_lay(beans, column) =>
      "Keep {beans} beans back for later.\nLay the later at {column}, 1.\n"
    :trade_and_lay(beans, color, shape, column, row) =>
      "Trade {beans} beans for a {color.name} {shape.name}.\nLay it at {column}, {row}.\n"
    :trade_and_put_back(beans) => "Trade {beans} beans for a red egg.\nPut it back.\n"
    :visit(beans, column, row) => "Trade {beans} beans for a red feather.\n"
      + "Take it to the fan stall, starting at {column}, {row}.\n"
    :around(times) => "Send the change around again {times} times.\n"
    :around_until_done => "Send the change around again until nothing is left to split.\n"
    :trade_change(color) => "Trade the change for {color.name} feathers.\n"
    :lay_change => "Lay the change.\n"
    :put_change_back => "Put the change back.\n"
  }
}

// Runs an errand of 600 beans with one stall. An outing that's a mistake is run, and then left out.
pub fn run_generated(shares: [Share], outings: [Outing]) -> Outcome {
  var text = """
    Bring 600 beans.
    Unroll a mat 16 wide and 16 tall.
    Keep 7 beans back for the eye.
    The fan stall takes a feather:
    Lay 1 share as a stick.
    Give back 2 shares as a feather, turned 160 right.

    """
  for share in shares { text.add(share.sentence()) }
  for outing in outings {
    longer = text + outing.sentences()
    errand = grammar.parse(longer)
    _ = market.run(errand) catch _ { continue }
    text = longer
  }

  market.run(grammar.parse(text))
}

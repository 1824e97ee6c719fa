import ./grammar
import ./ledger { Cell }
import ./market { Outcome }

// Returns an errand's first two lines.
pub fn opening(beans: Int, columns: Int, rows: Int) -> Text {
  "Bring {beans} beans.\nUnroll a mat {columns} wide and {rows} tall.\n"
}

pub fn run_text(errand: Str) -> Outcome { market.run(grammar.parse(errand)) }

// Runs some sentences after an opening, so they start on line 3.
pub fn run_sentences(sentences: Str, beans: Int = 100, columns: Int = 7, rows: Int = 5) -> Outcome {
  run_text(opening(beans, columns, rows) + sentences)
}

// Returns the line of the mistake that some sentences make, and the seller's reply.
pub fn reply_to(sentences: Str) -> Text {
  _ = run_sentences(sentences) catch mistake {
    return "{mistake.line}: {mistake.reply().trim_prefix("No hurry, friend. ")}"
  }

  "no mistake"
}

// Shows each pixel as the first letter of its color, with a space between rows.
pub fn sketch(outcome: Outcome) -> Text {
  var text = ""
  for row in 1..=outcome.errand.mat.rows {
    for column in 1..=outcome.errand.mat.columns {
      pixel = outcome.ledger.mat.get(Cell { column, row })
      text.add(if pixel is some(laid) { outcome.color_of(laid.bundle).name[..1] } else { "." })
    }

    text.add(" ")
  }

  text.trim()
}

pub const turkey: Str = embed "../examples/turkey.beans"
pub const examples = embed "../examples/"

// Lines 3 to 5. Each visit lays half of a stick, and gives back the other half.
const halving = """
  The half stall takes a stick:
    Lay 1 share as a thin stick.
    Give back 1 share as a thin stick of the next color, at the tip.

  """

// Line 6 trades for a stick, and line 7 takes it to the stall.
pub fn after_visit(beans: Int, sentences: Str) -> Text {
  "{halving}Trade {beans} beans for a red stick.\n"
    + "Take it to the half stall, starting at 1, 1, turned 90 right.\n{sentences}"
}

// Lines 3 to 5.
pub const egg_stall =
  "The egg stall takes a disc:\nLay 1 share as a disc.\nGive back 1 share as an egg.\n"

pub const uses_of_it: List<Text> = [
  "Lay it at 4, 3.",
  "Trade it for a brown disc.",
  "Put it back.",
  "Take it to the egg stall, starting at 4, 3.",
]

pub const wing_stall = """
  The wing stall takes a square:
    Lay 8 shares as a square.
    Give back 1 share as a black disc, moved 1 left.

  """

// Has a stall lay a red square, and a green stick or leaf at its tip.
pub fn flag_errand(square: Int, pole: Int, shape: Str, place: Str, stall: Str = "flag") -> Text {
  """
    Bring {square + pole} beans.
    Unroll a mat 20 wide and 20 tall.
    The {stall} stall takes a disc:
      Lay {square} shares as a red square.
      Lay {pole} shares as a green {shape}, at the tip.
    Trade the rest for a red disc.
    Take it to the {stall} stall, starting at {place}.
    """
}

import ./grammar
import ./ledger { Cell }
import ./market { Outcome }

// Runs some sentences, which start on line 3, with 100 beans and a mat of 7 by 5.
pub fn run_small(sentences: Str) -> Outcome {
  market.run(grammar.parse("Bring 100 beans.\nUnroll a mat 7 wide and 5 tall.\n{sentences}"))
}

// Returns the line of the mistake that some sentences make, and the seller's reply.
pub fn reply_to(sentences: Str) -> Text {
  _ = run_small(sentences) catch mistake {
    return "{mistake.line}: {mistake.reply().trim_prefix("No hurry, friend. ")}"
  }

  "no mistake"
}

// Shows each pixel as the first letter of its color, with a space between rows.
pub fn sketch(outcome: Outcome) -> Text {
  var text = ""
  for row in 1..=outcome.errand.mat.rows {
    for column in 1..=outcome.errand.mat.columns {
      pixel = outcome.ledger.mat.get(Cell { column, row })
      text.add(if pixel is some(laid) { outcome.color_of(laid.bundle).name[..1] } else { "." })
    }

    text.add(" ")
  }

  text.trim()
}

pub const turkey: Str = embed "../examples/turkey.beans"
pub const examples = embed "../examples/"

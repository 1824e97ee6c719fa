import ./grammar
import ./ledger { Cell }
import ./market { Outcome }

// Returns an errand's first two lines.
pub fn opening(beans: Int, columns: Int, rows: Int) -> Text {
  "Bring {beans} beans.\nUnroll a mat {columns} wide and {rows} tall.\n"
}

pub fn run_text(errand: Str) -> Outcome { market.run(grammar.parse(errand)) }

// Runs some sentences after an opening, so they start on line 3.
pub fn run_sentences(sentences: Str, beans: Int = 100, columns: Int = 7, rows: Int = 5) -> Outcome {
  run_text(opening(beans, columns, rows) + sentences)
}

// Returns the line of the mistake that some sentences make, and the seller's reply.
pub fn reply_to(sentences: Str) -> Text {
  _ = run_sentences(sentences) catch mistake {
    return "{mistake.line}: {mistake.reply().trim_prefix("No hurry, friend. ")}"
  }

  "no mistake"
}

// Shows each pixel as the first letter of its color, with a space between rows.
pub fn sketch(outcome: Outcome) -> Text {
  var text = ""
  for row in 1..=outcome.errand.mat.rows {
    for column in 1..=outcome.errand.mat.columns {
      pixel = outcome.ledger.mat.get(Cell { column, row })
      text.add(if pixel is some(laid) { outcome.color_of(laid.bundle).name[..1] } else { "." })
    }

    text.add(" ")
  }

  text.trim()
}

pub const turkey: Str = embed "../examples/turkey.beans"
pub const examples = embed "../examples/"

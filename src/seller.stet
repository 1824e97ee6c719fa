// Every mistake is a shortage of something, and the seller says what.
import ./goods { Color, Shape }
import ./ledger { Line, most_beans }

pub data Mistake { line: Line, shortage: Shortage }

// What a sentence needed next.
pub type Wanted = word(Text) | number | color | shape | name | side | ending

pub type Shortage = wording(Wanted, found: Text?, example: Text) | known_sentence | smaller_number

pub fn Mistake.reply(self) -> Text {
  (short_of, advice) = explain(@shortage)
  "No hurry, friend. You are short of {short_of}. {advice}"
}

fn explain(shortage: Shortage) -> (Text, Text) {
  match shortage {
    :wording(wanted, found, example) => {
      heard = if found is some(word) { "I heard '{word}'" } else { "the sentence stopped" }
      (
        describe(wanted),
        "Where I listened for it, {heard}. {choices(wanted)}You might say: {example}",
      )
    }
    :known_sentence =>
      ("a sentence that I know", "Mine begin with Bring, Unroll, Keep, Trade, Lay or Put.")
    :smaller_number => ("a smaller number", "I can count to {most_beans.with_commas()}.")
  }
}

fn describe(wanted: Wanted) -> Text {
  match wanted {
    :word(word) => "the word '{word}'"
    :number => "a whole number, 1 or more"
    :color => "a color"
    :shape => "a shape"
    :name => "a name"
    :side => "a direction"
    :ending => "an end to the sentence"
  }
}

fn choices(wanted: Wanted) -> Text {
  match wanted {
    :color => "I have {listed(Color.all.map(color => "{color.name}"))}. "
    :shape => "I have {listed(Shape.all.map(shape => "{shape.name}"))}. "
    :word(_) | :number | :name | :side | :ending => ""
  }
}

// Returns "a, b and c".
fn listed(names: [Text]) -> Text {
  last = names.last() else return "nothing"
  if names.size == 1 { last } else { "{names[..names.size - 1].join(", ")} and {last}" }
}

// Every mistake is a shortage of something, and the seller says what.
import ./goods { Color, Shape }
import ./ledger { Line, most_beans, most_splits }
import ./wording { listed }

pub data Mistake { line: Line, shortage: Shortage }

// What a sentence needed next.
pub type Wanted = word(Text) | number | pair | color | shape | name | side | ending

// What would work in place of a sentence whose good doesn't suit its place. With no stall, the good
// is laid.
pub data Offer { good: Text, stall: Text?, place: OfferedPlace }

// A row starts at the mat's left edge.
pub type OfferedPlace = spot(column: Int, row: Int) | row(row: Int, last_column: Int)

pub type Shortage =
  | wording(Wanted, found: Text?, example: Text)
  | known_sentence
  | own_line
  | smaller_number
  | savings
  | late_savings
  | pouch_room(beans: Int)
  | mat
  | second_mat
  | open_stall
  | portions
  | new_name(Text)
  | beans(price: Int, loose: Int, bundled: Int)
  | beans_for_set(pieces: Int, paid: Int)
  | good(name: Text?, in_pouch: List<Text>)
  | kept_name(Text)
  | pattern(Offer)
  | set(Offer)
  | pair(pieces: Int, Offer)
  | mat_room(columns: Int, rows: Int)
  | stall(name: Text, in_market: List<Text>)
  | visit
  | change
  | shape(stall: Text, takes: Shape)
  | beans_to_split(stall: Text, least: Int, largest: Int)
  | rounds(stall: Text, takes: Shape)
  | time

pub fn Mistake.reply(self) -> Text {
  (short_of, advice) = explain(@shortage)
  "No hurry, friend. You are short of {short_of}. {advice}"
}

fn explain(shortage: Shortage) -> (Text, Text) {
  match shortage {
    :wording(wanted, found, example) => {
      heard = if found is some(word) { "I heard '{word}'" } else { "the sentence stopped" }
      (
        describe(wanted),
        "Where I listened for it, {heard}. {choices(wanted)}You might say: {example}",
      )
    }
    :known_sentence => (
      "a sentence that I know",
      "You can bring, unroll, keep, trade, lay, put back, take or send around, or say what a stall takes.",
    )
    :own_line =>
      ("a line for each sentence", "I can follow one order, and one number of beans, at a time.")
    :smaller_number => ("a smaller number", "I can count to {most_beans.with_commas()}.")
    :savings => ("beans", "Every errand begins with some, as in: Bring 500 beans.")
    :late_savings => (
      "a way home for more beans",
      "Bring them all at the start, and move this line up with the others.",
    )
    :pouch_room(beans) =>
      ("room for {beans.with_noun("bean")}", "A pouch holds {most_beans.with_commas()}.")
    :mat => ("a mat", "Unroll one before you begin, as in: Unroll a mat 40 wide and 30 tall.")
    :second_mat => ("room for another mat", "One is unrolled already, and one is all you need.")
    :open_stall => (
      "a stall for these shares",
      "Open one just above this line, as in: The fan stall takes a feather:",
    )
    :portions => (
      "1 line of shares",
      "Say just below what the stall lays or gives back, as in: Give back 1 share as a leaf.",
    )
    :new_name(name) => ("a new name", "There is already a {name} stall in this market.")
    :beans(price, loose, bundled) => {
      tied_up = if bundled > 0 {
        " You have {bundled.with_commas()} more traded or kept back."
      } else {
        ""
      }

      (
        (price - loose).with_noun("bean"),
        "That takes {price.with_commas()}, and you have {loose.with_commas()} loose.{tied_up}",
      )
    }
    :beans_for_set(pieces, paid) => (
      (pieces - paid).with_noun("bean"),
      "A set of {pieces.with_commas()} needs a bean for each piece, and you offered "
        + "{paid.with_commas()}.",
    )
    :good(name, in_pouch) => (
      if name is some(wanted) { "the {wanted}" } else { "something for 'it' to mean" },
      "Apart from loose beans and change, you have {listed(in_pouch.map(good => "the {good}"))}. "
        + "Trade for what you need first.",
    )
    :kept_name(name) => (
      "something for 'it' to mean",
      "You kept beans back for the {name}. If you mean those, ask for them by name.",
    )
    :pattern(offer) =>
      ("a pattern", "A set goes in a row, in a fan or mirrored. You might say: {offer.words()}")
    :set(offer) =>
      ("a set", "A pattern needs several pieces, and this is one. You might say: {offer.words()}")
    :pair(pieces, offer) => (
      "a pair",
      "Only two pieces can be mirrored, and this set has {pieces.with_commas()}. "
        + "You might say: {offer.words()}",
    )
    :mat_room(columns, rows) => {
      var sides = List<Text>()
      if columns > 0 { sides.push(columns.with_noun("column")) }
      if rows > 0 { sides.push(rows.with_noun("row")) }
      ("{listed(sides)} of mat", "Choose a spot that's on it, or unroll a larger one.")
    }
    :stall(name, in_market) => (
      "the {name} stall",
      "Besides mine, the market has {listed(in_market.map(stall => "the {stall} stall"))}.",
    )
    :visit => ("a stall to go back to", "Take something to one first.")
    :change => ("change", "You'll have some when a stall gives a share back.")
    :shape(stall, takes) => ("one {takes.name}", "The {stall} stall takes no other shape.")
    :beans_to_split(stall, least, largest) => (
      (least - largest).with_noun("bean"),
      "The {stall} stall needs {least.with_commas()} in one piece to give every share a bean, "
        + "and your largest has {largest.with_commas()}.",
    )
    :rounds(stall, takes) => (
      "a number of rounds",
      "The {stall} stall gives back each {takes.name} whole, so your change would go around "
        + "forever. You might say: Send the change around again 3 times.",
    )
    :time => (
      "time at the market",
      "The stalls can split {most_splits.with_commas()} pieces in one errand, counting a piece again "
        + "in each round.",
    )
  }
}

fn Offer.words(self) -> Text {
  (starting, place) = match @place {
    :spot(column, row) => ("starting ", "at {column}, {row}")
    :row(row, last_column) => ("", "in a row from 1, {row} to {last_column}, {row}")
  }

  if @stall is some(stall) {
    "Take the {@good} to the {stall} stall, {starting}{place}."
  } else {
    "Lay the {@good} {place}."
  }
}

fn describe(wanted: Wanted) -> Text {
  match wanted {
    :word(word) => "the word '{word}'"
    :number => "a whole number, 1 or more"
    :pair => "a space between the column and the row"
    :color => "a color"
    :shape => "a shape"
    :name => "a name"
    :side => "a direction"
    :ending => "an end to the sentence"
  }
}

fn choices(wanted: Wanted) -> Text {
  match wanted {
    :color => "I have {listed(Color.all.map(color => "{color.name}"))}. "
    :shape => "I have {listed(Shape.all.map(shape => "{shape.name}"))}. "
    :word(_) | :number | :pair | :name | :side | :ending => ""
  }
}

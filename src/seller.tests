import ./grammar
import ./helpers { reply_to }

const stall = "The fan stall takes a disc:\n"
const share = "Give back 1 share as a disc.\n"

// Returns the line, and what the seller says that you're short of. The sentences start on line 3.
fn shortage_of(sentences: Str) -> Text {
  reply_to(sentences).cut_text(". ").0.replace("You are short of ", "")
}

test shortage_of {
  "Dance."                                 => "3: a sentence that I know"
  "Put it back. Lay the change."           => "3: a line for each sentence"
  "Trade 1000001 beans for a red disc."    => "3: a smaller number"
  "Trade no beans for a red disc."         => "3: a whole number, 1 or more"
  "Lay it at 1,200,300."                   => "3: a space between the column and the row"
  "Trade 1 bean for a pink disc."          => "3: a color"
  "Trade 1 bean for a red hat."            => "3: a shape"
  "Keep 1 bean back for the change."       => "3: a name"
  "Lay it at 1, 1, turned 5 up."           => "3: a direction"
  "Put it back now."                       => "3: an end to the sentence"
  "Put it back.\nBring 1 bean."            => "4: a way home for more beans"
  "Bring 999,903 beans."                   => "3: room for 3 beans"
  "Unroll a mat 2 wide and 2 tall."        => "3: room for another mat"
  share                                    => "3: a stall for these shares"
  stall                                    => "3: 1 line of shares"
  stall + share                            => "no mistake"
  (stall + share + share).repeat(2)        => "6: a new name"
  "Lay the change.\nPut it back."          => "3: change"
  "Lay the change.\n# A comment\n\nDance." => "6: a sentence that I know"
}

fn reply_to_whole(text: Str) -> Text {
  _ = grammar.parse(text) catch mistake { return mistake.reply() }
  "no mistake"
}

expect reply_to_whole("").contains("You are short of beans. ")
expect reply_to_whole("Bring 1 bean.").contains("You are short of a mat. ")

// Each of these is wrong whatever comes after it. A stall with no shares isn't.
const wrong_wordings: List<Text> = [
  "Dance.",
  "Put it back. Put it back.",
  "Trade 1000001 beans for a red disc.",
  "Trade 1 bean for a pink disc.",
  "Put it back.\nBring 1 bean.",
  "Bring 999,903 beans.",
  "Unroll a mat 2 wide and 2 tall.",
  share,
  stall + "Lay 1 share as a hat.",
  stall + share + share + stall,
  (stall + share + share).repeat(2),
]

test "a later mistake in wording never hides an earlier one" {
  first = each(wrong_wordings)
  for later in wrong_wordings { expect reply_to("{first}\n{later}") == reply_to(first) }
}

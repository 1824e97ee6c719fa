// How a number is written. It's spelled out, or it's digits and then any groups of three more.
//
// A line is read in parts, and a comma or a space may come between a number's groups or between two
// numbers. Only this module says which parts belong together.
const number_words: List<Text> = [
  "one", "two", "three", "four", "five", "six", "seven", "eight", "nine", "ten",
]

// Whether a part goes on with the number before it, as "500" does in "2,500" and in "2 500".
pub fn continues(before: Str, part: Str) -> Bool { is_group(part) and is_in_digits(before) }

fn is_group(part: Str) -> Bool { part.size == 3 and part.bytes.all(byte => byte.is_digit()) }

fn is_in_digits(word: Str) -> Bool {
  word.bytes.all(byte => byte.is_digit() or byte == ',') and word.bytes.any(byte => byte != ',')
}

pub fn is_number(word: Str) -> Bool { is_in_digits(word) or spelled(word) is not none }

fn spelled(word: Str) -> Int? { 1 + try number_words.find_where(number => number == word) }

// Splits a word at its commas, unless it's a number such as "1,200". That's the only kind of word
// that's left with a comma.
pub fn split_at_commas(text: Str) -> List<Text> {
  parts = text.split(',').filter(part => not part.is_empty()).map(part => "{part}")
  is_one_number =
    parts is [first, second, ..] and continues(first, second) and span(parts) == parts.size
  if is_one_number { [parts.join(",")] } else { parts }
}

// Returns how many parts are read as the number that they begin with. The first takes its groups
// whatever it is, so "two 500" is refused as a whole.
pub fn span(parts: [Text]) -> Size {
  var size = min(parts.size, 1)
  while size < parts.size and is_group(parts[size]) { size += 1 }
  size
}

// Returns the numbers that a word would be if its commas were between them, as in the spot
// "100,200".
pub fn apart(word: Str) -> List<Str> { word.split(',').list() }

// Returns none if the word isn't a number, or has too many digits for an Int.
pub fn value(word: Str) -> Int? {
  if is_in_digits(word) { word.replace(",", "").to_int() } else { spelled(word) }
}

// One sentence to a line. A name can be any words, so it would swallow a second sentence, and half
// of the line would be dropped. This is the whole rule about what's refused for that.
import unicode
import ./numeral { is_number }

const verbs: List<Str> = [
  "bring", "brings", "unroll", "keep", "trade", "lay", "put", "take", "takes", "send", "give",
]

// What a line has that could belong to a second sentence.
pub type Signs { orders: Size, numbers: List<Number> }

// `word` is where the number is among the line's words, and `cue` is where the next "bean", "beans"
// or "for" is.
type Number { word: Size, cue: Size?, is_before_beans: Bool }

// Where a name is among a line's words. `end` is just past its last.
pub data Name { start: Size, end: Size }

// Whether the line gives two orders, or two numbers of beans. More numbers count in a name, so a
// line that passes before its name is found may fail after.
pub fn Signs.is_run_on(self, name: Name?) -> Bool {
  @orders > 1 or @numbers.count(number => number.is_of_beans(name)) > 1
}

// A number is one of beans if it's directly before "bean" or "beans". In a name, it's enough for
// one of those or "for" to come anywhere after it in that name.
fn Number.is_of_beans(self, name: Name?) -> Bool {
  @is_before_beans
    or (name is some(found) and @cue is some(cue) and found.start <= @word and cue < found.end)
}

pub fn Signs.of(words: [Text]) -> Signs {
  (parts, origins) = without_punctuation(words)
  var signs = Signs { orders: 0, numbers: [] }, cue: Size? = none
  for at, part in reverse parts {
    if begins_order(parts[at..]) { signs.orders += 1 }
    if part is "bean" | "beans" | "for" { cue = origins[at] }
    if is_number(part) {
      is_before_beans = parts.get(at + 1) is some("bean" | "beans")
      signs.numbers.push(Number { word: origins[at], cue, is_before_beans })
    }
  }

  signs
}

// A verb alone isn't an order, since "the trade stall" and "the castle keep" are names.
fn begins_order(words: [Str]) -> Bool {
  match words {
    ["give", "back", next, ..] => is_number(next)
    [verb, next, ..] =>
      verbs.has(verb) and (next is "the" | "it" | "them" | "a" | "an" or is_number(next))
    else => false
  }
}

// Splits words at any punctuation, and returns the parts and which word each came from. A number is
// left as just its first part, so it counts once.
fn without_punctuation(words: [Text]) -> (List<Str>, List<Size>) {
  var parts = List<Str>(), origins = List<Size>(), before: Str = ""
  for origin, word in words {
    for at, part in unicode.split_where(word, separates_words) {
      is_same_number = at == 0 and numeral.continues(before, part)
      before = part
      if part.is_empty() or is_same_number { continue }
      parts.push(part)
      origins.push(origin)
    }
  }

  (parts, origins)
}

// A comma that's still in a word is a number's own.
fn separates_words(c: Char) -> Bool {
  c is not 'a'..='z' | '0'..='9' | ',' and unicode.is_punctuation_or_symbol(c)
}

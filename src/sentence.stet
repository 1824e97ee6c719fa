// Reads one line a word at a time. Capitals, commas between words and the final period don't
// matter.
import unicode
import ./ledger { Line, most_beans }
import ./numeral { is_number }
import ./seller { Mistake, Shortage, Wanted }

pub type Count = Int where 1 <= it <= most_beans

const verbs: List<Str> = [
  "bring", "brings", "unroll", "keep", "trade", "lay", "put", "take", "takes", "send", "give",
]

pub type Sentence {
  pub readonly line: Line,
  words: List<Text>,
  at: Size = 0,
  pub example: Text = "",  // The seller offers this if the wording is wrong.
}

// Returns what a line says, without its comment.
pub fn spoken(line: Str) -> Str { unicode.trim(line.cut('#').0) }

pub fn Sentence.new(line: Line, text: Str) -> Sentence {
  plain = unicode.lower(spoken(text).trim_chars(ascii_set(".:!"))).replace("/", " / ")
  Sentence { line, words: unicode.words(plain).flat_map(numeral.split_at_commas) }
}

pub fn Sentence.remaining(self) -> Int { @words.size - @at }

pub fn Sentence.peek(self, ahead: Size = 0) -> Str? { try @words.get(@at + ahead) }

pub fn Sentence.has(self, word: Str) -> Bool { @words.any(each_word => each_word == word) }

// Whether these words come one after another, anywhere in the line.
pub fn Sentence.has_phrase(self, phrase: Str) -> Bool {
  " {@words.join(" ")} ".contains(" {phrase} ")
}

// Whether the line gives two orders, or two numbers of beans. A name can be any words, so it would
// swallow one of them.
pub fn Sentence.is_run_on(self) -> Bool {
  words = without_punctuation(@words)
  var orders = 0
  for at in 0..words.size {
    if begins_order(words[at..]) { orders += 1 }
  }

  orders > 1 or amounts_in(words) > 1
}

// Splits words at any punctuation. A number is left as just its first part, so it counts once.
fn without_punctuation(words: [Text]) -> List<Str> {
  var bare = List<Str>(), before: Str = ""
  for word in words {
    for at, part in unicode.split_where(word, separates_words) {
      is_same_number = at == 0 and numeral.continues(before, part)
      if not part.is_empty() and not is_same_number { bare.push(part) }
      before = part
    }
  }

  bare
}

fn separates_words(c: Char) -> Bool {
  c is not 'a'..='z' | '0'..='9' | ',' and unicode.is_punctuation_or_symbol(c)
}

// Counts the numbers that are directly before "bean" or "beans".
fn amounts_in(words: [Str]) -> Int {
  var amounts = 0
  for at in 0..words.size {
    if words[at..] is [number, "bean" | "beans", ..] and is_number(number) { amounts += 1 }
  }

  amounts
}

// In a name, a number is one of beans if "bean", "beans" or "for" comes anywhere after it.
fn amounts_in_name(words: [Str]) -> Int {
  last = words.find_last_where(word => word is "bean" | "beans" | "for") else return 0
  words[..last].count(word => is_number(word))
}

// A verb alone isn't an order, since "the trade stall" and "the castle keep" are names.
fn begins_order(words: [Str]) -> Bool {
  match words {
    ["give", "back", next, ..] => is_number(next)
    [verb, next, ..] =>
      verbs.has(verb) and (next is "the" | "it" | "them" | "a" | "an" or is_number(next))
    else => false
  }
}

pub fn Sentence.mistake(self, shortage: Shortage) -> Mistake { Mistake { line: @line, shortage } }

pub fn Sentence.short_of(self, wanted: Wanted) -> Mistake {
  @mistake(:wording(wanted, @peek().map(word => "{word}"), @example))
}

// Reads the next word if it's this one.
pub fn Sentence.eat(edit self, word: Str) -> Bool {
  if @peek() != word { return false }
  @at += 1
  true
}

// Reads the next word if it's any of these.
pub fn Sentence.eat_any(edit self, words: [Str]) -> Bool {
  for word in words {
    if @eat(word) { return true }
  }

  false
}

// Reads the next words if they're all of these, in order.
pub fn Sentence.eat_all(edit self, words: [Str]) -> Bool {
  for ahead, word in words {
    if @peek(ahead) != word { return false }
  }

  @at += words.size
  true
}

// Reads these words, in order.
pub fn Sentence.need(edit self, words: [Str]) {
  for word in words {
    if not @eat(word) { fail @short_of(:word(word)) }
  }
}

pub fn Sentence.finish(self) {
  if @peek() is not none { fail @short_of(:ending) }
}

// Reads the next word if `meaning` knows it.
pub fn Sentence.eat_as<T: Owned>(edit self, meaning: fn(Str) -> T?) -> T? {
  value = try meaning(try @peek())
  @at += 1
  value
}

// Reads one or more words, until `is_stop` holds for those that are left, or the sentence ends.
pub fn Sentence.phrase(edit self, is_stop: fn([Text]) -> Bool) -> Text {
  rest = @words[@at..]
  var size = 0
  while size < rest.size and not is_stop(rest[size..]) { size += 1 }
  if size == 0 { fail @short_of(:name) }
  phrase = rest[..size].join(" ")
  @at += size
  phrase
}

// Reads a phrase that the errand gives as the name of a person, a stall or kept beans. It may hold
// a second number of beans, which `is_run_on` can't tell without knowing where the name is.
pub fn Sentence.name(edit self, stop: Str = "") -> Text {
  start = @at
  name = @phrase(words => words[0] == stop)
  inside = amounts_in_name(without_punctuation(@words[start..@at]))
  if inside == 0 { return name }

  outside = amounts_in(without_punctuation(@words[..start]))
    + amounts_in(without_punctuation(@words[@at..]))
  if inside + outside > 1 { fail @mistake(:own_line) }
  name
}

// Reads the longest of these names that has a stop after it. The name may have a stop in it too.
pub fn Sentence.eat_name(edit self, names: Set<Text>, is_stop: fn([Text]) -> Bool) -> Text? {
  rest = @words[@at..]
  for size in reverse 0..rest.size {
    if not is_stop(rest[size..]) { continue }
    name = rest[..size].join(" ")
    if names.has(name) {
      @at += size
      return name
    }
  }

  none
}

fn Sentence.count_of(self, word: Str) -> Count {
  if not is_number(word) { fail @short_of(:number) }
  number = numeral.value(word) else fail @mistake(:smaller_number)
  if number == 0 { fail @short_of(:number) }
  Count.of(number) else fail @mistake(:smaller_number)
}

pub fn Sentence.number(edit self) -> Count {
  count = @count_of(@peek() else fail @short_of(:number))
  @at += 1
  count
}

pub fn Sentence.is_at_number(self) -> Bool { @peek() is some(word) and is_number(word) }

// Reads "20, 15" or "1,200, 15". With no other number after it, "100,200" is a pair too.
pub fn Sentence.pair(edit self) -> (Count, Count) {
  numbers = numeral.apart(@peek() else fail @short_of(:number))
  if numbers.size == 1 or is_number(@peek(1) else "") { return (@number(), @number()) }

  [first, second] = numbers else fail @short_of(:pair)
  pair = (@count_of(first), @count_of(second))
  @at += 1
  pair
}

// Reads "1 bean", "2,500 beans" or "2 500 beans".
pub fn Sentence.beans(edit self) -> Count {
  size = numeral.span(@words[@at..])
  count = @count_of(@words[@at..@at + size].join(""))
  @at += size
  if not @eat("bean") { @need(["beans"]) }
  count
}

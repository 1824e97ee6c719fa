// Reads one line a word at a time. Capitals, commas between words and the final period don't
// matter.
import unicode
import ./ledger { Line, most_beans }
import ./numeral { is_number }
import ./run_on { Signs }
import ./seller { Mistake, Shortage, Wanted }

pub type Count = Int where 1 <= it <= most_beans

pub type Sentence {
  pub readonly line: Line,
  words: List<Text>,
  signs: Signs,
  at: Size = 0,
  pub example: Text = "",  // The seller offers this if the wording is wrong.
}

// Returns what a line says, without its comment.
pub fn spoken(line: Str) -> Str { unicode.trim(line.cut('#').0) }

pub fn Sentence.new(line: Line, text: Str) -> Sentence {
  plain = unicode.lower(spoken(text).trim_chars(ascii_set(".:!"))).replace("/", " / ")
  words = unicode.words(plain).flat_map(numeral.split_at_commas)
  Sentence { line, signs: Signs.of(words), words }
}

pub fn Sentence.remaining(self) -> Int { @words.size - @at }

pub fn Sentence.peek(self, ahead: Size = 0) -> Str? { try @words.get(@at + ahead) }

pub fn Sentence.has(self, word: Str) -> Bool { @words.any(each_word => each_word == word) }

// Whether these words come one after another, anywhere in the line.
pub fn Sentence.has_phrase(self, phrase: Str) -> Bool {
  " {@words.join(" ")} ".contains(" {phrase} ")
}

// Refuses a line that has a second sentence on it.
pub fn Sentence.check_alone(self, name: run_on.Name? = none) {
  if @signs.is_run_on(name) { fail @mistake(:own_line) }
}

pub fn Sentence.mistake(self, shortage: Shortage) -> Mistake { Mistake { line: @line, shortage } }

pub fn Sentence.short_of(self, wanted: Wanted) -> Mistake {
  @mistake(:wording(wanted, @peek().map(word => "{word}"), @example))
}

// Reads the next word if it's this one.
pub fn Sentence.eat(edit self, word: Str) -> Bool {
  if @peek() != word { return false }
  @at += 1
  true
}

// Reads the next word if it's any of these.
pub fn Sentence.eat_any(edit self, words: [Str]) -> Bool {
  for word in words {
    if @eat(word) { return true }
  }

  false
}

// Reads the next words if they're all of these, in order.
pub fn Sentence.eat_all(edit self, words: [Str]) -> Bool {
  for ahead, word in words {
    if @peek(ahead) != word { return false }
  }

  @at += words.size
  true
}

// Reads these words, in order.
pub fn Sentence.need(edit self, words: [Str]) {
  for word in words {
    if not @eat(word) { fail @short_of(:word(word)) }
  }
}

pub fn Sentence.finish(self) {
  if @peek() is not none { fail @short_of(:ending) }
}

// Reads the next word if `meaning` knows it.
pub fn Sentence.eat_as<T: Owned>(edit self, meaning: fn(Str) -> T?) -> T? {
  value = try meaning(try @peek())
  @at += 1
  value
}

// Reads one or more words, until `is_stop` holds for those that are left, or the sentence ends.
pub fn Sentence.phrase(edit self, is_stop: fn([Text]) -> Bool) -> Text {
  rest = @words[@at..]
  var size = 0
  while size < rest.size and not is_stop(rest[size..]) { size += 1 }
  if size == 0 { fail @short_of(:name) }
  phrase = rest[..size].join(" ")
  @at += size
  phrase
}

// Reads a phrase that the errand gives as the name of a person, a stall or kept beans. With no
// stop, it's the rest of the line.
pub fn Sentence.name(edit self, stop: Str? = none) -> Text {
  start = @at
  name = @phrase(words => stop == words[0])
  @check_alone(run_on.Name { start, end: @at })
  name
}

// Reads the longest of these names that has a stop after it. The name may have a stop in it too.
pub fn Sentence.eat_name(edit self, names: Set<Text>, is_stop: fn([Text]) -> Bool) -> Text? {
  rest = @words[@at..]
  for size in reverse 0..rest.size {
    if not is_stop(rest[size..]) { continue }
    name = rest[..size].join(" ")
    if names.has(name) {
      @at += size
      return name
    }
  }

  none
}

fn Sentence.count_of(self, word: Str) -> Count {
  if not is_number(word) { fail @short_of(:number) }
  number = numeral.value(word) else fail @mistake(:smaller_number)
  if number == 0 { fail @short_of(:number) }
  Count.of(number) else fail @mistake(:smaller_number)
}

pub fn Sentence.number(edit self) -> Count {
  count = @count_of(@peek() else fail @short_of(:number))
  @at += 1
  count
}

pub fn Sentence.is_at_number(self) -> Bool { @peek() is some(word) and is_number(word) }

// Reads "20, 15" or "1,200, 15". With no other number after it, "100,200" is a pair too.
pub fn Sentence.pair(edit self) -> (Count, Count) {
  numbers = numeral.apart(@peek() else fail @short_of(:number))
  if numbers.size == 1 or is_number(@peek(1) else "") { return (@number(), @number()) }

  [first, second] = numbers else fail @short_of(:pair)
  pair = (@count_of(first), @count_of(second))
  @at += 1
  pair
}

// Reads "1 bean", "2,500 beans" or "2 500 beans".
pub fn Sentence.beans(edit self) -> Count {
  size = numeral.span(@words[@at..])
  count = @count_of(@words[@at..@at + size].join(""))
  @at += size
  if not @eat("bean") { @need(["beans"]) }
  count
}

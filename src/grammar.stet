// Turns a program's text into an errand. README.md lists the sentences.
import ./errand { Action, Errand, Mat, Payment, Rounds, Step, Which }
import ./goods { Build, Color, Look, Shape }
import ./layout { Pattern, Place }
import ./ledger { Beans, Line, most_beans }
import ./seller { Mistake }
import ./sentence { Count, Sentence }
import ./stall { Dye, Fate, Motion, Portion, Stall }

// The errand so far.
type Draft {
  opening: List<Line> = [],
  brought: Beans = 0,
  mat: Mat? = none,
  stalls: List<Stall> = [],
  open_stall: OpenStall? = none,
  steps: List<Step> = [],
  kept: Set<Text> = Set(),  // The names that beans have been kept back for.
}

// A stall whose portions are still being read.
type OpenStall { line: Line, name: Text, takes: Shape, portions: List<Portion> = [] }

pub fn parse(text: Str) -> Errand {
  claim terminates

  lines = text.trim_prefix("\u{feff}").lines()
  var draft = Draft {}
  for index, line in lines {
    var sentence = Sentence.new(index + 1, line)
    if sentence.remaining() == 0 { continue }
    draft.read(edit sentence)
  }

  if draft.open_stall.take() is some(stall) { draft.add_stall(stall) }
  mat = draft.ready_mat(max(lines.size, 1))
  Errand {
    lines: lines.map(line => "{line}"),
    opening: draft.opening,
    brought: draft.brought,
    mat,
    stalls: draft.stalls,
    steps: draft.steps,
  }
}

// Whether a line could be an errand's first sentence.
pub fn begins_errand(line: Str) -> Bool {
  var draft = Draft {}, sentence = Sentence.new(1, line)
  draft.read(edit sentence) catch _ { return false }
  true
}

// Nobody can set out without beans and a mat.
fn Draft.ready_mat(self, line: Line) -> Mat {
  if @brought == 0 { fail Mistake { line, shortage: :savings } }
  @mat else fail Mistake { line, shortage: :mat }
}

fn Draft.add_stall(edit self, take open: OpenStall) {
  OpenStall { line, name, takes, portions } = take open
  if portions.is_empty() { fail Mistake { line, shortage: :portions } }
  @stalls.push(Stall { line, name, takes, portions })
}

fn Draft.read(edit self, edit sentence: Sentence) {
  sentence.check_alone()
  if read_fate(edit sentence) is some(fate) {
    edit stall = @open_stall else fail sentence.mistake(:open_stall)
    stall.portions.push(read_portion(edit sentence, fate))
    sentence.finish()
    return
  }

  // This sentence may be a misspelled share, and then it's at fault and not the stall above it.
  above = @open_stall.take()
  @read_outside_stall(edit sentence)
  sentence.finish()
  if above is some(stall) { @add_stall(stall) }
  if @open_stall is some(opened) and @stalls.any(stall => stall.name == opened.name) {
    fail sentence.mistake(:new_name(opened.name))
  }
}

fn Draft.read_outside_stall(edit self, edit sentence: Sentence) {
  if read_action(edit sentence, @kept) is some(action) {
    _ = @ready_mat(sentence.line)
    if action is :keep(_, name) { _ = @kept.add(name) }
    @steps.push(Step { line: sentence.line, action })
  } else if sentence.eat("unroll") {
    if @mat is not none { fail sentence.mistake(:second_mat) }
    @mat = read_mat(edit sentence)
    @opening.push(sentence.line)
  } else if is_savings(sentence) {
    total = @brought + read_savings(edit sentence)
    if not @steps.is_empty() { fail sentence.mistake(:late_savings) }
    @brought = Beans.of(total) else fail sentence.mistake(:pouch_room(total - most_beans))
    @opening.push(sentence.line)
  } else if sentence.eat("the") {
    @open_stall = read_stall(edit sentence)
  } else {
    fail sentence.mistake(:known_sentence)
  }
}

fn is_savings(sentence: Sentence) -> Bool {
  (sentence.has("bring") or sentence.has("brings")) and not sentence.has_phrase("stall takes")
}

fn read_savings(edit sentence: Sentence) -> Count {
  sentence.example = "Xochitl brings 500 beans."
  verb = if sentence.has("brings") { "brings" } else { "bring" }
  if sentence.peek() != verb { _ = sentence.name(stop: verb) }
  sentence.need([verb])
  sentence.beans()
}

fn read_mat(edit sentence: Sentence) -> Mat {
  sentence.example = "Unroll a white mat 40 wide and 30 tall."
  _ = sentence.eat_any(["a", "an"])
  color = sentence.eat_as(Color.from_name) else :white
  sentence.need(["mat"])
  columns = sentence.number()
  sentence.need(["wide", "and"])
  rows = sentence.number()
  sentence.need(["tall"])
  Mat { line: sentence.line, columns, rows, color }
}

// Returns none, and reads nothing, if the sentence doesn't begin with an action's verb.
fn read_action(edit sentence: Sentence, kept: Set<Text>) -> Action? {
  if sentence.eat("keep") { return read_keep(edit sentence) }
  if sentence.eat("trade") { return read_trade(edit sentence, kept) }
  if sentence.eat("lay") { return read_lay(edit sentence, kept) }
  if sentence.eat("put") { return read_put_back(edit sentence, kept) }
  if sentence.eat("take") { return read_visit(edit sentence, kept) }
  if sentence.eat("send") { return :send_around(read_rounds(edit sentence)) }
  none
}

fn read_keep(edit sentence: Sentence) -> Action {
  sentence.example = "Keep 1 bean back for the eye."
  beans = sentence.beans()
  sentence.need(["back", "for"])
  _ = sentence.eat_any(["the", "its", "a", "an"])
  if sentence.peek() is some("rest" | "change") { fail sentence.short_of(:name) }
  :keep(beans, sentence.name())
}

fn read_trade(edit sentence: Sentence, kept: Set<Text>) -> Action {
  sentence.example = "Trade 50 beans for a red disc."
  if sentence.eat_all(["the", "change"]) {
    sentence.need(["for"])
    return :trade_change(read_look(edit sentence))
  }

  payment: Payment = if sentence.eat_all(["the", "rest"]) {
    :rest
  } else if sentence.peek() is some("the" | "it" | "them") {
    :good(read_which(edit sentence, kept, words => words[0] == "for"))
  } else {
    :beans(sentence.beans())
  }

  sentence.need(["for"])
  pieces = if sentence.is_at_number() { sentence.number() } else { 1 }
  :trade(payment, read_look(edit sentence), pieces)
}

fn read_lay(edit sentence: Sentence, kept: Set<Text>) -> Action {
  sentence.example = "Lay the leaf at 20, 15, turned 30 left."
  if sentence.eat_all(["the", "change"]) {
    sentence.example = "Lay the change."
    return :lay_change
  }

  which = read_which(edit sentence, kept, begins_place)
  :lay(which, read_pattern(edit sentence, "Lay them") else read_place(edit sentence))
}

fn read_put_back(edit sentence: Sentence, kept: Set<Text>) -> Action {
  sentence.example = "Put the disc back."
  which = read_which(edit sentence, kept, words => words[0] == "back")
  sentence.need(["back"])
  if which == :named("change") { :put_change_back } else { :put_back(which) }
}

fn read_visit(edit sentence: Sentence, kept: Set<Text>) -> Action {
  sentence.example = "Take the feather to the fan stall, starting at 20, 15."
  which = read_which(edit sentence, kept, words => words[0] == "to")
  sentence.need(["to", "the"])
  stall = sentence.name(stop: "stall")
  sentence.need(["stall"])
  if which == :named("change") {
    sentence.example = "Take the change to the fan stall."
    return :visit_with_change(stall)
  }

  if read_pattern(edit sentence, "Take them to the wing stall,") is some(place) {
    return :visit(which, stall, place)
  }

  sentence.need(["starting"])
  :visit(which, stall, read_place(edit sentence))
}

fn read_rounds(edit sentence: Sentence) -> Rounds {
  sentence.example = "Send the change around again until nothing is left to split."
  sentence.need(["the", "change", "around"])
  _ = sentence.eat("again")
  if sentence.remaining() == 0 { return :times(1) }
  if sentence.eat("until") {
    sentence.need(["nothing", "is", "left", "to", "split"])
    return :until_done
  }

  sentence.example = "Send the change around again 3 times."
  times = sentence.number()
  if not sentence.eat("time") { sentence.need(["times"]) }
  :times(times)
}

fn read_which(edit sentence: Sentence, kept: Set<Text>, is_stop: fn([Text]) -> Bool) -> Which {
  if sentence.eat_any(["it", "them"]) { return :newest }
  sentence.need(["the"])
  :named(sentence.eat_name(kept, is_stop) else sentence.phrase(is_stop))
}

fn read_look(edit sentence: Sentence) -> Look {
  _ = sentence.eat_any(["a", "an"])
  build = sentence.eat_as(Build.from_name) else :plain
  color = sentence.eat_as(Color.from_name) else fail sentence.short_of(:color)
  Look { color, shape: read_shape(edit sentence), build }
}

// It may be plural, as in "Trade the change for green leaves."
fn read_shape(edit sentence: Sentence) -> Shape {
  sentence.eat_as(Shape.from_noun) else fail sentence.short_of(:shape)
}

fn begins_place(words: [Text]) -> Bool {
  words is ["at", ..] | ["mirrored", "at", ..] | ["in", "a", "row" | "fan", ..]
}

// Returns none, and reads nothing, if no pattern comes next. The seller's examples begin with
// `order`.
fn read_pattern(edit sentence: Sentence, order: Str) -> Place? {
  if sentence.eat_all(["in", "a", "fan"]) { return read_fan(edit sentence, order) }
  if sentence.eat("in") { return read_row(edit sentence, order) }
  if not sentence.eat("mirrored") { return none }

  sentence.example = "{order} mirrored at 6, 5."
  Place { ..read_place(edit sentence), pattern: :mirrored }
}

fn read_fan(edit sentence: Sentence, order: Str) -> Place {
  sentence.example = "{order} in a fan, 24 degrees apart, 5 cells out, at 20, 20."
  degrees_apart = sentence.number()
  if not sentence.eat("degree") { sentence.need(["degrees"]) }
  sentence.need(["apart"])
  var cells_out: Count? = none
  if sentence.is_at_number() {
    cells_out = sentence.number()
    if not sentence.eat("cell") { sentence.need(["cells"]) }
    sentence.need(["out"])
  }

  Place { ..read_place(edit sentence), pattern: :fan(degrees_apart, cells_out) }
}

fn read_row(edit sentence: Sentence, order: Str) -> Place {
  sentence.example = "{order} in a row from 3, 3 to 27, 3."
  sentence.need(["a", "row", "from"])
  (column, row) = sentence.pair()
  sentence.need(["to"])
  (last_column, last_row) = sentence.pair()
  Place { column, row, turn: read_any_turn(edit sentence), pattern: :row(last_column, last_row) }
}

fn read_place(edit sentence: Sentence) -> Place {
  sentence.need(["at"])
  (column, row) = sentence.pair()
  Place { column, row, turn: read_any_turn(edit sentence) }
}

fn read_any_turn(edit sentence: Sentence) -> Int {
  if sentence.eat("turned") { read_turn(edit sentence) } else { 0 }
}

// Reads "30 left", and returns degrees clockwise.
fn read_turn(edit sentence: Sentence) -> Int {
  degrees = sentence.number()
  _ = sentence.eat_any(["degree", "degrees"])
  if sentence.eat("left") { return -degrees }
  if sentence.eat("right") { return degrees }
  fail sentence.short_of(:side)
}

fn read_stall(edit sentence: Sentence) -> OpenStall {
  sentence.example = "The fan stall takes a feather:"
  name = sentence.name(stop: "stall")
  sentence.need(["stall", "takes"])
  _ = sentence.eat_any(["a", "an"])
  OpenStall { line: sentence.line, name, takes: read_shape(edit sentence) }
}

// Returns none, and reads nothing, if the sentence isn't one of a stall's portions.
fn read_fate(edit sentence: Sentence) -> Fate? {
  if sentence.eat("give") {
    sentence.example = "Give back 1 share as a feather, at the tip, turned 30 left."
    sentence.need(["back"])
    return :given_back
  }

  names_a_good = sentence.peek(1) is some("the" | "it" | "them")
  names_shares = sentence.has("share") or sentence.has("shares") or sentence.has("as")
  if names_shares and not names_a_good and sentence.eat("lay") {
    sentence.example = "Lay 2 shares as a red disc, moved 1/2 ahead."
    return :laid
  }

  none
}

fn read_portion(edit sentence: Sentence, fate: Fate) -> Portion {
  shares = sentence.number()
  if not sentence.eat("share") { sentence.need(["shares"]) }
  sentence.need(["as"])
  _ = sentence.eat_any(["a", "an"])
  build = sentence.eat_as(Build.from_name) else :plain
  var dye: Dye = if sentence.eat_as(Color.from_name) is some(color) { :fixed(color) } else { :same }
  shape = read_shape(edit sentence)
  if dye is :same and sentence.eat("of") {
    sentence.need(["the", "next", "color"])
    dye = :next
  }

  is_at_tip = sentence.eat("at")
  if is_at_tip { sentence.need(["the", "tip"]) }

  var motions = List<Motion>()
  while read_motion(edit sentence) is some(motion) { motions.push(motion) }
  Portion { line: sentence.line, fate, shares, shape, build, dye, is_at_tip, motions }
}

fn read_motion(edit sentence: Sentence) -> Motion? {
  if sentence.eat("turned") {
    sentence.example = "Lay 2 shares as a leaf, turned 30 left."
    return :turn(read_turn(edit sentence))
  }

  if not sentence.eat("moved") { return none }

  sentence.example = "Lay 2 shares as a disc, moved 1/2 ahead, moved 1 left."
  lengths = F64(sentence.number()) / if sentence.eat("/") { F64(sentence.number()) } else { 1.0 }
  if sentence.eat("ahead") { return :move(lengths, 0.0) }
  if sentence.eat("back") { return :move(-lengths, 0.0) }
  if sentence.eat("left") { return :move(0.0, -lengths) }
  if sentence.eat("right") { return :move(0.0, lengths) }
  fail sentence.short_of(:side)
}

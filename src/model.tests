// A slow, plain market, written from README.md and NOTES.md. It has no ledger: each heap of beans
// carries its own history. Only the grammar and the outlines of shapes are shared with the real
// one.
import ./errand { Errand, Rounds, Step, Which }
import ./goods { Color, Look }
import ./layout { Place }
import ./ledger { Beans, Cell, Line }
import ./outline { Outline }
import ./spot { Spot }
import ./stall { Portion, Stall }

// A time that a bean left the pouch: the moment's index, and the color that it came away with.
pub data Leg { moment: Size, color: Color }

// `trades` has the line and size of each heap that the beans have been in since they were loose.
pub data Heap {
  look: Look = Look { color: :brown, shape: :disc },
  beans: Beans,
  pieces: Int = 1,
  spot: Spot = Spot { x: 0.0, y: 0.0 },
  started: Spot = Spot { x: 0.0, y: 0.0 },
  is_reflected: Bool = false,
  trades: List<(Line, Beans)> = [],
  legs: List<Leg> = [],
}

pub data Mark { line: Line, color: Color, trades: List<(Line, Beans)>, legs: List<Leg> }

// A sentence, or one round of it. `booth` is the name on the sign, and the counts are from after.
pub data Moment { line: Line, booth: Text?, travelers: Int, pouch: Int, mat: Int }

pub data Refusal { line: Line, short_of: Text }

pub data Model {
  errand: Errand,
  loose: Int,
  splits: Int = 0,
  goods: List<(Text, Heap)> = [],
  change: List<Heap> = [],
  last_stall: Text? = none,
  mat: Map<Cell, Mark> = Map(),
  moments: List<Moment> = [],
}

pub fn run(errand: Errand, most_splits: Int = 2_000_000) -> Model {
  var model = Model { errand, loose: errand.brought }
  for step in errand.steps {
    model.act(step)
    if model.splits > most_splits {
      fail Refusal { line: step.line, short_of: "time at the market" }
    }
  }

  model
}

fn Model.act(edit self, step: Step) {
  line = step.line
  match step.action {
    :keep(beans, name) => {
      heap = @pay(line, beans)
      @goods.push((name, @traded(heap, line, heap.look)))
      @record(line, none, [heap])
    }
    :trade(payment, look, pieces) => {
      heap = match payment {
        :beans(beans) => @pay(line, beans)
        :rest => @pay(line, @loose)
        :good(which) => @pick(line, which)
      }

      if heap.beans < pieces {
        fail Refusal { line, short_of: several(pieces - heap.beans, "bean") }
      }

      var beans = heap.beans
      while beans % pieces != 0 {
        beans -= 1
        @loose += 1
      }

      name = "{look.shape.name}{if pieces > 1 { "s" } else { "" }}".replace("leafs", "leaves")
      @goods.push((name, @traded(Heap { ..heap, beans, pieces }, line, look)))
      @record(line, "the seller", [heap])
    }
    :lay(which, place) => {
      heaps = @placed(line, @pick(line, which), place)
      for heap in heaps { @lay(line, @carried(heap)) }
      @record(line, none, heaps)
    }
    :put_back(which) => {
      heap = @pick(line, which)
      @loose += heap.beans
      @record(line, none, [heap])
    }
    :visit(which, name, place) => {
      heaps = @placed(line, @pick(line, which), place)
      @go_around(line, @stall(line, name), heaps, :times(1))
    }
    :visit_with_change(name) => {
      heaps = @pick_change(line)
      @go_around(line, @stall(line, name), heaps, :times(1))
    }
    :send_around(rounds) => {
      name = @last_stall else fail Refusal { line, short_of: "a stall to go back to" }
      heaps = @pick_change(line)
      @go_around(line, @stall(line, name), heaps, rounds)
    }
    :trade_change(look) => {
      heaps = @pick_change(line)
      @change = heaps.map(heap => @traded(heap, line, look))
      @record(line, "the seller", heaps)
    }
    :lay_change => {
      heaps = @pick_change(line)
      for heap in heaps { @lay(line, @carried(heap)) }
      @record(line, none, heaps)
    }
    :put_change_back => {
      heaps = @pick_change(line)
      @loose += heaps.sum(heap => heap.beans)
      @record(line, none, heaps)
    }
  }
}

fn Model.record(edit self, line: Line, booth: Text?, moved: [Heap]) {
  pouch = @loose + @goods.sum(good => good.1.beans) + @change.sum(heap => heap.beans)
  travelers = moved.sum(heap => heap.beans)
  @moments.push(Moment { line, booth, travelers, pouch, mat: @mat.size })
}

fn Model.carried(self, heap: Heap) -> Heap {
  Heap { ..heap, legs: heap.legs + [Leg { moment: @moments.size, color: heap.look.color }] }
}

fn Model.traded(self, heap: Heap, line: Line, look: Look) -> Heap {
  @carried(Heap { ..heap, look, trades: heap.trades + [(line, heap.beans)] })
}

fn several(count: Int, noun: Str) -> Text { count.with_noun(noun, "{noun}s") }

fn Model.pay(edit self, line: Line, beans: Beans) -> Heap {
  if beans > @loose {
    fail Refusal { line, short_of: several(beans - @loose, "bean") }
  }

  @loose -= beans
  Heap { beans }
}

fn Model.pick(edit self, line: Line, which: Which) -> Heap {
  :named(name) = which else {
    newest = @goods.pop() else fail Refusal { line, short_of: "something for 'it' to mean" }
    for at, step in @errand.steps {
      is_only_kept = step.action is :keep(_, _) and newest.1.trades.last()?.0 == step.line
      if is_only_kept and @errand.steps[at + 1].line != line {
        fail Refusal {
          line,
          short_of: "something for 'it' to mean. You kept beans back for the {newest.0}",
        }
      }
    }

    return newest.1
  }

  for at in reverse 0..@goods.size {
    if @goods[at].0 == name { return @goods.remove(at).1 }
  }

  fail Refusal { line, short_of: "the {name}" }
}

fn Model.pick_change(edit self, line: Line) -> List<Heap> {
  if @change.is_empty() { fail Refusal { line, short_of: "change" } }
  replace(edit @change, [])
}

fn Model.check_spot(self, line: Line, column: Int, row: Int) {
  beyond = [(column - @errand.mat.columns, "column"), (row - @errand.mat.rows, "row")]
  sides = beyond.filter(side => side.0 > 0).map(side => several(side.0, side.1))
  if not sides.is_empty() {
    fail Refusal { line, short_of: "{sides.join(" and ")} of mat" }
  }
}

// Returns a heap for each piece.
fn Model.placed(self, line: Line, heap: Heap, place: Place) -> List<Heap> {
  written = Spot { x: F64(place.column), y: F64(place.row) }.turned(place.turn)
  pattern = place.pattern else {
    if heap.pieces > 1 { fail Refusal { line, short_of: "a pattern" } }
    @check_spot(line, place.column, place.row)
    return [Heap { ..heap, spot: written, started: written }]
  }

  if heap.pieces == 1 { fail Refusal { line, short_of: "a set" } }
  if pattern is :mirrored and heap.pieces >= 3 { fail Refusal { line, short_of: "a pair" } }
  @check_spot(line, place.column, place.row)
  beans: Beans = heap.beans / heap.pieces
  piece = Heap { ..heap, beans, pieces: 1, spot: written, trades: heap.trades + [(line, beans)] }
  var pieces = List.filled(heap.pieces, piece)
  gaps = F64(heap.pieces - 1)
  match pattern {
    :mirrored => pieces[1].is_reflected = true
    :row(column, row) => {
      @check_spot(line, column, row)
      for at in 0..pieces.size {
        pieces[at].spot.x += (F64((column - place.column) * at) / gaps).round()
        pieces[at].spot.y += (F64((row - place.row) * at) / gaps).round()
      }
    }
    :fan(degrees_apart, cells_out) => for at in 0..pieces.size {
      turn = (F64(degrees_apart) * (F64(at) - gaps / 2.0)).round().to_int() else panic("it's small")
      pointed = written.turned(turn)

      // The little extra settles halves.
      walk = Spot { ..pointed, x: 0.0, y: 0.0 }.moved(F64(cells_out else 0) + 1e-9)
      pieces[at].spot = Spot {
        ..pointed,
        x: written.x + walk.x.round(),
        y: written.y + walk.y.round(),
      }
    }
  }

  pieces.map(placed => Heap { ..placed, started: placed.spot })
}

fn Heap.outline(self) -> Outline { Outline.new(@look, @beans, @spot) }

fn Heap.is_straight(self) -> Bool { [0, 90, 180, 270].has(@spot.heading.abs()) }

fn Heap.tip(self) -> Spot {
  length = @outline().length
  middle = if @look.shape.anchor is :foot { @spot.moved((length - 1.0) / 2.0) } else { @spot }
  is_even = (length.round().to_int() else panic("it's small")) % 2 == 0
  past_end = match @look.shape {
    :square if @is_straight() and is_even => 0.0
    :square | :stick => 0.5
    else => -0.5
  }

  middle.moved(length / 2.0 + past_end)
}

// Returns the heap as it lies on the mat.
fn Heap.settled(self) -> Heap {
  if @look.shape is not :stick | :square or not @is_straight() { return self }

  // The little extra settles halves.
  (right, down) = ((@spot.x - @started.x) * (1.0 + 1e-11), (@spot.y - @started.y) * (1.0 + 1e-11))
  Heap {
    ..self,
    spot: Spot { ..@spot, x: @started.x + right.round(), y: @started.y + down.round() },
  }
}

fn Model.lay(edit self, line: Line, heap: Heap) {
  before = @mat.size
  for cell in heap.settled().outline().cells_within(@errand.mat.columns, @errand.mat.rows) {
    column = if heap.is_reflected { @errand.mat.columns - (cell.column - 1) } else { cell.column }
    @mat[Cell { ..cell, column }] = Mark {
      line,
      color: heap.look.color,
      trades: heap.trades,
      legs: heap.legs,
    }
  }

  @loose += heap.beans - (@mat.size - before)
}

fn Model.stall(self, line: Line, name: Str) -> Stall {
  @errand.stalls.first_where(stall => stall.name == name)
    else fail Refusal { line, short_of: "the {name} stall" }
}

fn share(stall: Stall, portion: Portion, beans: Int) -> Int {
  beans * portion.shares / stall.portions.sum(any_portion => any_portion.shares)
}

fn is_enough(stall: Stall, beans: Int) -> Bool {
  stall.portions.all(portion => share(stall, portion, beans) >= 1)
}

fn accepts(stall: Stall, heap: Heap) -> Bool {
  heap.look.shape == stall.takes and is_enough(stall, heap.beans)
}

fn Model.go_around(edit self, line: Line, stall: Stall, heaps: [Heap], rounds: Rounds) {
  if rounds is :times(_) and not heaps.any(heap => accepts(stall, heap)) {
    largest = heaps.filter(heap => heap.look.shape == stall.takes).max_by(heap => heap.beans)
      else fail Refusal { line, short_of: "one {stall.takes.name}" }
    var more = 1
    while not is_enough(stall, largest.beans + more) { more += 1 }
    fail Refusal { line, short_of: several(more, "bean") }
  }

  @last_stall = stall.name
  var going = copy heaps, made = 0
  loop {
    @change.append(going.filter(heap => not accepts(stall, heap)))
    going.retain(heap => accepts(stall, heap))
    if going.is_empty() or (rounds is :times(wanted) and made == wanted) { break }

    // What the stall gives back is counted as change, before it goes around again.
    waiting = @change.size
    for heap in going { @split(stall, heap) }
    @record(line, "{stall.name} stall", going)
    given_back = @change.split_off(waiting)

    // If the stall would take just the same again, every round will be like this one.
    again = given_back.filter(heap => accepts(stall, heap)).map(heap => heap.beans)
    if rounds is :until_done and again == going.map(heap => heap.beans) {
      fail Refusal { line, short_of: "a number of rounds" }
    }

    going = given_back
    made += 1
  }

  @change.append(going)
}

fn Model.split(edit self, stall: Stall, heap: Heap) {
  var first_laid: Heap? = none
  @splits += 1
  @loose += heap.beans
  for portion in stall.portions {
    var spot = if portion.is_at_tip { (first_laid else heap).tip() } else { heap.spot }
    length = heap.outline().length
    for motion in portion.motions {
      if motion is :turn(degrees) { spot = spot.turned(degrees) }
      if motion is :move(ahead, right) { spot = spot.moved(ahead * length, right * length) }
    }

    color = match portion.dye {
      :same => heap.look.color
      :next => next_color(heap.look.color)
      :fixed(chosen) => chosen
    }

    look = Look { color, shape: portion.shape, build: portion.build }
    beans = share(stall, portion, heap.beans)
    shared_out = @traded(Heap { ..heap, beans, spot }, portion.line, look)
    @loose -= beans
    if portion.fate is :given_back {
      @change.push(shared_out)
    } else {
      @lay(portion.line, shared_out)
      if first_laid is none { first_laid = shared_out.settled() }
    }
  }
}

table next_color(color: Color) -> Color {
  :brown or :blue => :red
  :red            => :orange
  :orange         => :yellow
  :yellow         => :green
  :green          => :blue
  :black          => :white
  :white          => :black
}

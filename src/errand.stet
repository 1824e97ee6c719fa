// A program, once it's been read.
import ./goods { Color, Look }
import ./layout { Place }
import ./ledger { Beans, Cell, Line }
import ./sentence { Count, spoken }
import ./stall { Stall }

pub data Errand {
  lines: List<Text>,
  opening: List<Line>,  // The lines that bring beans or unroll the mat.
  brought: Beans,
  mat: Mat,
  stalls: List<Stall>,
  steps: List<Step>,
}

pub data Mat { line: Line, columns: Count, rows: Count, color: Color }
pub data Step { line: Line, action: Action }

pub type Action =
  | keep(Count, name: Text)
  | trade(Payment, Look, pieces: Count)  // More than one piece makes a set.
  | lay(Which, Place)
  | put_back(Which)
  | visit(Which, stall: Text, Place)
  | visit_with_change(stall: Text)
  | send_around(Rounds)
  | trade_change(Look)
  | lay_change
  | put_change_back

pub type Rounds = times(Count) | until_done

pub type Payment = beans(Count) | rest | good(Which)

// The newest good in the pouch, or the newest that has this name.
pub type Which = newest | named(Text)

// Returns the cell that answers to this one, across the mat's middle.
pub fn Mat.opposite(self, cell: Cell) -> Cell {
  Cell { ..cell, column: @columns + 1 - cell.column }
}

pub fn Errand.quote(self, line: Line) -> Str { spoken(@lines[line - 1]) }

// Whether this line of the errand is a sentence that lays beans, inside a stall or outside.
pub spec fn Errand.lays_at(self, line: Int) -> Bool {
  @steps.any(step => step.line == line and step.lays()) or @stalls.any(stall => stall.lays_at(line))
}

// Whether the steps after the one that kept beans back, and before `upto`, leave them alone: none
// names them, and the very next one doesn't say "it".
pub spec fn Errand.is_unmentioned(self, name: Str, kept_at: Int, upto: Int) -> Bool {
  every at, step in @steps {
    if kept_at < at < upto and step.good() is some(which) {
      if which is :named(other) { other != name } else { at != kept_at + 1 }
    }
  }
}

pub spec fn Step.lays(self) -> Bool { @action is :lay(_, _) | :lay_change }

// Returns the words with which a step picks a good from the pouch.
pub spec fn Step.good(self) -> Which? {
  match @action {
    :trade(:good(which), _, _) | :lay(which, _) | :put_back(which) | :visit(which, _, _) => which
    else => none
  }
}

// Returns the name of the stall that a step goes to, given the one that was visited last.
pub spec fn Step.stall(self, last_stall: Text?) -> Text? {
  match @action {
    :visit(_, name, _) | :visit_with_change(name) => name
    :send_around(_) => last_stall
    else => none
  }
}

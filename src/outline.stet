// Works out which cells a shape covers. A shape of N beans always covers exactly N cells: those
// that lie deepest inside its ideal outline.
import ./goods { Look, Shape }
import ./halves { round_moves }
import ./ledger { Beans, Cell }

// A place on or off the mat, and a heading in degrees clockwise from up. Whole numbers are the
// middles of cells.
pub data Spot { x: F64, y: F64, heading: Int = 0 }

pub fn Spot.turned(self, degrees: Int) -> Spot {
  // Staying within half a turn of up keeps left and right exact mirror images.
  Spot { ..self, heading: (@heading + degrees + 180).floor_mod(360) - 180 }
}

pub fn Spot.moved(self, ahead: F64, right: F64 = 0.0) -> Spot {
  angle = F64(@heading).to_radians()
  Spot {
    x: @x + ahead * angle.sin() + right * angle.cos(),
    y: @y - ahead * angle.cos() + right * angle.sin(),
    heading: @heading,
  }
}

pub type Outline { look: Look, beans: Beans, middle: Spot, width: F64, pub readonly length: F64 }

fn is_boxy(shape: Shape) -> Bool { shape is :square | :stick }

fn is_straight_box(shape: Shape, spot: Spot) -> Bool { is_boxy(shape) and spot.heading % 90 == 0 }

// Returns where a shape lies if it's laid on this spot. A straight box would lose its outline
// between cells, so it goes to the nearest. Halves go away from `start`, which is a cell's middle.
pub fn Spot.settled(self, shape: Shape, start: Spot) -> Spot {
  if not is_straight_box(shape, self) { return self }
  Spot { ..self, x: start.x + round_moves(@x - start.x), y: start.y + round_moves(@y - start.y) }
}

pub fn Outline.new(look: Look, beans: Beans, spot: Spot) -> Outline {
  require beans > 0

  box_area = F64(beans) / look.shape.fill
  ideal_width = max((box_area / (look.shape.aspect * look.build.stretch)).sqrt(), 1.0)
  width = if is_boxy(look.shape) { ideal_width.round() } else { ideal_width }
  length = if width == 1.0 { F64(beans) } else { box_area / width }
  middle = match look.shape.anchor {
    :middle => spot
    :foot => spot.moved((length - 1.0) / 2.0)
  }

  Outline { look, beans, middle, width, length }
}

// Sticks join end to end, so a box's tip is the cell past its last. A rounded end needs an overlap.
pub fn Outline.tip(self) -> Spot {
  @middle.moved(@length / 2.0 + if is_boxy(@look.shape) { 0.5 - @nudge_back() } else { -0.5 })
}

// Returns about 1 on the outline, less inside it and more outside. The shape fills the box where
// `across` and `along` run from -1 to 1, and points toward `along` = 1.
fn remoteness(shape: Shape, across: F64, along: F64) -> F64 {
  match shape {
    :disc | :egg => across.hypot(along)
    :ring => (across.hypot(along) - 0.8).abs() / 0.2
    :square | :stick => max(across.abs(), along.abs())
    :diamond => across.abs() + along.abs()
    :triangle => max(-along, 2.0 * across.abs() + along)
    :feather => (across / (0.9 + 0.45 * along.clamp(-1.0, 1.0))).hypot(along)
    :leaf => across.abs() + along * along
  }
}

// An upright box with an even side only has straight edges if its middle is between two cells.
fn Outline.aligned_middle(self) -> Spot {
  if not is_straight_box(@look.shape, @middle) { return @middle }
  @middle.moved(-@nudge_back(), nudge(@width))
}

// Returns how far that sets a shape back, and its tip with it. One with a foot stays on its foot.
fn Outline.nudge_back(self) -> F64 {
  is_straight_square = is_straight_box(@look.shape, @middle) and @look.shape.anchor is :middle
  if is_straight_square { nudge(@length) } else { 0.0 }
}

fn nudge(side: F64) -> F64 {
  if whole(side) % 2 == 0 { 0.5 } else { 0.0 }
}

fn whole(x: F64) -> Int { x.round().to_int() else panic("a shape is near the mat") }

// No cell of the shape is further than this from its middle, across or down.
fn Outline.reach(self) -> F64 { @width.hypot(@length) / 2.0 + 2.0 }

pub spec fn are_different(cells: [Cell]) -> Bool {
  every cell: Cell { cells.count_of(cell) <= 1 }
}

// Returns one cell for each bean, from the inside out.
fn Outline.cells(self) -> List<Cell> {
  claim result.size == @beans and are_different(result)

  middle = @aligned_middle()
  angle = F64(middle.heading).to_radians()
  (sin, cos) = (angle.sin(), angle.cos())
  (column, row, reach) = (whole(middle.x), whole(middle.y), whole(@reach()))
  var ranked = List<((Int, Int, Int), Cell)>()
  for y in row - reach..=row + reach {
    for x in column - reach..=column + reach {
      invariant every entry in ranked {
        entry.1.row < y or (entry.1.row == y and entry.1.column < x)
      }

      invariant are_different(ranked.map(entry => entry.1))

      (right, down) = (F64(x) - middle.x, F64(y) - middle.y)
      (across, along) = (right * cos + down * sin, right * sin - down * cos)
      if across.abs() > @width / 2.0 + 2.0 or along.abs() > @length / 2.0 + 2.0 { continue }

      // Rounding makes mirror images tie, and the rest of the key then keeps them together.
      depth = remoteness(@look.shape, 2.0 * across / @width, 2.0 * along / @length)
      key = (whole(depth * 1e8), whole(along * 1e4), whole(across.abs() * 1e4))
      ranked.push((key, Cell { column: x, row: y }))
    }
  }

  ranked.sort_by(entry => entry.0)
  ranked[..@beans].map(entry => entry.1)
}

// Returns those of the shape's cells that are on a mat of this size.
pub fn Outline.cells_within(self, columns: Int, rows: Int) -> List<Cell> {
  claim result.size <= @beans and are_different(result)
  claim every cell in result { 1 <= cell.column <= columns and 1 <= cell.row <= rows }

  // A stall can send a shape so far away that its cells couldn't be numbered.
  margin = @reach() + 2.0
  is_near =
    -margin <= @middle.x <= F64(columns) + margin and -margin <= @middle.y <= F64(rows) + margin
  if not is_near { return [] }

  // One bean can't go around a hole, so it lands as a disc does.
  filled = if @look.shape is :ring and @beans == 1 {
    Outline.new(Look { ..@look, shape: :disc }, 1, @middle)
  } else {
    self
  }

  filled.cells().filter(cell => 1 <= cell.column <= columns and 1 <= cell.row <= rows)
}

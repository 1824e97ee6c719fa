// Works out which cells a shape covers. A shape of N beans always covers exactly N cells: those
// that lie deepest inside its ideal outline.
import ./goods { Look, Shape }
import ./ledger { Beans, Cell }
import ./spot { Spot }
import ./straight

pub type Outline { look: Look, beans: Beans, middle: Spot, width: F64, pub readonly length: F64 }

pub fn Outline.new(look: Look, beans: Beans, spot: Spot) -> Outline {
  require beans > 0

  box_area = F64(beans) / look.shape.fill
  ideal_width = max((box_area / (look.shape.aspect * look.build.stretch)).sqrt(), 1.0)
  width = if look.shape.is_boxy() { ideal_width.round() } else { ideal_width }
  length = if width == 1.0 { F64(beans) } else { box_area / width }
  middle = match look.shape.anchor {
    :middle => spot
    :foot => spot.moved((length - 1.0) / 2.0)
  }

  Outline { look, beans, middle, width, length }
}

// Sticks join end to end, so a box's tip is the cell past its last, wherever that has shifted to. A
// rounded end needs an overlap.
pub fn Outline.tip(self) -> Spot {
  back = straight.shift_back(@look.shape, @middle, @length)
  @middle.moved(@length / 2.0 + if @look.shape.is_boxy() { 0.5 - back } else { -0.5 })
}

// Returns about 1 on the outline, less inside it and more outside. The shape fills the box where
// `across` and `along` run from -1 to 1, and points toward `along` = 1.
fn remoteness(shape: Shape, across: F64, along: F64) -> F64 {
  match shape {
    :disc | :egg => across.hypot(along)
    :ring => (across.hypot(along) - 0.8).abs() / 0.2
    :square | :stick => max(across.abs(), along.abs())
    :diamond => across.abs() + along.abs()
    :triangle => max(-along, 2.0 * across.abs() + along)
    :feather => (across / (0.9 + 0.45 * along.clamp(-1.0, 1.0))).hypot(along)
    :leaf => across.abs() + along * along
  }
}

fn whole(x: F64) -> Int { x.round().to_int() else panic("a shape is near the mat") }

// No cell of the shape is further than this from its middle, across or down.
fn Outline.reach(self) -> F64 { @width.hypot(@length) / 2.0 + 2.0 }

pub spec fn are_different(cells: [Cell]) -> Bool {
  every cell: Cell { cells.count_of(cell) <= 1 }
}

// Returns one cell for each bean, from the inside out.
fn Outline.cells(self) -> List<Cell> {
  claim result.size == @beans and are_different(result)

  // One bean can't go around a hole, so it lands as a disc does. It still has a ring's length and
  // tip, for a stall to go by.
  if @look.shape is :ring and @beans == 1 {
    return Outline.new(Look { ..@look, shape: :disc }, 1, @middle).deepest_cells()
  }

  @deepest_cells()
}

fn Outline.deepest_cells(self) -> List<Cell> {
  claim result.size == @beans and are_different(result)

  middle = @middle.moved(
    -straight.shift_back(@look.shape, @middle, @length),
    straight.shift_right(@look.shape, @middle, @width),
  )
  angle = F64(middle.heading).to_radians()
  (sin, cos) = (angle.sin(), angle.cos())
  (column, row, reach) = (whole(middle.x), whole(middle.y), whole(@reach()))
  var ranked = List<((Int, Int, Int), Cell)>()
  for y in row - reach..=row + reach {
    for x in column - reach..=column + reach {
      invariant every entry in ranked {
        entry.1.row < y or (entry.1.row == y and entry.1.column < x)
      }

      invariant are_different(ranked.map(entry => entry.1))

      (right, down) = (F64(x) - middle.x, F64(y) - middle.y)
      (across, along) = (right * cos + down * sin, right * sin - down * cos)
      if across.abs() > @width / 2.0 + 2.0 or along.abs() > @length / 2.0 + 2.0 { continue }

      // Rounding makes mirror images tie, and the rest of the key then keeps them together.
      depth = remoteness(@look.shape, 2.0 * across / @width, 2.0 * along / @length)
      key = (whole(depth * 1e8), whole(along * 1e4), whole(across.abs() * 1e4))
      ranked.push((key, Cell { column: x, row: y }))
    }
  }

  ranked.sort_by(entry => entry.0)
  ranked[..@beans].map(entry => entry.1)
}

// Returns those of the shape's cells that are on a mat of this size.
pub fn Outline.cells_within(self, columns: Int, rows: Int) -> List<Cell> {
  claim result.size <= @beans and are_different(result)
  claim every cell in result { 1 <= cell.column <= columns and 1 <= cell.row <= rows }

  // A stall can send a shape so far away that its cells couldn't be numbered.
  margin = @reach() + 2.0
  is_near =
    -margin <= @middle.x <= F64(columns) + margin and -margin <= @middle.y <= F64(rows) + margin
  if not is_near { return [] }

  @cells().filter(cell => 1 <= cell.column <= columns and 1 <= cell.row <= rows)
}

// A stall takes one shape and shares its beans out. It lays some shares on the mat, and gives the
// others back as change.
import ./goods { Build, Color, Look, Shape }
import ./ledger { Beans, Line }
import ./outline { Outline }
import ./sentence { Count }
import ./spot { Spot }

// With two portions or more, each is smaller than what came in. A lone portion gets all of it.
pub data Stall { line: Line, name: Text, takes: Shape, portions: List<Portion> }
  where portions.size >= 1

// One line of a stall.
pub data Portion {
  line: Line,
  fate: Fate,
  shares: Count,
  shape: Shape,
  build: Build = :plain,
  dye: Dye = :same,
  is_at_tip: Bool = false,
  motions: List<Motion> = [],
}

pub type Fate = laid | given_back
pub type Dye = same | next | fixed(Color)

// A turn is in degrees clockwise. A move is in lengths of the shape that the stall took.
pub type Motion = turn(Int) | move(ahead: F64, right: F64)

fn Stall.total_shares(self) -> Int { @portions.sum(portion => portion.shares) }

// Returns the fewest beans that give each portion one.
pub fn Stall.least_beans(self) -> Int {
  claim result >= 1
  claim if @portions.size == 1 { result == 1 }

  smallest = @portions.min_by(portion => portion.shares) else panic("a stall has portions")
  @total_shares().ceil_div(smallest.shares)
}

// Returns each portion's beans. Fractions are rounded down, so equal shares get equal beans.
pub fn Stall.share_out(self, beans: Beans) -> List<Beans> {
  claim result.size == @portions.size
  claim result.sum() <= beans
  claim if @portions.size == 1 { result[0] == beans }
  claim if beans > 0 and @portions.size >= 2 {
    every amount in result { amount < beans }
  }

  total = @total_shares()
  @portions.map(portion => beans * portion.shares / total)
}

pub fn Stall.can_split(self, shape: Shape, beans: Beans) -> Bool {
  shape == @takes and beans >= @least_beans()
}

// Whether the stall gives back a piece whole, and in the shape that it takes. That change never
// runs out.
pub fn Stall.is_endless(self) -> Bool {
  @portions is [only] and only.fate is :given_back and only.shape == @takes
}

pub fn Portion.look(self, taken: Color) -> Look {
  color = match @dye {
    :same => taken
    :next => taken.next
    :fixed(chosen) => chosen
  }

  Look { color, shape: @shape, build: @build }
}

// `stem` is the shape whose tip "at the tip" means, and `length` is that of the shape taken.
pub fn Portion.spot(self, start: Spot, stem: Outline, length: F64) -> Spot {
  var spot = if @is_at_tip { stem.tip() } else { start }
  for motion in @motions {
    spot = match motion {
      :turn(degrees) => spot.turned(degrees)
      :move(ahead, right) => spot.moved(ahead * length, right * length)
    }
  }

  spot
}

pub spec fn Stall.lays_at(self, line: Int) -> Bool {
  @portions.any(portion => portion.line == line and portion.fate is :laid)
}

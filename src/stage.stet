// The scenery of the replay: booths and the pouch on the left, the mat on the right, and a caption
// below. It uses only the eight colors.
import markup
import ./errand { Errand, Mat }
import ./film { Bean }
import ./goods { Color, Look, Shape, disclaimer }
import ./ledger { Beans, Cell, Tally }
import ./market { Booth }
import ./outline { Outline }
import ./spot { Spot }
import ./still { bare_mat }

pub const width = 4800
pub const height = 3000

// What a browser's bars leave of a window that's 1366 by 768. It's the height that limits the
// stage.
const least_page_height = 600.0

pub data Point { x: F64, y: F64 }

// A square of `scale` on the stage for each unit, starting from `corner`.
type Frame { corner: Point, scale: F64 }

fn Frame.at(self, x: F64, y: F64) -> Point {
  Point { x: @corner.x + x * @scale, y: @corner.y + y * @scale }
}

fn Frame.around(self, contents: Html) -> Html {
  "<g transform=\"translate({@corner.x} {@corner.y}) scale({@scale})\">{contents}</g>\n"
}

type Area { left: F64, top: F64, width: F64, height: F64 }

// Returns the largest frame, up to a limit, that centers something of this size in the area.
fn Area.fit(self, wide: F64, tall: F64, most_scale: F64) -> Frame {
  scale = min(min(@width / wide, @height / tall), most_scale)
  corner = Point {
    x: @left + (@width - wide * scale) / 2.0,
    y: @top + (@height - tall * scale) / 2.0,
  }

  Frame { corner, scale }
}

const mat_area = Area { left: 1740.0, top: 160.0, width: 2900.0, height: 2400.0 }
const booth_area = Area { left: 100.0, top: 420.0, width: 1440.0, height: 1380.0 }
const booth_side = 700.0
const pouch = Point { x: 480.0, y: 2050.0 }  // This is the middle of its mouth.
const pouch_radius = 250.0

// `goods` is the shape that a stall takes, and none for the seller, who has everything.
type BoothPlace { frame: Frame, name: Text, awning: Color, goods: Shape? }

const awnings: [Color; 4] = [:red, :blue, :green, :orange]

pub type Stage { mat: Mat, brought: Beans, mat_frame: Frame, booths: Map<Booth, BoothPlace> }

pub fn Stage.new(errand: Errand) -> Stage {
  count = errand.stalls.size + 1
  columns = (count - 1).isqrt() + 1
  grid = booth_area.fit(F64(columns), F64(count.ceil_div(columns)), booth_side * 1.3)
  var booths = Map<Booth, BoothPlace>()
  booths[:seller] = BoothPlace {
    frame: booth_frame(grid, 0, 0),
    name: "the seller",
    awning: awnings[0],
    goods: none,
  }

  for index, stall in errand.stalls {
    frame = booth_frame(grid, (index + 1) % columns, (index + 1) / columns)
    booths[:stall(stall.name)] = BoothPlace {
      frame,
      name: "{stall.name} stall",
      awning: awnings[(index + 1) % awnings.size],
      goods: stall.takes,
    }
  }

  mat_frame = mat_area.fit(F64(errand.mat.columns), F64(errand.mat.rows), 100.0)
  Stage { mat: errand.mat, brought: errand.brought, mat_frame, booths }
}

fn booth_frame(grid: Frame, column: Int, row: Int) -> Frame {
  Frame { corner: grid.at(F64(column), F64(row)), scale: grid.scale / booth_side }
}

pub fn Stage.bean_radius(self) -> F64 { max(@mat_frame.scale * 0.58, 2.0) }

// Whether a cell of the mat is at least a dot of the screen across, even in the smallest window.
pub fn Stage.cells_cover_dots(self) -> Bool { @mat_frame.scale * least_page_height >= F64(height) }

pub fn Stage.cell(self, cell: Cell) -> Point {
  @mat_frame.at(F64(cell.column) - 0.5, F64(cell.row) - 0.5)
}

// Each bean has its own place in the pouch, on a sunflower's spiral.
pub fn Stage.home(self, bean: Bean) -> Point {
  spacing = min(@bean_radius() * 1.2, pouch_radius / F64(@brought).sqrt())
  (distance, angle) = (spacing * F64(bean).sqrt(), F64(bean) * 2.399963)
  Point { x: pouch.x + distance * angle.cos(), y: pouch.y + distance * angle.sin() / 2.0 }
}

// Beans spread out along a booth's counter.
pub fn Stage.counter(self, booth: Booth, bean: Bean) -> Point {
  @booths[booth].frame.at(270.0 + F64(bean * 37 % 160), 470.0)
}

// Draws contents that are measured in pixels of the mat.
pub fn Stage.on_mat(self, contents: Html) -> Html { @mat_frame.around(contents) }

// Draws everything that doesn't move.
pub fn Stage.scenery(self) -> Html {
  """
    <rect width="{width}" height="{height}" fill="{Color.white.hex}"/>
    {text(820, 220, 120, "Beans for a Turkey")}
    {text(820, 330, 62, "An errand in the market of Tlatelolco")}
    {@booths.map((_, place) => place.frame.around(booth(place)))}{empty_pouch()}
    {@mat_border()}
    {@on_mat(bare_mat(@mat))}{text(width / 2, 2930, 52, disclaimer)}

    """
}

fn Stage.mat_border(self) -> Html {
  corner = @mat_frame.corner
  (wide, tall) = (F64(@mat.columns) * @mat_frame.scale, F64(@mat.rows) * @mat_frame.scale)
  edge = "M{corner.x - 30.0} {corner.y - 30.0}h{wide + 60.0}v{tall + 60.0}h-{wide + 60.0}z"
  """
    <path d="{edge}" fill="none" stroke="{Color.yellow.hex}" stroke-width="64"/>
    <path d="{edge}" fill="none" stroke="{Color.orange.hex}" stroke-width="28" stroke-dasharray="56 36"/>
    """
}

fn empty_pouch() -> Html {
  """
    <g transform="translate({pouch.x} {pouch.y})">
    <path d="M-300 30Q-250 140 -230 190C-430 340 -380 560 -180 560H180C380 560 430 340 230 190Q250 140 300 30z" fill="{Color.orange.hex}"/>
    <ellipse rx="305" ry="165" fill="{Color.white.hex}" stroke="{Color.yellow.hex}" stroke-width="40"/>
    <path d="M-232 192Q0 290 232 192M0 240q-80 30 -90 130M0 240q70 40 60 140" fill="none" stroke="{Color.red.hex}" stroke-width="22" stroke-linecap="round"/>
    <path d="M-240 490{"h30v-34h34v34h32".repeat(5)}" fill="none" stroke="{Color.white.hex}" stroke-width="12"/>
    </g>
    """
}

// Draws a cloth awning on two poles, over a reed counter, in a square of `booth_side`.
fn booth(place: BoothPlace) -> Html {
  wares = if place.goods is some(shape) { sample(shape) } else { dye_heaps() }
  """
    <path d="M100 150v390M600 150v390" stroke="{Color.brown.hex}" stroke-width="20"/>
    <path d="M110 50h480l60 110{"l-37.5 45 -37.5 -45".repeat(8)}z" fill="{place.awning.hex}"/>
    <path d="M110 130{"h30v-34h34v34h32".repeat(5)}" fill="none" stroke="{Color.white.hex}" stroke-width="12"/>
    {wares}<rect x="60" y="490" width="580" height="56" fill="{Color.yellow.hex}"/>
    <path d="M76 518h560" stroke="{Color.orange.hex}" stroke-width="20" stroke-dasharray="36 21"/>
    {text(350, 630, fitted(place.name, 66, 660), place.name)}
    """
}

fn dye_heaps() -> Html {
  Html.join(Color.all.map(color => {
    (x, y) = (140 + Int(color) % 4 * 110, 370 + Int(color) / 4 * 115)
    heap: Html = """
      <path d="M{x} {y}q45 -150 90 0z" fill="{color.hex}" stroke="{Color.brown.hex}" stroke-width="6"/>
      """
    heap
  }))
}

// Draws a small one of the shape that a stall takes.
fn sample(shape: Shape) -> Html {
  spot = if shape.anchor is :foot {
    Spot { x: 7.0, y: 21.0, heading: 40 }
  } else {
    Spot { x: 14.0, y: 14.0 }
  }

  cells = Outline.new(Look { color: :brown, shape }, 90, spot).cells_within(30, 30)
  path = cells.map(cell => "M{cell.column} {cell.row}h1v1h-1z").join("")
  """
    <path transform="translate(205 215) scale(10)" d="{path}" fill="{Color.brown.hex}"/>
    """
}

pub fn caption(words: Str) -> Html { text(width / 2, 2800, fitted(words, 92, width - 200), words) }

pub fn tally_board(tally: Tally) -> Html {
  Html.join([
    text(1240, 2110, 130, tally.pouch.with_commas()),
    text(1240, 2190, 66, "in the pouch"),
    text(1240, 2400, 130, tally.mat.with_commas()),
    text(1240, 2480, 66, "on the mat"),
  ])
}

fn text(x: Int, y: Int, size: Int, words: Str) -> Html {
  "<text x=\"{x}\" y=\"{y}\" font-size=\"{size}\">{words}</text>"
}

// Returns a font size at which the words fit, taking a letter to be a little over half as wide.
fn fitted(words: Str, size: Int, room: Int) -> Int {
  (room * 9 / 5 / max(words.char_count(), 1)).clamp(1, size)
}

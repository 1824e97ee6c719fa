// Draws the finished mat as SVG.
import markup
import ./errand { Mat }
import ./goods { Color, disclaimer }
import ./ledger { Cell, Line }
import ./market { Outcome }

const longest_side = 800.0

// Returns a whole SVG file that shows only the mat.
pub fn picture(outcome: Outcome) -> Text {
  claim terminates

  mat = outcome.errand.mat
  scale = max((longest_side / F64(max(mat.columns, mat.rows))).floor(), 1.0)
  svg: Html = """
    <svg xmlns="http://www.w3.org/2000/svg" viewBox="0 0 {mat.columns} {mat.rows}" width="{F64(mat.columns) * scale}" height="{F64(mat.rows) * scale}">
    <desc>{disclaimer}</desc>
    {bare_mat(mat)}
    {pixels(outcome, is_sharp: true)}
    </svg>

    """
  svg.xml()
}

pub fn bare_mat(mat: Mat) -> Html {
  "<rect width=\"{mat.columns}\" height=\"{mat.rows}\" fill=\"{mat.color.hex}\"/>"
}

data Placed { line: Line, color: Color, cell: Cell }

// Draws each pixel as a unit square. Pointing at one shows the line that placed it. A browser may
// leave out a sharp pixel that's smaller than the screen's dots, but it blends any other in.
pub fn pixels(outcome: Outcome, is_sharp: Bool) -> Html {
  var placed = outcome.ledger.mat.map((cell, pixel) => {
    Placed { line: pixel.line, color: outcome.color_of(pixel.bundle), cell }
  })

  placed.sort_by(pixel => (pixel.line, Int(pixel.color), pixel.cell.row, pixel.cell.column))

  var paths = List<Html>()
  for group in placed.chunks_by(pixel => (pixel.line, pixel.color)) {
    (line, color) = (group[0].line, group[0].color)
    paths.push("""
      <path fill="{color.hex}" d="{strips(group)}"><title>Line {line}: {outcome.errand.quote(line)}</title></path>

      """)
  }

  rendering = if is_sharp { "crispEdges" } else { "geometricPrecision" }
  "<g id=\"pixels\" shape-rendering=\"{rendering}\">\n{paths}</g>"
}

// Returns a path with a strip for each run of neighbors in a row. The pixels are in reading order.
fn strips(group: [Placed]) -> Text {
  var path = "", width = 0
  for index, pixel in group {
    width += 1
    cell = pixel.cell
    if group.get(index + 1)?.cell == Cell { ..cell, column: cell.column + 1 } { continue }
    path.add("M{cell.column - width} {cell.row - 1}h{width}v1h-{width}z")
    width = 0
  }

  path
}

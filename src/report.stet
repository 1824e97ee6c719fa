// Answers in words: the count after each sentence, a pixel's story, and the price list.
import unicode
import ./goods { Color, Shape, disclaimer }
import ./ledger { BundleId, Cell, Label, Line }
import ./market { Outcome }
import ./wording { listed }

pub fn count(outcome: Outcome) -> Text {
  claim terminates

  var rows: List<List<Text>> = [["Line", "Pouch", "Mat", "Sentence"]]
  for scene in outcome.scenes {
    (pouch, mat) = (scene.tally.pouch.with_commas(), scene.tally.mat.with_commas())
    rows.push(["{scene.line}", pouch, mat, quote(outcome, scene.line)])
  }

  unicode.format_table(rows, [:right, :right, :right, :left]) + summary(outcome) + "\n"
}

pub fn summary(outcome: Outcome) -> Text {
  tally = outcome.ledger.tally()
  "{outcome.ledger.brought.with_noun("bean")} brought: {tally.mat.with_commas()} on the mat, and "
    + "{tally.pouch.with_commas()} in the pouch."
}

// Returns none if the cell is off the mat.
pub fn why(outcome: Outcome, cell: Cell) -> Text? {
  claim terminates

  (errand, at) = (outcome.errand, "{cell.column}, {cell.row}")
  if not (1 <= cell.column <= errand.mat.columns and 1 <= cell.row <= errand.mat.rows) {
    return none
  }

  pixel = outcome.ledger.mat.get(cell)
    else return "No bean lies at {at}. That's the bare mat, which line {errand.mat.line} unrolled.\n"

  var rows = List<List<Text>>()
  for id in lineage(outcome, pixel.bundle) {
    bundle = outcome.ledger.bundles[id]
    (line, what) = (bundle.label.line, describe(bundle.label))
    rows.push(["  line {line}", bundle.beans.with_noun("bean"), what, quote(outcome, line)])
  }

  "The {outcome.color_of(pixel.bundle).name} bean at {at} was placed by line {pixel.line}: "
    + "{quote(outcome, pixel.line)}\nIts way from the pouch:\n"
    + unicode.format_table(rows, [:left, :right, :left, :left])
}

fn describe(label: Label) -> Text {
  look = label.look else return "kept back"
  match label.role {
    :whole(1) => look.words()
    :whole(pieces) => "{pieces.with_commas()} {look.words(pieces)}"
    :piece(number, pieces) => "{look.words()} {number.with_commas()} of {pieces.with_commas()}"
  }
}

// A tab was read as a space. If it were left in, it would be replaced as a control character.
fn quote(outcome: Outcome, line: Line) -> Text { outcome.errand.quote(line).replace("\t", " ") }

// Returns the bundles that a bundle came from, oldest first, and then the bundle itself.
fn lineage(outcome: Outcome, bundle: BundleId) -> List<BundleId> {
  var ids: List<BundleId> = [bundle], id = bundle
  while outcome.ledger.bundles[id].parent is some(parent) {
    decreases id

    ids.push(parent)
    id = parent
  }

  ids.reversed()
}

pub fn prices() -> Text {
  """
    Everything costs one bean for each pixel, and a stall charges nothing for sharing.
    Colors: {listed(Color.all.map(color => "{color.name}"))}.
    Shapes: {listed(Shape.all.map(shape => "{shape.name}"))}, plain, thin or wide.
    {disclaimer}

    """
}

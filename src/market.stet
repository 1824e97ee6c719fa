// Runs an errand, a sentence at a time.
import ./errand { Action, Errand, Mat, Payment, Place, Which }
import ./goods { Color, Look, cacao }
import ./ledger { Beans, BundleId, Label, Ledger, Line, Pixel, Tally }
import ./outline { Outline, Spot }
import ./seller { Mistake }

// Where a scene's beans are traded.
pub type Booth = seller

// One step of the errand. Its moves are those in the ledger after the last scene's, up to
// `moves_end`, and its tally is from when they've been made.
pub data Scene { line: Line, booth: Booth?, moves_end: Size, tally: Tally }

// A finished errand.
pub data Outcome { errand: Errand, ledger: Ledger, scenes: List<Scene> }

// Beans that were never traded are laid as a plain heap.
const heap = Look { color: cacao, shape: :disc }

// Something in the pouch that a sentence can name.
type Good { name: Text, look: Look, bundle: BundleId }

type Market { mat: Mat, ledger: Ledger, goods: List<Good> = [], scenes: List<Scene> = [] }

pub fn run(take errand: Errand) -> Outcome {
  var market = Market { mat: errand.mat, ledger: Ledger.new(errand.brought) }
  for step in errand.steps { market.act(step.line, step.action) }
  Outcome { errand, ledger: market.ledger, scenes: market.scenes }
}

pub fn Outcome.color_of(self, bundle: BundleId) -> Color {
  @ledger.bundles[bundle].label.look?.color else cacao
}

fn Market.act(edit self, line: Line, action: Action) {
  match action {
    :keep(beans, name) => {
      bundle = @bundle_loose(beans, Label { line, look: none })
      @goods.push(Good { name, look: heap, bundle })
      @end_scene(line)
    }
    :trade(payment, look) => {
      @trade(line, payment, look)
      @end_scene(line, :seller)
    }
    :lay(which, place) => {
      good = @take_good(line, which)
      _ = @lay(line, good.bundle, good.look, @spot_at(line, place))
      @end_scene(line)
    }
    :put_back(which) => {
      good = @take_good(line, which)
      @ledger.loosen(good.bundle)
      @end_scene(line)
    }
  }
}

fn Market.end_scene(edit self, line: Line, booth: Booth? = none) {
  @scenes.push(Scene { line, booth, moves_end: @ledger.moves.size, tally: @ledger.tally() })
}

fn Market.beans_in(self, bundle: BundleId) -> Beans { @ledger.bundles[bundle].left }

fn Market.bundle_loose(edit self, beans: Beans, label: Label) -> BundleId {
  if beans > @ledger.loose {
    fail Mistake { line: label.line, shortage: :beans(beans, @ledger.loose, @ledger.bundled) }
  }

  @ledger.bundle(none, beans, label)
}

fn Market.trade(edit self, line: Line, payment: Payment, look: Look) {
  label = Label { line, look }
  bundle = match payment {
    :beans(beans) => @bundle_loose(beans, label)
    :rest => @bundle_loose(max(@ledger.loose, 1), label)  // Nothing costs less than a bean.
    :good(which) => {
      good = @take_good(line, which)
      @ledger.bundle(good.bundle, @beans_in(good.bundle), label)
    }
  }

  @goods.push(Good { name: look.shape.name, look, bundle })
}

fn Market.take_good(edit self, line: Line, which: Which) -> Good {
  name: Text? = match which {
    :newest => none
    :named(wanted) => wanted
  }

  index = @goods.find_last_where(good => name is none or name == good.name)
    else fail Mistake { line, shortage: :good(name, Set.of(@goods.map(good => good.name)).keys()) }

  @goods.remove(index)
}

fn Market.spot_at(self, line: Line, place: Place) -> Spot {
  (columns, rows) = (max(place.column - @mat.columns, 0), max(place.row - @mat.rows, 0))
  if columns > 0 or rows > 0 { fail Mistake { line, shortage: :mat_room(columns, rows) } }
  place.spot()
}

// Lays a whole bundle. Any beans that miss the mat go back to the pouch.
fn Market.lay(edit self, line: Line, bundle: BundleId, look: Look, spot: Spot) -> Outline {
  outline = Outline.new(look, @beans_in(bundle), spot)
  for cell in outline.cells_within(@mat.columns, @mat.rows) { @ledger.lay(bundle, cell, line) }
  @ledger.loosen(bundle)
  outline
}

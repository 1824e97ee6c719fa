// Where every bean is. Only this module can move one, so only it has to keep them adding up.
import ./goods { Look }

// How many beans a pouch holds. Every bean is drawn, so one with no limit could run out of memory.
pub const most_beans = 1_000_000

// How many pieces the stalls of one errand may split. The ledger remembers every one.
pub const most_splits = 2_000_000

pub type Beans = Int where 0 <= it <= most_beans
pub type Line = Int where it >= 1
pub type BundleId = Size

// Columns and rows count from 1, at the top left.
pub data Cell { column: Int, row: Int }
pub data Pixel { line: Line, bundle: BundleId }
pub data Tally { pouch: Beans, mat: Beans }

// Which line made a bundle, and what it is. Beans that are only kept back have no look.
pub data Label { line: Line, look: Look?, role: Role = :whole(1) }

// A bundle is a whole thing, which is a set if it has several pieces, or else one piece of a set.
pub type Role = whole(pieces: Beans) | piece(number: Beans, pieces: Beans)

// Beans that travel together. One that's been used up stays in the ledger, as history.
pub data Bundle {
  label: Label,
  parent: BundleId?,  // This is none if the beans were loose.
  beans: Beans,       // How many it began with.
  left: Beans,
}

// A new bundle's odd beans go along with it as it's made, and come back loose.
pub type Move = bundled(BundleId, odd: Beans) | laid(BundleId, Cell) | loosened(BundleId, Beans)

// The pouch holds the loose beans and the bundles.
pub type Ledger {
  pub readonly brought: Beans,
  pub readonly loose: Beans,
  pub readonly bundled: Beans = 0,
  pub readonly bundles: List<Bundle> = [],
  pub readonly mat: Map<Cell, Pixel> = Map(),
  pub readonly moves: List<Move> = [],
}
  claim @loose + @bundled + @mat.size == @brought
  claim @bundled == @bundles.sum(bundle => bundle.left)
  claim every id, bundle in @bundles {
    if bundle.parent is some(parent) { parent < id }
  }

// Whether this has every bundle of an earlier ledger, with the same history.
pub spec fn Ledger.continues(self, earlier: Ledger) -> Bool {
  earlier.bundles.size <= @bundles.size and every id, was in earlier.bundles {
    @bundles[id].label == was.label
      and @bundles[id].parent == was.parent
      and @bundles[id].beans == was.beans
  }
}

// Whether a bundle still has every bean that it began with.
pub spec fn Ledger.is_whole(self, id: BundleId) -> Bool {
  id < @bundles.size and @bundles[id].left == @bundles[id].beans
}

pub fn Ledger.new(brought: Beans) -> Ledger {
  claim result.brought == brought and result.loose == brought and result.mat.size == 0

  Ledger { brought, loose: brought }
}

pub fn Ledger.tally(self) -> Tally {
  claim result.mat == @mat.size
  claim result.pouch == @loose + @bundles.sum(bundle => bundle.left)
  claim result.pouch + result.mat == @brought

  Tally { pouch: @loose + @bundled, mat: @mat.size }
}

// Makes a bundle from the beans of another, or from loose beans if there's no parent. Any odd
// beans are taken from there too, and are left loose.
pub fn Ledger.bundle(
  edit self,
  parent: BundleId?,
  beans: Beans,
  label: Label,
  odd: Beans = 0,
) -> BundleId {
  require beans + odd <= if parent is some(id) { @bundles[id].left } else { @loose }
  claim result == (old @bundles).size and @bundles[result].left == beans

  if parent is some(id) {
    @bundles[id].left -= beans + odd
    @bundled -= odd
    @loose += odd
  } else {
    @loose -= beans
    @bundled += beans
  }

  made = @bundles.size
  @bundles.push(Bundle { label, parent, beans, left: beans })
  @moves.push(:bundled(made, odd))
  made
}

// Lays one of a bundle's beans. A bean that was there already goes back to the pouch.
pub fn Ledger.lay(edit self, bundle: BundleId, cell: Cell, line: Line) {
  require @bundles[bundle].left > 0
  claim @mat.get(cell) is some(pixel) and pixel == Pixel { line, bundle }
  claim every other: Cell {
    if other != cell { @mat.get(other) == (old @mat).get(other) }
  }

  @bundles[bundle].left -= 1
  @bundled -= 1
  if @mat.has(cell) { @loose += 1 }
  @mat[cell] = Pixel { line, bundle }
  @moves.push(:laid(bundle, cell))
}

// Turns whatever is left of a bundle back into loose beans.
pub fn Ledger.loosen(edit self, bundle: BundleId) {
  claim @bundles[bundle].left == 0 and @loose == old @loose + (old @bundles)[bundle].left

  left = @bundles[bundle].left
  if left == 0 { return }
  @bundles[bundle].left = 0
  @bundled -= left
  @loose += left
  @moves.push(:loosened(bundle, left))
}

// Gives a good's pieces their spots, and lays pieces on the mat.
part of market

// A shape that already has its spot on the mat, as all change does. A mirror image goes everywhere
// with its partner's spot, and only its cells are reflected, so rounding can't tell the two apart.
type Piece {
  look: Look,
  bundle: BundleId,
  beans: Beans,
  spot: Spot,
  start: Spot,  // Where its good, or its piece of a set, was before any stall moved it.
  is_mirror_image: Bool,
}

// Returns a good's pieces, in order, each with its spot.
fn Market.arrange(edit self, line: Line, good: Good, place: Place) -> List<Piece> {
  proved require is_apart(good.bundle, @goods, @ledger)
  proved require @ledger.is_whole(good.bundle) and divides_evenly(good, @ledger)
  claim @ledger.continues(old @ledger)
  claim every piece in result { is_apart(piece.bundle, @goods, @ledger) }

  // The pieces have equal beans, and between them they have all of the good's.
  claim result.size == good.pieces
  claim every piece in result { @beans_in(piece.bundle) == piece.beans }
  claim every piece in result {
    piece.beans * good.pieces == (old self).beans_in(good.bundle)
  }

  claim every index, piece in result {
    piece.is_mirror_image == (place.pattern is some(:mirrored) and index == 1)
  }

  (look, beans) = (good.look, @beans_per_piece(good))
  var pieces = List<Piece>()
  for index in 0..good.pieces {
    invariant pieces.size == index
    invariant every piece in pieces {
      piece.bundle < @ledger.bundles.size
        and @beans_in(piece.bundle) == piece.beans
        and (piece.bundle == good.bundle) == not good.is_set()
    }

    invariant if not good.is_set() { @beans_in(good.bundle) == beans }

    // Only a set is divided, so only its pieces get bundles, and rows in `why`, of their own.
    label = Label { line, look, role: :piece(index + 1, good.pieces) }
    bundle = if good.is_set() { @ledger.bundle(good.bundle, beans, label) } else { good.bundle }
    is_mirror_image = place.pattern is some(:mirrored) and index == 1
    spot = place.spot(index, good.pieces)
    pieces.push(Piece { look, bundle, beans, spot, start: spot, is_mirror_image })
  }

  pieces
}

fn Piece.cell(self, cell: Cell, mat: Mat) -> Cell {
  // A mirror image's cell is as far from the right edge as its partner's is from the left.
  claim if @is_mirror_image {
    result.row == cell.row and mat.columns - result.column == cell.column - 1
  } else {
    result == cell
  }

  if @is_mirror_image { mat.opposite(cell) } else { cell }
}

fn Piece.laid_outline(self, beans: Beans) -> Outline {
  Outline.new(@look, beans, straight.settled(@look.shape, @spot, @start))
}

// Lays a whole piece. Any beans that miss the mat go back to the pouch.
fn Market.lay(edit self, line: Line, piece: Piece) -> Outline {
  proved require is_apart(piece.bundle, @goods, @ledger)
  claim every cell, pixel in @ledger.mat {
    (old @ledger.mat).get(cell) == pixel or pixel == Pixel { line, bundle: piece.bundle }
  }

  // It's on top in each of the shape's cells, or in their opposites if it's a mirror image.
  claim every cell in piece.laid_outline((old @ledger.bundles)[piece.bundle].left)
      .cells_within(@mat.columns, @mat.rows) {
    @ledger.mat.get(piece.cell(cell, @mat)) == Pixel { line, bundle: piece.bundle }
  }

  claim @ledger.continues(old @ledger) and @ledger.bundles.size == (old @ledger.bundles).size

  outline = piece.laid_outline(@beans_in(piece.bundle))
  for cell in outline.cells_within(@mat.columns, @mat.rows) {
    @ledger.lay(piece.bundle, piece.cell(cell, @mat), line)
  }

  @ledger.loosen(piece.bundle)
  outline
}

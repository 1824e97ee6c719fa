// Takes pieces to a stall, which splits them, and sends the change around again.
part of market

fn stall_named(line: Line, stalls: [Stall], name: Str) -> read Stall {
  stalls.first_where(stall => stall.name == name)
    else fail Mistake { line, shortage: :stall(name, stalls.map(stall => stall.name)) }
}

spec fn are_apart(pieces: [Piece], goods: [Good], ledger: Ledger) -> Bool {
  every piece in pieces { is_apart(piece.bundle, goods, ledger) }
}

// Whether a pixel names a line of this stall that lays, and its bean is from that line's share.
spec fn is_laid_by(stall: Stall, pixel: Pixel, ledger: Ledger) -> Bool {
  stall.lays_at(pixel.line) and ledger.bundles.get(pixel.bundle)?.label.line == pixel.line
}

// Whether the ledger goes on from an earlier one, and each pixel that's new is this stall's.
spec fn is_stalls_work(ledger: Ledger, earlier: Ledger, stall: Stall) -> Bool {
  ledger.continues(earlier) and every cell, pixel in ledger.mat {
    earlier.mat.get(cell) == pixel or is_laid_by(stall, pixel, ledger)
  }
}

// Whether the scenes go on from earlier ones, and each that's new is this sentence's, at this
// stall.
spec fn are_rounds_at(scenes: [Scene], earlier: [Scene], line: Line, stall: Stall) -> Bool {
  earlier.is_prefix_of(scenes) and every scene in scenes[earlier.size..] {
    scene.line == line and scene.booth == :stall(stall.name)
  }
}

// Takes pieces to a stall, and then what it gives back, for each round. Rounds stop early if
// nothing is left to split, but it's a mistake to ask for a number of them when none can be made,
// or to give no number when they would never stop. Failing those, it's one to run out of splits.
fn Market.send_around(edit self, line: Line, stall: Stall, pieces: [Piece], rounds: Rounds) {
  proved require are_apart(pieces, @goods, @ledger)
  claim is_stalls_work(@ledger, old @ledger, stall)
  claim are_rounds_at(@scenes, old @scenes, line, stall)
  claim if fails mistake { mistake.line == line }
  claim if succeeds { @last_stall == stall.name }

  claim Market.split.calls.size == old @splits_left - @splits_left
  claim if fails Mistake { shortage: :time, .. } { @splits_left == 0 }

  // Rounds with no number are refused if the stall would give a piece back as it took it, and
  // otherwise only for lack of time.
  claim if rounds is :until_done {
    if stall.portions is [only]
        and only.fate is :given_back
        and only.shape == stall.takes
        and pieces.any(piece => piece.look.shape == stall.takes) {
      fails Mistake { shortage: :rounds(_, _), .. }
    } else {
      succeeds or fails Mistake { shortage: :time, .. }
    }
  }

  match rounds {
    :times(_) => check_splittable(line, stall, pieces)
    :until_done => check_runs_out(line, stall, pieces)
  }

  @last_stall = stall.name

  var going = @set_aside_unsplittable(stall, pieces), made = 0
  while not going.is_empty() {
    invariant is_stalls_work(@ledger, old @ledger, stall)
    invariant are_rounds_at(@scenes, old @scenes, line, stall)
    invariant are_apart(going, @goods, @ledger)
    invariant Market.split.calls.size == old @splits_left - @splits_left

    // Each round splits a piece, so there can't be more rounds than splits.
    decreases @splits_left

    if rounds is :times(wanted) and made == wanted { break }
    given_back = @split_all(line, stall, going)
    @end_scene(line, :stall(stall.name))
    going = @set_aside_unsplittable(stall, given_back)
    made += 1
  }

  @change.append(going)
}

// Returns all that the stall gives back in one round. Each piece uses up one of the errand's
// splits.
fn Market.split_all(edit self, line: Line, stall: Stall, pieces: [Piece]) -> List<Piece> {
  proved require are_apart(pieces, @goods, @ledger)
  claim is_stalls_work(@ledger, old @ledger, stall)
  claim Market.split.calls.size == old @splits_left - @splits_left
  claim if succeeds {
    are_apart(result, @goods, @ledger) and @splits_left == old @splits_left - pieces.size
  } else {
    fails Mistake { shortage: :time, .. } and @splits_left == 0
  }

  claim if fails mistake { mistake.line == line }

  var given_back = List<Piece>()
  for piece in pieces {
    @splits_left = Splits.of(@splits_left - 1) else fail Mistake { line, shortage: :time }
    given_back.append(@split(stall, piece))
  }

  given_back
}

fn check_splittable(line: Line, stall: Stall, pieces: [Piece]) {
  largest = pieces.filter(piece => piece.look.shape == stall.takes).map(piece => piece.beans).max()
    else fail Mistake { line, shortage: :shape(stall.name, stall.takes) }
  least = stall.least_beans()
  if largest < least {
    fail Mistake { line, shortage: :beans_to_split(stall.name, least, largest) }
  }
}

fn check_runs_out(line: Line, stall: Stall, pieces: [Piece]) {
  if stall.is_endless() and pieces.any(piece => piece.look.shape == stall.takes) {
    fail Mistake { line, shortage: :rounds(stall.name, stall.takes) }
  }
}

// Returns the pieces that the stall can split, and keeps the others as change.
fn Market.set_aside_unsplittable(edit self, stall: Stall, pieces: [Piece]) -> List<Piece> {
  proved require are_apart(pieces, @goods, @ledger)

  @change.append(pieces.filter(piece => not stall.can_split(piece.look.shape, piece.beans)))
  pieces.filter(piece => stall.can_split(piece.look.shape, piece.beans))
}

spec fn is_share(bundle: Bundle, portion: Portion, piece: Piece, beans: Int) -> Bool {
  bundle.label.line == portion.line and bundle.parent == piece.bundle and bundle.beans == beans
}

// Returns what the stall gives back for one piece. Beans that don't share evenly come back loose.
fn Market.split(edit self, stall: Stall, piece: Piece) -> List<Piece> {
  require piece.beans > 0
  proved require is_apart(piece.bundle, @goods, @ledger)

  // Each of the stall's lines makes one bundle, in order, from its share of the piece.
  spec first = (old @ledger.bundles).size
  claim @ledger.bundles.size == first + stall.portions.size
  claim every index, portion in stall.portions {
    is_share(@ledger.bundles[first + index], portion, piece, stall.share_out(piece.beans)[index])
  }

  // A one-line stall's share has every bean of the piece, and so does what it gives back.
  claim if stall.portions is [only] {
    @ledger.bundles[first].beans == piece.beans
      and result.size == (if only.fate is :given_back { 1 } else { 0 })
      and every given in result { given.bundle == first and given.beans == piece.beans }
  }

  claim @ledger.continues(old @ledger)

  // A new pixel names the very line whose share it came from.
  claim every cell, pixel in @ledger.mat {
    (old @ledger.mat).get(cell) == pixel
      or (stall.portions.get(pixel.bundle - first) is some(portion)
        and portion.fate is :laid
        and pixel.line == portion.line)
  }

  claim if stall.portions.size >= 2 {
    every given in result { given.beans < piece.beans }
  }

  claim if not stall.is_endless() {
    every given in result { given.beans < piece.beans or given.look.shape != stall.takes }
  }

  claim every given in result { given.is_mirror_image == piece.is_mirror_image }
  claim every given in result { is_apart(given.bundle, @goods, @ledger) }

  taken = Outline.new(piece.look, piece.beans, piece.spot)
  amounts = stall.share_out(piece.beans)
  var given_back = List<Piece>(), first_laid: Outline? = none
  for index, portion in stall.portions {
    invariant @ledger.bundles.size == first + index
    invariant every given in given_back { is_apart(given.bundle, @goods, @ledger) }
    invariant every done in 0..index {
      is_share(@ledger.bundles[first + done], stall.portions[done], piece, amounts[done])
    }

    (beans, look) = (amounts[index], portion.look(piece.look.color))
    spot = portion.spot(piece.spot, first_laid else taken, taken.length)
    bundle = @ledger.bundle(piece.bundle, beans, Label { line: portion.line, look })
    share = Piece { ..piece, look, bundle, beans, spot }
    match portion.fate {
      :laid => {
        outline = @lay(portion.line, share)
        if first_laid is none { first_laid = outline }
      }
      :given_back => given_back.push(share)
    }
  }

  @ledger.loosen(piece.bundle)
  given_back
}

// Takes pieces to a stall, which splits them, and sends the change around again.
part of market

fn stall_named(line: Line, stalls: [Stall], name: Str) -> read Stall {
  stalls.first_where(stall => stall.name == name)
    else fail Mistake { line, shortage: :stall(name, stalls.map(stall => stall.name)) }
}

// Whether a pixel names a line of this stall that lays, and its bean is from that line's share.
spec fn is_laid_by(stall: Stall, pixel: Pixel, ledger: Ledger) -> Bool {
  stall.lays_at(pixel.line) and ledger.bundles.get(pixel.bundle)?.label.line == pixel.line
}

// Takes pieces to a stall, and then what it gives back, for each round. Rounds stop early if
// nothing is left to split, but it's a mistake to ask for a number of them when none can be made,
// or to give no number when they would never stop. Failing those, it's one to run out of splits.
fn Market.send_around(edit self, line: Line, stall: Stall, pieces: [Piece], rounds: Rounds) {
  proved require every piece in pieces { is_apart(piece.bundle, @goods, @ledger) }
  claim @ledger.continues(old @ledger)
  claim every cell, pixel in @ledger.mat {
    (old @ledger.mat).get(cell) == pixel or is_laid_by(stall, pixel, @ledger)
  }

  claim (old @scenes).is_prefix_of(@scenes)
  claim every scene in @scenes[(old @scenes).size..] {
    scene.line == line and scene.booth == :stall(stall.name)
  }

  claim if fails mistake { mistake.line == line }
  claim if succeeds { @last_stall == stall.name }

  claim Market.split.calls.size == old @splits_left - @splits_left
  claim if fails Mistake { shortage: :time, .. } { @splits_left == 0 }

  // Rounds with no number are refused if the stall would give a piece back as it took it, and
  // otherwise only for lack of time.
  claim if rounds is :until_done {
    if stall.portions is [only]
        and only.fate is :given_back
        and only.shape == stall.takes
        and pieces.any(piece => piece.look.shape == stall.takes) {
      fails Mistake { shortage: :rounds(_, _), .. }
    } else {
      succeeds or fails Mistake { shortage: :time, .. }
    }
  }

  match rounds {
    :times(_) => check_splittable(line, stall, pieces)
    :until_done => check_runs_out(line, stall, pieces)
  }

  @last_stall = stall.name

  var going = @set_aside_unsplittable(stall, pieces), made = 0

  // With no number of rounds, no piece that's going around has more beans than this, and each round
  // lowers it.
  spec var ceiling = most_beans
  while not going.is_empty() {
    invariant Market.split.calls.size == old @splits_left - @splits_left
    invariant every piece in going { piece.beans >= 1 }
    invariant match rounds {
      :times(wanted) => made <= wanted
      :until_done => ceiling >= 0
        and every piece in going { piece.beans <= ceiling and not stall.is_endless() }
    }

    invariant every piece in going { is_apart(piece.bundle, @goods, @ledger) }
    invariant @ledger.continues(old @ledger)
    invariant every cell, pixel in @ledger.mat {
      (old @ledger.mat).get(cell) == pixel or is_laid_by(stall, pixel, @ledger)
    }

    invariant (old @scenes).is_prefix_of(@scenes)
    invariant every scene in @scenes[(old @scenes).size..] {
      scene.line == line and scene.booth == :stall(stall.name)
    }

    decreases if rounds is :times(wanted) { wanted - made } else { ceiling }

    if rounds is :times(wanted) and made == wanted { break }
    var given_back = List<Piece>()
    for piece in going {
      invariant Market.split.calls.size == old @splits_left - @splits_left
      invariant if rounds is :until_done {
        every given in given_back { given.beans < ceiling or given.look.shape != stall.takes }
      }

      invariant every given in given_back { is_apart(given.bundle, @goods, @ledger) }
      invariant @ledger.continues(old @ledger)
      invariant every cell, pixel in @ledger.mat {
        (old @ledger.mat).get(cell) == pixel or is_laid_by(stall, pixel, @ledger)
      }

      @splits_left = Splits.of(@splits_left - 1) else fail Mistake { line, shortage: :time }
      given_back.append(@split(stall, piece))
    }

    spec ceiling -= 1
    @end_scene(line, :stall(stall.name))
    going = @set_aside_unsplittable(stall, given_back)
    made += 1
  }

  @change.append(going)
}

fn check_splittable(line: Line, stall: Stall, pieces: [Piece]) {
  largest = pieces.filter(piece => piece.look.shape == stall.takes).map(piece => piece.beans).max()
    else fail Mistake { line, shortage: :shape(stall.name, stall.takes) }
  least = stall.least_beans()
  if largest < least {
    fail Mistake { line, shortage: :beans_to_split(stall.name, least, largest) }
  }
}

fn check_runs_out(line: Line, stall: Stall, pieces: [Piece]) {
  if stall.is_endless() and pieces.any(piece => piece.look.shape == stall.takes) {
    fail Mistake { line, shortage: :rounds(stall.name, stall.takes) }
  }
}

// Returns the pieces that the stall can split, and keeps the others as change.
fn Market.set_aside_unsplittable(edit self, stall: Stall, pieces: [Piece]) -> List<Piece> {
  proved require every piece in pieces { is_apart(piece.bundle, @goods, @ledger) }

  @change.append(pieces.filter(piece => not stall.can_split(piece.look.shape, piece.beans)))
  pieces.filter(piece => stall.can_split(piece.look.shape, piece.beans))
}

spec fn is_share(bundle: Bundle, portion: Portion, piece: Piece, beans: Int) -> Bool {
  bundle.label.line == portion.line and bundle.parent == piece.bundle and bundle.beans == beans
}

// Returns what the stall gives back for one piece. Beans that don't share evenly come back loose.
fn Market.split(edit self, stall: Stall, piece: Piece) -> List<Piece> {
  require piece.beans > 0
  proved require is_apart(piece.bundle, @goods, @ledger)

  // Each of the stall's lines makes one bundle, in order, from its share of the piece.
  spec first = (old @ledger.bundles).size
  claim @ledger.bundles.size == first + stall.portions.size
  claim every index, portion in stall.portions {
    is_share(@ledger.bundles[first + index], portion, piece, stall.share_out(piece.beans)[index])
  }

  // A one-line stall's share has every bean of the piece, and so does what it gives back.
  claim if stall.portions is [only] {
    @ledger.bundles[first].beans == piece.beans
      and result.size == (if only.fate is :given_back { 1 } else { 0 })
      and every given in result { given.bundle == first and given.beans == piece.beans }
  }

  claim @ledger.continues(old @ledger)

  // A new pixel names the very line whose share it came from.
  claim every cell, pixel in @ledger.mat {
    (old @ledger.mat).get(cell) == pixel
      or (stall.portions.get(pixel.bundle - first) is some(portion)
        and portion.fate is :laid
        and pixel.line == portion.line)
  }

  claim if stall.portions.size >= 2 {
    every given in result { given.beans < piece.beans }
  }

  claim if not stall.is_endless() {
    every given in result { given.beans < piece.beans or given.look.shape != stall.takes }
  }

  claim every given in result { given.is_mirror_image == piece.is_mirror_image }
  claim every given in result { is_apart(given.bundle, @goods, @ledger) }

  taken = Outline.new(piece.look, piece.beans, piece.spot)
  amounts = stall.share_out(piece.beans)
  var given_back = List<Piece>(), first_laid: Outline? = none
  for index, portion in stall.portions {
    invariant @ledger.bundles.size == first + index
    invariant every given in given_back { is_apart(given.bundle, @goods, @ledger) }
    invariant every done in 0..index {
      is_share(@ledger.bundles[first + done], stall.portions[done], piece, amounts[done])
    }

    (beans, look) = (amounts[index], portion.look(piece.look.color))
    spot = portion.spot(piece.spot, first_laid else taken, taken.length)
    bundle = @ledger.bundle(piece.bundle, beans, Label { line: portion.line, look })
    share = Piece { ..piece, look, bundle, beans, spot }
    match portion.fate {
      :laid => {
        outline = @lay(portion.line, share)
        if first_laid is none { first_laid = outline }
      }
      :given_back => given_back.push(share)
    }
  }

  @ledger.loosen(piece.bundle)
  given_back
}

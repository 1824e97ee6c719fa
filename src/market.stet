// Runs an errand, a sentence at a time. The parts in market/ do what the sentences ask.
part market/laying, market/places, market/pouch, market/rounds

import ./errand { Errand, Mat, Payment, Rounds, Step, Which }
import ./goods { Color, Look, cacao }
import ./layout { Place }
import ./ledger {
  Beans, Bundle, BundleId, Cell, Label, Ledger, Line, Pixel, Tally, most_beans, most_splits,
}
import ./outline { Outline }
import ./seller { Mistake, Offer, OfferedPlace }
import ./sentence { Count }
import ./spot { Spot }
import ./stall { Portion, Stall }
import ./straight

pub type Splits = Int where 0 <= it <= most_splits

// Where a scene's beans are traded.
pub type Booth = seller | stall(name: Text)

// One step of the errand. Its moves are those in the ledger after the last scene's, up to
// `moves_end`, and its tally is from when they've been made.
pub data Scene { line: Line, booth: Booth?, moves_end: Size, tally: Tally }

// A finished errand.
pub data Outcome { errand: Errand, ledger: Ledger, scenes: List<Scene> }

type Market {
  mat: Mat,
  ledger: Ledger,
  splits_left: Splits,
  goods: List<Good> = [],
  change: List<Piece> = [],
  last_stall: Text? = none,
  just_kept: BundleId? = none,  // The beans that the last sentence kept back, if it kept any.
  scenes: List<Scene> = [],
}
  claim every scene in @scenes { scene.tally.pouch + scene.tally.mat == @ledger.brought }

  // A good has all its beans for as long as it's in the pouch. They're no other good's, and they
  // aren't change.
  claim every good in @goods { @ledger.is_whole(good.bundle) }
  claim every later in 0..@goods.size {
    every earlier in 0..later { @goods[earlier].bundle < @goods[later].bundle }
  }

  claim every piece in @change { is_apart(piece.bundle, @goods, @ledger) }
  claim every good in @goods { divides_evenly(good, @ledger) }

// Tests allow fewer splits, to reach the limit sooner.
pub fn run(take errand: Errand, splits: Splits = most_splits) -> Outcome {
  claim terminates

  // Time only runs out when all the splits have been made.
  claim Market.split.calls.size <= 2_000_000
  claim if fails Mistake { shortage: :time, .. } { Market.split.calls.size == splits }

  claim if fails mistake { (old errand).steps.any(step => step.line == mistake.line) }
  claim if succeeds {
    every _, pixel in result.ledger.mat { (old errand).lays_at(pixel.line) }
  }

  // A pixel that doesn't name a step names the share that its own bean came from.
  claim if succeeds {
    every _, pixel in result.ledger.mat {
      (old errand).steps.any(step => step.lays() and step.line == pixel.line)
        or result.ledger.bundles.get(pixel.bundle)?.label.line == pixel.line
    }
  }

  claim if succeeds { result.ledger.brought == (old errand).brought }
  claim if succeeds {
    every scene in result.scenes { scene.tally.pouch + scene.tally.mat == (old errand).brought }
  }

  // Beans that are kept back are all there at the end, unless a sentence names them or the very
  // next one says "it".
  claim if succeeds {
    every at, step in (old errand).steps {
      if step.action is :keep(beans, name)
          and (old errand).is_unmentioned(name, at, (old errand).steps.size) {
        result.ledger.bundles.any(bundle => bundle.label.line == step.line and bundle.left == beans)
      }
    }
  }

  var market = Market { mat: errand.mat, ledger: Ledger.new(errand.brought), splits_left: splits }
  for done, step in errand.steps {
    invariant Market.split.calls.size == splits - market.splits_left
    invariant every at in 0..done {
      if errand.steps[at].action is :keep(beans, name) and errand.is_unmentioned(name, at, done) {
        market.goods.any(good => {
          market.is_kept(good, errand.steps[at].line, name, beans)
            and (market.just_kept != good.bundle or at == done - 1)
        })
      }
    }

    market.act(step, errand.stalls)
  }

  Outcome { errand, ledger: market.ledger, scenes: market.scenes }
}

pub fn Outcome.color_of(self, bundle: BundleId) -> Color {
  @ledger.bundles[bundle].label.look?.color else cacao
}

fn Market.act(edit self, step: Step, stalls: [Stall]) {
  claim @ledger.continues(old @ledger)
  claim Market.split.calls.size == old @splits_left - @splits_left
  claim if fails Mistake { shortage: :time, .. } { @splits_left == 0 }

  // A good only leaves the pouch if this sentence means it.
  claim every at, good in old @goods { @goods.has(good) or (old self).is_meant(at, step.good()) }
  claim if succeeds and step.action is :keep(beans, name) {
    @goods.last() is some(good) and @is_kept(good, step.line, name, beans)
  }

  claim if succeeds and @just_kept is some(bundle) { bundle == (old @ledger.bundles).size }

  // A price is refused just when there are too few loose beans, or it's less than a bean a piece.
  // Otherwise it's paid exactly, and only a set's odd beans come back.
  spec parts = if step.action is :trade(_, _, count) { count } else { 1 }
  claim if step.action is :keep(price, _) | :trade(:beans(price), _, _) {
    if price > old @ledger.loose {
      fails Mistake { shortage: :beans(asked, loose, _), .. }
        and asked == price
        and loose == old @ledger.loose
    } else if price < parts {
      fails Mistake { shortage: :beans_for_set(wanted, paid), .. }
        and wanted == parts
        and paid == price
    } else {
      succeeds
        and @ledger.loose == old @ledger.loose - price + price % parts
        and @goods.last() is some(good)
        and @ledger.bundles[good.bundle].left == price - price % parts
        and good.pieces == parts
    }
  }

  claim if fails mistake { mistake.line == step.line }

  // Its scenes are this sentence's, and at the booth that it names.
  claim (old @scenes).is_prefix_of(@scenes)
  claim every scene in @scenes[(old @scenes).size..] {
    scene.line == step.line and scene.booth == booth_of(step, old @last_stall)
  }

  claim if succeeds {
    @last_stall == (step.stall(old @last_stall) else old @last_stall)
  }

  // A new pixel names this sentence, or a line of the stall that this sentence goes to.
  claim every cell, pixel in @ledger.mat {
    (old @ledger.mat).get(cell) == pixel
      or (step.lays() and pixel.line == step.line)
      or stalls.any(
        stall => step.stall(old @last_stall) == stall.name and is_laid_by(stall, pixel, @ledger)
      )
  }

  line = step.line
  match step.action {
    :keep(beans, name) => {
      @keep(line, beans, name)
      @end_scene(line)
    }
    :trade(payment, look, pieces) => {
      @trade(line, payment, look, pieces)
      @end_scene(line, :seller)
    }
    :lay(which, place) => {
      good = @take_good(line, which)
      @check_place(line, good, place, none)
      for piece in @arrange(line, good, place) { _ = @lay(line, piece) }
      @end_scene(line)
    }
    :put_back(which) => {
      good = @take_good(line, which)
      @ledger.loosen(good.bundle)
      @end_scene(line)
    }
    :visit(which, name, place) => {
      good = @take_good(line, which)
      @check_place(line, good, place, stalls.first_where(stall => stall.name == name))
      pieces = @arrange(line, good, place)
      @send_around(line, stall_named(line, stalls, name), pieces, :times(1))
    }
    :visit_with_change(name) => {
      pieces = @take_change(line)
      @send_around(line, stall_named(line, stalls, name), pieces, :times(1))
    }
    :send_around(rounds) => {
      name = @last_stall else fail Mistake { line, shortage: :visit }
      stall = stall_named(line, stalls, name)
      pieces = @take_change(line)
      @send_around(line, stall, pieces, rounds)
    }
    :trade_change(look) => {
      for piece in @take_change(line) {
        bundle = @ledger.bundle(piece.bundle, piece.beans, Label { line, look })
        @change.push(Piece { ..piece, look, bundle })
      }

      @end_scene(line, :seller)
    }
    :lay_change => {
      for piece in @take_change(line) { _ = @lay(line, piece) }
      @end_scene(line)
    }
    :put_change_back => {
      for piece in @take_change(line) { @ledger.loosen(piece.bundle) }
      @end_scene(line)
    }
  }

  @just_kept = if step.action is :keep(_, _) { @goods.last()?.bundle } else { none }
}

spec fn booth_of(step: Step, last_stall: Text?) -> Booth? {
  if step.stall(last_stall) is some(name) { return :stall(name) }
  if step.action is :trade(_, _, _) | :trade_change(_) { :seller } else { none }
}

fn Market.end_scene(edit self, line: Line, booth: Booth? = none) {
  @scenes.push(Scene { line, booth, moves_end: @ledger.moves.size, tally: @ledger.tally() })
}

fn Market.take_change(edit self, line: Line) -> List<Piece> {
  if @change.is_empty() { fail Mistake { line, shortage: :change } }
  replace(edit @change, [])
}

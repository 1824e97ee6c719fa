// The goods in the pouch: paying for them, and finding the one that a sentence means.
part of market

// Beans that were never traded are laid as a plain heap.
const heap = Look { color: cacao, shape: :disc }

// Something in the pouch that a sentence can name.
type Good { name: Text, look: Look, bundle: BundleId, pieces: Count = 1 }

fn Good.is_set(self) -> Bool { @pieces > 1 }

spec fn divides_evenly(good: Good, ledger: Ledger) -> Bool {
  good.bundle < ledger.bundles.size and ledger.bundles[good.bundle].beans % good.pieces == 0
}

spec fn is_apart(bundle: BundleId, goods: [Good], ledger: Ledger) -> Bool {
  bundle < ledger.bundles.size and goods.all(good => good.bundle != bundle)
}

spec fn Market.is_kept(self, good: Good, line: Line, name: Str, beans: Int) -> Bool {
  good.name == name
    and @ledger.bundles.get(good.bundle) is some(bundle)
    and bundle.label == Label { line, look: none }
    and bundle.beans == beans
}

// Whether the good at this index is the newest that fits a sentence's words.
spec fn Market.is_meant(self, at: Int, which: Which?) -> Bool {
  good = @goods.get(at) else return false
  match which {
    none => false
    some(:newest) => at == @goods.size - 1
      and (@just_kept == good.bundle or @ledger.bundles.get(good.bundle)?.label.look is not none)
    some(:named(name)) => good.name == name
      and every later in at + 1..@goods.size { @goods[later].name != name }
  }
}

fn Market.beans_in(self, bundle: BundleId) -> Beans { @ledger.bundles[bundle].left }

fn Market.beans_per_piece(self, good: Good) -> Beans { @beans_in(good.bundle) / good.pieces }

fn Market.check_loose(self, line: Line, beans: Beans) {
  if beans > @ledger.loose {
    fail Mistake { line, shortage: :beans(beans, @ledger.loose, @ledger.bundled) }
  }
}

fn Market.keep(edit self, line: Line, beans: Beans, name: Str) {
  @check_loose(line, beans)
  bundle = @ledger.bundle(none, beans, Label { line, look: none })
  @goods.push(Good { name, look: heap, bundle })
}

fn Market.trade(edit self, line: Line, payment: Payment, look: Look, pieces: Count) {
  claim if fails mistake { mistake.line == line }

  // Every bean that's paid is in the new good, or back loose.
  claim if succeeds {
    @goods.last() is some(bought) and bought.pieces == pieces and match payment {
      :beans(_) | :rest => @beans_in(bought.bundle) + @ledger.loose == old @ledger.loose
      :good(which) => any at, given in old @goods {
        (old self).is_meant(at, which)
          and @beans_in(bought.bundle) + @ledger.loose
            == (old self).beans_in(given.bundle) + old @ledger.loose
      }
    }
  }

  (source, paid): (BundleId?, Beans) = match payment {
    :beans(beans) => (none, beans)
    :rest => (none, max(@ledger.loose, pieces))  // No piece costs less than a bean.
    :good(which) => {
      good = @take_good(line, which)
      (good.bundle, @beans_in(good.bundle))
    }
  }

  if source is none { @check_loose(line, paid) }
  if paid < pieces {
    fail Mistake { line, shortage: :beans_for_set(pieces, paid) }
  }

  odd = paid % pieces
  bundle = @ledger.bundle(source, paid - odd, Label { line, look, role: :whole(pieces) }, odd)
  @goods.push(Good { name: look.shape.noun(pieces), look, bundle, pieces })
}

fn Market.take_good(edit self, line: Line, which: Which) -> Good {
  claim if succeeds { is_apart(result.bundle, @goods, @ledger) }
  claim if succeeds {
    @ledger.is_whole(result.bundle) and divides_evenly(result, @ledger)
  }

  claim every at, good in old @goods { @goods.has(good) or (old self).is_meant(at, which) }

  name: Text? = match which {
    :newest => none
    :named(wanted) => wanted
  }

  index = @goods.find_last_where(good => name is none or name == good.name)
    else fail Mistake { line, shortage: :good(name, Set.of(@goods.map(good => good.name)).keys()) }

  if which is :newest and @needs_name(@goods[index]) {
    fail Mistake { line, shortage: :kept_name(@goods[index].name) }
  }

  @goods.remove(index)
}

// Beans that were kept back, and never traded, are only "it" in the sentence after their own
// "Keep".
fn Market.needs_name(self, good: Good) -> Bool {
  @ledger.bundles[good.bundle].label.look is none and @just_kept != good.bundle
}

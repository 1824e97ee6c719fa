// The goods in the pouch: paying for them, and finding the one that a sentence means.
part of market

// Beans that were never traded are laid as a plain heap.
const heap = Look { color: cacao, shape: :disc }

// Something in the pouch that a sentence can name. It's a set if it has more than one piece.
type Good { name: Text, look: Look, bundle: BundleId, pieces: Count = 1 }

spec fn divides_evenly(good: Good, ledger: Ledger) -> Bool {
  good.bundle < ledger.bundles.size and ledger.bundles[good.bundle].beans % good.pieces == 0
}

spec fn is_apart(bundle: BundleId, goods: [Good], ledger: Ledger) -> Bool {
  bundle < ledger.bundles.size and goods.all(good => good.bundle != bundle)
}

spec fn Market.is_kept(self, good: Good, line: Line, name: Str, beans: Int) -> Bool {
  good.name == name
    and @ledger.bundles.get(good.bundle) is some(bundle)
    and bundle.label == Label { line, look: none }
    and bundle.beans == beans
}

// Whether the good at this index is the newest that fits a sentence's words.
spec fn Market.is_meant(self, at: Int, which: Which?) -> Bool {
  good = @goods.get(at) else return false
  match which {
    none => false
    some(:newest) => at == @goods.size - 1
      and (@just_kept == good.bundle or @ledger.bundles.get(good.bundle)?.label.look is not none)
    some(:named(name)) => good.name == name
      and every later in at + 1..@goods.size { @goods[later].name != name }
  }
}

fn Market.beans_in(self, bundle: BundleId) -> Beans { @ledger.bundles[bundle].left }

fn Market.beans_per_piece(self, good: Good) -> Beans { @beans_in(good.bundle) / good.pieces }

fn Market.bundle_loose(edit self, beans: Beans, label: Label) -> BundleId {
  if beans > @ledger.loose {
    fail Mistake { line: label.line, shortage: :beans(beans, @ledger.loose, @ledger.bundled) }
  }

  @ledger.bundle(none, beans, label)
}

fn Market.trade(edit self, line: Line, payment: Payment, look: Look, pieces: Count) {
  claim if fails mistake { mistake.line == line }

  // Every bean that's paid is in the new good, or back loose.
  claim if succeeds {
    @goods.last() is some(bought) and bought.pieces == pieces and match payment {
      :beans(_) | :rest => @beans_in(bought.bundle) + @ledger.loose == old @ledger.loose
      :good(which) => any at, given in old @goods {
        (old self).is_meant(at, which)
          and @beans_in(bought.bundle) + @ledger.loose
            == (old self).beans_in(given.bundle) + old @ledger.loose
      }
    }
  }

  label = Label { line, look, role: if pieces == 1 { :single } else { :payment } }
  paid = match payment {
    :beans(beans) => @bundle_loose(beans, label)
    :rest => @bundle_loose(max(@ledger.loose, pieces), label)  // No piece costs less than a bean.
    :good(which) => {
      good = @take_good(line, which)
      @ledger.bundle(good.bundle, @beans_in(good.bundle), label)
    }
  }

  if pieces == 1 {
    @goods.push(Good { name: look.shape.name, look, bundle: paid })
    return
  }

  beans = @beans_in(paid)
  if beans < pieces {
    fail Mistake { line, shortage: :beans_for_set(pieces, beans) }
  }

  bundle = @ledger.bundle(paid, beans - beans % pieces, Label { line, look, role: :set(pieces) })
  @ledger.loosen(paid)
  @goods.push(Good { name: look.shape.plural(), look, bundle, pieces })
}

fn Market.take_good(edit self, line: Line, which: Which) -> Good {
  claim if succeeds { is_apart(result.bundle, @goods, @ledger) }
  claim if succeeds {
    @ledger.is_whole(result.bundle) and divides_evenly(result, @ledger)
  }

  claim every at, good in old @goods { @goods.has(good) or (old self).is_meant(at, which) }

  name: Text? = match which {
    :newest => none
    :named(wanted) => wanted
  }

  index = @goods.find_last_where(good => name is none or name == good.name)
    else fail Mistake { line, shortage: :good(name, Set.of(@goods.map(good => good.name)).keys()) }

  if which is :newest and @needs_name(@goods[index]) {
    fail Mistake { line, shortage: :kept_name(@goods[index].name) }
  }

  @goods.remove(index)
}

// Beans that were kept back, and never traded, are only "it" in the sentence after their own
// "Keep".
fn Market.needs_name(self, good: Good) -> Bool {
  @ledger.bundles[good.bundle].label.look is none and @just_kept != good.bundle
}

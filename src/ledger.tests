const kept = Label { line: 1, look: none }
const corner = Cell { column: 1, row: 1 }

test "a bundle's beans stay in the pouch until they're laid" {
  var ledger = Ledger.new(10)
  bundle = ledger.bundle(none, 4, kept)
  expect ledger.loose == 6 and ledger.tally() == Tally { pouch: 10, mat: 0 }

  ledger.lay(bundle, corner, 2)
  expect ledger.tally() == Tally { pouch: 9, mat: 1 }

  ledger.loosen(bundle)
  expect ledger.loose == 9
  expect ledger.moves == [:bundled(bundle, 0), :laid(bundle, corner), :loosened(bundle, 3)]
}

test "a covered bean goes back to the pouch, and the pixel names the later line" {
  var ledger = Ledger.new(2)
  first = ledger.bundle(none, 2, kept)
  second = ledger.bundle(first, 1, kept)
  ledger.lay(first, corner, 2)
  ledger.lay(second, corner, 3)
  expect ledger.loose == 1 and ledger.mat[corner] == Pixel { line: 3, bundle: second }
}

test "odd beans end up loose, whether they were loose or in a bundle" {
  var ledger = Ledger.new(10)
  first = ledger.bundle(none, 8, kept, odd: 1)
  expect ledger.loose == 2

  second = ledger.bundle(first, 6, kept, odd: 2)
  expect ledger.loose == 4 and ledger.bundles.map(bundle => bundle.left) == [0, 6]
  expect ledger.moves == [:bundled(first, 1), :bundled(second, 2)]
}

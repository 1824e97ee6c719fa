import ./helpers { examples, run_text, turkey }
import ./ledger { Cell, Tally }

test "every example runs" {
  for (_, bytes) in examples { expect run_text(bytes.utf8_lossy()).ledger.mat.size > 1000 }
}

test "the savings become a turkey, and the bean that was kept back is its eye" {
  outcome = run_text(turkey)
  expect outcome.ledger.tally() == Tally { pouch: 1, mat: 4198 }

  eye = outcome.ledger.mat[Cell { column: 54, row: 38 }]
  bundle = outcome.ledger.bundles[eye.bundle]
  expect outcome.errand.quote(eye.line) == "Lay the eye at 54, 38."
  expect outcome.errand.quote(bundle.label.line) == "Keep 1 bean back for the eye."
  expect outcome.color_of(eye.bundle) == :brown
}

import ./generated { Plan }
import ./helpers { run_sentences, run_text, turkey }

// Follows the trips as a viewer would, and compares what's seen with the ledger after each scene.
fn check_film(outcome: Outcome) {
  var film = Film.new(outcome), on_mat = Map<Cell, Bean>()
  var in_pouch = Set.of(List.filled_by(outcome.errand.brought, bean => bean))
  var colors = List.filled(outcome.errand.brought, Color.brown)
  for scene in outcome.scenes {
    for trip in film.play(outcome, scene) {
      expect in_pouch.has(trip.bean) and colors[trip.bean] == trip.was
      colors[trip.bean] = trip.becomes
      cell = trip.lands else continue
      expect trip.bumps?.bean == on_mat.get(cell)
      if trip.bumps is some(bumped) {
        expect colors[bumped.bean] == bumped.was
        colors[bumped.bean] = :brown
        _ = in_pouch.add(bumped.bean)
      }

      _ = in_pouch.swap_remove(trip.bean)
      on_mat[cell] = trip.bean
    }

    expect (in_pouch.size, on_mat.size) == (scene.tally.pouch, scene.tally.mat)
  }

  for cell, pixel in outcome.ledger.mat {
    expect colors[on_mat[cell]] == outcome.color_of(pixel.bundle)
  }
}

test "a bean is dyed, laid, and then bumped by the next" {
  outcome = run_sentences("""
    Keep 1 bean back for the eye.
    Trade 1 bean for a red disc.
    Lay it at 1, 1.
    Lay the eye at 1, 1.
    """)
  var film = Film.new(outcome)
  corner = Cell { column: 1, row: 1 }
  expect outcome.scenes.map(scene => film.play(outcome, scene)) == [
    [Trip { bean: 99, was: :brown, becomes: :brown }],
    [Trip { bean: 98, was: :brown, becomes: :red }],
    [Trip { bean: 98, was: :red, becomes: :red, lands: corner }],
    [
      Trip {
        bean: 99,
        was: :brown,
        becomes: :brown,
        lands: corner,
        bumps: Bumped { bean: 98, was: :red },
      },
    ],
  ]
}

test "the turkey's trips end in the turkey" { check_film(run_text(turkey)) }

test "any errand's trips end in its picture" (plan: Plan) { check_film(plan.run()) }

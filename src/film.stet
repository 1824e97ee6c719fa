// The ledger only counts beans. This numbers them, and follows each one through the ledger's moves.
import ./goods { Color, cacao }
import ./ledger { BundleId, Cell, Move }
import ./market { Booth, Outcome, Scene }

pub const most_hops = 1_000_000

pub type Bean = Size

// A bean's trip from the pouch, by way of the scene's booth if it has one.
pub data Trip {
  bean: Bean,
  was: Color,
  becomes: Color,
  lands: Cell? = none,  // This is none if it comes back to the pouch.
  bumps: Bumped? = none,
}

// A bean that another lands on. It hops back to the pouch, and is plain cacao again.
pub data Bumped { bean: Bean, was: Color }

// A stop at a booth takes a second hop, and a bean that's bumped makes one of its own.
pub fn Trip.hops(self, booth: Booth?) -> Int {
  (if booth is none { 1 } else { 2 }) + (if @bumps is none { 0 } else { 1 })
}

pub data Shot { scene: Scene, trips: List<Trip> }

pub spec fn hops_in(shots: [Shot]) -> Int {
  shots.sum(shot => shot.trips.sum(trip => trip.hops(shot.scene.booth)))
}

// All the trips of an errand that's short enough to replay.
pub type Reel { pub readonly shots: List<Shot> }
  claim hops_in(@shots) <= most_hops

// Returns none if there are too many hops. There may be billions, so it stops at the first scene
// that goes over.
pub fn Reel.of(outcome: Outcome) -> Reel? {
  claim if result is some(reel) {
    reel.shots.map(shot => shot.scene) == outcome.scenes and every shot in reel.shots {
      any Film.play(_, _, scene) returned trips { shot == Shot { scene, trips } }
    }
  }

  var film = Film.new(outcome), shots = List<Shot>(), hops = 0
  for scene in outcome.scenes {
    trips = film.play(outcome, scene)
    hops += trips.sum(trip => trip.hops(scene.booth))
    if hops > most_hops { return none }
    shots.push(Shot { scene, trips })
  }

  Reel { shots }
}

type Film {
  loose: List<Bean>,
  bundles: List<List<Bean>> = [],
  mat: Map<Cell, Bean> = Map(),
  colors: List<Color>,
  moves_played: Size = 0,
}

fn Film.new(outcome: Outcome) -> Film {
  brought = outcome.ledger.brought
  Film { loose: List.filled_by(brought, bean => bean), colors: List.filled(brought, cacao) }
}

// Returns the next scene's trips, in the order that they set out. Scenes have to be played in
// order.
fn Film.play(edit self, outcome: Outcome, scene: Scene) -> List<Trip> {
  var trips = Map<Bean, Trip>()
  for move in outcome.ledger.moves[@moves_played..scene.moves_end] {
    @apply(outcome, move, edit trips)
  }

  @moves_played = scene.moves_end
  trips.values()
}

fn Film.apply(edit self, outcome: Outcome, move: Move, edit trips: Map<Bean, Trip>) {
  match move {
    :bundled(id, odd) => {
      var beans = @gather(outcome, id, odd)

      // They're laid from the end of the list, and should set out in that order.
      for bean in reverse beans { @send(bean, outcome.color_of(id), edit trips) }
      @loosen(beans[..odd], edit trips)
      beans.remove_range(0, odd)
      @bundles.push(beans)
    }
    :laid(id, cell) => {
      bean = @bundles[id].pop() else panic("the ledger only lays a bean that's in the bundle")
      @send(bean, outcome.color_of(id), edit trips)
      trips[bean].lands = cell
      if @mat.get(cell) is some(under) {
        trips[bean].bumps = Bumped { bean: under, was: replace(edit @colors[under], cacao) }
        @loose.push(under)
      }

      @mat[cell] = bean
    }
    :loosened(id, _) => @loosen(replace(edit @bundles[id], []), edit trips)
  }
}

fn Film.loosen(edit self, beans: [Bean], edit trips: Map<Bean, Trip>) {
  for bean in beans {
    @send(bean, cacao, edit trips)
    @loose.push(bean)
  }
}

// Removes and returns a new bundle's odd beans, and then those that it's made of.
fn Film.gather(edit self, outcome: Outcome, id: BundleId, odd: Int) -> List<Bean> {
  bundle = outcome.ledger.bundles[id]
  edit source = if bundle.parent is some(parent) { @bundles[parent] } else { @loose }
  beans = source.split_off(source.size - bundle.beans - odd)

  // An empty list would keep its memory, and a long errand leaves many behind.
  if source.is_empty() { source = [] }
  beans
}

// Gives a bean a trip in this scene, if it doesn't have one yet, and sets the color it arrives in.
fn Film.send(edit self, bean: Bean, color: Color, edit trips: Map<Bean, Trip>) {
  was = replace(edit @colors[bean], color)
  trips.get_or_insert(bean, Trip { bean, was, becomes: color }).becomes = color
}

// Writes the SVG that replays the errand.
//
// The finished market is drawn first. While the replay lasts, a second layer covers it, with a
// circle for each bean. So a viewer that can't animate shows the finished picture. Animations name
// their beans, which lets them be written a scene at a time, in the order that they happen.
//
// Html can't hold an animation's timing, so those tags are plain text. They hold only numbers and
// colors: anything from the errand's own words has to go through Html, to be escaped.
import markup
import ./film { Bean, Reel, Trip, hops_in }
import ./goods { Color, cacao }
import ./ledger { Line, Tally }
import ./market { Booth, Outcome }
import ./report
import ./stage { Point, Stage }
import ./still

const opening_time = 1300ms
const hop_time = 450ms
const pause = 150ms

pub fn write<E>(outcome: Outcome, reel: Reel, add: fn([u8]) fails E) {
  claim hop.calls.size <= 1_000_000

  // A trip goes by way of its own scene's booth.
  claim before animate_trip(_, trip, booth, _, _) {
    reel.shots.any(shot => shot.trips.has(trip) and booth == shot.scene.booth)
  }

  (errand, market) = (outcome.errand, Stage.new(outcome.errand))
  add(ending(outcome, market).xml())
  add(beginning(market, errand.brought).xml())

  var now = 0s, tally = Tally { pouch: errand.brought, mat: 0 }
  for line in errand.opening {
    add(subtitles(outcome, line, tally, now, opening_time))
    now += opening_time
  }

  for done, shot in reel.shots {
    invariant hop.calls.size == hops_in(reel.shots[..done])

    (scene, trips) = (shot.scene, shot.trips)

    // A large crowd of beans takes longer to set out, up to a point. Times are written in whole
    // milliseconds, so a fraction would leave a gap between two subtitles.
    crowd_ms = min(30 * trips.size.isqrt(), 3000)
    var end = now
    for index, trip in trips {
      invariant hop.calls.size
        == hops_in(reel.shots[..done]) + trips[..index].sum(made => made.hops(scene.booth))

      // This trip's hops are among its shot's, and those are among the reel's.
      prove hop.calls.size + trip.hops(scene.booth) <= hops_in(reel.shots[..done + 1])
      prove hops_in(reel.shots[..done + 1]) <= hops_in(reel.shots)

      var animations = ""
      departs = now + Duration.from_ms(crowd_ms * index / trips.size)
      end = max(end, animate_trip(market, trip, scene.booth, departs, edit animations))
      add(animations)
    }

    add(subtitles(outcome, scene.line, tally, now, end + pause - now))
    (now, tally) = (end + pause, scene.tally)
  }

  add(closing(now))
}

// Returns the whole replay at once, or none if it has too many hops. A file can keep `write`
// waiting, so it's this that's proved to end.
pub fn in_memory(outcome: Outcome) -> List<u8>? {
  claim terminates

  var bytes = List<u8>()
  write(outcome, try Reel.of(outcome), piece => bytes.extend(piece))
  bytes
}

// Opens the file, and draws the market as it is when the errand is over.
fn ending(outcome: Outcome, market: Stage) -> Html {
  tally = outcome.ledger.tally()
  pixels = still.pixels(outcome, is_sharp: market.cells_cover_dots())
  """
    <svg xmlns="http://www.w3.org/2000/svg" viewBox="0 0 {stage.width} {stage.height}" font-family="Georgia, serif" text-anchor="middle" fill="{Color.black.hex}">
    <g id="scenery">{market.scenery()}</g>
    {market.on_mat(pixels)}<g id="unspent" fill="{cacao.hex}">
    {List.filled_by(tally.pouch, bean => circle(market, bean, "u"))}</g>
    {stage.tally_board(tally)}
    {stage.caption(report.summary(outcome))}

    """
}

// Opens the replay's layer, with every bean in the pouch.
fn beginning(market: Stage, brought: Int) -> Html {
  beans = List.filled_by(brought, bean => circle(market, bean, "b"))
  """
    <style>@media (prefers-reduced-motion: reduce) \{ #motion \{ display: none } }</style>
    <g id="motion"><g id="replay" display="none"><use href="#scenery"/>
    <g id="beans" fill="{cacao.hex}" stroke-width="{(market.bean_radius() / 4.0).to_fixed(1)}">
    {beans}</g>

    """
}

fn closing(total: Duration) -> Text {
  """
    <set attributeName="display" to="inline" dur="{total.ms()}ms"/>
    </g></g>
    </svg>

    """
}

fn circle(market: Stage, bean: Bean, id_prefix: Str) -> Html {
  home = market.home(bean)
  """
    <circle id="{id_prefix}{bean}" cx="{home.x.round()}" cy="{home.y.round()}" r="{market.bean_radius().to_fixed(1)}"/>

    """
}

// Shows a sentence for a while, with the count from before it.
fn subtitles(outcome: Outcome, line: Line, tally: Tally, begin: Duration, lasts: Duration) -> Text {
  words = Html.join([stage.caption(outcome.errand.quote(line)), stage.tally_board(tally)])
  """
    <g display="none">{words.xml()}<set attributeName="display" to="inline" begin="{begin.ms()}ms" dur="{lasts.ms()}ms"/></g>

    """
}

// Returns the time when the trip is over, and any bean that it bumps is home.
fn animate_trip(
  market: Stage,
  trip: Trip,
  booth: Booth?,
  departs: Duration,
  edit animations: Text,
) -> Duration {
  claim hop.calls.size == trip.hops(booth)

  // The bean hops to the booth, if there is one, and from there to its cell or its home.
  spec start = market.home(trip.bean)
  spec finish = if trip.lands is some(cell) { market.cell(cell) } else { start }
  claim if booth is some(visited) {
    hopped(trip.bean, start, market.counter(visited, trip.bean), departs)
      and hopped(trip.bean, market.counter(visited, trip.bean), finish, departs + hop_time)
  } else {
    hopped(trip.bean, start, finish, departs)
  }

  home = market.home(trip.bean)
  goal = if trip.lands is some(cell) { market.cell(cell) } else { home }
  var from = home, now = departs
  if booth is some(visited) {
    from = market.counter(visited, trip.bean)
    animations.add(hop(trip.bean, home, home, from, now))
    now += hop_time
  }

  animations.add(recolor(trip.bean, trip.was, trip.becomes, now))
  animations.add(hop(trip.bean, home, from, goal, now))
  now += hop_time

  if trip.bumps is some(bumped) {
    its_home = market.home(bumped.bean)
    animations.add(hop(bumped.bean, its_home, goal, its_home, now))
    now += hop_time
    animations.add(recolor(bumped.bean, bumped.was, cacao, now))
  }

  now
}

spec fn hopped(bean: Bean, from: Point, to: Point, begin: Duration) -> Bool {
  any hop(mover, _, origin, goal, time) returned _ {
    mover == bean and identical(origin, from) and identical(goal, to) and time == begin
  }
}

// A motion is measured from the bean's home.
fn hop(bean: Bean, home: Point, from: Point, to: Point, begin: Duration) -> Text {
  (x, y) = (from.x.round() - home.x.round(), from.y.round() - home.y.round())
  (right, down) = (to.x.round() - from.x.round(), to.y.round() - from.y.round())

  // Each bean has its own height, so that a crowd spreads out. Beans bow left on the way up and
  // right on the way down, so that the two streams can be told apart.
  lift = 260.0 + F64(bean * 53 % 240)
  path = "M{x} {y}q{(right / 2.0 + down * 0.45).round()} {min(down, 0.0) - lift} {right} {down}"
  """
    <animateMotion href="#b{bean}" begin="{begin.ms()}ms" dur="{hop_time.ms()}ms" path="{path}" fill="freeze"/>

    """
}

fn recolor(bean: Bean, was: Color, becomes: Color, begin: Duration) -> Text {
  if was == becomes { return "" }
  fill = """
    <set href="#b{bean}" begin="{begin.ms()}ms" attributeName="fill" to="{becomes.hex}"/>

    """
  if was != :white and becomes != :white { return fill }

  // A white bean needs an edge, or it couldn't be seen crossing the market.
  edge = if becomes == :white { cacao.hex } else { "none" }
  """
    {fill}<set href="#b{bean}" begin="{begin.ms()}ms" attributeName="stroke" to="{edge}"/>

    """
}

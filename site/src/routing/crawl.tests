// Checks the search against a slow model, which moves a train one meter at a time through random
// yards. The model shares no code with the search, and has to stay that way.
import /site/src/model/cut { Cut }
import /site/src/model/track { PointId, TrackId }
import /site/src/model/yard { Yard }
import ./dispatch { Errand }
import ./random_yards { looped_yard, small_yard, train, varied_yard }
import ./scene { Scene }
import ./search { Goal }

// One meter of track, and the way that the train is crossing it.
pub data Meter { track: TrackId, at: Int, step: Int }

// `body` is the latest meters that the train has claimed. The last ones are its clearance ahead.
// If it last reversed on an oval, its tail set off from `origin`, and the move mayn't end there.
pub data Crawler { body: List<Meter>, is_front_first: Bool, origin: Meter? = none }

// The side of a switch on which a train may stop and set back. README.md allows only the toe.
pub type SettingBack = from_toe | any_way

pub fn is_taken(yard: Yard, track: TrackId, at: Int) -> Bool {
  yard.cuts.any(
    (id, cut) => id != train and cut.track == track and cut.offset <= at < cut.end_offset()
  )
}

fn first_meter(yard: Yard, point: PointId, id: TrackId) -> Meter {
  track = yard.tracks[id]
  if track.from == point { return Meter { track: id, at: 0, step: 1 } }
  Meter { track: id, at: track.length - 1, step: -1 }
}

pub fn point_ahead(yard: Yard, meter: Meter) -> PointId {
  if meter.step > 0 { yard.tracks[meter.track].to } else { yard.tracks[meter.track].from }
}

// The meters that come after this one, whether or not a train could get to them.
pub fn next_meters(yard: Yard, meter: Meter) -> List<Meter> {
  if 0 <= meter.at + meter.step < yard.tracks[meter.track].length {
    return [Meter { ..meter, at: meter.at + meter.step }]
  }

  point = point_ahead(yard, meter)
  yard.tracks_at(point).filter(id => id != meter.track).map(id => first_meter(yard, point, id))
}

pub fn meters_ahead(yard: Yard, body: [Meter], length: Int) -> List<Meter> {
  head = body[body.size - 1]
  exits = next_meters(yard, head)
  if exits.all(exit => exit.track == head.track) { return exits }

  point = point_ahead(yard, head)
  for i in 1..body.size {
    if body[i - 1].track != body[i].track and point_ahead(yard, body[i - 1]) == point { return [] }
  }

  // A train that has only just set off may have been parked close behind this point.
  unclaimed = length + 2 * yard.clearance - body.size
  if comes_to(yard, turn(body[..1])[0], point, min(unclaimed, yard.clearance)) { return [] }

  fouling = exits.filter(exit => is_fouling(yard, exit, yard.clearance))
  toe = yard.points[point].toe
  exits.filter(exit => (toe == head.track or toe == exit.track) and fouling.all(it => it == exit))
}

// Whether a train could get from this meter to the point by crossing fewer than `meters` others.
fn comes_to(yard: Yard, from: Meter, point: PointId, meters: Int) -> Bool {
  if meters <= 0 { return false }

  ahead = point_ahead(yard, from)
  nexts = next_meters(yard, from)
  if ahead == point and not nexts.any(next => next.track == from.track) { return true }
  ways_on(yard, from).any(next => comes_to(yard, next, point, meters - 1))
}

// The meters that a train could go on to from this one, in an empty yard.
fn ways_on(yard: Yard, from: Meter) -> List<Meter> {
  toe = yard.points[point_ahead(yard, from)].toe
  next_meters(yard, from)
    .filter(it => it.track == from.track or toe == from.track or toe == it.track)
}

fn free_meters(yard: Yard, body: [Meter], length: Int) -> List<Meter> {
  meters_ahead(yard, body, length).filter(it => not is_taken(yard, it.track, it.at))
}

// Whether a wagon stands on any line of this many meters that begins with `first`.
pub fn is_fouling(yard: Yard, first: Meter, meters: Int) -> Bool {
  if meters == 0 { return false }
  is_taken(yard, first.track, first.at)
    or next_meters(yard, first).any(next => is_fouling(yard, next, meters - 1))
}

pub fn turn(body: [Meter]) -> List<Meter> {
  body.reversed().map(it => Meter { ..it, step: -it.step })
}

// The meters that a cut stands on, from its rear to its front.
pub fn meters_of(cut: Cut) -> List<Meter> {
  meters =
    List.filled_by(cut.length(), n => Meter { track: cut.track, at: cut.offset + n, step: 1 })
  if cut.faces_forward { meters } else { turn(meters) }
}

fn is_on_one_track(body: [Meter]) -> Bool { body.all(meter => meter.track == body[0].track) }

// The tail's meter, if a train that has claimed these could come round to end a route on them.
// Remembering it at every reversal would make the model four times slower.
fn origin_of(yard: Yard, claimed: [Meter]) -> Meter? {
  if not is_on_one_track(claimed) { return none }

  tail = claimed[yard.clearance]
  var open = ways_on(yard, tail), seen = Set<Meter>()
  while open.pop() is some(meter) {
    if meter == tail { return tail }
    if seen.add(meter) { open += ways_on(yard, meter) }
  }

  none
}

// The `room` meters that a train claims, if it has just drawn clear of a point by that much.
pub fn just_cleared(crawler: Crawler, room: Int) -> List<Meter>? {
  body = crawler.body[max(0, crawler.body.size - room)..]
  if crawler.body[0].track != body[0].track { body } else { none }
}

// Everywhere that a train can get to from these meters, which run from its rear to its front. Each
// has the fewest reversals and then the least distance, and the best come first. A train that has
// just coupled isn't clear of the meters that it `came_by`, which lead on from its front.
pub fn explore(
  yard: Yard,
  standing: [Meter],
  came_by: [Meter] = [],
  setting_back: SettingBack = :from_toe,
) -> List<((Int, Int), Crawler)> {
  length = standing.size
  room = length + 2 * yard.clearance
  var reached = List<((Int, Int), Crawler)>(), seen = Set<Crawler>()
  var open: List<((Int, Int), Crawler)> = [
    (
      (0, came_by.size - yard.clearance),
      Crawler { body: standing + came_by, is_front_first: true },
    ),
    ((0, -yard.clearance), Crawler { body: turn(standing + came_by), is_front_first: false }),
  ]

  while not open.is_empty() {
    open.sort_by(entry => entry.0)
    (cost, crawler) = open.remove(0)
    if not seen.add(crawler) { continue }
    reached.push((cost, crawler))

    body = crawler.body[max(0, crawler.body.size - room)..]
    if just_cleared(crawler, room) is not none {
      switch = point_ahead(yard, crawler.body[0])
      is_on_toe = yard.points[switch].toe == body[0].track

      // A train doesn't stop again where it set off from.
      under = body[yard.clearance..yard.clearance + length]
      is_back = standing == if crawler.is_front_first { under } else { turn(under) }
      if yard.tracks_at(switch).size == 3 and not is_back {
        for meter in free_meters(yard, turn(body), length) {
          if setting_back == :any_way or is_on_toe {
            back = Crawler {
              body: turn(body) + [meter],
              is_front_first: not crawler.is_front_first,
              origin: origin_of(yard, turn(body)),
            }

            open.push(((cost.0 + 1, cost.1 + 1), back))
          }
        }
      }
    }

    for meter in free_meters(yard, body, length) {
      open.push(((cost.0, cost.1 + 1), Crawler { ..crawler, body: body + [meter] }))
    }
  }

  reached
}

// For each track and leading end, the fewest reversals and then the least distance to stop there.
fn crawl(yard: Yard, setting_back: SettingBack) -> Map<(TrackId, Bool), (Int, Int)> {
  cut = yard.cuts[train]
  var best = Map<(TrackId, Bool), (Int, Int)>()
  for (cost, crawler) in explore(yard, meters_of(cut), setting_back: setting_back) {
    body = just_cleared(crawler, cut.length() + 2 * yard.clearance) else continue
    if is_on_one_track(body) and crawler.origin != body[yard.clearance] {
      _ = best.get_or_insert((body[0].track, crawler.is_front_first), cost)
    }
  }

  best
}

// What the page would answer, to compare with the model.
pub fn cost_of(yard: Yard, errand: Errand, goal: Goal) -> (Int, Int)? {
  match dispatch.plan(Scene(yard, train), errand, goal) {
    :found(job) => (job.reversal_count(), job.distance())
    :no_route(_) => none
    else => panic("the search should give an answer")
  }
}

// Asks for each track with each end first, and counts the routes that need two reversals or more.
fn compare(seed: Int, yard: Yard, setting_back: SettingBack) -> Int {
  best = crawl(yard, setting_back)
  var hard_routes = 0
  for id, track in yard.tracks {
    if id == yard.cuts[train].track { continue }
    (front, rear) = (copy best.get((id, true)), copy best.get((id, false)))
    either = [front, rear].filter_map(cost => cost).min()
    expect (seed, cost_of(yard, :move, Goal { track: id })) == (seed, either)
    if either is some((reversals, _)) and reversals >= 2 { hard_routes += 1 }

    // Such a train could run through a track and back in from where there's no toe to reverse on.
    is_open = yard.tracks_at(track.from).size > 1 and yard.tracks_at(track.to).size > 1
    if is_open and setting_back == :any_way { continue }
    expect (seed, cost_of(yard, :move, Goal { track: id, lead: :front })) == (seed, front)
    expect (seed, cost_of(yard, :move, Goal { track: id, lead: :rear })) == (seed, rear)
  }

  hard_routes
}

test "a lone locomotive's Move is as good as the model's, for every request" {
  set_time_limit(120s)
  var hard_routes = 0
  for seed in 0..8000 { hard_routes += compare(seed, small_yard(seed), :from_toe) }

  expect hard_routes >= 20
}

test "a Move is as good as the model's with longer trains, closed joints and any clearance" {
  set_time_limit(180s)
  var hard_routes = 0
  for seed in 0..8000 { hard_routes += compare(seed, varied_yard(seed), :from_toe) }

  expect hard_routes >= 20
}

test "a Move is as good as the model's for a train that's parked on a loop that it almost fills" {
  set_time_limit(120s)
  for seed in 0..4000 { _ = compare(seed, looped_yard(seed), :from_toe) }
}

test "a train that could set back any way would get nowhere sooner" {
  set_time_limit(120s)
  var hard_routes = 0
  for seed in 0..8000 { hard_routes += compare(seed, small_yard(seed), :any_way) }
  expect hard_routes >= 20
}

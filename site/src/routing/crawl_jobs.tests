// Checks Deliver and Fetch against the slow model, by trying every place to stop and to couple.
// This shares no code with dispatch.stet or the search, and has to stay that way.
import /site/src/model/cut { Cut, CutId }
import /site/src/model/track { TrackId }
import /site/src/model/yard { Yard }
import ./crawl { Meter, cost_of, explore, is_taken, just_cleared, meters_ahead, meters_of, turn }
import ./move { End }
import ./random_yards { all_wagons, passing_yard, stocked_yard, train, varied_yard }
import ./search { Goal }

// Reversals, and then meters.
type Cost = (Int, Int)

// For each track, and whether the locomotive leads.
type Costs = Map<(TrackId, Bool), Cost>

// A train that's standing on `body`, from its rear to its front.
data Standing {
  cost: Cost,
  body: List<Meter>,
  is_front_first: Bool = true,
  origin: Meter? = none,
  came_by: List<Meter> = [],
}

fn plus(a: Cost, b: Cost) -> Cost { (a.0 + b.0, a.1 + b.1) }

// Wherever a Move could leave the train.
fn stops(yard: Yard, from: Standing) -> List<Standing> {
  var found = List<Standing>()
  for (cost, crawler) in explore(yard, from.body, came_by: from.came_by) {
    claimed = just_cleared(crawler, from.body.size + 2 * yard.clearance) else continue
    if claimed.any(meter => meter.track != claimed[0].track) { continue }

    under = claimed[yard.clearance..claimed.size - yard.clearance]
    body = if crawler.is_front_first { under } else { turn(under) }
    found.push(Standing {
      cost: plus(from.cost, cost),
      body,
      is_front_first: crawler.is_front_first,
      origin: crawler.origin,
    })
  }

  found
}

// The meters that a train which has just arrived can go on for.
fn further(yard: Yard, stop: Standing) -> Int {
  head = if stop.is_front_first { stop.body[stop.body.size - 1] } else { turn(stop.body[..1])[0] }
  var free = 0, at = head.at + head.step
  while 0 <= at < yard.tracks[head.track].length and not is_taken(yard, head.track, at) {
    free += 1
    at += head.step
  }

  free - yard.clearance
}

fn note_arrivals(
  edit best: Costs,
  yard: Yard,
  from: Standing,
  goes_on: Bool,
  but: TrackId? = none,
) {
  for stop in stops(yard, from) {
    if but == stop.body[0].track { continue }
    more = if goes_on { further(yard, stop) } else { 0 }
    tail = if stop.is_front_first { stop.body[0] } else { turn(stop.body)[0] }
    if stop.origin == (Meter { ..tail, at: tail.at + more * tail.step }) { continue }

    cost = plus(stop.cost, (0, more))
    edit known = best.get_or_insert((stop.body[0].track, stop.is_front_first), cost)
    if cost < known { known = cost }
  }
}

// Each way of coupling to the wagons on these meters, at the first of them.
fn couplings(yard: Yard, from: Standing, is_alone: Bool, wagons: [Meter]) -> List<Standing> {
  var found = List<Standing>()
  for (cost, crawler) in explore(yard, from.body, came_by: from.came_by) {
    if crawler.is_front_first and not is_alone { continue }
    claimed = crawler.body[max(0, crawler.body.size - from.body.size - 2 * yard.clearance)..]
    if not meters_ahead(yard, claimed, from.body.size).has(wagons[0]) { continue }

    // The train goes right up to the end of what it has claimed.
    tail = claimed.size - from.body.size
    found.push(Standing {
      cost: plus(plus(from.cost, cost), (0, yard.clearance)),
      body: turn(claimed[tail..] + wagons),
      came_by: turn(claimed[max(0, tail - yard.clearance)..tail]),
    })
  }

  found
}

fn parked(yard: Yard) -> Standing { Standing { cost: (0, 0), body: meters_of(yard.cuts[train]) } }

fn fetches(yard: Yard, id: CutId) -> Costs {
  var best = Costs(), cleared = copy yard
  cleared.remove_cut(id)
  (wagons, is_alone) = (meters_of(yard.cuts[id]), yard.cuts[train].vehicles.size == 1)
  for end in [wagons, turn(wagons)] {
    for longer in couplings(yard, parked(yard), is_alone, end) {
      note_arrivals(edit best, cleared, longer, false)
    }
  }

  best
}

// Each way that the train can be standing after a run-round, and the track where that was done.
fn turned_trains(yard: Yard) -> List<(Standing, TrackId)> {
  var found = List<(Standing, TrackId)>()
  whole = yard.cuts[train]
  var spots = Set<List<Meter>>()
  for stop in [parked(yard)] + stops(yard, parked(yard)) {
    // The best way to each spot comes first.
    if not spots.add(stop.body) { continue }

    behind = stop.body.size - whole.vehicles[0].length
    (wagons, track) = (stop.body[..behind], stop.body[0].track)
    offset = min(wagons[0].at, wagons[behind - 1].at)

    // The model never counts the train's own cut, so it needn't be where the locomotive is.
    var divided = copy yard
    divided.remove_cut(train)
    divided.put_cut(CutId(99), Cut { ..whole, vehicles: whole.vehicles[1..], track, offset })
    locomotive = Standing { cost: stop.cost, body: stop.body[behind..] }
    for turned in couplings(divided, locomotive, true, wagons) { found.push((turned, track)) }
  }

  found
}

fn run_rounds(yard: Yard) -> Costs {
  var best = Costs()
  for (turned, track) in turned_trains(yard) {
    note_arrivals(edit best, yard, turned, true, but: track)
  }

  best
}

// The cost of each way to couple on to wagons, with the train on their track and the
// clearance behind it.
fn couplings_on(yard: Yard, from: Standing) -> List<(TrackId, Cost)> {
  var found = List<(TrackId, Cost)>()
  for id, cut in yard.cuts {
    if id == train or cut.vehicles.any(vehicle => vehicle.kind == :locomotive) { continue }
    for end in [meters_of(cut), turn(meters_of(cut))] {
      behind = if end[0].step > 0 {
        end[0].at
      } else {
        yard.tracks[cut.track].length - 1 - end[0].at
      }

      if behind < from.body.size + yard.clearance { continue }
      for longer in couplings(yard, from, false, end) { found.push((cut.track, longer.cost)) }
    }
  }

  found
}

// Asks for every cut, track and end, and counts the routes.
fn compare_fetches(seed: Int, yard: Yard) -> Int {
  var routes = 0
  for id, cut in yard.cuts {
    if id == train { continue }
    best = fetches(yard, id)
    for track in yard.tracks.keys().filter(it => it != cut.track) {
      (front, rear) = (copy best.get((track, true)), copy best.get((track, false)))
      either = [front, rear].filter_map(cost => cost).min()
      expect (seed, cost_of(yard, :fetch(id), Goal { track })) == (seed, either)
      expect (seed, cost_of(yard, :fetch(id), Goal { track, lead: :front })) == (seed, front)
      expect (seed, cost_of(yard, :fetch(id), Goal { track, lead: :rear })) == (seed, rear)
      if either is not none { routes += 1 }
    }
  }

  routes
}

// Asks for every number of wagons, track and end, and counts the routes that have a run-round.
fn compare_deliveries(seed: Int, yard: Yard) -> Int {
  all = all_wagons(yard)
  if all == 0 { return 0 }

  var direct = Costs(), count = 0
  note_arrivals(edit direct, yard, parked(yard), true)
  turned = run_rounds(yard)
  for track in yard.tracks.keys().filter(it => it != yard.cuts[train].track) {
    for lead in [none, some(End.front)] {
      key = (track, lead is not none)
      if not direct.has(key) and turned.has(key) { count += 1 }
      for wagons in 1..=all {
        cost = if direct.has(key) or wagons < all {
          copy direct.get(key)
        } else {
          copy turned.get(key)
        }

        expect (seed, cost_of(yard, :deliver(wagons), Goal { track, lead })) == (seed, cost)
      }
    }
  }

  count
}

// Asks for every number of wagons and every track that has something to couple on to. It counts the
// jobs without a run-round, and those with one.
fn compare_couplings_on(seed: Int, yard: Yard) -> (Int, Int) {
  all = all_wagons(yard)
  if all == 0 { return (0, 0) }

  direct = couplings_on(yard, parked(yard))
  turned = turned_trains(yard)
    .flat_map(((standing, track)) => couplings_on(yard, standing).filter(it => it.0 != track))
  var counts = (0, 0)
  for track in Set.of(yard.cuts.map((_, cut) => cut.track)) {
    if track == yard.cuts[train].track { continue }
    straight = direct.filter(it => it.0 == track).map(it => it.1).min()
    round = turned.filter(it => it.0 == track).map(it => it.1).min()
    if straight is not none { counts.0 += 1 } else if round is not none { counts.1 += 1 }
    for wagons in 1..=all {
      cost = if straight is not none or wagons < all { straight } else { round }
      expect (seed, cost_of(yard, :couple_on(wagons), Goal { track })) == (seed, cost)
    }
  }

  counts
}

test "a Fetch is as good as the model's, for every request" {
  set_time_limit(240s)
  var routes = 0
  for seed in 0..3000 {
    routes += compare_fetches(seed, varied_yard(seed)) + compare_fetches(seed, passing_yard(seed))
  }

  expect routes >= 5000
}

test "a Deliver is as good as the model's, and only runs round if it has to" {
  set_time_limit(480s)
  var turned = 0
  for seed in 0..3000 {
    turned += compare_deliveries(seed, varied_yard(seed))
      + compare_deliveries(seed, passing_yard(seed))
  }

  expect turned >= 1500
}

test "a Deliver that couples on is as good as the model's" {
  set_time_limit(240s)
  var direct = 0, turned = 0
  for seed in 0..6000 {
    for yard in [stocked_yard(seed), passing_yard(seed)] {
      counts = compare_couplings_on(seed, yard)
      direct += counts.0
      turned += counts.1
    }
  }

  expect direct >= 2000 and turned >= 150
}

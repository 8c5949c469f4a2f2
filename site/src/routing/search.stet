// Finds the route with the fewest reversals, and among those the shortest, by Dijkstra's method.
import /site/src/model/cut { CutId }
import /site/src/model/track { PointId, TrackId }
import ./move { End, Run }
import ./rules
import ./scene { Scene }
import ./trip { Route, Trip }

// A real yard takes a few hundred steps. The limit keeps a maze from freezing the page.
pub const usual_budget = 20_000

// If `lead` is given, that end of the train has to arrive first.
pub data Goal { track: TrackId, lead: End? = none }

// On its destination, a train stops as soon as it's clear, or goes on as far as it may, or goes on
// until it touches the first cut.
pub type Finish = stop | draw_up | couple_on

pub type OutOfBudget {}

// A train may set off from here, once it has made these reversals and gone this many meters.
pub data Start { scene: Frozen<Scene>, reversals: Int = 0, distance: Int = 0 }

// `origin` is the index of the trip's start.
data Candidate { trip: Trip, origin: Size, reversals: Int, distance: Int }

fn Candidate.new(take trip: Trip, starts: [Start], origin: Size) -> Candidate {
  reversals = starts[origin].reversals + trip.reversal_count()
  Candidate { reversals, distance: starts[origin].distance + trip.distance(), trip, origin }
}

fn is_better(a: Candidate, b: Candidate) -> Bool {
  (a.reversals, a.distance) < (b.reversals, b.distance)
}

// The trips that are yet to be followed. Their trains are all as long, and have the same cuts in
// their way, so it doesn't matter which start a position is reached from.
type Frontier {
  starts: List<Start>,
  tracks_at: Map<PointId, List<TrackId>>,
  queue: Heap<Candidate>,
  backed_in: Heap<Candidate>,  // These wait apart, so that they don't reshuffle the others' ties.
  seen: Set<Text>,
  destination: TrackId?,
  minds_lead: Bool,  // If not, two positions that differ only in the end that leads are the same.
}
  claim every waiting in @queue.items() { comes_from(waiting, @starts) }
  claim every waiting in @backed_in.items() { comes_from(waiting, @starts) }

spec fn comes_from(candidate: Candidate, starts: [Start]) -> Bool {
  candidate.origin < starts.size and identical(candidate.trip.scene, starts[candidate.origin].scene)
}

fn Frontier.new(
  starts: [Start],
  destination: TrackId? = none,
  minds_lead: Bool = true,
) -> Frontier {
  claim identical(result.starts[..], starts)

  var queue = Heap<Candidate>()
  for origin, start in starts {
    for lead in End.all {
      trip = Trip.set_off(start.scene, lead) else continue
      queue.push(Candidate(trip, starts, origin), is_better)
    }
  }

  Frontier {
    starts,
    tracks_at: Map(),
    queue,
    backed_in: Heap(),
    seen: Set(),
    destination,
    minds_lead,
  }
}

// The best trip to a position that hasn't been tried. Each takes one from the budget.
fn Frontier.next(edit self, edit budget: Int) -> Candidate? {
  claim identical(@starts, old @starts)
  claim if succeeds and result is some(candidate) { comes_from(candidate, @starts) }

  while @pop() is some(candidate) {
    Candidate { trip, origin, .. } = candidate
    if not @seen.add(position_of(trip, @destination, @minds_lead)) { continue }
    if budget <= 0 { fail OutOfBudget {} }
    budget -= 1

    point = trip.head().to
    if not @tracks_at.has(point) { @tracks_at[point] = trip.scene.yard.tracks_at(point) }
    onward = @tracks_at[point].filter_map(track => trip.enter(track))
    for next in onward + trip.reversals() {
      edit queue = if next.has_backed_in() { @backed_in } else { @queue }
      queue.push(Candidate(next, @starts, origin), is_better)
    }

    return candidate
  }

  none
}

// A trip that has backed in only goes first if it's better.
fn Frontier.pop(edit self) -> Candidate? {
  if @backed_in.peek() is some(backed)
      and (@queue.peek().map(it => is_better(backed, it)) else true) {
    return @backed_in.pop(is_better)
  }

  @queue.pop(is_better)
}

// Two trips that are in the same position have the same ways on, so only the better is followed.
fn position_of(trip: Trip, destination: TrackId?, minds_lead: Bool) -> Text {
  var runs = trip.trail().map(run => "{Int(run.track)}>{Int(run.to)}")

  // One that has just reversed on its destination can't end on that spot, as another could.
  if trip.reversed_on() is some(run) and destination == run.track {
    runs.push("from {Int(run.from)}")
  }

  "{minds_lead and trip.lead == :front} {runs.join(" ")} {trip.recent_start() else -1}"
}

pub spec fn meets(route: Route, goal: Goal) -> Bool {
  trip.ends_on(route, goal.track) and (goal.lead is none or goal.lead == route.arriving_end())
}

// A search may take the first route that it finds, or go on until no trip that's left could do
// better. The first is the best if the train is to `:stop`, since that's always as far along the
// track. Going on takes from the budget all the same, so it decides which requests run out.
pub type Until = first_route | none_better

// The best route from any of the starts, and that start's index. If the train goes on along its
// destination, how far depends on the end that it comes in by.
pub fn best_from(
  starts: [Start],
  goal: Goal,
  finish: Finish,
  edit budget: Int,
  until: Until = :none_better,
) -> (Size, Route)? {
  claim if succeeds { answers(result, starts, goal, finish) }

  var frontier = Frontier(starts, destination: goal.track)
  var best: (Size, Route)? = none, least = (Int.max_value(), 0)
  while frontier.next(edit budget) is some(Candidate { trip, origin, reversals, distance }) {
    invariant identical(frontier.starts[..], starts) and answers(best, starts, goal, finish)

    if (reversals, distance) >= least { break }
    if (goal.lead else trip.lead) != trip.lead { continue }

    route = finished(trip, goal.track, finish) else continue
    if until == :first_route { return (origin, route) }

    cost = (reversals, starts[origin].distance + route.distance())
    if cost < least {
      least = cost
      best = (origin, route)
    }
  }

  best
}

// The best route for a train that only has to get there and stop.
pub fn route_to(scene: Frozen<Scene>, goal: Goal, edit budget: Int) -> Route? {
  claim if succeeds and result is some(route) {
    identical(route.scene, scene) and meets(route, goal)
  }

  (try best_from([Start { scene }], goal, :stop, edit budget, until: :first_route)).1
}

fn finished(trip: Trip, track: TrackId, finish: Finish) -> Route? {
  match finish {
    :stop => trip.arrive(track)
    :draw_up => trip.draw_up(track)
    :couple_on => trip.couple_on(track)
  }
}

pub spec fn finishes(route: Route, goal: Goal, finish: Finish) -> Bool {
  match finish {
    :stop => meets(route, goal)
    :draw_up => meets(route, goal) and rules.goes_all_the_way(route.scene, route.last_move())
    :couple_on => rules.stops_to_couple_on(route.scene, route.last_move(), goal.track)
      and (goal.lead is none or goal.lead == route.arriving_end())
  }
}

pub spec fn answers(found: (Size, Route)?, starts: [Start], goal: Goal, finish: Finish) -> Bool {
  if found is some((origin, route)) {
    origin < starts.size
      and identical(route.scene, starts[origin].scene)
      and finishes(route, goal, finish)
  }
}

// The best route up to a cut for each way in which the train could then be standing.
pub fn ways_up_to(scene: Frozen<Scene>, cut: CutId, edit budget: Int) -> List<Route> {
  claim if succeeds {
    every route in result {
      identical(route.scene, scene) and route.last_move().couples_to() == cut
    }
  }

  // A lone locomotive couples by either end, so this halves its search.
  var frontier = Frontier([Start { scene }], minds_lead: scene.train.has_wagons())
  var routes = List<Route>()
  while frontier.next(edit budget) is some(Candidate { trip, .. }) {
    if trip.touch(cut) is some(route) { routes.push(route) }
  }

  routes
}

// The best route onto each track, by each of its ends and with each end of the train first.
pub fn ways_to_stop(scene: Frozen<Scene>, edit budget: Int) -> List<Route> {
  claim if succeeds {
    every route in result {
      identical(route.scene, scene) and route.last_move().couples_to() is none
    }
  }

  var frontier = Frontier([Start { scene }]), routes = List<Route>(), seen = Set<(Run, End)>()
  while frontier.next(edit budget) is some(Candidate { trip, .. }) {
    route = trip.arrive(trip.head().track) else continue
    if seen.add((trip.head(), trip.lead)) { routes.push(route) }
  }

  routes
}

// Finds the route with the fewest reversals, and among those the shortest.
import /site/src/model/cut { CutId }
import /site/src/model/track { TrackId }
import ./frontier { Candidate, Frontier, Start }
import ./move { End, Run }
import ./rules
import ./scene { Scene }
import ./trip { Route, Trip }

// A real yard takes a few hundred steps. The limit keeps a maze from freezing the page.
pub const usual_budget = 20_000

// If `lead` is given, that end of the train has to arrive first.
pub data Goal { track: TrackId, lead: End? = none }

// On its destination, a train stops as soon as it's clear, or goes on as far as it may, or goes on
// until it touches the first cut.
pub type Finish = stop | draw_up | couple_on

pub spec fn meets(route: Route, goal: Goal) -> Bool {
  trip.ends_on(route, goal.track) and (goal.lead is none or goal.lead == route.arriving_end())
}

// A search may take the first route that it finds, or go on until no trip that's left could do
// better. The first is the best if the train is to `:stop`, since that's always as far along the
// track. Going on takes from the budget all the same, so it decides which requests run out.
pub type Until = first_route | none_better

// The best route from any of the starts, and that start's index. If the train goes on along its
// destination, how far depends on the end that it comes in by.
pub fn best_from(
  starts: [Start],
  goal: Goal,
  finish: Finish,
  edit budget: Int,
  until: Until = :none_better,
) -> (Size, Route)? {
  claim if succeeds { answers(result, starts, goal, finish) }

  var frontier = Frontier(starts, destination: goal.track)
  var best: (Size, Route)? = none, least = (Int.max_value(), 0)
  while frontier.next(edit budget) is some(Candidate { trip, origin, reversals, distance }) {
    invariant identical(frontier.starts[..], starts) and answers(best, starts, goal, finish)

    if (reversals, distance) >= least { break }
    if (goal.lead else trip.lead) != trip.lead { continue }

    route = finished(trip, goal.track, finish) else continue
    if until == :first_route { return (origin, route) }

    cost = (reversals, starts[origin].distance + route.distance())
    if cost < least {
      least = cost
      best = (origin, route)
    }
  }

  best
}

// The best route for a train that only has to get there and stop.
pub fn route_to(scene: Frozen<Scene>, goal: Goal, edit budget: Int) -> Route? {
  claim if succeeds and result is some(route) {
    identical(route.scene, scene) and meets(route, goal)
  }

  (try best_from([Start { scene }], goal, :stop, edit budget, until: :first_route)).1
}

fn finished(trip: Trip, track: TrackId, finish: Finish) -> Route? {
  match finish {
    :stop => trip.arrive(track)
    :draw_up => trip.draw_up(track)
    :couple_on => trip.couple_on(track)
  }
}

pub spec fn finishes(route: Route, goal: Goal, finish: Finish) -> Bool {
  match finish {
    :stop => meets(route, goal)
    :draw_up => meets(route, goal) and rules.goes_all_the_way(route.scene, route.last_move())
    :couple_on => rules.stops_to_couple_on(route.scene, route.last_move(), goal.track)
      and (goal.lead is none or goal.lead == route.arriving_end())
  }
}

pub spec fn answers(found: (Size, Route)?, starts: [Start], goal: Goal, finish: Finish) -> Bool {
  if found is some((origin, route)) {
    origin < starts.size
      and identical(route.scene, starts[origin].scene)
      and finishes(route, goal, finish)
  }
}

// The best route up to a cut for each way in which the train could then be standing.
pub fn ways_up_to(scene: Frozen<Scene>, cut: CutId, edit budget: Int) -> List<Route> {
  claim if succeeds {
    every route in result {
      identical(route.scene, scene) and route.last_move().couples_to() == cut
    }
  }

  // A lone locomotive couples by either end, so this halves its search.
  var frontier = Frontier([Start { scene }], minds_lead: scene.train.has_wagons())
  var routes = List<Route>()
  while frontier.next(edit budget) is some(Candidate { trip, .. }) {
    if trip.touch(cut) is some(route) { routes.push(route) }
  }

  routes
}

// The best route onto each track, by each of its ends and with each end of the train first.
pub fn ways_to_stop(scene: Frozen<Scene>, edit budget: Int) -> List<Route> {
  claim if succeeds {
    every route in result {
      identical(route.scene, scene) and route.last_move().couples_to() is none
    }
  }

  var frontier = Frontier([Start { scene }]), routes = List<Route>(), seen = Set<(Run, End)>()
  while frontier.next(edit budget) is some(Candidate { trip, .. }) {
    route = trip.arrive(trip.head().track) else continue
    if seen.add((trip.head(), trip.lead)) { routes.push(route) }
  }

  routes
}

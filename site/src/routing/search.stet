// Finds the route with the fewest reversals, and among those the shortest, by Dijkstra's method.
import /site/src/model/track { TrackId }
import ./job { Job }
import ./move { End }
import ./trip { Route, Trip }

// A real yard takes a few hundred steps. The limit keeps a maze from freezing the page.
pub const usual_budget = 20_000

// If `lead` is given, that end of the train has to arrive first.
pub data Goal { track: TrackId, lead: End? = none }

pub type Outcome = found(Route) | already_there | no_route | gave_up

data Candidate { trip: Trip, reversals: Int, distance: Int }

fn Candidate.new(take trip: Trip) -> Candidate {
  Candidate { reversals: trip.reversal_count(), distance: trip.distance(), trip }
}

fn is_better(a: Candidate, b: Candidate) -> Bool {
  (a.reversals, a.distance) < (b.reversals, b.distance)
}

spec fn meets(route: Route, goal: Goal) -> Bool {
  trip.ends_on(route, goal.track) and (goal.lead is none or goal.lead == route.arriving_end())
}

// Each position that's tried takes one from the budget.
pub fn find_within(job: Job, goal: Goal, edit budget: Int) -> Outcome {
  claim if result is :found(route) { identical(route.job, Frozen.of(job)) and meets(route, goal) }
  claim (result is :already_there) == (job.cut().track == goal.track)

  if job.cut().track == goal.track { return :already_there }

  shared = Frozen.of(job)
  tracks_at = Map.of(job.yard.points.keys(), point => (point, job.yard.tracks_at(point)))
  var queue = Heap<Candidate>(), seen = Set<Text>()
  for lead in End.all {
    if Trip.set_off(shared, lead) is some(trip) { queue.push(Candidate(trip), is_better) }
  }

  while queue.pop(is_better) is some(Candidate { trip, .. }) {
    invariant every waiting in queue.items() { identical(waiting.trip.job, shared) }

    if not seen.add(position_of(trip)) { continue }
    if budget <= 0 { return :gave_up }
    budget -= 1

    if (goal.lead else trip.lead) == trip.lead and trip.arrive(goal.track) is some(route) {
      return :found(route)
    }

    onward = tracks_at[trip.head().to].filter_map(track => trip.enter(track))
    for next in onward + trip.reversals() { queue.push(Candidate(next), is_better) }
  }

  :no_route
}

pub fn find(job: Job, goal: Goal) -> Outcome {
  claim if result is :found(route) { identical(route.job, Frozen.of(job)) and meets(route, goal) }

  var budget = usual_budget
  find_within(job, goal, edit budget)
}

// Two trips that are in the same position have the same ways on, so only the better is followed.
fn position_of(trip: Trip) -> Text {
  runs = trip.trail().map(run => "{Int(run.track)}>{Int(run.to)}")
  "{trip.lead.name} {runs.join(" ")}"
}

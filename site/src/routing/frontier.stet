// Hands the search every trip that's worth following, best first, by Dijkstra's method.
import /site/src/model/track { PointId, TrackId }
import ./move { End }
import ./scene { Scene }
import ./trip { Trip }

pub type OutOfBudget {}

// A train may set off from here, once it has made these reversals and gone this many meters.
pub data Start { scene: Frozen<Scene>, reversals: Int = 0, distance: Int = 0 }

// `origin` is the index of the trip's start.
pub data Candidate { trip: Trip, origin: Size, reversals: Int, distance: Int }

fn Candidate.new(take trip: Trip, starts: [Start], origin: Size) -> Candidate {
  reversals = starts[origin].reversals + trip.reversal_count()
  Candidate { reversals, distance: starts[origin].distance + trip.distance(), trip, origin }
}

fn is_better(a: Candidate, b: Candidate) -> Bool {
  (a.reversals, a.distance) < (b.reversals, b.distance)
}

// Which of two equal routes gets onto the card depends on the order in which a heap gives out ties,
// and that shifts with everything else that's in it. The same request has to keep getting the same
// card, which search.tests pins. So trips that have backed in wait in a heap of their own, where
// they can't disturb the others' ties, and they lose any tie with one that hasn't.
data Queue { plain: Heap<Candidate> = Heap(), backed_in: Heap<Candidate> = Heap() }

fn Queue.push(edit self, take candidate: Candidate) {
  edit heap = if candidate.trip.has_backed_in() { @backed_in } else { @plain }
  heap.push(candidate, is_better)
}

fn Queue.pop(edit self) -> Candidate? {
  if @backed_in.peek() is some(backed)
      and (@plain.peek().map(it => is_better(backed, it)) else true) {
    return @backed_in.pop(is_better)
  }

  @plain.pop(is_better)
}

// Two trips that are in the same position have the same ways on, so only the better is followed.
data Position {
  trail: List<(TrackId, PointId)>,  // Each track that the train may still be on, and its far end.
  start: Int?,                      // Where it set off, for as long as that matters.
  lead: End?,                       // The end that leads, if that matters.
  // One that has just reversed on its destination can't end on that spot, as another could. This is
  // the end by which it came onto that track.
  reversed_from: PointId?,
}

// The trips that are yet to be followed. Their trains are all as long, and have the same cuts in
// their way, so it doesn't matter which start a position is reached from.
pub type Frontier {
  pub readonly starts: List<Start>,
  destination: TrackId?,
  minds_lead: Bool,  // If not, two positions that differ only in the end that leads are the same.
  queue: Queue,
  seen: Set<Position> = Set(),
  tracks_at: Map<PointId, List<TrackId>> = Map(),
}
  claim all_come_from(@queue, @starts)

spec fn all_come_from(queue: Queue, starts: [Start]) -> Bool {
  (every waiting in queue.plain.items() { comes_from(waiting, starts) })
    and (every waiting in queue.backed_in.items() { comes_from(waiting, starts) })
}

pub spec fn comes_from(candidate: Candidate, starts: [Start]) -> Bool {
  candidate.origin < starts.size and identical(candidate.trip.scene, starts[candidate.origin].scene)
}

pub fn Frontier.new(
  starts: [Start],
  destination: TrackId? = none,
  minds_lead: Bool = true,
) -> Frontier {
  claim identical(result.starts[..], starts)

  var queue = Queue {}
  for origin, start in starts {
    for lead in End.all {
      trip = Trip.set_off(start.scene, lead) else continue
      queue.push(Candidate(trip, starts, origin))
    }
  }

  Frontier { starts, destination, minds_lead, queue }
}

// The best trip to a position that hasn't been tried. Each takes one from the budget.
pub fn Frontier.next(edit self, edit budget: Int) -> Candidate? {
  claim identical(@starts, old @starts)
  claim if succeeds and result is some(candidate) { comes_from(candidate, @starts) }

  while @queue.pop() is some(candidate) {
    Candidate { trip, origin, .. } = candidate
    if not @seen.add(position_of(trip, @destination, @minds_lead)) { continue }
    if budget <= 0 { fail OutOfBudget {} }
    budget -= 1

    point = trip.head().to
    if not @tracks_at.has(point) { @tracks_at[point] = trip.scene.yard.tracks_at(point) }
    onward = @tracks_at[point].filter_map(track => trip.enter(track))
    for next in onward + trip.reversals() { @queue.push(Candidate(next, @starts, origin)) }

    return candidate
  }

  none
}

fn position_of(trip: Trip, destination: TrackId?, minds_lead: Bool) -> Position {
  Position {
    trail: trip.trail().map(run => (run.track, run.to)),
    start: trip.recent_start(),
    lead: if minds_lead { trip.lead } else { none },
    reversed_from: if trip.reversed_on() is some(run) and destination == run.track {
      run.from
    } else {
      none
    },
  }
}

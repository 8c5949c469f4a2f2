// A trip is a route in the making. Its methods refuse any step that breaks a rule, and they're the
// only way to make a Route. So the search can try anything, and needs no proof of its own.
import /site/src/model/cut { CutId }
import /site/src/model/track { TrackId }
import ./move { End, Move, Purpose, Run, Span, length_of, retraced }
import ./place { Place }
import ./rules
import ./scene { Scene }
import ./walking { Walk }

pub type Route { pub readonly scene: Frozen<Scene>, pub readonly moves: List<Move> }
  claim @moves.size > 0 and rules.are_sound(@scene, @moves)
  claim @moves.last() is some(last) and last.berth().size == 1

// After the moves that it has finished, the train's head has just entered the last run of `path`.
pub type Trip {
  pub readonly scene: Frozen<Scene>,
  moves: List<Move>,
  path: List<Run>,
  start: Int,
  pub readonly lead: End,
}
  claim rules.are_sound(@scene, @moves)
  claim is_open(@scene, @path, @start)
  claim if @moves.last() is some(last) {
    rules.sets_back(@scene, last, @path, @start, @lead)
  } else {
    rules.sets_off(@scene, @path, @start, @lead) and rules.misses_parked_tail(@scene, @path, @start)
  }

// The part of one of its runs that a train covers on the way to the next.
fn swept(path: [Run], index: Size, start: Int) -> Span {
  Span { near: if index == 0 { start } else { 0 }, far: path[index].length }
}

// The rules hold for the points that the train stands over, just as for those that it comes to.
pub fn Trip.set_off(scene: Frozen<Scene>, lead: End) -> Trip? {
  claim if result is some(trip) { identical(trip.scene, scene) }

  Place { runs, start, .. } = scene.train.place.led_by(lead, scene.train.length())
  track = try scene.yard.tracks.get(runs[0].track)
  var path: List<Run> = [Run.of(runs[0].track, track, runs[0].is_forward)]
  for run in runs[1..] {
    invariant is_open(scene, path, start) and rules.misses_parked_tail(scene, path, start)

    if meets_parked_tail(scene, path, start) { return none }
    path = try extended(scene, path, start, run.track)
  }

  if path != runs { return none }
  Trip { scene, moves: [], path, start, lead }
}

pub fn Trip.head(self) -> Run { @path[@path.size - 1] }

// Goes on to the end of the track that the head is on, and into the next.
pub fn Trip.enter(self, id: TrackId) -> Trip? {
  path = try extended(@scene, @path, @start, id)
  if @moves.is_empty() and meets_parked_tail(@scene, @path, @start) { return none }
  Trip { ..self, path }
}

// The train can follow this path until its head has just entered the last run.
spec fn is_open(scene: Scene, path: [Run], start: Int) -> Bool {
  path.size > 0
    and rules.keeps_to_the_rails(scene, path)
    and rules.passes_clear(scene, path)
    and rules.misses_own_tail(scene, path)
    and every i in 0..path.size - 1 { scene.is_free(path[i], swept(path, i, start)) }
}

fn extended(scene: Scene, path: [Run], start: Int, id: TrackId) -> List<Run>? {
  proved require is_open(scene, path, start)
  claim if result is some(longer) {
    is_open(scene, longer, start)
      and longer.size == path.size + 1
      and longer[..path.size] == path
      and longer[path.size].track == id
  }

  head = path[path.size - 1]
  run = Run.leaving(head.to, id, try scene.yard.tracks.get(id))
  if not scene.can_cross(head, run) or meets_own_tail(scene, path) { return none }
  if not scene.is_free(head, swept(path, path.size - 1, start)) { return none }
  path + [run]
}

// On a short loop, the head would come back to a point before the tail had cleared it.
fn meets_own_tail(scene: Scene, path: [Run]) -> Bool {
  for i in 1..path.size {
    if path[i].from == path[path.size - 1].to and length_of(path[i..]) < scene.room_needed() {
      return true
    }
  }

  false
}

// The same can happen the first time that it comes to a point, if it was parked just beyond that.
fn meets_parked_tail(scene: Scene, path: [Run], start: Int) -> Bool {
  meters = min(scene.yard.clearance - start, scene.room_needed() - length_of(path))
  behind = Walk { point: path[0].from, way: path[0].track, meters }
  walking.reaches(scene.yard, behind, path[path.size - 1].to)
}

// Stops beyond the switch at which the run with this index starts, and sets back onto each of that
// switch's branches.
fn Trip.reverse(self, stand: Size) -> List<Trip> {
  claim every trip in result { identical(trip.scene, @scene) }

  // This is much quicker to test than the stop.
  (switch, toe) = (@path[stand].from, @path[stand].track)
  if @scene.yard.points[switch].toe != toe { return [] }

  move = @stop(stand, @scene.yard.clearance) else return []
  if not @scene.yard.is_switch(switch) { return [] }

  path = retraced(move.berth())
  start = length_of(move.berth()) - @scene.yard.clearance - @scene.train.length()

  // The way back is free, because the train has just come that way.
  prove every i, run in path { run == @path[@path.size - 1 - i].turned() }
  prove @scene.is_free(path[0], swept(path, 0, start))
  prove every i in 1..path.size { @scene.is_free(path[i], swept(path, i, start)) } by {
    free_both_ways(@scene, @path[@path.size - 1 - i])
  }

  proof retracing_misses_own_tail(@scene, @path, stand, path)

  // The new tail is where the old head stopped.
  prove start == length_of(move.path) - move.stop() - @scene.train.length()
  prove switch == move.cleared_point() and toe == move.path[move.stand].track
  proof one_more_is_sound(@scene, @moves, move)

  var found = List<Trip>()
  for branch in @scene.yard.tracks_at(switch).filter(id => id != toe) {
    back = extended(@scene, path, start, branch) else continue
    prove rules.sets_back(@scene, move, back, start, @lead.other())

    moves = @moves + [move]
    prove rules.are_sound(@scene, moves)
    found.push(Trip { scene: @scene, moves, path: back, start, lead: @lead.other() })
  }

  found
}

// A safe move that begins where the others left the train is sound along with them.
proof fn one_more_is_sound(scene: Scene, moves: [Move], move: Move) {
  require rules.are_sound(scene, moves) and rules.is_safe(scene, move)
  require if moves.last() is some(last) {
    rules.sets_back(scene, last, move.path, move.start, move.lead)
  } else {
    rules.sets_off(scene, move.path, move.start, move.lead)
      and rules.misses_parked_tail(scene, move.path, move.start)
  }

  claim rules.are_sound(scene, moves + [move])
}

// A whole track that's free one way is free the other.
proof fn free_both_ways(scene: Scene, run: Run) {
  claim if scene.is_free(run, Span { near: 0, far: run.length }) {
    scene.is_free(run.turned(), Span { near: 0, far: run.length })
  }
}

// Each stretch of the way back is a stretch of the way out, and is just as long.
proof fn retracing_misses_own_tail(scene: Scene, out: [Run], stand: Size, back: [Run]) {
  require stand < out.size and back == retraced(out[stand..]) and rules.misses_own_tail(scene, out)
  require rules.keeps_to_the_rails(scene, out)
  claim rules.misses_own_tail(scene, back)

  prove every i in 1..back.size { back[i].from == out[out.size - i].from }
  prove every later in 1..back.size {
    every earlier in 1..later {
      length_of(back[earlier..later]) == length_of(out[out.size - later..out.size - earlier])
    }
  } by {
    mirrored_lengths(back[earlier..later], out[out.size - later..out.size - earlier])
  }
}

proof fn mirrored_lengths(a: [Run], b: [Run]) {
  require a.size == b.size and every i, run in a { run.length == b[b.size - 1 - i].length }
  claim length_of(a) == length_of(b)

  if a.size > 0 { mirrored_lengths(a[1..], b[..b.size - 1]) }
}

// Each way to reverse for which the train needs the track that its head is on.
pub fn Trip.reversals(self) -> List<Trip> {
  claim every trip in result { identical(trip.scene, @scene) }

  var found = List<Trip>()
  for stand in @first_stand()..@path.size { found.append(@reverse(stand)) }
  found
}

// Ends the trip, if its head is on this track and the whole train fits there.
pub fn Trip.arrive(self, destination: TrackId) -> Route? {
  claim if result is some(route) { ends_on(route, destination) }

  if @head().track != destination { return none }
  Route { scene: @scene, moves: @moves + [try @stop(@path.size - 1, @scene.yard.clearance)] }
}

// The same, but the train goes on along that track for as far as it may.
pub fn Trip.draw_up(self, destination: TrackId) -> Route? {
  claim if result is some(route) {
    ends_on(route, destination) and rules.goes_all_the_way(@scene, route.last_move())
  }

  if @head().track != destination { return none }
  past = @scene.room_in([@head()]) - @scene.yard.clearance - @scene.train.length()
  move = try @stop(@path.size - 1, past)
  proof one_more_is_sound(@scene, @moves, move)

  Route { scene: @scene, moves: @moves + [move] }
}

pub spec fn ends_on(route: Route, track: TrackId) -> Bool {
  route.moves.last() is some(last)
    and last.couples_to() is none
    and last.berth() is [run]
    and run.track == track
}

// Ends the trip against this cut, to take it away.
pub fn Trip.touch(self, id: CutId) -> Route? {
  claim if result is some(route) { route.last_move().couples_to() == id }

  @come_up(:couple(id))
}

// Ends the trip against a cut, if that's the next thing on the track that the head is on.
fn Trip.come_up(self, purpose: Purpose) -> Route? {
  claim if result is some(route) { route.last_move().purpose == purpose }

  id = try purpose.cut()
  cut = try @scene.yard.cuts.get(id)
  if id == @scene.train_id or cut.track != @head().track { return none }
  if @lead == :front and @scene.train.has_wagons() { return none }

  stand = @path.size - 1
  way = Span { ..swept(@path, stand, @start), far: @head().span_of(cut).near }
  past = way.far - @scene.train.length()
  move = Move { path: @path, start: @start, lead: @lead, stand, past, purpose }
  if move.distance() < 0 or not @scene.is_free(@head(), way) { return none }

  // The head gets as far as the last run, so whatever is on the others is behind the train.
  prove rules.reach(@scene, move) == length_of(@path[..stand]) + way.far
  prove rules.hits_nothing(@scene, move)
  prove rules.is_safe(@scene, move)
  proof one_more_is_sound(@scene, @moves, move)

  Route { scene: @scene, moves: @moves + [move] }
}

// Ends the trip against the first cut on this track, if the train may couple to that, and is then
// wholly on the track with the clearance behind it.
pub fn Trip.couple_on(self, destination: TrackId) -> Route? {
  claim if result is some(route) {
    rules.stops_to_couple_on(@scene, route.last_move(), destination)
  }

  if @head().track != destination { return none }
  id = try @scene.first_parked_id(@head())
  route = try @come_up(:couple_on(id))
  if not @scene.can_couple_to(@scene.yard.cuts[id]) { return none }
  if route.last_move().past < @scene.yard.clearance { return none }
  route
}

fn Trip.stop(self, stand: Size, past: Int) -> Move? {
  claim if result is some(made) { rules.is_safe(@scene, made) }

  if not 0 < stand < @path.size or past < @scene.yard.clearance { return none }
  if not @scene.fits_in(@path[stand..], past) { return none }
  move = Move { path: @path, start: @start, lead: @lead, stand, past }
  if move.distance() > 0 and not @comes_back(move) { some(move) } else { none }
}

// Whether this next move would leave the train where it has stood before, the same way round.
fn Trip.comes_back(self, move: Move) -> Bool {
  length = @scene.train.length()
  spot = spot_of(move, move.stop(), length)
  spot == spot_of(move, move.start, length)
    or @moves.any(earlier => spot == spot_of(earlier, earlier.start, length))
}

// Where a train stands and how it's turned, whichever end is leading.
fn spot_of(move: Move, tail: Int, length: Int) -> Place {
  Place.along(move, tail, length).led_by(:front, length)
}

// The earliest run whose start the train hasn't yet left far enough behind to stop.
fn Trip.first_stand(self) -> Size {
  needed = @scene.room_needed()
  var stand = @path.size - 1, behind = 0
  while stand > 1 and behind + @path[stand - 1].length < needed {
    stand -= 1
    behind += @path[stand].length
  }

  max(stand, 1)
}

// The runs that the train may still be on. What it can do next depends on these alone, once it's
// well under way.
pub fn Trip.trail(self) -> [Run] { @path[@first_stand() - 1..] }

// Until then, it also matters just where it set off: for the cuts ahead, and for its own tail.
pub fn Trip.recent_start(self) -> Int? {
  if @path.size == 1 or length_of(@path) < @scene.room_needed() { @start } else { none }
}

// Whether the train has ever set back along the branch that it came by.
pub fn Trip.has_backed_in(self) -> Bool {
  for i, move in @moves {
    next = @moves.get(i + 1)?.path else @path
    if next[move.berth().size].track == move.path[move.stand - 1].track { return true }
  }

  false
}

// The run on which the train last reversed, if it had all of its room there.
pub fn Trip.reversed_on(self) -> Run? {
  [run] = (try @moves.last()).berth() else return none
  run
}

pub fn Trip.reversal_count(self) -> Int { @moves.size }

pub fn Trip.distance(self) -> Int {
  under_way = length_of(@path[..@path.size - 1]) - @start - @scene.train.length()
  @moves.sum(move => move.distance()) + under_way
}

pub fn Route.reversal_count(self) -> Int { @moves.size - 1 }

pub fn Route.distance(self) -> Int { @moves.sum(move => move.distance()) }

pub fn Route.last_move(self) -> read Move { @moves[@moves.size - 1] }

pub fn Route.arriving_end(self) -> End { @last_move().lead }

pub fn Route.destination(self) -> TrackId { @last_move().berth()[0].track }

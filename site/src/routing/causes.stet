// Finds out why a job has no route, by searching again with one thing changed.
import /site/src/model/cut { CutId }
import /site/src/model/track { PointId, TrackId }
import ./dispatch { Errand, Hitch }
import ./move { Run }
import ./scene { CouplingBar, Scene }
import ./search { Goal }
import ./trials { Trials }
import ./trip { Route }
import ./what_if

// What keeps a train from getting somewhere.
pub type Obstacle =
  | short_track
  | short_for_longer_train(needed: Int)
  | other_end_first
  | parked_vehicles
  | tight_switch(switch: PointId, room: Int)
  | tight_loop
  | out_of_budget
  | no_rails

// Why a run-round doesn't help a train that would arrive with the wrong end first.
pub type NoRunRound = keeps_wagons | nowhere_to_do_it | cant_go_on

// What keeps a train from coupling on at one end of its destination.
pub type Snag = barred(CutId, CouplingBar) | cramped(CutId, way_in: Run) | out_of_reach

// A Move has the first of these, a Deliver the next two, and coupling on the three after that. The
// last two are a Fetch's.
pub type Cause =
  | cant_move(Obstacle)
  | cant_deliver(Obstacle)
  | delivers_wrong_way(NoRunRound)
  | cant_reach_cut(Obstacle)
  | reaches_cut_wrong_way(NoRunRound)
  | cant_couple_on(List<Snag>)
  | cant_reach_wagons(Obstacle?)
  | cant_take_wagons(Obstacle?)

pub fn find(edit trials: Trials, scene: Scene, errand: Errand, goal: Goal, hitch: Hitch) -> Cause {
  match errand {
    :move => :cant_move(obstacle_to_move(edit trials, scene, goal))
    :deliver(wagons) => if trials.can_get_there(scene, goal) {
      :delivers_wrong_way(why_no_run_round(scene, wagons, hitch))
    } else {
      :cant_deliver(obstacle_to_move(edit trials, scene, goal))
    }
    :couple_on(wagons) => if trials.could_couple_on(scene, goal) {
      :reaches_cut_wrong_way(why_no_run_round(scene, wagons, hitch))
    } else {
      cause_of_coupling_on(edit trials, scene, goal)
    }
    :fetch(id) if hitch == :coming_up =>
      :cant_reach_wagons(obstacle_to_reaching(edit trials, scene, id, goal))
    :fetch(id) => :cant_take_wagons(obstacle_to_taking(edit trials, scene, id, goal))
  }
}

fn obstacle_to_move(edit trials: Trials, scene: Scene, goal: Goal) -> Obstacle {
  if scene.yard.tracks[goal.track].length < scene.room_needed() { return :short_track }
  if trials.can_get_there(scene, goal) { return :other_end_first }
  obstacle_on_the_way(edit trials, scene, goal)
}

// Why a train can't get onto a track that's long enough for it.
fn obstacle_on_the_way(edit trials: Trials, scene: Scene, goal: Goal) -> Obstacle {
  alone = what_if.alone(scene)
  if trials.can_get_there(alone, goal) { return :parked_vehicles }
  if trials.route_to(what_if.shrunk(alone), goal) is some(route) { return tight_spot(alone, route) }
  if trials.is_spent() { :out_of_budget } else { :no_rails }
}

// A place on a smaller train's route that's too tight for this one.
fn tight_spot(scene: Scene, route: Route) -> Obstacle {
  for move in route.moves[..route.reversal_count()] {
    room = scene.room_from(move.berth()[0])
    if room < scene.room_needed() { return :tight_switch(move.cleared_point(), room) }
  }

  :tight_loop
}

fn why_no_run_round(scene: Scene, wagons: Int, hitch: Hitch) -> NoRunRound {
  if wagons < scene.train.wagon_count() { return :keeps_wagons }
  if hitch == :coming_up { :nowhere_to_do_it } else { :cant_go_on }
}

// Why a train can't couple on, whichever way it faces.
fn cause_of_coupling_on(edit trials: Trials, scene: Scene, goal: Goal) -> Cause {
  snags = snags_on(scene, goal.track)
  if not snags.is_empty() { return :cant_couple_on(snags) }

  // There's room to couple on, even if the track is too short for a Move.
  :cant_reach_cut(obstacle_on_the_way(edit trials, what_if.with_room_on(scene, goal.track), goal))
}

// If only one of two ways onto the track has a snag, the train can't have got to the other.
fn snags_on(scene: Scene, track: TrackId) -> List<Snag> {
  ways_in = [true, false]
    .map(is_forward => Run.of(track, scene.yard.tracks[track], is_forward))
    .filter(run => not scene.yard.is_dead_end(run.from))
  var snags = ways_in.filter_map(run => snag_at(scene, run))
  if 0 < snags.size < ways_in.size { snags.push(:out_of_reach) }
  snags
}

fn snag_at(scene: Scene, way_in: Run) -> Snag? {
  id = try scene.first_parked_id(way_in)
  if scene.bar_to_coupling(scene.yard.cuts[id]) is some(bar) { return :barred(id, bar) }
  if scene.room_in([way_in]) < scene.room_to_couple_on() { :cramped(id, way_in) } else { none }
}

// Why a train can't come up to the wagons that it's to fetch, if that can be told.
fn obstacle_to_reaching(edit trials: Trials, scene: Scene, id: CutId, goal: Goal) -> Obstacle? {
  unhindered = trials.plan(what_if.alone(scene, but_for: id), :fetch(id), goal)
  if unhindered is :found(_) | :no_route(:going_on) { :parked_vehicles } else { none }
}

// Why it can't then take them to the destination, if that can be told.
fn obstacle_to_taking(edit trials: Trials, scene: Scene, id: CutId, goal: Goal) -> Obstacle? {
  needed = scene.room_needed() + scene.yard.cuts[id].length()
  if scene.yard.tracks[goal.track].length < needed { return :short_for_longer_train(needed) }

  either_end = Goal { track: goal.track }
  if trials.works(scene, :fetch(id), either_end) { return :other_end_first }
  alone = what_if.alone(scene, but_for: id)
  if trials.works(alone, :fetch(id), either_end) { :parked_vehicles } else { none }
}

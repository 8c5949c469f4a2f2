// When there's no route, finds out why by searching again with one thing changed.
import /site/src/model/cut { CutId, max_vehicles }
import /site/src/model/parking
import ./dispatch { Errand, Hitch }
import ./move { Run }
import ./scene { Scene }
import ./search { Goal }
import ./trials { Trials }
import ./trip { Route }
import ./what_if
import ./wording { landmark, listed, name_on_track }

pub data Advice { cause: Text, remedies: List<Text> }

pub fn advise(scene: Scene, errand: Errand, goal: Goal, hitch: Hitch) -> Advice {
  var trials = Trials(errand)
  cause = match errand {
    :move => cause_of_move(edit trials, scene, goal)
    :deliver(wagons) => cause_of_delivery(edit trials, scene, wagons, goal, hitch)
    :couple_on(wagons) => cause_of_coupling_on(edit trials, scene, wagons, goal, hitch)
    :fetch(cut) => cause_of_fetch(edit trials, scene, cut, goal, hitch)
  }

  // A shorter train would be without the very wagons that are to be delivered.
  remedies = [
    clear_the_way(edit trials, scene, errand, goal),
    if errand is :deliver(_) | :couple_on(_) {
      leave_all(edit trials, scene, errand, goal)
    } else {
      shorten(edit trials, scene, errand, goal)
    },
  ]

  Advice { cause, remedies: remedies.filter_map(remedy => remedy) }
}

const in_the_way = "Parked vehicles are in the way, or leave too little room."
const other_end_first = "It can get there, but only with its other end first."

fn cause_of_move(edit trials: Trials, scene: Scene, goal: Goal) -> Text {
  track = scene.yard.tracks[goal.track]
  if track.length < scene.room_needed() {
    return "{track.name} is {track.length} m long, and the train needs {scene.room_needed()} m."
  }

  if trials.can_get_there(scene, goal) {
    other_end_first
  } else {
    cause_on_the_way(edit trials, scene, goal)
  }
}

// Why a train can't get onto a track that's long enough for it.
fn cause_on_the_way(edit trials: Trials, scene: Scene, goal: Goal) -> Text {
  alone = what_if.without(scene, scene.yard.cuts.keys())
  if trials.can_get_there(alone, goal) { return in_the_way }

  if trials.route_to(what_if.shrunk(alone), goal) is some(route) {
    return "{tight_spot(alone, route)}, and the train needs {scene.room_needed()} m."
  }

  if trials.is_spent() {
    "No way through was found."
  } else {
    "The tracks don't lead there from the train."
  }
}

fn cause_of_delivery(
  edit trials: Trials,
  scene: Scene,
  wagons: Int,
  goal: Goal,
  hitch: Hitch,
) -> Text {
  if not trials.can_get_there(scene, goal) {
    return "The train can't get there with either end first. {cause_of_move(edit trials, scene, goal)}"
  }

  end = if goal.lead == :front { "wagons" } else { "locomotive" }
  "The train can get there, but only with its {end} first. {why_no_run_round(scene, wagons, hitch)}"
}

fn why_no_run_round(scene: Scene, wagons: Int, hitch: Hitch) -> Text {
  if wagons < scene.train.wagon_count() {
    "The locomotive may only run round if all the wagons are to be left."
  } else if hitch == :coming_up {
    "There's nowhere for the locomotive to run round its wagons."
  } else {
    "The locomotive can run round its wagons, but can't then take them there."
  }
}

fn cause_of_coupling_on(
  edit trials: Trials,
  scene: Scene,
  wagons: Int,
  goal: Goal,
  hitch: Hitch,
) -> Text {
  if trials.could_couple_on(scene, goal) {
    only = "The train can reach the wagons that are there, but only with its locomotive first."
    return "{only} {why_no_run_round(scene, wagons, hitch)}"
  }

  track = scene.yard.tracks[goal.track]
  ways_in = [true, false]
    .map(is_forward => Run.of(goal.track, track, is_forward))
    .filter(run => not scene.yard.is_dead_end(run.from))
  bars = ways_in.filter_map(run => bar_to_coupling_on(scene, run))
  if bars is [first, second] {
    return if first == second { first } else { "{first} {second}" }
  }

  if bars is [bar] {
    return if ways_in.size == 1 {
      bar
    } else {
      "{bar} The train can't get to the track's other end."
    }
  }

  // There's room to couple on, even if the track is too short for a Move.
  why = cause_on_the_way(edit trials, what_if.with_room_on(scene, goal.track), goal)
  "The train can't reach the wagons that are there with either end first. {why}"
}

// What would keep a train that came in by this run from coupling on.
fn bar_to_coupling_on(scene: Scene, run: Run) -> Text? {
  cut = try scene.first_parked(run)
  name = name_on_track(scene.yard, cut)
  match scene.bar_to_coupling(cut) {
    some(:has_locomotive) => return "{name} has a locomotive, so wagons can't be coupled on to it."
    some(:too_many(count)) => return "The train and {name} have {count} vehicles, and no more than {max_vehicles} can be coupled together."
    none => {}
  }

  (room, need) = (scene.room_in([run]), scene.room_to_couple_on())
  if room >= need { return none }
  (track, entrance) = (scene.yard.tracks[run.track].name, landmark(scene.yard, run.from))
  "{track} has {room} m from {entrance} up to {name}, and the train needs {need} m."
}

fn cause_of_fetch(edit trials: Trials, scene: Scene, id: CutId, goal: Goal, hitch: Hitch) -> Text {
  alone = what_if.without(scene, scene.yard.cuts.keys().filter(other => other != id))
  if hitch == :coming_up {
    how = if scene.train.has_wagons() { " with its own wagons first" } else { "" }
    part = "The train can't reach the wagons{how}."
    unhindered = trials.plan(alone, :fetch(id), goal)
    return if unhindered is :found(_) | :no_route(:going_on) { "{part} {in_the_way}" } else { part }
  }

  part = "The train can reach the wagons, but can't take them there."
  (track, need) =
    (scene.yard.tracks[goal.track], scene.room_needed() + scene.yard.cuts[id].length())
  if track.length < need {
    return "{part} {track.name} is {track.length} m long, and the longer train needs {need} m."
  }

  either_end = Goal { track: goal.track }
  if trials.works(scene, :fetch(id), either_end) { return "{part} {other_end_first}" }
  if trials.works(alone, :fetch(id), either_end) { "{part} {in_the_way}" } else { part }
}

fn clear_the_way(edit trials: Trials, scene: Scene, errand: Errand, goal: Goal) -> Text? {
  var names = List<Text>()
  for id, cut in scene.yard.cuts {
    if id == scene.train_id or errand == :fetch(id) { continue }
    if trials.works(what_if.without(scene, [id]), errand, goal) {
      names.push("{name_on_track(scene.yard, cut)} off {scene.yard.tracks[cut.track].name}")
    }
  }

  if names.is_empty() { none } else { "Clear {listed(names, last_word: "or")}." }
}

fn leave_all(edit trials: Trials, scene: Scene, errand: Errand, goal: Goal) -> Text? {
  all = scene.train.wagon_count()
  with_all = if errand is :couple_on(_) { Errand.couple_on(all) } else { Errand.deliver(all) }
  if errand == with_all or not trials.works(scene, with_all, goal) { return none }
  "Deliver all {all} wagons, so that the locomotive may run round them."
}

// Uncoupled wagons are often in the way, so this says whether they may be left standing.
fn shorten(edit trials: Trials, scene: Scene, errand: Errand, goal: Goal) -> Text? {
  for kept in reverse 1..scene.cut().vehicles.size {
    (front, rear) = scene.cut().divided(kept)
    shorter = what_if.with_cut(scene, scene.train_id, front)
    if not trials.works(shorter, errand, goal) { continue }

    wagons = rear.vehicles.size.with_noun("wagon", "wagons")
    track = scene.yard.tracks[rear.track].name
    aim = "to make the train {front.length()} m long"
    if trials.works(what_if.with_cut(shorter, parking.unused_id(scene.yard), rear), errand, goal) {
      return "Leave {wagons} from the rear standing on {track}, {aim}."
    }

    them = if rear.vehicles.size == 1 { "it" } else { "them" }
    return "Uncouple {wagons} from the rear and clear {them} off {track}, {aim}."
  }

  none
}

// Names a place on a smaller train's route that's too tight for this one.
fn tight_spot(scene: Scene, route: Route) -> Text {
  for move in route.moves[..route.reversal_count()] {
    room = scene.room_from(move.berth()[0])
    if room < scene.room_needed() {
      return "Switch {scene.yard.points[move.cleared_point()].label()} has {room} m to reverse in"
    }
  }

  "A loop on the way is too short"
}

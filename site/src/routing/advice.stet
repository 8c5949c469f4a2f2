// When there's no route, finds out why by searching again with one thing changed.
import /site/src/model/cut { Cut, CutId, Vehicle, max_vehicles }
import /site/src/model/parking
import /site/src/model/track { Track, as_read }
import /site/src/model/yard { Yard }
import ./card { landmark, listed }
import ./dispatch { Errand, Hitch }
import ./frontier { Start }
import ./move { Run }
import ./scene { Scene }
import ./search { Goal }
import ./trip { Route }

pub data Advice { cause: Text, remedies: List<Text> }

pub fn advise(scene: Scene, errand: Errand, goal: Goal, hitch: Hitch) -> Advice {
  var trials = Trials { budget: dispatch.budget_for(errand) }
  cause = match errand {
    :move => trials.cause(scene, goal)
    :deliver(wagons) => trials.cause_of_delivery(scene, wagons, goal, hitch)
    :couple_on(wagons) => trials.cause_of_coupling_on(scene, wagons, goal, hitch)
    :fetch(cut) => trials.cause_of_fetch(scene, cut, goal, hitch)
  }

  // A shorter train would be without the very wagons that are to be delivered.
  remedies = [
    trials.clear_the_way(scene, errand, goal),
    if errand is :deliver(_) | :couple_on(_) {
      trials.leave_all(scene, errand, goal)
    } else {
      trials.shorten(scene, errand, goal)
    },
  ]

  Advice { cause, remedies: remedies.filter_map(remedy => remedy) }
}

const in_the_way = "Parked vehicles are in the way, or leave too little room."
const other_end_first = "It can get there, but only with its other end first."

// The searches share one budget.
type Trials { budget: Int }

fn Trials.works(edit self, scene: Scene, errand: Errand, goal: Goal) -> Bool {
  // Looking for a run-round is slow, and hardly ever helps a train that can't get there at all.
  if errand is :deliver(_) and not @can_get_there(scene, goal) { return false }
  if errand is :couple_on(_) and not @could_couple_on(scene, goal) { return false }
  dispatch.plan_within(scene, errand, goal, edit @budget) is :found(_)
}

// A route with either end first. A search that runs out of budget finds none.
fn Trials.route_to(edit self, scene: Scene, goal: Goal) -> Route? {
  search.route_to(Frozen.of(scene), Goal { track: goal.track }, edit @budget) catch _ { none }
}

fn Trials.can_get_there(edit self, scene: Scene, goal: Goal) -> Bool {
  @route_to(scene, goal) is not none
}

// Whether the train could couple on as it stands, or if it faced the other way.
fn Trials.could_couple_on(edit self, scene: Scene, goal: Goal) -> Bool {
  other_way = Cut { ..scene.cut(), faces_forward: not scene.cut().faces_forward }
  starts =
    [scene, with_cut(scene, scene.train_id, other_way)].map(it => Start { scene: Frozen.of(it) })
  found = search.best_from(starts, Goal { track: goal.track }, :couple_on, edit @budget) catch _ {
    return false
  }

  found is not none
}

fn Trials.cause(edit self, scene: Scene, goal: Goal) -> Text {
  track = scene.yard.tracks[goal.track]
  if track.length < scene.room_needed() {
    return "{track.name} is {track.length} m long, and the train needs {scene.room_needed()} m."
  }

  if @can_get_there(scene, goal) { other_end_first } else { @cause_on_the_way(scene, goal) }
}

// Why a train can't get onto a track that's long enough for it.
fn Trials.cause_on_the_way(edit self, scene: Scene, goal: Goal) -> Text {
  alone = without(scene, scene.yard.cuts.keys())
  if @can_get_there(alone, goal) { return in_the_way }

  if @route_to(shrunk(alone), goal) is some(route) {
    return "{tight_spot(alone, route)}, and the train needs {scene.room_needed()} m."
  }

  if @budget <= 0 {
    "No way through was found."
  } else {
    "The tracks don't lead there from the train."
  }
}

fn Trials.cause_of_delivery(
  edit self,
  scene: Scene,
  wagons: Int,
  goal: Goal,
  hitch: Hitch,
) -> Text {
  if not @can_get_there(scene, goal) {
    return "The train can't get there with either end first. {@cause(scene, goal)}"
  }

  end = if goal.lead == :front { "wagons" } else { "locomotive" }
  "The train can get there, but only with its {end} first. {why_no_run_round(scene, wagons, hitch)}"
}

fn why_no_run_round(scene: Scene, wagons: Int, hitch: Hitch) -> Text {
  if wagons < scene.train.wagon_count() {
    "The locomotive may only run round if all the wagons are to be left."
  } else if hitch == :coming_up {
    "There's nowhere for the locomotive to run round its wagons."
  } else {
    "The locomotive can run round its wagons, but can't then take them there."
  }
}

fn Trials.cause_of_coupling_on(
  edit self,
  scene: Scene,
  wagons: Int,
  goal: Goal,
  hitch: Hitch,
) -> Text {
  if @could_couple_on(scene, goal) {
    only = "The train can reach the wagons that are there, but only with its locomotive first."
    return "{only} {why_no_run_round(scene, wagons, hitch)}"
  }

  track = scene.yard.tracks[goal.track]
  ways_in = [true, false]
    .map(is_forward => Run.of(goal.track, track, is_forward))
    .filter(run => not scene.yard.is_dead_end(run.from))
  bars = ways_in.filter_map(run => bar_to_coupling_on(scene, run))
  if bars is [first, second] {
    return if first == second { first } else { "{first} {second}" }
  }

  if bars is [bar] {
    return if ways_in.size == 1 {
      bar
    } else {
      "{bar} The train can't get to the track's other end."
    }
  }

  // There's room to couple on, even if the track is too short for a Move.
  var yard = scene.yard
  yard.put_track(goal.track, Track {
    ..track,
    length: max(track.length, scene.room_needed()),
  }) catch _ {
    panic("a track can always be made longer")
  }

  why = @cause_on_the_way(Scene(yard, scene.train_id), goal)
  "The train can't reach the wagons that are there with either end first. {why}"
}

// What would keep a train that came in by this run from coupling on.
fn bar_to_coupling_on(scene: Scene, run: Run) -> Text? {
  cut = try scene.first_parked(run)
  name = name_on_track(scene.yard, cut)
  match scene.bar_to_coupling(cut) {
    some(:has_locomotive) => return "{name} has a locomotive, so wagons can't be coupled on to it."
    some(:too_many(count)) => return "The train and {name} have {count} vehicles, and no more than {max_vehicles} can be coupled together."
    none => {}
  }

  (room, need) = (scene.room_in([run]), scene.room_to_couple_on())
  if room >= need { return none }
  (track, entrance) = (scene.yard.tracks[run.track].name, landmark(scene.yard, run.from))
  "{track} has {room} m from {entrance} up to {name}, and the train needs {need} m."
}

fn Trials.cause_of_fetch(edit self, scene: Scene, id: CutId, goal: Goal, hitch: Hitch) -> Text {
  alone = without(scene, scene.yard.cuts.keys().filter(other => other != id))
  if hitch == :coming_up {
    how = if scene.train.has_wagons() { " with its own wagons first" } else { "" }
    part = "The train can't reach the wagons{how}."
    unhindered = dispatch.plan_within(alone, :fetch(id), goal, edit @budget)
    return if unhindered is :found(_) | :no_route(:going_on) { "{part} {in_the_way}" } else { part }
  }

  part = "The train can reach the wagons, but can't take them there."
  (track, need) =
    (scene.yard.tracks[goal.track], scene.room_needed() + scene.yard.cuts[id].length())
  if track.length < need {
    return "{part} {track.name} is {track.length} m long, and the longer train needs {need} m."
  }

  either_end = Goal { track: goal.track }
  if @works(scene, :fetch(id), either_end) { return "{part} {other_end_first}" }
  if @works(alone, :fetch(id), either_end) { "{part} {in_the_way}" } else { part }
}

fn Trials.clear_the_way(edit self, scene: Scene, errand: Errand, goal: Goal) -> Text? {
  var names = List<Text>()
  for id, cut in scene.yard.cuts {
    if id == scene.train_id or errand == :fetch(id) { continue }
    if @works(without(scene, [id]), errand, goal) {
      names.push("{name_on_track(scene.yard, cut)} off {scene.yard.tracks[cut.track].name}")
    }
  }

  if names.is_empty() { none } else { "Clear {listed(names, last_word: "or")}." }
}

// Cuts may share a name, but no two vehicles share a number.
pub fn name_on_track(yard: Yard, cut: Cut) -> Text {
  alike = yard.cuts_on(cut.track).count(id => as_read(yard.cuts[id].name) == as_read(cut.name))
  if alike > 1 { "{cut.name} (with {cut.vehicles[0].title()})" } else { cut.name }
}

fn Trials.leave_all(edit self, scene: Scene, errand: Errand, goal: Goal) -> Text? {
  all = scene.train.wagon_count()
  with_all = if errand is :couple_on(_) { Errand.couple_on(all) } else { Errand.deliver(all) }
  if errand == with_all or not @works(scene, with_all, goal) { return none }
  "Deliver all {all} wagons, so that the locomotive may run round them."
}

// Uncoupled wagons are often in the way, so this says whether they may be left standing.
fn Trials.shorten(edit self, scene: Scene, errand: Errand, goal: Goal) -> Text? {
  for kept in reverse 1..scene.cut().vehicles.size {
    (front, rear) = scene.cut().divided(kept)
    shorter = with_cut(scene, scene.train_id, front)
    if not @works(shorter, errand, goal) { continue }

    wagons = rear.vehicles.size.with_noun("wagon", "wagons")
    track = scene.yard.tracks[rear.track].name
    aim = "to make the train {front.length()} m long"
    if @works(with_cut(shorter, parking.unused_id(scene.yard), rear), errand, goal) {
      return "Leave {wagons} from the rear standing on {track}, {aim}."
    }

    them = if rear.vehicles.size == 1 { "it" } else { "them" }
    return "Uncouple {wagons} from the rear and clear {them} off {track}, {aim}."
  }

  none
}

// Names a place on a smaller train's route that's too tight for this one.
fn tight_spot(scene: Scene, route: Route) -> Text {
  for move in route.moves[..route.reversal_count()] {
    room = room_from(scene, move.berth()[0])
    if room < scene.room_needed() {
      return "Switch {scene.yard.points[move.cleared_point()].label()} has {room} m to reverse in"
    }
  }

  "A loop on the way is too short"
}

// The length of the longest line that begins with this run. It stops counting at the room needed.
fn room_from(scene: Scene, first: Run) -> Int {
  var longest = Map<Run, Int>()
  var open: List<(Run, Int)> = [(first, first.length)]
  while open.pop() is some((run, room)) {
    if room >= scene.room_needed() { return room }
    if room <= (longest.get(run) else 0) { continue }
    longest[run] = room
    for id in scene.yard.tracks_at(run.to) {
      next = Run.leaving(run.to, id, scene.yard.tracks[id])
      if scene.can_cross(run, next) { open.push((next, room + next.length)) }
    }
  }

  longest.values().max() else first.length
}

fn without(scene: Scene, cuts: [CutId]) -> Scene {
  var yard = scene.yard
  for id in cuts {
    if id != scene.train_id { yard.remove_cut(id) }
  }

  Scene(yard, scene.train_id)
}

// The cut has to stand on rails that the whole train stood on.
fn with_cut(scene: Scene, id: CutId, cut: Cut) -> Scene {
  var yard = scene.yard
  yard.put_cut(id, cut) catch _ { panic("a part of a train fits where all of it did") }
  Scene(yard, scene.train_id)
}

// The same scene with the smallest train that there can be.
fn shrunk(scene: Scene) -> Scene {
  tiny = Cut { ..scene.cut(), vehicles: [Vehicle { ..scene.cut().vehicles[0], length: 3 }] }
  var yard = with_cut(scene, scene.train_id, tiny).yard
  yard.clearance = 1
  Scene(yard, scene.train_id)
}

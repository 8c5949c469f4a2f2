// What the move card tells the crew about a route.
import /site/src/drawing/sides { Side }
import /site/src/model/cut { Vehicle }
import /site/src/model/track { PointId, TrackId }
import ./card_rules
import ./consist
import ./move { End, Move, Run, length_of }
import ./place { Place }
import ./rules
import ./scene { Scene }
import ./train { Train }
import ./trip { Route }
import ./wording { landmark, listed }

pub data Setting {
  at: Size,  // The switch is at the start of the run that has this index in the move's path.
  switch: PointId,
  branch: TrackId,
  side: Side,
  is_repeat: Bool,  // The train has been over this switch earlier in the same move.
}

pub data Step { direction: Text, distance: Int, settings: List<Setting>, stop: Text, room: Text? }

// `order` has the vehicles as they come onto the destination.
pub data Card { arrival: Text, order: List<Vehicle>, steps: List<Step>, warning: Text? }

pub fn Card.new(route: Route) -> Card {
  claim result.steps.size == route.moves.size
  claim every i, move in route.moves { card_rules.describes(route.scene, move, result.steps[i]) }
  claim route.moves.last() is some(last)
    and card_rules.announces(route.scene.train.vehicles, last.lead, result)

  (train, lead) = (route.scene.train, route.arriving_end())
  Card {
    arrival: arrival(train, lead),
    order: consist.passing_order(train.vehicles, lead),
    steps: route.moves.map(move => step_for(route.scene, move)),
    warning: warning(route),
  }
}

fn warning(route: Route) -> Text? {
  scene = route.scene
  if route.last_move().couples_to() is not none { return none }
  if route.arriving_end() == :rear or not scene.train.has_wagons() { return none }

  // A joint gives no way out, so this looks on as far as the next switch, or once round a ring.
  var run = route.last_move().berth()[0]
  loop {
    if scene.first_parked(run) is not none or scene.yard.is_dead_end(run.to) {
      return "The locomotive will be shut in between its wagons and {limit_of(scene, run)}."
    }

    [next] = scene.yard.tracks_at(run.to).filter(id => id != run.track) else return none
    if next == route.destination() { return none }
    run = Run.leaving(run.to, next, scene.yard.tracks[next])
  }
}

pub fn direction(train: Train, lead: End) -> Text {
  if not train.has_wagons() {
    return if lead == :front { "Forward" } else { "Backward" }
  }

  if lead == :front { "Locomotive first" } else { "Wagons first" }
}

fn arrival(train: Train, lead: End) -> Text {
  if not train.has_wagons() { return "The locomotive arrives {lead.name} first" }

  if lead == :front { return "The locomotive arrives first" }
  "The wagons arrive first, led by {train.vehicles[train.vehicles.size - 1].title()}"
}

fn step_for(scene: Scene, move: Move) -> Step {
  proved require rules.keeps_to_the_rails(scene, move.path)
  claim card_rules.describes(scene, move, result)

  Step {
    direction: direction(scene.train, move.lead),
    distance: move.distance(),
    settings: settings(scene, move),
    stop: describe_stop(scene, move),
    room: describe_room(scene, move),
  }
}

// The switches that are ahead of the train when it sets off, in the order that it comes to them.
fn settings(scene: Scene, move: Move) -> List<Setting> {
  proved require rules.keeps_to_the_rails(scene, move.path)
  claim card_rules.sets_the_way(scene, move, result)

  head = move.start + scene.train.length()
  var found = List<Setting>()
  for i in 1..move.path.size {
    invariant every setting in found {
      setting.at < i and card_rules.is_right(scene, move, setting)
    }

    invariant every k in 1..found.size { found[k - 1].at < found[k].at }
    invariant every at in 1..i {
      if card_rules.is_switch_ahead(scene, move, at) {
        any setting in found { setting.at == at }
      }
    }

    (before, after) = (move.path[i - 1], move.path[i])
    switch = after.from
    if not scene.yard.is_switch(switch) or length_of(move.path[..i]) < head { continue }

    branch = if scene.yard.points[switch].toe == before.track { after.track } else { before.track }
    is_repeat = has_been_over(scene, move, i)
    found.push(Setting {
      at: i,
      switch,
      branch,
      side: sides.side_of(scene.yard, switch, branch),
      is_repeat,
    })
  }

  found
}

// After a reversal, a path may begin with a switch that the train stopped just short of, and that
// doesn't count. One that it came through just before it coupled does.
fn has_been_over(scene: Scene, move: Move, at: Size) -> Bool {
  claim result == card_rules.is_passed_again(scene, move, at)

  for i in 1..at {
    if move.path[i].from != move.path[at].from { continue }
    if length_of(move.path[..i]) > move.start or scene.train.place.goes_on_in(move) { return true }
  }

  false
}

fn describe_stop(scene: Scene, move: Move) -> Text {
  yard = scene.yard
  under_train = Place.along(move, move.stop(), scene.train.length()).runs
  tracks = listed(under_train.map(run => "{yard.tracks[run.track].name}"))
  last = move.path[move.path.size - 1]
  if move.couples_to() is some(id) {
    return "Stop on {tracks}, touching {last.order_of(yard.cuts[id])[0].title()}."
  }

  if move.past > yard.clearance {
    return "Stop on {tracks}, head {yard.clearance} m short of {limit_of(scene, last)}."
  }

  "Stop on {tracks}, tail {yard.clearance} m past {landmark(yard, move.cleared_point())}."
}

// A train that couples on stays where it has coupled, so it needs room there. One that's to take
// the cut away needs none.
fn describe_room(scene: Scene, move: Move) -> Text? {
  needed = match move.purpose {
    :stop => scene.room_needed()
    :couple(_) => return none
    :couple_on(_) => scene.room_to_couple_on()
  }

  berth = move.berth()
  limit = limit_of(scene, berth[berth.size - 1])
  "Needs {needed} m, and has {scene.room_in(berth)} m up to {limit}."
}

// The first thing that a train comes to on this run.
fn limit_of(scene: Scene, run: Run) -> Text {
  scene.first_parked(run).map(cut => "{cut.name}") else landmark(scene.yard, run.to)
}

// A stage is one part of a job: a route to a stop or to a coupling, or an uncoupling. These
// functions are the only way to make one.
import /site/src/model/cut { Cut, CutId, Vehicle }
import /site/src/model/parking
import ./arrival
import ./job_rules
import ./move { Run, length_of }
import ./place { Place }
import ./scene { Scene }
import ./stage_rules
import ./train { Train }
import ./trip { Route }

// To `leave_coupled_on` is to uncouple just after a coupling, and leave that cut longer than it
// was.
pub type Action = park(Route) | couple(Route) | uncouple(wagons: CutId) | leave_coupled_on(CutId)

pub type Stage {
  pub readonly before: Frozen<Scene>,
  pub readonly action: Action,
  pub readonly after: Frozen<Scene>,
}
  claim stage_rules.does_just(@before, @action, @after)
  claim stage_rules.keeps_every_vehicle(@before, @after)

pub fn Stage.park(take route: Route) -> Stage {
  proved require route.last_move().couples_to() is none
  claim identical(result.before, route.scene)
    and result.action is :park(driven)
    and identical(driven, route)

  var yard = route.scene.yard
  arrival.carry_out(edit yard, route) catch _ { panic("a route's own yard never refuses it") }
  Stage {
    before: route.scene,
    after: Frozen.of(Scene(yard, route.scene.train_id)),
    action: :park(route),
  }
}

// Couples to the cut that the route ends against.
pub fn Stage.couple(take route: Route) -> Stage? {
  (scene, last) = (copy route.scene, copy route.last_move())
  id = try last.couples_to()
  cut = scene.yard.cuts[id]
  if not scene.can_couple_to(cut) { return none }

  vehicles = scene.train.vehicles + last.berth()[0].order_of(cut)

  // A train still stands over any point that it isn't the clearance past.
  first = run_under(last.path, last.stop() - scene.yard.clearance)
  start = last.stop() - length_of(last.path[..first])

  // The end that came last is the front, even if that was the rear of a lone locomotive.
  place = Place { runs: last.path[first..], start, lead: :rear }
  train = Train { name: scene.train.name, vehicles, place }

  var yard = scene.yard
  yard.remove_cut(id)
  after = Frozen.of(Scene.standing(yard, scene.train_id, train))
  Stage { before: scene, action: :couple(route), after }
}

// The index of the run that has the meter which begins this far along a path, or else the first.
fn run_under(path: [Run], meters: Int) -> Size {
  claim result < path.size and meters < length_of(path[..result + 1])
  claim result == 0 or length_of(path[..result]) <= meters

  var index: Size = 0
  while length_of(path[..index + 1]) <= meters { index += 1 }
  index
}

// Makes a new cut of this many wagons from the rear of a parked train.
pub fn Stage.uncouple(scene: Frozen<Scene>, wagons: Int) -> Stage? {
  claim if result is some(stage) {
    identical(stage.before, scene) and job_rules.leaves(stage, wagons)
  }

  if not scene.is_parked() or not 0 < wagons <= scene.train.wagon_count() { return none }

  (front, rear) = scene.cut().divided(scene.train.vehicles.size - wagons)
  (id, name) =
    (parking.unused_id(scene.yard), parking.unused_name(scene.yard, rear.vehicles[0].kind))
  after = Frozen.of(parted(scene, front, id, Cut { ..rear, name }))
  Stage { before: scene, action: :uncouple(id), after }
}

// Parks the two parts of a train. The rear one takes this id.
fn parted(scene: Scene, front: Cut, id: CutId, rear: Cut) -> Scene {
  proved require not scene.yard.cuts.has(id)
  claim every vehicle: Vehicle {
    stage_rules.tally(result, vehicle) + scene.train.vehicles.count(it => it == vehicle)
      == stage_rules.tally(scene, vehicle)
        + front.vehicles.count(it => it == vehicle)
        + rear.vehicles.count(it => it == vehicle)
  }

  var yard = scene.yard
  {
    yard.put_cut(scene.train_id, front)
    yard.put_cut(id, rear)
  } catch _ {
    panic("the parts of a train fit where all of it did")
  }

  Scene(yard, scene.train_id)
}

// Parks a train that has just coupled to a cut and is wholly on its track. That cut stays where it
// was, and gains this many of the train's own wagons.
pub fn Stage.leave_coupled_on(coupling: Stage, wagons: Int) -> Stage? {
  claim if result is some(stage) {
    identical(stage.before, coupling.after)
      and stage.action is :leave_coupled_on(id)
      and job_rules.couples_to(coupling, id)
      and job_rules.couples_on(coupling.before, stage.after, id, wagons)
      and stage.after.cut().track == coupling.before.yard.cuts[id].track
  }

  :couple(route) = coupling.action else return none
  id = try route.last_move().couples_to()
  (scene, standing) = (copy coupling.after, route.scene.yard.cuts[id])
  (train, kept) = (scene.train, route.scene.train.vehicles.size - wagons)
  [run] = train.place.runs else return none
  if wagons <= 0 or kept <= 0 { return none }

  front = run.cut_at(train.place.start, train.name, train.vehicles[..kept], not run.is_forward)
  near = train.place.start + front.length()
  joined = run.cut_at(near, standing.name, train.vehicles[kept..], standing.faces_forward)

  // The train stopped touching the cut, so what it leaves ends just where the cut did.
  spec own = route.scene.train.vehicles
  prove train.place.start + route.scene.train.length() == run.span_of(standing).near
  prove train.length() == route.scene.train.length() + standing.length()
  proof grows_at_near_end(run, standing, joined, own[kept..])

  after = Frozen.of(parted(scene, front, id, joined))

  // Only the train and that cut have changed, and between them they have all of its vehicles.
  prove identical(route.scene, coupling.before) and id != scene.train_id
  prove scene.train_id == route.scene.train_id
  prove after.yard.cuts.get(id) == joined and after.cut() == front
  prove job_rules.has_same_cuts(coupling.before, scene, id)
  prove job_rules.has_same_cuts(coupling.before, after, id)
  prove every vehicle: Vehicle {
    front.vehicles.count(it => it == vehicle) + joined.vehicles.count(it => it == vehicle)
      == train.vehicles.count(it => it == vehicle)
  }

  Stage { before: scene, action: :leave_coupled_on(id), after }
}

proof fn grows_at_near_end(run: Run, was: Cut, now: Cut, added: [Vehicle]) {
  require (now.track, now.faces_forward) == (was.track, was.faces_forward)
  require run.order_of(now) == added + run.order_of(was)
  require run.span_of(now).far == run.span_of(was).far
  claim job_rules.stays_put(was, now) and now.vehicles.size == was.vehicles.size + added.size
}

pub fn Stage.route(self) -> read Route? {
  match @action {
    :park(route) | :couple(route) => route
    :uncouple(_) | :leave_coupled_on(_) => none
  }
}

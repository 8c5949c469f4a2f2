// What a stage of a job must never get wrong. These definitions never run, and stage.stet proves
// that every stage meets them.
import /site/src/model/cut { CutId, Vehicle }
import ./arrival
import ./move { length_of }
import ./scene { Scene }
import ./stage { Action }
import ./trip { Route }

// How many times a vehicle is in the train, or parked anywhere else.
pub spec fn tally(scene: Scene, vehicle: Vehicle) -> Int {
  scene.yard.cuts.values().sum(cut => cut.vehicles.count(it => it == vehicle))
    - scene.cut().vehicles.count(it => it == vehicle)
    + scene.train.vehicles.count(it => it == vehicle)
}

// No vehicle is lost or doubled, and the train has the same name and the same locomotive.
pub spec fn keeps_every_vehicle(before: Scene, after: Scene) -> Bool {
  (every vehicle: Vehicle { tally(after, vehicle) == tally(before, vehicle) })
    and after.train_id == before.train_id
    and after.train.name == before.train.name
    and after.train.vehicles[0] == before.train.vehicles[0]
}

// Nothing has changed but the train, and any cut that it coupled to or left.
spec fn leaves_the_rest(before: Scene, after: Scene, wagons: CutId?) -> Bool {
  identical(after.yard.tracks, before.yard.tracks)
    and identical(after.yard.points, before.yard.points)
    and (after.yard.name, after.yard.clearance) == (before.yard.name, before.yard.clearance)
    and every id: CutId {
      id == before.train_id or wagons == id or after.yard.cuts.get(id) == before.yard.cuts.get(id)
    }
}

spec fn parks(route: Route, after: Scene) -> Bool {
  route.last_move().couples_to() is none
    and after.is_parked()
    and after.cut() == arrival.parked_train(route)
    and after.cut().track == route.destination()
    and leaves_the_rest(route.scene, after, none)
}

// The wagons go behind the train, beginning with the one that it touched. The locomotive is at the
// other end, just where it stopped, and the train stands on the rails that it came by. Those take
// in every point that it isn't yet the clearance past, and rules.sets_off keeps it to them.
spec fn couples(route: Route, after: Scene) -> Bool {
  last = route.last_move()
  id = last.couples_to() else return false
  cut = route.scene.yard.cuts.get(id) else return false
  own = route.scene.train.vehicles
  behind = last.path.size - after.train.place.runs.size
  (every vehicle in cut.vehicles { vehicle.kind != :locomotive })
    and (if last.path[last.stand].is_forward == cut.faces_forward {
      after.train.vehicles == own + cut.vehicles.reversed()
    } else {
      after.train.vehicles == own + cut.vehicles
    })
    and after.train.place.lead == :rear
    and behind >= 0
    and after.train.place.runs == last.path[behind..]
    and length_of(last.path[..behind]) + after.train.place.start == last.stop()
    and (behind == 0 or after.train.place.start >= route.scene.yard.clearance)
    and not after.yard.cuts.has(id)
    and leaves_the_rest(route.scene, after, id)
}

// The two parts have the train's vehicles in order, and stand just where they did.
spec fn uncouples(before: Scene, id: CutId, after: Scene) -> Bool {
  (whole, front) = (before.cut(), after.cut())
  rear = after.yard.cuts.get(id) else return false
  (near, far) = if whole.faces_forward { (rear, front) } else { (front, rear) }
  before.is_parked()
    and after.is_parked()
    and not before.yard.cuts.has(id)
    and front.vehicles + rear.vehicles == whole.vehicles
    and (every part in [front, rear] {
      part.track == whole.track and part.faces_forward == whole.faces_forward
    })
    and near.offset == whole.offset
    and far.offset == near.end_offset()
    and leaves_the_rest(before, after, id)
}

// The same for a train that stands wagons first where it coupled. What it leaves may face either
// way.
spec fn leaves_coupled_on(before: Scene, id: CutId, after: Scene) -> Bool {
  [run] = before.train.place.runs else return false
  front = after.cut()
  rear = after.yard.cuts.get(id) else return false
  before.train.place.lead == :rear
    and after.is_parked()
    and not before.yard.cuts.has(id)
    and front.vehicles + run.order_of(rear) == before.train.vehicles
    and (front.track, rear.track) == (run.track, run.track)
    and front.faces_forward != run.is_forward
    and run.span_of(front).near == before.train.place.start
    and run.span_of(rear).near == run.span_of(front).far
    and leaves_the_rest(before, after, id)
}

pub spec fn does_just(before: Frozen<Scene>, action: Action, after: Scene) -> Bool {
  match action {
    :park(route) => identical(route.scene, before) and parks(route, after)
    :couple(route) => identical(route.scene, before) and couples(route, after)
    :uncouple(id) => uncouples(before, id, after)
    :leave_coupled_on(id) => leaves_coupled_on(before, id, after)
  }
}

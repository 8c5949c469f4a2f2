// Where the things that stand on or beside the tracks are drawn.
import /site/src/model/cut { Cut, Vehicle }
import /site/src/model/track { PointId }
import /site/src/model/vector { Vector }
import /site/src/model/wiring
import /site/src/model/yard { Yard }
import /site/src/routing/coupling
import /site/src/routing/move { End, Run }
import ./curve { Curve, Pose }
import ./layout { Layout, pose_of }

// Its pose faces the front of its cut, and its length is in grid squares.
pub data Car { vehicle: Vehicle, pose: Pose, length: F64 }

// A cut whose tail is this many meters along a path.
pub fn cars_on(layout: Layout, cut: Cut, path: [Run], tail: F64, lead: End) -> List<Car> {
  List.filled_by(cut.vehicles.size, index => {
    place = coupling.place_of(cut.vehicles, index, lead)
    line = layout.trace(path, tail + F64(place.near), tail + F64(place.far))
    chord = line[line.size - 1].minus(line[0])
    heading = chord.unit().times(if lead == :front { 1.0 } else { -1.0 })
    pose = Pose { at: line[0].plus(chord.times(0.5)), heading }
    Car { vehicle: cut.vehicles[index], pose, length: chord.length() }
  })
}

pub fn parked_cars(yard: Yard, layout: Layout, cut: Cut) -> List<Car> {
  run = Run.of(cut.track, yard.tracks[cut.track], cut.faces_forward)
  cars_on(layout, cut, [run], F64(run.span_of(cut).near), :front)
}

pub type Anchor = start | middle | end
pub data Caption { at: Vector, anchor: Anchor }

// A track's name goes above it where it's level, and beside it where it's steep.
pub fn caption_of(curve: Curve) -> Caption {
  pose = curve.straight().map(straight => straight.0) else curve.pose(0.5)
  at = pose.beside(if pose.heading.x > 0.0 { -0.8 } else { 0.8 })
  if pose.heading.y.abs() < 0.3 { return Caption { at, anchor: :middle } }
  Caption { at, anchor: if at.x > pose.at.x { :start } else { :end } }
}

// A switch's number goes on the side that its branches lean away from.
pub fn badge_of(yard: Yard, switch: PointId) -> Vector {
  pose = pose_of(yard, switch)
  branches = yard.tracks_at(switch).filter(id => yard.points[switch].toe != id)
  lean = branches.sum(id => pose.heading.cross(wiring.bearing(yard, switch, id)))
  pose.beside(if lean > 0.0 { -0.95 } else { 0.95 })
}

// The middle and the length of a quay's edge. The water is on its right, away from the yard.
pub fn waterfront_of(yard: Yard, curve: Curve) -> (Pose, F64) {
  (pose, length) = curve.straight() else (curve.pose(0.5), min(curve.length, 4.0))
  inland = yard.points.values().sum(it => pose.heading.cross(Vector.of(it.spot).minus(pose.at)))
  (Pose { ..pose, heading: pose.heading.times(if inland > 0.0 { -1.0 } else { 1.0 }) }, length)
}

// Gives each track its curve. The branches of a switch leave it side by side and its toe leaves the
// other way, so the drawing shows just the ways that a train can go.
import /site/src/model/track { PointId, TrackId }
import /site/src/model/vector { Vector }
import /site/src/model/wiring { bearing }
import /site/src/model/yard { Yard }
import /site/src/routing/move { Run }
import ./curve { Curve, Pose }

pub data Layout { curves: Map<TrackId, Curve> }

pub fn Layout.new(yard: Yard) -> Layout {
  Layout { curves: Map.of(yard.tracks.keys(), id => (id, curve_of(yard, id))) }
}

// A point faces its toe, along whichever line of the grid is closest.
pub fn pose_of(yard: Yard, id: PointId) -> Pose {
  point = yard.points[id]
  var lean = Vector { x: 0.0, y: 0.0 }
  for track in yard.tracks_at(id) {
    lean = lean.plus(bearing(yard, id, track).times(if point.toe == track { 1.0 } else { -1.0 }))
  }

  is_level = lean.x.abs() * 1.1 >= lean.y.abs()
  heading = if is_level { Vector { ..lean, y: 0.0 } } else { Vector { ..lean, x: 0.0 } }
  Pose { at: Vector.of(point.spot), heading: heading.unit() }
}

fn departure(yard: Yard, point: PointId, track: TrackId) -> Pose {
  pose = pose_of(yard, point)
  if yard.points[point].toe == track {
    pose
  } else {
    Pose { ..pose, heading: pose.heading.times(-1.0) }
  }
}

pub fn curve_of(yard: Yard, id: TrackId) -> Curve {
  track = yard.tracks[id]
  (start, end) = (departure(yard, track.from, id), departure(yard, track.to, id))
  (start_run, end_run) = (straight_run(start, end), straight_run(end, start))
  if start_run == 0.0 or end_run == 0.0 { return Curve.between(start, start_run, end, end_run) }

  // The track shifts sideways, which it could do anywhere. It does so where that's needed most.
  (early, late) = (need_to_bend(yard, track.from, id), need_to_bend(yard, track.to, id))
  if early > late { return Curve.between(start, 0.0, end, end_run) }
  if early < late { return Curve.between(start, start_run, end, 0.0) }
  share = if early > 0 { 0.0 } else { 0.5 }
  Curve.between(start, start_run * share, end, end_run * share)
}

// How far a track can run straight from one end, and still have room to bend to the other.
fn straight_run(from: Pose, to: Pose) -> F64 {
  chord = to.at.minus(from.at)
  facing = from.heading.dot(to.heading)
  shift = max(chord.cross(from.heading).abs(), 2.0)

  // An S bend takes the most room, then a corner, and a U turn needs none between its ends.
  bend = if facing < -0.5 { 1.4 * shift } else if facing < 0.5 { shift } else { 0.0 }
  max(0.0, chord.dot(from.heading) - bend).round_to(3)
}

// Ranks how soon a branch has to bend, so that it isn't drawn on top of the other branch.
fn need_to_bend(yard: Yard, point: PointId, track: TrackId) -> Int {
  toe = yard.points[point].toe
  if toe == track { return 0 }
  other = yard.tracks_at(point).first_where(id => id != track and toe != id) else return 0

  axis = pose_of(yard, point).heading
  (own, theirs) = (axis.cross(bearing(yard, point, track)), axis.cross(bearing(yard, point, other)))
  if own * theirs < 0.0 { 1 } else if own.abs() > theirs.abs() { 2 } else { -1 }
}

fn fraction_of(run: Run, meters: F64) -> F64 {
  share = (meters / F64(run.length)).clamp(0.0, 1.0)
  if run.is_forward { share } else { 1.0 - share }
}

// The line of a path, between two distances along it in meters.
pub fn Layout.trace(self, path: [Run], from: F64, to: F64) -> List<Vector> {
  var corners = List<Vector>(), begins = 0.0
  for run in path {
    ends = begins + F64(run.length)
    if from < ends and begins < to {
      corners += @curves[run.track].part(
        fraction_of(run, from - begins),
        fraction_of(run, to - begins),
      )
    }

    begins = ends
  }

  corners
}

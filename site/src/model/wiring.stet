// The edits that a foreman makes to the tracks. One that fails may leave the yard half changed, so
// make it on a copy.
import ./cut { Cut }
import ./track { Name, Point, PointId, Spot, Track, TrackId, as_read }
import ./vector { Vector }
import ./yard { Refusal, Yard }

// A new track's length is guessed from the drawing, until the foreman enters the real one.
const meters_per_square = 10.0
const sharpest_joint_degrees = 50.0

// Lays a track, and joins it to whatever already ends at those spots.
pub fn lay(edit yard: Yard, start: Spot, end: Spot) -> TrackId {
  if start == end { fail Refusal.spot_is_taken }
  from = point_for(edit yard, start)
  to = point_for(edit yard, end)
  if yard.tracks.any((_, track) => track.touches(from) and track.touches(to)) {
    fail Refusal.already_joined
  }

  id = unused_track_id(yard)
  squares = Vector.of(start).distance_to(Vector.of(end))
  length = (squares * meters_per_square).round().to_int_clamped(1, 9999)
  yard.put_track(id, Track { name: unused_track_name(yard), from, to, length })
  wire(edit yard, from)
  wire(edit yard, to)
  id
}

// Makes a joint at `spot`, this many meters along a track. Whatever is parked stays where it is.
pub fn split(edit yard: Yard, id: TrackId, meters: Int, spot: Spot) {
  whole = copy yard.tracks.get(id) else fail Refusal.missing
  if not 0 < meters < whole.length { fail Refusal.too_short_to_split }
  if yard.point_at(spot) is not none { fail Refusal.spot_is_taken }

  parked = yard.cuts_on(id).map(cut_id => (cut_id, copy yard.cuts[cut_id]))
  beyond = parked.filter(((_, cut)) => cut.end_offset() > meters)
  if beyond.any(((_, cut)) => cut.offset < meters) { fail Refusal.under_wagons }
  for (cut_id, _) in beyond { yard.remove_cut(cut_id) }

  was_toe = yard.points[whole.to].toe == id
  if was_toe { set_toe(edit yard, whole.to, none) }

  joint = point_for(edit yard, spot)
  rest = unused_track_id(yard)
  yard.put_track(id, Track { ..whole, to: joint, length: meters })
  name = unused_track_name(yard)
  yard.put_track(rest, Track { ..whole, name, from: joint, length: whole.length - meters })
  set_toe(edit yard, joint, id)
  if was_toe { set_toe(edit yard, whole.to, rest) }

  for (cut_id, cut) in beyond {
    yard.put_cut(cut_id, Cut { ..cut, track: rest, offset: cut.offset - meters })
  }
}

pub fn move_point(edit yard: Yard, id: PointId, spot: Spot) {
  if yard.point_at(spot) is some(other) and other != id { fail Refusal.spot_is_taken }
  point = copy yard.points.get(id) else fail Refusal.missing
  yard.put_point(id, Point { ..point, spot })
}

pub fn set_toe(edit yard: Yard, id: PointId, toe: TrackId?) {
  yard.put_point(id, Point { ..yard.points[id], toe })
}

// Lets the line that a switch's other two tracks make run through it. Its toe is the one of them
// that leads more nearly away from the branch.
pub fn make_branch(edit yard: Yard, switch: PointId, branch: TrackId) {
  claim if succeeds { yard.points.get(switch)?.toe is some(toe) and toe != branch }
  claim identical(yard.tracks, old yard.tracks)
  claim every id: PointId {
    id == switch or yard.points.get(id) == (old yard).points.get(id)
  }

  line = yard.tracks_at(switch).filter(track => track != branch)
  toe = line.min_by(track => bearing(yard, switch, track).dot(bearing(yard, switch, branch)))
    else panic("a switch has three tracks")
  set_toe(edit yard, switch, toe)
}

pub fn rename_track(edit yard: Yard, id: TrackId, name: Name) {
  if yard.tracks.any((other, track) => other != id and as_read(track.name) == as_read(name)) {
    fail Refusal.name_is_taken
  }

  yard.put_track(id, Track { ..yard.tracks[id], name })
}

pub fn rename_switch(edit yard: Yard, id: PointId, name: Name) {
  if yard.points.any((other, point) => other != id and point.name.map(as_read) == as_read(name)) {
    fail Refusal.name_is_taken
  }

  yard.put_point(id, Point { ..yard.points[id], name })
}

fn point_for(edit yard: Yard, spot: Spot) -> PointId {
  if yard.point_at(spot) is some(existing) { return existing }
  id = PointId(unused_id(yard.points.keys().map(used => Int(used))))
  yard.put_point(id, Point { spot })
  id
}

// Works out how trains pass through a point that has gained a track, and numbers a new switch.
fn wire(edit yard: Yard, id: PointId) {
  set_toe(edit yard, id, likely_toe(yard, id))
  if yard.is_switch(id) {
    name = first_unused("", yard.points.filter_map((_, point) => point.name))
    yard.put_point(id, Point { ..yard.points[id], name })
  }
}

// The toe is the track that leads most nearly away from the others.
fn likely_toe(yard: Yard, id: PointId) -> TrackId? {
  tracks = yard.tracks_at(id)
  if tracks is [a, b] {
    // Two tracks that meet in a sharp V are the branches of a switch that has no toe yet.
    angle = bearing(yard, id, a).turn_to(bearing(yard, id, b)).abs().to_degrees()
    return if angle < sharpest_joint_degrees { none } else { some(a) }
  }

  tracks.min_by(toe => tracks.sum(other => bearing(yard, id, toe).dot(bearing(yard, id, other))))
}

// The direction from a point to the other end of one of its tracks.
pub fn bearing(yard: Yard, from: PointId, track: TrackId) -> Vector {
  far = yard.points[yard.tracks[track].other_end(from)].spot
  Vector.of(far).minus(Vector.of(yard.points[from].spot)).unit()
}

// Which end of a track's drawing one of its points is at.
pub fn end_name(yard: Yard, track: TrackId, end: PointId) -> Text {
  onward = bearing(yard, end, track)
  if onward.x.abs() >= onward.y.abs() {
    return if onward.x > 0.0 { "left" } else { "right" }
  }

  if onward.y > 0.0 { "top" } else { "bottom" }
}

fn unused_track_id(yard: Yard) -> TrackId {
  TrackId(unused_id(yard.tracks.keys().map(used => Int(used))))
}

// The one after the largest, unless a file has used the last that there is.
pub fn unused_id(taken: [Int]) -> Int {
  var id = (taken.max() else 0).checked_add(1) else 1
  while taken.has(id) { id += 1 }
  id
}

fn unused_track_name(yard: Yard) -> Name {
  first_unused("Track ", yard.tracks.map((_, track) => track.name))
}

pub fn first_unused(prefix: Str, taken: [Name]) -> Name {
  readings = Set.of(taken.map(as_read))
  var number = 1
  while readings.has(as_read("{prefix}{number}")) { number += 1 }
  "{prefix}{number}"
}

// Finds what's at a place on the schematic. Distances are in grid squares.
import /site/src/model/cut { CutId }
import /site/src/model/track { PointId, TrackId }
import /site/src/model/vector { Vector }
import /site/src/model/yard { Thing, Yard }
import ./captions
import ./layout { Layout }

// A place on a track, measured from its `from` end, and the way that the track runs there.
pub data Hit { track: TrackId, meters: Int, heading: Vector }

pub fn track_near(yard: Yard, layout: Layout, at: Vector, within: F64) -> Hit? {
  track = try yard.tracks.keys().min_by(id => layout.curves[id].nearest(at).distance)
  nearest = layout.curves[track].nearest(at)
  if nearest.distance > within { return none }
  meters = (nearest.fraction * F64(yard.tracks[track].length)).round().to_int_clamped()
  Hit { track, meters, heading: layout.curves[track].pose(nearest.fraction).heading }
}

fn cut_near(yard: Yard, layout: Layout, at: Vector) -> CutId? {
  hit = try track_near(yard, layout, at, 0.6)
  yard.cuts_on(hit.track).first_where(id => {
    yard.cuts[id].offset <= hit.meters <= yard.cuts[id].end_offset()
  })
}

fn point_near(yard: Yard, at: Vector) -> PointId? {
  id = try yard.points.keys().min_by(it => Vector.of(yard.points[it].spot).distance_to(at))
  is_on_point = Vector.of(yard.points[id].spot).distance_to(at) < 0.7
  is_on_badge = yard.is_switch(id) and captions.badge_of(yard, id).distance_to(at) < 0.6
  if is_on_point or is_on_badge { id } else { none }
}

// A place this near to a track counts as on it.
pub const track_reach = 1.3

pub fn thing_at(yard: Yard, layout: Layout, at: Vector) -> Thing? {
  if cut_near(yard, layout, at) is some(id) { return :cut(id) }
  if point_near(yard, at) is some(id) { return :point(id) }
  :track((try track_near(yard, layout, at, track_reach)).track)
}

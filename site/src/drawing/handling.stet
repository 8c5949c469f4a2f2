// Turns what's done on the schematic into edits of the yard.
import /site/src/model/cut { Cut, CutId }
import /site/src/model/parking
import /site/src/model/track { Spot, TrackId }
import /site/src/model/vector { Vector }
import /site/src/model/wiring
import /site/src/model/yard { Refusal, Yard }
import ./layout { Layout }
import ./picking { Hit }

// Every place on a curve is this near to some spot, and the next row of the grid is further off.
const joining_reach = 0.72

// Lays a track. An end that falls on the middle of another track cuts a switch into that one,
// and is a branch of it.
pub fn lay_track(edit yard: Yard, from: Spot, to: Spot) -> TrackId {
  // Trains can only run along the old line if one of its two parts is the new switch's toe.
  claim if succeeds {
    every id, point in yard.points {
      if not (old yard).points.has(id) and yard.is_switch(id) {
        point.toe is some(toe) and toe != result
      }
    }
  }

  old_points = Set.of(yard.points.keys())

  // Both ends go by the drawing that the foreman saw, which the first split would change.
  drawn = Layout(yard)
  (first, second) = (track_under(yard, drawn, from), track_under(yard, drawn, to))
  if first is some(hit) and second?.track == hit.track { fail Refusal.already_joined }
  if first is some(hit) { wiring.split(edit yard, hit.track, hit.meters, from) }
  if second is some(hit) { wiring.split(edit yard, hit.track, hit.meters, to) }

  laid = wiring.lay(edit yard, from, to)
  switches = yard.points.keys().filter(id => not old_points.has(id) and yard.is_switch(id))
  for at, switch in switches {
    invariant every id, point in yard.points {
      if not old_points.has(id) and yard.is_switch(id) {
        switches[at..].has(id) or (point.toe is some(toe) and toe != laid)
      }
    }

    wiring.make_branch(edit yard, switch, laid)
  }

  laid
}

// The track that has this spot in its middle.
fn track_under(yard: Yard, drawn: Layout, spot: Spot) -> Hit? {
  if yard.point_at(spot) is not none { return none }
  picking.track_near(yard, drawn, Vector.of(spot), joining_reach)
}

// Moves a cut that was picked up at one place to the track that's nearest another. It stays under
// the hand, and goes on facing the same way across the screen.
pub fn carry_cut(edit yard: Yard, layout: Layout, id: CutId, from: Hit, to: Vector) {
  cut = copy yard.cuts.get(id) else fail Refusal.missing
  hit = picking.track_near(yard, layout, to, F64.infinity()) else fail Refusal.missing
  is_flipped = hit.track != from.track and hit.heading.dot(from.heading) < 0.0
  held_at = if is_flipped { cut.end_offset() - from.meters } else { from.meters - cut.offset }
  carried = Cut { ..cut, track: hit.track, faces_forward: cut.faces_forward != is_flipped }
  parking.settle(edit yard, id, carried, hit.meters - held_at)
}

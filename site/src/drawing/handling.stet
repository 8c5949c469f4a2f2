// Turns what's done on the schematic into edits of the yard.
import /site/src/model/track { Spot, TrackId }
import /site/src/model/vector { Vector }
import /site/src/model/wiring
import /site/src/model/yard { Yard }
import ./layout { Layout }
import ./picking

// Every place on a curve is this near to some spot, and the next row of the grid is further off.
const joining_reach = 0.72

// Lays a track. An end that falls on the middle of another track cuts a switch into that one.
pub fn lay_track(edit yard: Yard, from: Spot, to: Spot) -> TrackId {
  for spot in [from, to] {
    if yard.point_at(spot) is not none { continue }
    hit = picking.track_near(yard, Layout(yard), Vector.of(spot), joining_reach) else continue
    wiring.split(edit yard, hit.track, hit.meters, spot)
  }

  wiring.lay(edit yard, from, to)
}

// Reads left and right off the drawing, to check the card against. This shares no code with
// sides.side_of, and has to stay that way.
import /site/src/model/track { PointId, TrackId }
import /site/src/model/yard { Yard }
import ./curve { Curve, Pose }
import ./layout { Layout }
import ./sides { Side }

// The side that each branch of each switch is drawn on, where the drawing leaves no doubt.
pub fn sides_in(yard: Yard) -> Map<(PointId, TrackId), Side> {
  drawn = Layout(yard)
  var found = Map<(PointId, TrackId), Side>()
  for id, point in yard.points {
    [a, b] = yard.tracks_at(id).filter(track => point.toe != track) else continue
    if not yard.is_switch(id) { continue }
    lines = [a, b].map(track => {
      corners = drawn.curves[track].part(0.0, 1.0)
      Curve.through(if yard.tracks[track].from == id { corners } else { corners.reversed() })
    })

    (some(first), some(second)) =
      (veers(lines[0], lines[1]), veers(lines[1], lines[0])) else continue
    if first == second { continue }
    found[(id, a)] = first
    found[(id, b)] = second
  }

  found
}

// The side of another line that this one moves off to. It's none if it strays to both, or doubles
// straight back on itself, as a branch does that ends directly behind its switch.
fn veers(line: Curve, other: Curve) -> Side? {
  var side: Side? = none, last_heading = other.pose(0.0).heading
  for tenths in 1..(line.length * 10.0).to_int_clamped() {
    Pose { at, heading } = line.pose(F64(tenths) / 10.0 / line.length)
    if heading.dot(last_heading) < 0.0 { return none }
    last_heading = heading

    nearest = other.nearest(at)
    if nearest.distance < 0.05 { continue }

    rail = other.pose(nearest.fraction)
    now = if rail.heading.cross(at.minus(rail.at)) < 0.0 { Side.left } else { Side.right }
    if (side else now) != now { return none }
    if nearest.distance > 0.5 { return now }
    side = now
  }

  none
}

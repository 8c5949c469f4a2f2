// Tells a switch's left branch from its right, by the lines that are drawn for them.
import /site/src/model/track { PointId, TrackId }
import /site/src/model/yard { Yard }
import ./curve { Curve, Pose }
import ./layout

pub type Side = left | right

// Two lines that are this many grid squares apart can be told from each other.
const visible_gap = 0.25
const steps_per_square = 10.0

// Which way a branch goes, for someone who stands on the toe and looks at the switch.
pub fn side_of(yard: Yard, switch: PointId, branch: TrackId) -> Side {
  other = yard.tracks_at(switch).first_where(id => id != branch and yard.points[switch].toe != id)
    else panic("a switch has two branches")

  // Both branches get their answer from the same question, so they never get the same one.
  (first, second) = if Int(branch) < Int(other) { (branch, other) } else { (other, branch) }
  first_is_left = parts_to_left(
    layout.pose_of(yard, switch),
    leaving(yard, switch, first),
    leaving(yard, switch, second),
  )

  if first_is_left == (branch == first) { :left } else { :right }
}

fn leaving(yard: Yard, switch: PointId, track: TrackId) -> Curve {
  line = layout.curve_of(yard, track)
  if yard.tracks[track].from == switch { line } else { Curve.through(line.part(1.0, 0.0)) }
}

// What counts is where the lines first part, since they may cross further on. The shorter is taken
// to run straight on from its end.
fn parts_to_left(switch: Pose, line: Curve, other: Curve) -> Bool {
  ahead = switch.heading.times(-1.0)
  for step in 1..=(max(line.length, other.length) * steps_per_square).to_int_clamped() {
    squares = F64(step) / steps_per_square
    own = line.pose(squares / line.length).at.minus(switch.at)
    theirs = other.pose(squares / other.length).at.minus(switch.at)
    if own.distance_to(theirs) >= visible_gap { return ahead.turn_to(own) < ahead.turn_to(theirs) }
  }

  // One is drawn on top of the other.
  true
}

// Where the water beside a quay is drawn.
import /site/src/model/vector { Vector }
import /site/src/model/yard { Yard }
import ./curve { Curve, Pose }

// The middle and the length of a quay's edge. The water is on its right, away from the yard.
pub fn waterfront_of(yard: Yard, curve: Curve) -> (Pose, F64) {
  (pose, length) = curve.straight() else (curve.pose(0.5), min(curve.length, 4.0))
  inland = yard.points.values().sum(it => pose.heading.cross(Vector.of(it.spot).minus(pose.at)))
  (Pose { ..pose, heading: pose.heading.times(if inland > 0.0 { -1.0 } else { 1.0 }) }, length)
}

// Where a track's name or a switch's number may go. labels.stet chooses among these places.
import /site/src/model/track { PointId, TrackId }
import /site/src/model/vector { Vector }
import /site/src/model/wiring
import /site/src/model/yard { Yard }
import ./layout { Layout, pose_of }

pub type Anchor = start | middle | end

// A caption that's split has the name above the track, and the length below it. `away` is
// the direction in which it may be moved, to keep it off a vehicle.
pub data Caption { at: Vector, away: Vector, anchor: Anchor, is_split: Bool = false }

pub fn Caption.beside(rails: Vector, at: Vector, anchor: Anchor) -> Caption {
  Caption { at, away: at.minus(rails).unit(), anchor }
}

const squares_per_letter = 0.3

// A track's name goes beside it where it's steep. Where it's level, the name goes above it, or
// below if a neighboring track would run through the words. The other side is second best.
pub fn captions_of(yard: Yard, layout: Layout, id: TrackId) -> List<Caption> {
  curve = layout.curves[id]
  pose = curve.straight().map(straight => straight.0) else curve.pose(0.5)
  gap = if pose.is_upright() { -0.92 } else { 0.92 }
  (above, below) = (pose.beside(gap), pose.beside(-gap))
  if pose.heading.y.abs() > 0.3 {
    return [above, below].map(
      at => Caption.beside(pose.at, at, if at.x > pose.at.x { :start } else { :end })
    )
  }

  // The track's length and a gap at each end take about eight more letters.
  width = F64(yard.tracks[id].name.char_count() + 8) * squares_per_letter
  if width > curve.length {
    return [
      Caption { ..Caption.beside(pose.at, above, :middle), is_split: true },
      Caption.beside(pose.at, below, :middle),
    ]
  }

  neighbors = yard.tracks_at(yard.tracks[id].from) + yard.tracks_at(yard.tracks[id].to)
  is_crowded = [-2.5, 0.0, 2.5].any(across => {
    letter = Vector { ..above, x: above.x + across }
    neighbors.any(other => layout.curves[other].nearest(letter).distance < 0.6)
  })

  places = if is_crowded { [below, above] } else { [above, below] }
  places.map(at => Caption.beside(pose.at, at, :middle))
}

// A switch's number goes on the side that its branches lean away from.
pub fn badge_of(yard: Yard, switch: PointId) -> Vector {
  pose = pose_of(yard, switch)
  branches = yard.tracks_at(switch).filter(id => yard.points[switch].toe != id)
  lean = branches.sum(id => pose.heading.cross(wiring.bearing(yard, switch, id)))
  pose.beside(if lean > 0.0 { -0.95 } else { 0.95 })
}

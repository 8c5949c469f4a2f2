// Where the things that stand on or beside the tracks are drawn.
import /site/src/model/cut { Cut, Vehicle }
import /site/src/model/track { PointId, TrackId }
import /site/src/model/vector { Vector }
import /site/src/model/wiring
import /site/src/model/yard { Yard }
import /site/src/routing/consist
import /site/src/routing/move { End, Run }
import /site/src/routing/place { Place }
import /site/src/routing/timeline { Ending, Leg }
import ./curve { Curve, Pose }
import ./labels { Labels }
import ./layout { Layout, pose_of }
import ./lettering { Box }

// Its pose faces the front of its cut, and its length is in grid squares.
pub data Car { vehicle: Vehicle, pose: Pose, length: F64 }

// This takes in a car's outline. Its number needs as much each way, however short the car is.
const car_half_width = 0.41

// Two rectangles are apart if there's a gap between them in the direction of one of their sides.
pub fn Car.meets(self, box: Box) -> Bool {
  (width, height) = (box.right - box.left, box.bottom - box.top)
  between = Vector { x: box.left + width / 2.0, y: box.top + height / 2.0 }.minus(@pose.at)
  (along, across) = (@pose.heading, Vector { x: -@pose.heading.y, y: @pose.heading.x })
  [Vector { x: 1.0, y: 0.0 }, Vector { x: 0.0, y: 1.0 }, along, across].all(way => {
    of_box = (width * way.x.abs() + height * way.y.abs()) / 2.0
    of_car = max(@length / 2.0, car_half_width) * way.dot(along).abs()
      + car_half_width * way.dot(across).abs()
    between.dot(way).abs() < of_box + of_car
  })
}

// Coupled vehicles whose tail is this many meters along a path.
pub fn cars_on(
  layout: Layout,
  vehicles: [Vehicle],
  path: [Run],
  tail: F64,
  lead: End,
) -> List<Car> {
  List.filled_by(vehicles.size, index => {
    place = consist.span_of(vehicles, index, lead)
    line = layout.trace(path, tail + F64(place.near), tail + F64(place.far))
    chord = line[line.size - 1].minus(line[0])
    heading = chord.unit().times(if lead == :front { 1.0 } else { -1.0 })
    pose = Pose { at: line[0].plus(chord.times(0.5)), heading }
    Car { vehicle: vehicles[index], pose, length: chord.length() }
  })
}

pub fn parked_cars(yard: Yard, layout: Layout, cut: Cut) -> List<Car> {
  place = Place.of(cut, yard.tracks[cut.track])
  cars_on(layout, cut.vehicles, place.runs, F64(place.start), place.lead)
}

// The line that the train stands on at the end of a move.
pub fn stand_of(layout: Layout, leg: Leg) -> List<Vector> {
  layout.trace(leg.move.path, F64(leg.move.stop()), F64(leg.move.stop() + leg.scene.train.length()))
}

pub const flag_height = 0.9

pub fn flag_width(ending: Ending) -> F64 {
  if ending == :couple_on { 6.2 } else { 3.7 }
}

// Each move's flag goes below the place where it ends, and below any flag or name that's there.
pub fn flags_of(layout: Layout, legs: [Leg], names: Labels) -> List<Vector> {
  var flags = List<Vector>(), boxes = List<Box>()
  for leg in legs {
    pose = Curve.through(stand_of(layout, leg)).pose(0.5)
    gap = 1.1 + 1.3 * pose.heading.y.abs()
    var at = pose.beside(if is_upright(pose) { gap } else { -gap })
    width = flag_width(leg.ending)
    while is_covered(Box.around(at, width, flag_height), boxes, names) { at.y += 0.5 }
    flags.push(at)
    boxes.push(Box.around(at, width, flag_height))
  }

  flags
}

fn is_covered(box: Box, flags: [Box], names: Labels) -> Bool {
  flags.any(flag => box.meets(flag)) or names.shown.any((_, label) => label.covers(box))
}

// Whether a pose's left is up the screen. One that points straight down counts too.
fn is_upright(pose: Pose) -> Bool { pose.heading.x + 0.01 * pose.heading.y > 0.0 }

pub type Anchor = start | middle | end

// A caption that's split has the name above the track, and the length below it. `away` is
// the direction in which it may be moved, to keep it off a vehicle.
pub data Caption { at: Vector, away: Vector, anchor: Anchor, is_split: Bool = false }

pub fn Caption.beside(rails: Vector, at: Vector, anchor: Anchor) -> Caption {
  Caption { at, away: at.minus(rails).unit(), anchor }
}

const squares_per_letter = 0.3

// A track's name goes beside it where it's steep. Where it's level, the name goes above it, or
// below if a neighboring track would run through the words. The other side is second best.
pub fn captions_of(yard: Yard, layout: Layout, id: TrackId) -> List<Caption> {
  curve = layout.curves[id]
  pose = curve.straight().map(straight => straight.0) else curve.pose(0.5)
  gap = if is_upright(pose) { -0.92 } else { 0.92 }
  (above, below) = (pose.beside(gap), pose.beside(-gap))
  if pose.heading.y.abs() > 0.3 {
    return [above, below].map(
      at => Caption.beside(pose.at, at, if at.x > pose.at.x { :start } else { :end })
    )
  }

  // The track's length and a gap at each end take about eight more letters.
  width = F64(yard.tracks[id].name.char_count() + 8) * squares_per_letter
  if width > curve.length {
    return [
      Caption { ..Caption.beside(pose.at, above, :middle), is_split: true },
      Caption.beside(pose.at, below, :middle),
    ]
  }

  neighbors = yard.tracks_at(yard.tracks[id].from) + yard.tracks_at(yard.tracks[id].to)
  is_crowded = [-2.5, 0.0, 2.5].any(across => {
    letter = Vector { ..above, x: above.x + across }
    neighbors.any(other => layout.curves[other].nearest(letter).distance < 0.6)
  })

  places = if is_crowded { [below, above] } else { [above, below] }
  places.map(at => Caption.beside(pose.at, at, :middle))
}

// A switch's number goes on the side that its branches lean away from.
pub fn badge_of(yard: Yard, switch: PointId) -> Vector {
  pose = pose_of(yard, switch)
  branches = yard.tracks_at(switch).filter(id => yard.points[switch].toe != id)
  lean = branches.sum(id => pose.heading.cross(wiring.bearing(yard, switch, id)))
  pose.beside(if lean > 0.0 { -0.95 } else { 0.95 })
}

// The middle and the length of a quay's edge. The water is on its right, away from the yard.
pub fn waterfront_of(yard: Yard, curve: Curve) -> (Pose, F64) {
  (pose, length) = curve.straight() else (curve.pose(0.5), min(curve.length, 4.0))
  inland = yard.points.values().sum(it => pose.heading.cross(Vector.of(it.spot).minus(pose.at)))
  (Pose { ..pose, heading: pose.heading.times(if inland > 0.0 { -1.0 } else { 1.0 }) }, length)
}

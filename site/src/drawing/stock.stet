// Where vehicles are drawn.
import /site/src/model/cut { Cut, Vehicle }
import /site/src/model/vector { Vector }
import /site/src/model/yard { Yard }
import /site/src/routing/consist
import /site/src/routing/move { End, Run }
import /site/src/routing/place { Place }
import ./curve { Pose }
import ./layout { Layout }
import ./lettering { Box }

// Its pose faces the front of its cut, and its length is in grid squares.
pub data Car { vehicle: Vehicle, pose: Pose, length: F64 }

// This takes in a car's outline. Its number needs as much each way, however short the car is.
const car_half_width = 0.41

// Two rectangles are apart if there's a gap between them in the direction of one of their sides.
pub fn Car.meets(self, box: Box) -> Bool {
  (width, height) = (box.right - box.left, box.bottom - box.top)
  between = Vector { x: box.left + width / 2.0, y: box.top + height / 2.0 }.minus(@pose.at)
  (along, across) = (@pose.heading, Vector { x: -@pose.heading.y, y: @pose.heading.x })
  [Vector { x: 1.0, y: 0.0 }, Vector { x: 0.0, y: 1.0 }, along, across].all(way => {
    of_box = (width * way.x.abs() + height * way.y.abs()) / 2.0
    of_car = max(@length / 2.0, car_half_width) * way.dot(along).abs()
      + car_half_width * way.dot(across).abs()
    between.dot(way).abs() < of_box + of_car
  })
}

// Coupled vehicles whose tail is this many meters along a path.
pub fn cars_on(
  layout: Layout,
  vehicles: [Vehicle],
  path: [Run],
  tail: F64,
  lead: End,
) -> List<Car> {
  List.filled_by(vehicles.size, index => {
    place = consist.span_of(vehicles, index, lead)
    line = layout.trace(path, tail + F64(place.near), tail + F64(place.far))
    chord = line[line.size - 1].minus(line[0])
    heading = chord.unit().times(if lead == :front { 1.0 } else { -1.0 })
    pose = Pose { at: line[0].plus(chord.times(0.5)), heading }
    Car { vehicle: vehicles[index], pose, length: chord.length() }
  })
}

pub fn parked_cars(yard: Yard, layout: Layout, cut: Cut) -> List<Car> {
  place = Place.of(cut, yard.tracks[cut.track])
  cars_on(layout, cut.vehicles, place.runs, F64(place.start), place.lead)
}

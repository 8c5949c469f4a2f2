import /site/src/model/examples { Example }
import /site/src/model/sketch { Sketch, track_named }
import /site/src/routing/answers { ask, planned }
import /site/src/routing/random_yards { stocked_yard, tangled_yard }
import /site/src/routing/timeline
import ./curve { Pose }

fn cars_in(yard: Yard) -> List<Car> {
  layout = Layout(yard)
  yard.cuts.values().flat_map(cut => stock.parked_cars(yard, layout, cut))
}

fn labels_of(yard: Yard, pixels_per_square: F64, legs: [Leg] = []) -> Labels {
  Labels(sites_of(yard, Layout(yard), legs), cars_in(yard), pixels_per_square)
}

fn switches_in(labels: Labels) -> List<Text> {
  labels.shown
    .filter_map((thing, label) => if thing is :point(_) { some(label.name.text) } else { none })
    .sorted()
}

test "on a desk, an example has all its names and lengths" {
  yard = Example.all[each(0..3)].yard()
  labels = labels_of(yard, 18.0)
  expect yard.tracks.all((id, _) => labels.shown.get(:track(id))?.length is not none)
  expect yard.points.all((id, _) => labels.shown.has(:point(id)) == yard.is_switch(id))
}

test "no name or length is under 9 pixels high, at any zoom" {
  pixels = each(0.3, 2.0, 7.8, 16.0, 20.0, 110.0)
  labels = labels_of(tangled_yard(1, 1, true), pixels)
  expect labels.shown.size > 0 and labels.shown.all((_, label) => {
    label.name.size * pixels >= 9.0 and (label.length?.size else 99.0) * pixels >= 9.0
  })
}

test "the switches where the train reverses are kept first, and then the route's others" {
  var yard = Example.harbor.yard()
  legs = timeline.legs_of(planned(ask(yard, "Grain train", :move, "Container quay")))
  short = timeline.legs_of(planned(ask(yard, "Grain train", :move, "West neck")))

  // At these sizes, a number that moved off a vehicle would leave room for another.
  for id in yard.cuts.keys() { yard.remove_cut(id) }
  expect switches_in(labels_of(yard, 0.2, legs: legs)) == ["1"]
  expect switches_in(labels_of(yard, 1.2, legs: legs)) == ["1", "6", "7"]

  // The short route has only switches 1 and 2.
  expect switches_in(labels_of(yard, 0.2, legs: short)) == ["2"]
  expect sites_of(yard, Layout(yard), legs)[..8].map(site => "{site.name}")
    == ["1", "6", "7", "2", "3", "5", "8", "Container quay"]
}

test "names that would collide at their usual size all come out once they're zoomed in on" {
  // The tracks are a square apart, and two switches have the same place for their numbers.
  var sketch = Sketch("Crowded")
  for n in 0..5 { sketch.track("Siding number {n}", (0, n), (9, n), 100) }
  for (y, turn) in [(10, -1), (12, 1)] {
    sketch.track("Toe {y}", (0, y), (5, y), 100)
    sketch.track("Line {y}", (5, y), (10, y), 100)
    sketch.track("Spur {y}", (5, y), (10, y + 2 * turn), 100)
  }

  expect labels_of(sketch.yard, 8.0).shown.size < 13
    and labels_of(sketch.yard, 45.0).shown.size == 13
}

test "on a phone, a track that has vehicles on it keeps its name, a little further off" {
  yard = Example.harbor.yard()
  labels = labels_of(yard, 7.8)
  expect labels.shown.has(:track(track_named(yard, each("Siding 2", "Cold store", "East neck"))))
}

// Places all over a car's body, which is 15 units wide.
fn spots_on(car: Car) -> List<Vector> {
  List
    .filled_by(21, n => car.pose.at.plus(car.pose.heading.times(car.length * F64(n - 10) / 20.0)))
    .flat_map(at => [-0.375, 0.0, 0.375].map(side => Pose { ..car.pose, at }.beside(side)))
}

test "no part of a vehicle is under a name or a length, at any angle or zoom" {
  set_time_limit(120s)
  for seed in 0..100 {
    yard = stocked_yard(seed)
    spots = cars_in(yard).flat_map(spots_on).map(at => Box.around(at, 0.0, 0.0))
    for pixels in [4.0, 7.8, 20.0, 60.0] {
      expect labels_of(yard, pixels).shown.all((_, label) => not spots.any(it => label.covers(it)))
    }
  }
}

test "a slanting vehicle only keeps names off its own body" {
  heading = Vector { x: 1.0, y: 1.0 }.unit()
  vehicle = cars_in(Example.harbor.yard())[0].vehicle
  car = Car { vehicle, pose: Pose { at: Vector { x: 0.0, y: 0.0 }, heading }, length: 8.0 }
  (x, y, meets) = each((2.0, 2.0, true), (1.5, 0.0, true), (1.7, 0.0, false), (3.5, 3.5, false))
  expect car.meets(Box.around(Vector { x, y }, 1.0, 1.0)) == meets
}

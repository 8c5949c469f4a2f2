import /site/src/model/examples { Example }
import /site/src/model/sketch { Sketch }
import /site/src/routing/dispatch { ask, planned }
import /site/src/routing/random_yards { tangled_yard }
import /site/src/routing/timeline

fn labels_of(yard: Yard, pixels_per_square: F64, legs: [Leg] = []) -> Labels {
  Labels(sites_of(yard, Layout(yard), legs), pixels_per_square)
}

fn switches_in(labels: Labels) -> List<Text> {
  labels.shown
    .filter_map((thing, label) => if thing is :point(_) { some(label.name.text) } else { none })
    .sorted()
}

test "on a desk, an example has all its names and lengths" {
  yard = Example.all[each(0..3)].yard()
  labels = labels_of(yard, 18.0)
  expect yard.tracks.all((id, _) => labels.shown.get(:track(id))?.length is not none)
  expect yard.points.all((id, _) => labels.shown.has(:point(id)) == yard.is_switch(id))
}

test "no name or length is under 9 pixels high, at any zoom" {
  pixels = each(0.3, 2.0, 7.8, 16.0, 20.0, 110.0)
  labels = labels_of(tangled_yard(1, 1, true), pixels)
  expect labels.shown.size > 0 and labels.shown.all((_, label) => {
    label.name.size * pixels >= 9.0 and (label.length?.size else 99.0) * pixels >= 9.0
  })
}

test "the switches where the train reverses are kept first, and then the route's others" {
  yard = Example.harbor.yard()
  legs = timeline.legs_of(planned(ask(yard, "Grain train", :move, "Container quay")))
  expect switches_in(labels_of(yard, 0.2, legs: legs)) == ["1"]
  expect switches_in(labels_of(yard, 1.2, legs: legs)) == ["1", "6", "7"]

  // This route has only switches 1 and 2.
  short = timeline.legs_of(planned(ask(yard, "Grain train", :move, "West neck")))
  expect switches_in(labels_of(yard, 0.2, legs: short)) == ["2"]
  expect sites_of(yard, Layout(yard), legs)[..8].map(site => "{site.name}")
    == ["1", "6", "7", "2", "3", "5", "8", "Container quay"]
}

test "names that would collide at their usual size all come out once they're zoomed in on" {
  // The tracks are a square apart, and two switches have the same place for their numbers.
  var sketch = Sketch("Crowded")
  for n in 0..5 { sketch.track("Siding number {n}", (0, n), (9, n), 100) }
  for (y, turn) in [(10, -1), (12, 1)] {
    sketch.track("Toe {y}", (0, y), (5, y), 100)
    sketch.track("Line {y}", (5, y), (10, y), 100)
    sketch.track("Spur {y}", (5, y), (10, y + 2 * turn), 100)
  }

  expect labels_of(sketch.yard, 8.0).shown.size < 13
    and labels_of(sketch.yard, 45.0).shown.size == 13
}

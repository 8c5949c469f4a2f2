import /site/src/model/examples { Example }
import /site/src/model/sketch { Sketch, track_named }

test "a switch's branches leave it side by side, and its toe leaves the other way" {
  yard = Example.all[each(0..3)].yard()
  layout = Layout(yard)
  for id, point in yard.points {
    for track in yard.tracks_at(id) {
      starts_here = yard.tracks[track].from == id
      end = layout.curves[track].pose(if starts_here { 0.0 } else { 1.0 })
      outward = end.heading.times(if starts_here == (point.toe == track) { 1.0 } else { -1.0 })
      expect end.at.distance_to(Vector.of(point.spot)) < 0.001
      expect outward.dot(pose_of(yard, id).heading) > 0.98
    }
  }
}

test "meters along a path are placed in proportion on each track" {
  // The East neck is 100 m in nine squares, and the Gate is 50 m in five.
  yard = Example.harbor.yard()
  ids = ["East neck", "Gate"].map(name => track_named(yard, name))
  line = Layout(yard).trace(ids.map(id => Run.of(id, yard.tracks[id], false)), 50.0, 120.0)
  expect line.map(corner => corner.x.round_to(3)) == [41.5, 37.0, 37.0, 35.0]
}

test "a branch at a right angle still curves away from its switch" {
  var sketch = Sketch("Test")
  sketch.track("Toe", (0, 0), (9, 0), 90)
  sketch.track("Straight", (9, 0), (18, 0), 90)
  sketch.track("Branch", (9, 0), (9, 6), 60)
  line = Layout(sketch.yard).curves[track_named(sketch.yard, "Branch")]
  expect line.pose(0.0).heading.x > 0.98
}

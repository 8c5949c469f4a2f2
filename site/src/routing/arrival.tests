import /site/src/model/sketch { Sketch, track_named }
import ./answers { route_to }
import ./move { End }
import ./yards { with_loop }

// The train's offset afterward, and whether it faces east.
fn move_to(edit sketch: Sketch, track: Str, lead: End) -> (Int, Bool) {
  route = route_to(sketch.yard, track, lead: lead)
  carry_out(edit sketch.yard, route)
  train = sketch.yard.cuts[route.scene.train_id]
  expect train.track == track_named(sketch.yard, track)
  (train.offset, train.faces_forward)
}

test "a train faces the same way after any reversals, and the other way after a loop" {
  var sketch = with_loop(100, 200)
  expect move_to(edit sketch, "Quay", :rear) == (100 - 5 - 52, true)
  expect move_to(edit sketch, "Neck", :front) == (5, true)
  expect move_to(edit sketch, "Siding", :front) == (100 - 5 - 52, false)
  expect move_to(edit sketch, "Neck", :rear) == (5, false)
}

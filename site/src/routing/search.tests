import /site/src/model/sketch { Sketch, track_named }
import ./yards { job_in, one_switch, with_loop }

fn to_quay(sketch: Sketch, lead: End? = none) -> (Int, Int, End)? {
  goal = Goal { track: track_named(sketch.yard, "Quay"), lead }
  :found(route) = find(job_in(sketch), goal) else return none
  (route.reversal_count(), route.distance(), route.arriving_end())
}

test "one reversal brings the wagons in first" {
  // Out by 38 + 52 + 5, and back by 5 + 52 + 5.
  expect to_quay(one_switch(62)) == (1, 157, :rear)
  expect to_quay(one_switch(61)) is none
  expect to_quay(one_switch(62), lead: :front) is none
}

test "a long way round beats a short one with a reversal, unless the wagons have to lead" {
  expect to_quay(with_loop(100, 900)) == (0, 38 + 100 + 900 + 100 + 57, :front)
  expect to_quay(with_loop(100, 900), lead: :rear) == (1, 157, :rear)
}

test "the whole train has to fit on the quay" {
  offset = each(18, 19)
  var sketch = one_switch(100)
  sketch.cut("Flat", [:flat], "Quay", offset)
  expect (to_quay(sketch) is none) == (offset == 19)
}

test "a search that runs out of budget doesn't say that there's no route" {
  sketch = one_switch(100)
  var budget = 2
  goal = Goal { track: track_named(sketch.yard, "Quay") }
  expect find_within(job_in(sketch), goal, edit budget) is :gave_up
}

import /site/src/model/sketch { Sketch }
import /site/src/model/yard { Yard }
import ./answers { route_to }
import ./yards { alter_cut, one_switch, replace_train, with_loop }

fn steps_to_quay(sketch: Sketch) -> List<Step> { Card(route_to(sketch.yard, "Quay")).steps }

fn written(yard: Yard, step: Step) -> List<Text> {
  step.settings.map(
    it => "{yard.points[it.switch].label()} {it.side.name} {yard.tracks[it.branch].name}"
  )
}

test "a switch's sides are as seen from its toe, whichever way the train goes" {
  // Looking west from the neck, the quay is to the south, on the left.
  sketch = one_switch(80)
  [out, back] = steps_to_quay(sketch) else panic("there should be two moves")
  expect written(sketch.yard, out) == ["1 right Siding"]
  expect written(sketch.yard, back) == ["1 left Quay"]
  expect out.stop == "Stop on Neck, tail 5 m past switch 1."
  expect out.room == "Needs 62 m, and has 80 m up to the buffer stop."
}

test "the room is measured up to the nearest parked wagons" {
  var sketch = one_switch(30)
  sketch.track("Spur", (30, 0), (20, 0), 100)
  sketch.cut("Far flat", [:flat], "Spur", 0)
  sketch.cut("Near flat", [:flat], "Spur", 35)
  out = steps_to_quay(sketch)[0]
  expect out.stop == "Stop on Neck and Spur, tail 5 m past switch 1."
  expect out.room == "Needs 62 m, and has 75 m up to Near flat."
}

test "a switch that's passed twice in one move is listed twice" {
  sketch = with_loop(20, 100)
  [only] = steps_to_quay(sketch) else panic("there should be one move")
  expect only.settings.map(it => it.is_repeat) == [false, false, true, true]
  expect written(sketch.yard, only)[3] == "1 left Quay"
  expect only.settings[1].side != only.settings[2].side
}

test "a train isn't said to stop on a track that only its clearance reaches" {
  var sketch = one_switch(57)
  sketch.track("Spur", (20, 0), (30, 0), 10)
  expect steps_to_quay(sketch)[0].stop == "Stop on Neck, tail 5 m past switch 1."
}

test "a switch that the train is parked right up against is listed" {
  var sketch = one_switch(80)
  alter_cut(edit sketch.yard, "Train", it => it.offset = 48)
  expect written(sketch.yard, steps_to_quay(sketch)[0]) == ["1 right Siding"]
}

test "a switch that the train stopped short of isn't one that it has been over" {
  // The head stops 57 m along the neck. The train sets back round a loop, to the neck's far end.
  neck = each(56, 57, 60)
  var sketch = one_switch(neck)
  sketch.track("Pier", (20, 0), (30, 0), 100)
  sketch.track("Bend", (0, 4), (0, 8), 100)
  sketch.track("Return", (0, 8), (20, 0), 100)
  route = route_to(sketch.yard, "Pier", lead: :rear)
  [_, back] = Card(route).steps else panic("there should be two moves")
  expect written(sketch.yard, back) == ["1 left Quay", "2 left Return"]
  expect back.settings[1].is_repeat == (neck == 56)
}

test "a branch that's drawn on the left is called left, even if the other crosses it later" {
  // The ramp bends north at once. The spur makes a wider turn, and then runs north over the quay.
  var sketch = Sketch("Test")
  sketch.track("Neck", (0, 0), (10, 0), 100)
  sketch.track("Ramp", (10, 0), (13, -3), 50)
  sketch.track("Spur", (10, 0), (13, -5), 50)
  sketch.track("Quay", (13, -3), (23, -3), 100)
  sketch.cut("Train", [:locomotive], "Neck", 10)
  expect written(sketch.yard, steps_to_quay(sketch)[0]) == ["1 left Ramp"]
}

fn warning_for(sketch: Sketch, track: Str, lead: End) -> Text? {
  Card(route_to(sketch.yard, track, lead: lead)).warning
}

const shut_in = "The locomotive will be shut in between its wagons and"

test "a locomotive is shut in if it leads wagons up to a buffer stop or parked vehicles" {
  var sketch = with_loop(100, 200)
  expect warning_for(sketch, "Quay", :front) == "{shut_in} the buffer stop."
  expect warning_for(sketch, "Quay", :rear) is none
  expect warning_for(sketch, "Neck", :front) is none

  sketch.cut("Vans", [:van], "Neck", 80)
  expect warning_for(sketch, "Neck", :front) == "{shut_in} Vans."
}

test "a joint doesn't let a locomotive out, but a switch does" {
  var sketch = one_switch(100)
  sketch.track("Spur", (20, 0), (30, 0), 100)
  expect warning_for(sketch, "Neck", :front) == "{shut_in} the buffer stop."

  sketch.track("Other spur", (20, 0), (30, 4), 100)
  expect warning_for(sketch, "Neck", :front) is none
}

test "a lone locomotive isn't shut in, and nor is one on a ring" {
  var lone = one_switch(100)
  replace_train(edit lone, [:locomotive], "Siding", 10)
  expect warning_for(lone, "Neck", :front) is none

  var ring = Sketch("Ring")
  ring.track("Top", (0, 0), (10, 0), 100)
  ring.track("Right", (10, 0), (5, 8), 100)
  ring.track("Left", (5, 8), (0, 0), 100)
  ring.cut("Train", [:locomotive, :van], "Top", 10)
  expect warning_for(ring, "Right", :front) is none
}

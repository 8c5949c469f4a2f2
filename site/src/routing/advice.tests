import /site/src/model/sketch { Sketch, track_named }
import ./yards { job_in, one_switch, with_loop }

fn advice_for(sketch: Sketch, track: Str) -> Advice {
  advise(job_in(sketch), Goal { track: track_named(sketch.yard, track) })
}

test "a short neck calls for as few wagons to go as will do" {
  advice = advice_for(one_switch(42), "Quay")
  expect advice.cause == "Switch 1 has 42 m to reverse in, and the train needs 62 m."
  expect advice.remedies == ["Take 1 wagon away from the rear, to make the train 32 m long."]
  expect advice_for(one_switch(41), "Quay").remedies[0].starts_with("Take 2 wagons")
  expect advice_for(one_switch(21), "Quay").remedies.is_empty()
}

test "only the wagons that are in the way are named" {
  var sketch = one_switch(100)
  sketch.cut("Vans", [:van], "Neck", 10)
  sketch.cut("Flat", [:flat], "Neck", 80)
  advice = advice_for(sketch, "Quay")
  expect advice.cause == "Parked vehicles are in the way, or leave too little room."
  expect advice.remedies == ["Clear Vans off Neck."]
}

test "a destination may be too short, or not joined at all" {
  var sketch = one_switch(100)
  sketch.track("Stub", (20, 0), (25, 0), 61)
  sketch.track("Island", (0, 9), (9, 9), 100)
  expect advice_for(sketch, "Stub").cause == "Stub is 61 m long, and the train needs 62 m."
  expect advice_for(sketch, "Island").cause == "The tracks don't lead there from the train."
}

test "the room beyond a switch is that of its longest line" {
  var sketch = one_switch(30)
  sketch.track("Long", (20, 0), (30, 0), 25)
  sketch.track("Short", (20, 0), (30, 3), 10)
  expect advice_for(sketch, "Quay").cause.starts_with("Switch 1 has 55 m")
}

test "a loop can be too short for the train" {
  sketch = with_loop(5, 40)
  expect advice_for(sketch, "Quay").cause.starts_with("A loop on the way is too short")
}

import /site/src/model/sketch { Sketch, cut_named, track_named }
import ./train { Train }
import ./yards { alter_cut, one_switch, replace_train, scene_in, with_loop }

fn drive(sketch: Sketch, tracks: [Str]) -> Trip? {
  var trip = try Trip.set_off(Frozen.of(scene_in(sketch)), :front)
  for name in tracks { trip = try trip.enter(track_named(sketch.yard, name)) }
  trip
}

fn can_reverse(sketch: Sketch, tracks: [Str]) -> Bool {
  drive(sketch, tracks) is some(trip) and not trip.reversals().is_empty()
}

test "a train can't go from one branch to the other" {
  expect drive(one_switch(100), ["Neck"]) is not none
  expect drive(one_switch(100), ["Quay"]) is none
}

test "a train reverses only where it fits, to the meter" {
  expect can_reverse(one_switch(62), ["Neck"])
  expect not can_reverse(one_switch(61), ["Neck"])
}

test "parked wagons shorten the room to reverse" {
  offset = each(61, 62)
  var sketch = one_switch(200)
  sketch.cut("Vans", [:van], "Neck", offset)
  expect can_reverse(sketch, ["Neck"]) == (offset == 62)
}

test "the room to reverse may be made up of several tracks" {
  length = each(31, 32)
  var sketch = one_switch(30)
  sketch.track("Spur", (30, 0), (20, 0), length)
  expect can_reverse(sketch, ["Neck", "Spur"]) == (length == 32)
}

test "wagons on the train's own track block it if they're ahead" {
  var sketch = one_switch(100)
  sketch.cut("Vans", [:van], "Siding", 70)
  expect drive(sketch, ["Neck"]) is none
}

test "wagons on the other branch foul a switch, unless they keep the clearance" {
  gap = each(4, 5)
  var sketch = one_switch(100)
  sketch.cut("Flat", [:flat], "Quay", 80 - gap)
  expect (drive(sketch, ["Neck"]) is none) == (gap == 4)
}

test "a train doesn't run into its own tail" {
  lap = ["Neck", "North", "Curve", "Rest", "South", "Neck"]
  expect drive(with_loop(10, 62), lap) is not none
  expect drive(with_loop(10, 61), lap) is none
}

// The switch's other branch is a stub of 3 m, which ends at (7, 2).
fn with_stub() -> Sketch {
  var sketch = one_switch(100)
  sketch.yard.remove_track(track_named(sketch.yard, "Quay"))
  sketch.track("Stub", (10, 0), (7, 2), 3)
  sketch
}

test "wagons beyond a joint foul a switch, unless they keep the clearance" {
  offset = each(0, 1, 2)
  var sketch = with_stub()
  sketch.track("Spur", (7, 2), (0, 4), 100)
  sketch.cut("Van", [:van], "Spur", offset)
  expect (drive(sketch, ["Neck"]) is none) == (offset < 2)
}

test "wagons foul a switch from beyond a joint and a second switch, on either of its tracks" {
  (spur, offset) = (each("Upper", "Lower"), each(85, 86))
  var sketch = with_stub()
  sketch.track("Link", (5, 3), (7, 2), 1)
  sketch.track("Upper", (0, 3), (5, 3), 100)
  sketch.track("Lower", (each(0, 12), 6), (5, 3), 100)
  sketch.cut("Van", [:van], spur, offset)
  expect (drive(sketch, ["Neck"]) is none) == (offset == 86)
}

test "a train may pull away from wagons that are behind it, however near the switch they are" {
  var sketch = with_stub()
  sketch.yard.clearance = 20
  replace_train(edit sketch, [:locomotive], "Siding", 88)
  sketch.cut("Van", [:van], "Siding", 74)
  expect drive(sketch, ["Neck"]) is not none
}

// The train stands over the switch, with its rear on the siding and 20 m of it on the neck.
fn over_the_switch(sketch: Sketch) -> Frozen<Scene> {
  scene = scene_in(sketch)
  ids = ["Siding", "Neck"].map(name => track_named(sketch.yard, name))
  runs = ids.map(id => Run.of(id, sketch.yard.tracks[id], true))
  train = Train { ..scene.train, place: Place { runs, start: 68, lead: :front } }
  Frozen.of(Scene.standing(scene.yard, scene.train_id, train))
}

test "a train that stands over a switch sets off either way along the rails that it's on" {
  sketch = one_switch(100)
  (some(ahead), some(back)) = (
    Trip.set_off(over_the_switch(sketch), :front),
    Trip.set_off(over_the_switch(sketch), :rear),
  ) else panic("it should set off")

  expect ahead.arrive(track_named(sketch.yard, "Neck"))?.distance() == 32 + 5
  expect back.arrive(track_named(sketch.yard, "Siding"))?.distance() == 20 + 5
  expect back.enter(track_named(sketch.yard, "Quay")) is none
}

test "a train that stands over a switch has to draw clear before it can take the other branch" {
  sketch = one_switch(100)
  ahead = Trip.set_off(over_the_switch(sketch), :front) else panic("it should set off")
  [same, other] = ahead.reversals() else panic("it should set back onto each branch")
  expect other.arrive(track_named(sketch.yard, "Quay"))?.distance() == 37 + 5 + 52 + 5
  expect same.arrive(track_named(sketch.yard, "Siding"))?.distance() == 37 + 5 + 52 + 5
}

test "a train draws up to the clearance short of the first parked vehicle, or the track's end" {
  (offset, meters) = each((none, 38 + 195), (some(100), 38 + 95), (some(62), 38 + 57))
  var sketch = one_switch(200)
  if offset is some(at) {
    sketch.cut("Far van", [:van], "Neck", 150)
    sketch.cut("Van", [:van], "Neck", at)
  }

  expect drive(sketch, ["Neck"])?.draw_up(track_named(sketch.yard, "Neck"))?.distance() == meters
}

test "a train needs as much room to draw up as to arrive" {
  sketch = one_switch(61)
  expect drive(sketch, ["Neck"])?.draw_up(track_named(sketch.yard, "Neck")) is none
}

// The meters that the train goes along its own track to touch the vans.
fn to_vans(sketch: Sketch, lead: End) -> Int? {
  Trip.set_off(Frozen.of(scene_in(sketch)), lead)?.touch(cut_named(sketch.yard, "Vans"))?.distance()
}

test "a train touches a cut with its wagons, and may be touching it already" {
  gap = each(0, 2)
  var sketch = one_switch(100)
  alter_cut(edit sketch.yard, "Train", it => it.offset = 14 + gap)
  sketch.cut("Vans", [:van], "Siding", 0)
  expect to_vans(sketch, :rear) == gap and to_vans(sketch, :front) is none
}

test "a locomotive only touches a cut if it's alone, and nothing stands between them" {
  var sketch = one_switch(100)
  sketch.cut("Vans", [:van], "Siding", 85)
  expect to_vans(sketch, :front) is none and to_vans(sketch, :rear) is none

  replace_train(edit sketch, [:locomotive], "Siding", 50)
  expect to_vans(sketch, :front) == 85 - 62

  sketch.cut("Between", [:van], "Siding", 71)
  expect to_vans(sketch, :front) is none
}

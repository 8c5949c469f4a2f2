import /site/src/model/cut { Kind }
import /site/src/model/sketch { Sketch, cut_named, track_named }
import ./answers { numbers }
import ./move { End }
import ./trip { Trip }
import ./yards { one_switch, replace_train, scene_in }

// The train comes out of the siding, and up to the vans on the neck.
fn coupled(sketch: Sketch, lead: End) -> Stage? {
  trip = Trip.set_off(Frozen.of(scene_in(sketch)), lead)?.enter(track_named(sketch.yard, "Neck"))
  Stage.couple(try trip?.touch(cut_named(sketch.yard, "Vans")))
}

fn with_train(kinds: [Kind], faces_forward: Bool) -> Sketch {
  var sketch = one_switch(600)
  replace_train(edit sketch, kinds, "Siding", 10, faces_forward: faces_forward)
  sketch
}

test "wagons are coupled behind the train, beginning with the one that it touches" {
  (faces_forward, order) = each((false, [1, 2, 3, 4]), (true, [1, 2, 4, 3]))
  var sketch = with_train([:locomotive, :flat], false)
  sketch.cut("Vans", [:van, :van], "Neck", 50, faces_forward: faces_forward)
  stage = coupled(sketch, :rear) else panic("it should couple")
  expect numbers(stage.after.train.vehicles) == order and stage.after.train.name == "Train"
  expect stage.after.yard.cuts.size == 1
}

test "the longer train stands on just the tracks that it's over, or isn't the clearance past" {
  // The train is 32 m long.
  (offset, tracks, start) = each((31, 2, 99), (32, 2, 100), (36, 2, 104), (37, 1, 5), (0, 2, 68))
  var sketch = with_train([:locomotive, :flat], false)
  sketch.cut("Vans", [:van], "Neck", offset)
  train = coupled(sketch, :rear)?.after.train else panic("it should couple")
  expect (train.place.runs.size, train.place.start) == (tracks, start)
}

test "a lone locomotive's free end becomes its front" {
  (faces_forward, lead) = each((true, End.front), (false, End.rear))
  var sketch = with_train([:locomotive], faces_forward)
  sketch.cut("Vans", [:van], "Neck", 50)
  train = coupled(sketch, lead)?.after.train else panic("it should couple")
  expect train.place.lead == :rear and train.place.runs[0].is_forward and train.place.start == 38
}

test "a train doesn't couple to a locomotive, or to make more than 40 vehicles" {
  (first, count, couples) =
    each((Kind.van, 38, true), (Kind.van, 39, false), (Kind.locomotive, 1, false))
  var sketch = with_train([:locomotive, :flat], false)
  sketch.cut("Vans", [first] + List.filled(count - 1, Kind.van), "Neck", 10)
  expect (coupled(sketch, :rear) is not none) == couples
}

test "uncoupled wagons stay where they are, and are named as usual" {
  (faces_forward, train_at, wagons_at) = each((true, 44, 10), (false, 10, 36))
  var sketch = with_train([:locomotive, :van, :flat, :van], faces_forward)
  sketch.cut("Wagons 1", [:van], "Neck", 50)
  after = Stage.uncouple(Frozen.of(scene_in(sketch)), 2)?.after else panic("it should uncouple")
  wagons = after.yard.cuts[cut_named(after.yard, "Wagons 2")]
  expect (numbers(after.cut().vehicles), after.cut().offset) == ([1, 2], train_at)
  expect (numbers(wagons.vehicles), wagons.offset) == ([3, 4], wagons_at)
}

test "the locomotive is never left as a wagon" {
  scene = Frozen.of(scene_in(one_switch(100)))
  expect Stage.uncouple(scene, 0) is none and Stage.uncouple(scene, 3) is none
}

// The train comes out of the siding wagons first, and up to whatever is first on the neck.
fn route_to_couple_on(sketch: Sketch) -> Route? {
  neck = track_named(sketch.yard, "Neck")
  Trip.set_off(Frozen.of(scene_in(sketch)), :rear)?.enter(neck)?.couple_on(neck)
}

test "to couple on to a cut, a train needs its length and one clearance on that track" {
  (offset, fits) = each((37, true), (36, false))
  var sketch = with_train([:locomotive, :flat], false)
  sketch.cut("Far", [:van], "Neck", 300)
  sketch.cut("Vans", [:van], "Neck", offset)
  expect route_to_couple_on(sketch)?.last_move().couples_to()
    == if fits { some(cut_named(sketch.yard, "Vans")) } else { none }
}

test "wagons that are left coupled on join a cut that keeps its name, its place and its facing" {
  (faces_forward, order) = each((false, [3, 4, 5]), (true, [4, 5, 3]))
  var sketch = with_train([:locomotive, :flat, :tank], false)
  sketch.cut("Vans", [:van, :van], "Neck", 60, faces_forward: faces_forward)
  coupling =
    Stage.couple(route_to_couple_on(sketch) else panic("it fits")) else panic("it should couple")
  after = Stage.leave_coupled_on(coupling, 1)?.after else panic("it should uncouple")
  vans = after.yard.cuts[cut_named(sketch.yard, "Vans")]
  expect (vans.name, vans.faces_forward, numbers(vans.vehicles)) == ("Vans", faces_forward, order)
  expect (vans.offset, vans.end_offset()) == (47, 88) and after.yard.cuts.size == 2
  expect (numbers(after.cut().vehicles), after.cut().offset) == ([1, 2], 15)
  expect Stage.leave_coupled_on(coupling, 0) is none and Stage.leave_coupled_on(coupling, 3) is none
}

import /site/src/model/examples { Example }
import /site/src/model/sketch { Sketch, cut_named, track_named }
import ./answers { ask, fetching, route_in }
import ./dispatch { Errand }
import ./random_yards { train, varied_yard }
import ./yards { one_switch, scene_in, with_loop }

fn to_quay(sketch: Sketch, lead: End? = none) -> (Int, Int, End)? {
  route = try route_in(ask(sketch.yard, "Train", :move, "Quay", lead: lead))
  (route.reversal_count(), route.distance(), route.arriving_end())
}

test "one reversal brings the wagons in first" {
  // Out by 38 + 52 + 5, and back by 5 + 52 + 5.
  expect to_quay(one_switch(62)) == (1, 157, :rear)
  expect to_quay(one_switch(61)) is none
  expect to_quay(one_switch(62), lead: :front) is none
}

test "a long way round beats a short one with a reversal, unless the wagons have to lead" {
  expect to_quay(with_loop(100, 900)) == (0, 38 + 100 + 900 + 100 + 57, :front)
  expect to_quay(with_loop(100, 900), lead: :rear) == (1, 157, :rear)
}

test "the whole train has to fit on the quay" {
  offset = each(18, 19)
  var sketch = one_switch(100)
  sketch.cut("Flat", [:flat], "Quay", offset)
  expect (to_quay(sketch) is none) == (offset == 19)
}

test "a search that runs out of budget doesn't say that there's no route" {
  sketch = one_switch(100)
  var budget = 2
  goal = Goal { track: track_named(sketch.yard, "Quay") }
  expect dispatch.plan_within(scene_in(sketch), :move, goal, edit budget) is :out_of_budget
}

// The train stands on a balloon loop of this length, this far along from its switch. The quay is on
// the toe, and there's a joint 2 m from the switch on each branch.
fn parked_on_loop(length: Int, gap: Int) -> Sketch {
  var sketch = Sketch("Test")
  sketch.track("Quay", (0, 0), (10, 0), 100)
  sketch.track("North", (10, 0), (16, -3), 2)
  sketch.track("South", (10, 0), (16, 3), 2)
  sketch.track("Loop", (16, -3), (16, 3), length - 4)
  sketch.cut("Train", [:locomotive, :flat, :flat], "Loop", gap - 2)
  sketch
}

test "a train that's parked on a loop doesn't come round into its own tail" {
  // The tail has to be 5 m from the switch by the time that the head is within 5 m of it.
  (length, gap, has_route) = each((61, 2, false), (62, 2, true), (61, 4, false), (61, 5, true))
  expect (to_quay(parked_on_loop(length, gap), lead: :front) is not none) == has_route
}

test "a train that fouls a switch with both its ends can't leave by it" {
  expect to_quay(parked_on_loop(60, 4)) is none
  expect to_quay(parked_on_loop(61, 4)) == (0, 4 + 57, :rear)
}

test "where several routes are as good, a Move keeps to the one that it has always given" {
  set_time_limit(120s)
  var count = 0, digest = 0
  for seed in 0..3000 {
    yard = varied_yard(seed)
    for track in yard.tracks.keys() {
      for lead in [none, some(End.front), some(End.rear)] {
        route =
          route_in(dispatch.plan(Scene(yard, train), :move, Goal { track, lead })) else continue
        count += 1
        for move in route.moves {
          for run in move.path {
            digest = (digest * 31 + Int(run.track) + Int(move.lead) + move.stand) % 1_000_000_007
          }
        }
      }
    }
  }

  expect (count, digest) == (8991, 890_782_259)
}

// The positions that a job takes from its budget.
fn positions_for(errand: Errand, track: Str) -> Int {
  yard = Example.harbor.yard()
  var budget = 1000
  (scene, goal) =
    (Scene(yard, cut_named(yard, "Grain train")), Goal { track: track_named(yard, track) })
  expect dispatch.plan_within(scene, errand, goal, edit budget) is :found(_)
  1000 - budget
}

test "each kind of job takes as much of its budget as it always has, so the same ones run out" {
  fetch = fetching(Example.harbor.yard(), "Fish vans")
  expect [
    positions_for(:move, "Middle road"),
    positions_for(fetch, "Quay lead"),
    positions_for(:deliver(4), "Container quay"),
    positions_for(:couple_on(4), "East neck"),
  ] == [9, 38, 318, 303]
}

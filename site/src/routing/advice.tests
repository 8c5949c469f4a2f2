import /site/src/model/cut { Kind }
import /site/src/model/examples { Example }
import /site/src/model/sketch { Sketch, cut_named, track_named }
import /site/src/model/yard { Yard }
import ./answers { ask }
import ./move { End }
import ./yards {
  alter_cut, harbor_with_spur, harbor_with_vans_at, one_switch, set_length, with_loop,
}

const in_the_way = "Parked vehicles are in the way, or leave too little room."

fn advice_on(yard: Yard, train_name: Str, errand: Errand, track: Str, lead: End? = none) -> Advice {
  (scene, goal) =
    (Scene(yard, cut_named(yard, train_name)), Goal { track: track_named(yard, track), lead })
  :no_route(hitch) = dispatch.plan(scene, errand, goal) else panic("there should be no route")
  advise(scene, errand, goal, hitch)
}

fn advice_for(sketch: Sketch, track: Str) -> Advice {
  advice_on(sketch.yard, "Train", :move, track)
}

test "a short neck calls for as few wagons to go as will do" {
  advice = advice_for(one_switch(42), "Quay")
  expect advice.cause == "Switch 1 has 42 m to reverse in, and the train needs 62 m."
  expect advice.remedies
    == ["Leave 1 wagon from the rear standing on Siding, to make the train 32 m long."]
  expect advice_for(one_switch(41), "Quay").remedies[0].starts_with("Leave 2 wagons")
  expect advice_for(one_switch(21), "Quay").remedies.is_empty()
}

test "only the wagons that are in the way are named" {
  var sketch = one_switch(100)
  sketch.cut("Vans", [:van], "Neck", 10)
  sketch.cut("Flat", [:flat], "Neck", 80)
  advice = advice_for(sketch, "Quay")
  expect advice.cause == in_the_way
  expect advice.remedies == ["Clear Vans off Neck."]
}

test "wagons that share a name and a track with others are told apart by a number" {
  var sketch = one_switch(100)
  sketch.cut("Vans", [:van], "Neck", 80)
  sketch.cut("vans", [:van], "Neck", 10)
  expect advice_for(sketch, "Quay").remedies == ["Clear vans (with Van 5) off Neck."]
}

test "a destination may be too short, or not joined at all" {
  var sketch = one_switch(100)
  sketch.track("Stub", (20, 0), (25, 0), 61)
  sketch.track("Island", (0, 9), (9, 9), 100)
  expect advice_for(sketch, "Stub").cause == "Stub is 61 m long, and the train needs 62 m."
  expect advice_for(sketch, "Island").cause == "The tracks don't lead there from the train."
}

test "the room beyond a switch is that of its longest line" {
  var sketch = one_switch(30)
  sketch.track("Long", (20, 0), (30, 0), 25)
  sketch.track("Short", (20, 0), (30, 3), 10)
  expect advice_for(sketch, "Quay").cause.starts_with("Switch 1 has 55 m")
}

test "a loop can be too short for the train" {
  sketch = with_loop(5, 40)
  expect advice_for(sketch, "Quay").cause.starts_with("A loop on the way is too short")
}

test "wagons that would bar the way out have to be cleared, and not just left behind" {
  var sketch = one_switch(42)
  alter_cut(edit sketch.yard, "Train", it => it.faces_forward = false)
  expect advice_for(sketch, "Quay").remedies
    == ["Uncouple 1 wagon from the rear and clear it off Siding, to make the train 32 m long."]
}

test "a delivery that needs a run-round says why there's none" {
  only = "The train can get there, but only with its locomotive first."
  cramped = advice_on(harbor_with_spur(21), "Grain train", :deliver(4), "Container quay")
  expect cramped.cause == "{only} There's nowhere for the locomotive to run round its wagons."
  expect cramped.remedies.is_empty()

  some_only = advice_on(harbor_with_spur(60), "Grain train", :deliver(2), "Container quay")
  expect some_only.cause
    == "{only} The locomotive may only run round if all the wagons are to be left."
  expect some_only.remedies == ["Deliver all 4 wagons, so that the locomotive may run round them."]
  expect advice_on(harbor_with_spur(21), "Grain train", :deliver(2), "Container quay").remedies
    .is_empty()
}

test "a delivery that can't get there at all says why, as a Move does" {
  expect advice_on(one_switch(42).yard, "Train", :deliver(2), "Quay").cause
    == "The train can't get there with either end first. Switch 1 has 42 m to reverse in, and the train needs 62 m."
}

test "a fetch says whether it's the wagons or the destination that can't be reached" {
  yard = Example.harbor.yard()
  (vans, flat) = (cut_named(yard, "Fish vans"), cut_named(yard, "Spare flat"))
  part = "The train can reach the wagons, but can't take them there."
  expect advice_on(yard, "Grain train", :fetch(vans), "Container quay").cause
    == "{part} Container quay is 110 m long, and the longer train needs 121 m."
  expect advice_on(yard, "Grain train", :fetch(vans), "Quay lead", lead: :rear).cause
    == "{part} It can get there, but only with its other end first."
  expect advice_on(yard, "Grain train", :fetch(vans), "Harbor line").cause == part
  expect advice_on(yard, "Grain train", :fetch(flat), "Harbor line").cause
    == "The train can't reach the wagons with its own wagons first."
}

test "parked wagons may leave room for a train, but not once it has fetched more" {
  var sketch = one_switch(100)
  sketch.cut("Vans", [:van], "Quay", 0)
  sketch.cut("Flat", [:flat], "Neck", 65)
  advice = advice_on(sketch.yard, "Train", :fetch(cut_named(sketch.yard, "Vans")), "Neck")
  expect advice.cause == "The train can reach the wagons, but can't take them there. {in_the_way}"
  expect advice.remedies[0] == "Clear Flat off Neck."
}

test "wagons that are in the way of a fetch are named, but not those that are to be fetched" {
  var sketch = one_switch(100)
  sketch.cut("Vans", [:van], "Quay", 0)
  sketch.cut("Flat", [:flat], "Quay", 30)
  advice = advice_on(sketch.yard, "Train", :fetch(cut_named(sketch.yard, "Vans")), "Neck")
  expect advice.cause == "The train can't reach the wagons with its own wagons first. {in_the_way}"
  expect advice.remedies == ["Clear Flat off Quay."]
}

test "if there's too little room to couple on, the wagons to couple to aren't to be cleared" {
  advice = advice_on(harbor_with_vans_at(28), "Harbor pilot", :couple_on(2), "Cold store")
  expect advice.cause
    == "Cold store has 50 m from switch 8 up to Fish vans, and the train needs 51 m."
  expect advice.remedies.is_empty()
}

test "coupling on may call for all the wagons, so that the locomotive can run round" {
  only = "The train can reach the wagons that are there, but only with its locomotive first."
  advice = advice_on(Example.harbor.yard(), "Grain train", :couple_on(3), "East neck")
  expect advice.cause
    == "{only} The locomotive may only run round if all the wagons are to be left."
  expect advice.remedies == ["Deliver all 4 wagons, so that the locomotive may run round them."]
  expect advice_on(harbor_with_spur(21), "Grain train", :couple_on(4), "East neck").cause
    == "{only} There's nowhere for the locomotive to run round its wagons."
}

test "a train that stands in front of the wagons to couple to has to be cleared" {
  var sketch = one_switch(100)
  sketch.cut("Vans", [:van], "Quay", 0)
  sketch.cut("Pilot", [:locomotive], "Quay", 20)
  advice = advice_on(sketch.yard, "Train", :couple_on(2), "Quay")
  expect advice.cause == "Pilot has a locomotive, so wagons can't be coupled on to it."
  expect advice.remedies == ["Clear Pilot off Quay."]
}

test "the whole train counts toward the 40 vehicles that can be coupled" {
  var sketch = one_switch(900)
  sketch.cut("Vans", List.filled(38, Kind.van), "Neck", 300)
  expect advice_on(sketch.yard, "Train", :couple_on(1), "Neck").cause
    == "The train and Vans have 41 vehicles, and no more than 40 can be coupled together."
}

test "each end of a through track has its own reason why wagons can't be coupled on" {
  var sketch = one_switch(100)
  sketch.track("Beyond", (20, 0), (30, 0), 100)
  sketch.cut("Vans", [:van], "Neck", 10)
  near = "Neck has 10 m from switch 1 up to Vans, and the train needs 57 m."
  expect advice_on(sketch.yard, "Train", :couple_on(2), "Neck").cause
    == "{near} The train can't get to the track's other end."

  sketch.cut("Pilot", [:locomotive], "Neck", 80)
  expect advice_on(sketch.yard, "Train", :couple_on(2), "Neck").cause
    == "{near} Pilot has a locomotive, so wagons can't be coupled on to it."
}

test "a track that's too short for a Move isn't blamed if there's room to couple on" {
  part = "The train can't reach the wagons that are there with either end first."
  var sketch = one_switch(100)
  sketch.yard.clearance = 20
  set_length(edit sketch.yard, "Quay", 86)
  sketch.cut("Vans", [:van], "Quay", 0)
  expect ask(sketch.yard, "Train", :couple_on(2), "Quay") is :found(_)

  sketch.cut("Flat", [:flat], "Neck", 80)
  advice = advice_on(sketch.yard, "Train", :couple_on(2), "Quay")
  expect advice.cause == "{part} {in_the_way}" and advice.remedies == ["Clear Flat off Neck."]
}

test "a neck that's too short is named when coupling on, as it is for a Move" {
  var sketch = one_switch(61)
  sketch.cut("Vans", [:van], "Quay", 0)
  expect advice_on(sketch.yard, "Train", :couple_on(2), "Quay").cause
    .ends_with("either end first. Switch 1 has 61 m to reverse in, and the train needs 62 m.")
}

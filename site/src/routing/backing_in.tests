// Setting back along the branch that the train came by.
// The cases are the owner's, and were worked out by hand.
import /site/src/model/examples { Example }
import /site/src/model/sketch { cut_named, track_named }
import /site/src/model/wiring
import ./answers { ask, cost, cut_in, moves, numbers, planned }
import ./yards { harbor_with_length, oval, set_length }

test "the Grain train runs through the Middle road, and pushes its wagons back in" {
  yard = harbor_with_length("Dock road", each(50, 79))
  job = planned(ask(yard, "Grain train", :deliver(4), "Middle road"))
  expect cost(job) == (2, 619) and moves(job) == ["rear 190 at 1", "front 329 at 5", "rear 100"]

  // The Middle road begins at switch 3.
  wagons = cut_in(job, "Wagons 1")
  expect wagons.offset == 5 and wagons.faces_forward and numbers(wagons.vehicles) == [2, 3, 4, 5]
}

test "the Grain train backs into the Quay lead only if the locomotive has to arrive first" {
  yard = harbor_with_length("Dock road", each(50, 76, 79))
  job = planned(ask(yard, "Grain train", :move, "Quay lead", lead: :front))
  expect cost(job) == (3, 887)
  expect moves(job) == ["rear 190 at 1", "front 379 at 6", "rear 239 at 7", "front 79"]
  expect cost(planned(ask(yard, "Grain train", :move, "Quay lead"))) == (2, 648)
}

test "the Stone train backs into the Lower incline, if it has the usual room to reverse" {
  var yard = Example.cliff.yard()
  expect cost(planned(ask(yard, "Stone train", :deliver(3), "Lower incline"))) == (3, 899)

  // The Tool vans stand beyond the part of the neck that's kept.
  yard.remove_cut(cut_named(yard, "Tool vans"))
  set_length(edit yard, "Bottom neck", 67)
  expect cost(planned(ask(yard, "Stone train", :deliver(3), "Lower incline"))) == (3, 899)
  set_length(edit yard, "Bottom neck", 66)
  expect ask(yard, "Stone train", :deliver(3), "Lower incline") is :no_route(_)
}

test "a train isn't sent round an oval to the very spot where it reversed" {
  expect ask(oval(100).yard, "Train", :deliver(1), "Neck") is :no_route(_)
  expect ask(oval(62).yard, "Train", :move, "Neck", lead: :rear) is :no_route(_)
  expect moves(planned(ask(oval(100).yard, "Train", :move, "Neck", lead: :rear)))
    == ["front 95 at 1", "rear 362"]
}

test "a train that may not lap an oval takes the next best way, even along the same rails" {
  var sketch = oval(100)
  sketch.track("Spur", (10, 8), (0, 4), 100)
  switch = sketch.yard.tracks[track_named(sketch.yard, "Spur")].to
  wiring.set_toe(edit sketch.yard, switch, track_named(sketch.yard, "Quay"))
  expect moves(planned(ask(sketch.yard, "Train", :deliver(1), "Neck")))
    == ["front 395 at 2", "rear 300"]
}

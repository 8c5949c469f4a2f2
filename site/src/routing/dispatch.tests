// A Move, and the budget that every job has. Each other kind of job has a file of its own.
import /site/src/model/examples { Example }
import /site/src/model/parking
import /site/src/model/sketch { cut_named, track_named }
import ./answers { ask, cost, fetching, planned }
import ./random_yards { tangled_yard }

test "a Move parks the train at the end of its route" {
  job = planned(ask(Example.harbor.yard(), "Grain train", :move, "Container quay"))
  expect cost(job) == (3, 977)
  expect job.last.cut().track == track_named(job.last.yard, "Container quay")
}

test "a job that runs out of budget doesn't say that there's no route" {
  yard = Example.harbor.yard()
  scene = Scene(yard, cut_named(yard, "Grain train"))
  var budget = 5
  goal = Goal { track: track_named(yard, "Quay lead") }
  expect plan_within(scene, fetching(yard, "Fish vans"), goal, edit budget) is :out_of_budget
}

test "a tangle of 50 tracks is searched in full for a run-round, on half the budget" {
  set_time_limit(120s)
  var yard = tangled_yard(each(0..3), each(1, 100), each(false, true))
  quay = track_named(yard, "Quay")
  _ = parking.park(edit yard, :van, quay, 20)
  var budget = budget_for(:deliver(3)) / 2
  expect plan_within(
    Scene(yard, cut_named(yard, "Train")),
    :deliver(3),
    Goal { track: quay },
    edit budget,
  ) is :no_route(:going_on)
}

test "a tangle of 50 tracks is searched in full to couple on, on half the budget" {
  set_time_limit(120s)
  var yard = tangled_yard(each(0..3), each(1, 100), each(false, true))
  quay = track_named(yard, "Quay")
  _ = parking.park(edit yard, :van, quay, 20)
  var budget = budget_for(:couple_on(3)) / 2
  scene = Scene(yard, cut_named(yard, "Train"))
  expect plan_within(scene, :couple_on(3), Goal { track: quay }, edit budget)
    is :no_route(:going_on)
}

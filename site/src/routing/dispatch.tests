// The cases here are the owner's, and were worked out by hand.
import /site/src/model/cut { Cut, Kind }
import /site/src/model/examples { Example }
import /site/src/model/sketch { cut_named, track_named }
import /site/src/model/yard { Yard }
import ./move { End }
import ./yards { one_switch }

pub fn ask(yard: Yard, train: Str, errand: Errand, track: Str, lead: End? = none) -> Verdict {
  plan(Job(yard, cut_named(yard, train)), errand, Goal { track: track_named(yard, track), lead })
}

pub fn planned(verdict: Verdict) -> Shunt {
  :found(shunt) = verdict else panic("there should be a route")
  shunt
}

fn cost(shunt: Shunt) -> (Int, Int) { (shunt.reversal_count(), shunt.distance()) }

// The meters of each route.
fn legs(shunt: Shunt) -> List<Int> { shunt.stages.filter_map(stage => stage.route()?.distance()) }

fn numbers(cut: Cut) -> List<Int> { cut.vehicles.map(vehicle => Int(vehicle.number)) }

fn fetching(yard: Yard, name: Str) -> Errand { :fetch(cut_named(yard, name)) }

test "a Move parks the train at the end of its route" {
  shunt = planned(ask(Example.harbor.yard(), "Grain train", :move, "Container quay"))
  expect cost(shunt) == (3, 977)
  expect shunt.last.cut().track == track_named(shunt.last.yard, "Container quay")
}

test "the Harbor pilot pushes up to the Empty tanks, and draws them out" {
  yard = Example.harbor.yard()
  shunt = planned(ask(yard, "Harbor pilot", fetching(yard, "Empty tanks"), "West neck"))
  expect cost(shunt) == (0, 184) and legs(shunt)[0] == 11
  expect numbers(shunt.last.cut()) == [6, 7, 8, 10, 9] and shunt.last.cut().name == "Harbor pilot"
  expect shunt.last.yard.cuts.size == yard.cuts.size - 1
}

test "the Grain train couples to the Fish vans while it stands over a switch" {
  yard = Example.harbor.yard()
  shunt = planned(ask(yard, "Grain train", fetching(yard, "Fish vans"), "Quay lead"))
  expect cost(shunt) == (2, 987) and legs(shunt)[0] == 837
  expect numbers(shunt.last.cut()) == [1, 2, 3, 4, 5, 11, 12, 13]
    and shunt.last.cut().length() == 111

  coupled = shunt.stages[0].after.train
  expect coupled.runs[0].track == track_named(yard, "Dock road")
  expect coupled.runs[0].length - coupled.start == 16
}

test "a fetch that has no route says which part can't be done" {
  yard = Example.harbor.yard()
  expect ask(yard, "Grain train", fetching(yard, "Fish vans"), "Container quay")
    is :no_route(:going_on)
  expect ask(yard, "Grain train", fetching(yard, "Spare flat"), "West neck")
    is :no_route(:coming_up)
}

test "a fetch is refused for a train, for the cut's own track, and for a 41st vehicle" {
  yard = Example.harbor.yard()
  expect ask(yard, "Grain train", fetching(yard, "Harbor pilot"), "West neck")
    is :refused(:not_wagons)
  expect ask(yard, "Grain train", fetching(yard, "Fish vans"), "Cold store")
    is :refused(:same_track)

  var sketch = one_switch(900)
  count = each(37, 38)
  sketch.cut("Vans", List.filled(count, Kind.van), "Neck", 300)
  verdict = ask(sketch.yard, "Train", fetching(sketch.yard, "Vans"), "Quay")
  expect (verdict is :refused(:too_many)) == (count == 38)
}

test "a job that runs out of budget doesn't say that there's no route" {
  yard = Example.harbor.yard()
  job = Job(yard, cut_named(yard, "Grain train"))
  var budget = 5
  goal = Goal { track: track_named(yard, "Quay lead") }
  expect plan_within(job, fetching(yard, "Fish vans"), goal, edit budget) is :gave_up
}

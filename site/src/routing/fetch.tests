// Fetch. The cases are the owner's, and were worked out by hand.
import /site/src/model/cut { Kind }
import /site/src/model/examples { Example }
import /site/src/model/sketch { track_named }
import ./answers { ask, cost, fetching, from_buffer, numbers, planned, route_lengths }
import ./yards { one_switch }

test "the Harbor pilot couples to the Empty tanks, and draws them out" {
  yard = Example.harbor.yard()
  job = planned(ask(yard, "Harbor pilot", fetching(yard, "Empty tanks"), "West neck"))
  expect cost(job) == (0, 184) and route_lengths(job)[0] == 11
  expect numbers(job.last.cut().vehicles) == [6, 7, 8, 10, 9]
    and job.last.cut().name == "Harbor pilot"
  expect job.last.yard.cuts.size == yard.cuts.size - 1
}

test "the Grain train couples to the Fish vans while it stands over a switch" {
  yard = Example.harbor.yard()
  job = planned(ask(yard, "Grain train", fetching(yard, "Fish vans"), "Quay lead"))
  expect cost(job) == (2, 987) and route_lengths(job)[0] == 837
  expect numbers(job.last.cut().vehicles) == [1, 2, 3, 4, 5, 11, 12, 13]
    and job.last.cut().length() == 111

  coupled = job.stages[0].after.train
  expect coupled.place.runs[0].track == track_named(yard, "Dock road")
  expect coupled.place.runs[0].length - coupled.place.start == 16
}

test "once it has delivered its wagons, the Grain train's locomotive can fetch the Fish vans" {
  yard = planned(ask(Example.harbor.yard(), "Grain train", :deliver(4), "Container quay")).last.yard
  job = planned(ask(yard, "Grain train", fetching(yard, "Fish vans"), "Grain quay"))
  expect cost(job) == (1, 463) and route_lengths(job)[0] == 229
  expect numbers(job.last.cut().vehicles) == [1, 11, 12, 13]
  expect from_buffer(job.last.yard, "Grain quay")[0].0 == 13
}

test "the Fuel train leaves two tanks at the Oil quay, and fetches them back round the loop" {
  there = planned(ask(Example.oil_terminal.yard(), "Fuel train", :deliver(2), "Oil quay"))
  expect cost(there) == (1, 425) and there.last.cut().length() == 52
  expect from_buffer(there.last.yard, "Oil quay")[..2] == [(6, 5), (5, 18)]

  yard = there.last.yard
  back = planned(ask(yard, "Fuel train", fetching(yard, "Wagons 1"), "Arrival road"))
  expect cost(back) == (0, 670) and route_lengths(back) == [0, 670]
  expect back.stages[1].route()?.arriving_end() == :front
  expect back.last.cut().length() == 78 and numbers(back.last.cut().vehicles) == [1, 2, 3, 4, 5, 6]
}

test "a fetch that has no route says which part can't be done" {
  yard = Example.harbor.yard()
  expect ask(yard, "Grain train", fetching(yard, "Fish vans"), "Container quay")
    is :no_route(:going_on)
  expect ask(yard, "Grain train", fetching(yard, "Spare flat"), "West neck")
    is :no_route(:coming_up)
}

test "a fetch is refused for a train, for the cut's own track, and for a 41st vehicle" {
  yard = Example.harbor.yard()
  expect ask(yard, "Grain train", fetching(yard, "Harbor pilot"), "West neck")
    is :refused(:not_wagons)
  expect ask(yard, "Grain train", fetching(yard, "Fish vans"), "Cold store")
    is :refused(:same_track)

  var sketch = one_switch(900)
  count = each(37, 38)
  sketch.cut("Vans", List.filled(count, Kind.van), "Neck", 300)
  verdict = ask(sketch.yard, "Train", fetching(sketch.yard, "Vans"), "Quay")
  expect (verdict is :refused(:too_many)) == (count == 38)
}

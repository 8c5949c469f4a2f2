// A Deliver that couples on. The cases are the owner's, and were worked out by hand.
import /site/src/model/cut { Kind }
import /site/src/model/examples { Example }
import /site/src/model/sketch { track_named }
import ./answers { ask, cost, cut_in, fetching, from_buffer, numbers, planned }
import ./job { Job }
import ./yards { harbor_with_vans_at, one_switch, set_length }

fn numbers_from_buffer(job: Job, track: Str) -> List<Int> {
  from_buffer(job.last.yard, track).map(it => it.0)
}

test "the Harbor pilot couples on to the Fish vans, and all five wagons can then be fetched" {
  yard = Example.harbor.yard()
  expect ask(yard, "Harbor pilot", :deliver(2), "Cold store") is :no_route(_)

  there = planned(ask(yard, "Harbor pilot", :couple_on(2), "Cold store"))
  expect cost(there) == (3, 866) and cut_in(there, "Fish vans").length() == 76
  after = there.last.yard
  expect from_buffer(after, "Cold store")
    == [(13, 25), (12, 39), (11, 53), (8, 67), (7, 81), (6, 101)]
  expect after.cut_ids() == yard.cut_ids()

  back = planned(ask(after, "Harbor pilot", fetching(after, "Fish vans"), "Quay lead"))
  expect cost(back) == (0, 150) and numbers(back.last.cut().vehicles) == [6, 7, 8, 11, 12, 13]
}

test "the Harbor pilot's last wagon can be coupled on to the Fish vans alone" {
  job = planned(ask(Example.harbor.yard(), "Harbor pilot", :couple_on(1), "Cold store"))
  expect cost(job) == (3, 866)
  expect cut_in(job, "Fish vans").length() == 56 and job.last.cut().length() == 32
}

test "to couple on, the train needs its length and one clearance" {
  expect cost(planned(ask(harbor_with_vans_at(27), "Harbor pilot", :couple_on(2), "Cold store")))
    == (3, 864)
  expect ask(harbor_with_vans_at(28), "Harbor pilot", :couple_on(2), "Cold store") is :no_route(_)
}

test "two tanks are coupled on at the Wagon works, and one Fetch clears it" {
  yard = Example.oil_terminal.yard()
  apart = planned(ask(yard, "Fuel train", :deliver(2), "Wagon works"))
  expect cost(apart) == (1, 262) and apart.last.yard.cuts.size == 3

  there = planned(ask(yard, "Fuel train", :couple_on(2), "Wagon works"))
  expect cost(there) == (1, 267) and numbers(cut_in(there, "For repair").vehicles) == [5, 6, 7, 8]
  expect numbers_from_buffer(there, "Wagon works")[..4] == [8, 7, 6, 5]

  after = there.last.yard
  expect cost(planned(ask(after, "Fuel train", fetching(after, "For repair"), "Loading rack")))
    == (0, 320)
}

test "the Grain train's locomotive runs round, to couple its wagons on to the Spare flat" {
  yard = Example.harbor.yard()
  job = planned(ask(yard, "Grain train", :couple_on(4), "East neck"))
  expect cost(job) == (4, 834) and cut_in(job, "Spare flat").length() == 77
  expect job.stages[0].after.cut().track == track_named(yard, "Middle road")
  expect numbers_from_buffer(job, "East neck") == [14, 2, 3, 4, 5, 1]
  expect job.last.yard.cut_ids() == yard.cut_ids()
  expect ask(yard, "Grain train", :couple_on(3), "East neck") is :no_route(_)
}

test "coupling on is refused behind the locomotive, with no wagons, and with nothing to couple to" {
  yard = Example.harbor.yard()
  expect ask(yard, "Grain train", :couple_on(4), "East neck", lead: :front)
    is :refused(:locomotive_first)
  expect ask(yard, "Grain train", :couple_on(0), "East neck") is :refused(:no_wagons)
  expect ask(yard, "Grain train", :couple_on(4), "Grain quay") is :refused(:nothing_to_couple_to)
  expect ask(yard, "Harbor pilot", :couple_on(2), "Siding 1") is :refused(:nothing_to_couple_to)
}

test "wagons aren't coupled on to another train, or so that 41 vehicles are ever coupled" {
  (first, count, couples_on) =
    each((Kind.van, 37, true), (Kind.van, 38, false), (Kind.locomotive, 2, false))
  var sketch = one_switch(100)
  set_length(edit sketch.yard, "Quay", 900)
  kinds = [first] + List.filled(count - 1, Kind.van)
  sketch.cut("Vans", kinds, "Quay", 0, faces_forward: each(false, true))
  expect (ask(sketch.yard, "Train", :couple_on(1), "Quay") is :found(_)) == couples_on
}

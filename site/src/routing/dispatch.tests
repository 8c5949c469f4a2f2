// The cases here are the owner's, and were worked out by hand.
import /site/src/model/cut { Cut, Kind }
import /site/src/model/examples { Example }
import /site/src/model/parking
import /site/src/model/sketch { Sketch, cut_named, track_named }
import /site/src/model/track { Spot }
import /site/src/model/wiring
import ./answers {
  ask, cost, cut_in, fetching, from_buffer, moves, numbers, planned, route_lengths,
}
import ./move { End }
import ./random_yards { tangled_yard }
import ./yards {
  alter_cut, harbor_with_length, harbor_with_spur, harbor_with_vans_at, one_switch, oval,
  replace_train, set_length, with_vans,
}

test "a Move parks the train at the end of its route" {
  job = planned(ask(Example.harbor.yard(), "Grain train", :move, "Container quay"))
  expect cost(job) == (3, 977)
  expect job.last.cut().track == track_named(job.last.yard, "Container quay")
}

test "the Harbor pilot pushes up to the Empty tanks, and draws them out" {
  yard = Example.harbor.yard()
  job = planned(ask(yard, "Harbor pilot", fetching(yard, "Empty tanks"), "West neck"))
  expect cost(job) == (0, 184) and route_lengths(job)[0] == 11
  expect numbers(job.last.cut().vehicles) == [6, 7, 8, 10, 9]
    and job.last.cut().name == "Harbor pilot"
  expect job.last.yard.cuts.size == yard.cuts.size - 1
}

test "the Grain train couples to the Fish vans while it stands over a switch" {
  yard = Example.harbor.yard()
  job = planned(ask(yard, "Grain train", fetching(yard, "Fish vans"), "Quay lead"))
  expect cost(job) == (2, 987) and route_lengths(job)[0] == 837
  expect numbers(job.last.cut().vehicles) == [1, 2, 3, 4, 5, 11, 12, 13]
    and job.last.cut().length() == 111

  coupled = job.stages[0].after.train
  expect coupled.place.runs[0].track == track_named(yard, "Dock road")
  expect coupled.place.runs[0].length - coupled.place.start == 16
}

test "a fetch that has no route says which part can't be done" {
  yard = Example.harbor.yard()
  expect ask(yard, "Grain train", fetching(yard, "Fish vans"), "Container quay")
    is :no_route(:going_on)
  expect ask(yard, "Grain train", fetching(yard, "Spare flat"), "West neck")
    is :no_route(:coming_up)
}

test "a fetch is refused for a train, for the cut's own track, and for a 41st vehicle" {
  yard = Example.harbor.yard()
  expect ask(yard, "Grain train", fetching(yard, "Harbor pilot"), "West neck")
    is :refused(:not_wagons)
  expect ask(yard, "Grain train", fetching(yard, "Fish vans"), "Cold store")
    is :refused(:same_track)

  var sketch = one_switch(900)
  count = each(37, 38)
  sketch.cut("Vans", List.filled(count, Kind.van), "Neck", 300)
  verdict = ask(sketch.yard, "Train", fetching(sketch.yard, "Vans"), "Quay")
  expect (verdict is :refused(:too_many)) == (count == 38)
}

test "a job that runs out of budget doesn't say that there's no route" {
  yard = Example.harbor.yard()
  scene = Scene(yard, cut_named(yard, "Grain train"))
  var budget = 5
  goal = Goal { track: track_named(yard, "Quay lead") }
  expect plan_within(scene, fetching(yard, "Fish vans"), goal, edit budget) is :out_of_budget
}

test "the Grain train pushes its wagons onto the Grain quay" {
  job = planned(ask(Example.harbor.yard(), "Grain train", :deliver(4), "Grain quay"))
  expect cost(job) == (2, 944) and route_lengths(job) == [944]

  after = job.last.yard
  expect from_buffer(after, "Grain quay") == [(5, 5), (4, 18), (3, 32), (2, 47), (1, 62)]
  expect numbers(after.cuts[cut_named(after, "Wagons 1")].vehicles) == [2, 3, 4, 5]
  expect numbers(after.cuts[cut_named(after, "Grain train")].vehicles) == [1]
}

test "for the Container quay, its locomotive runs round them by the triangle" {
  job = planned(ask(Example.harbor.yard(), "Grain train", :deliver(4), "Container quay"))
  expect cost(job) == (6, 1267) and route_lengths(job) == [419, 247, 601]

  after = job.last.yard
  expect job.stages[0].after.cut().track == track_named(after, "Middle road")
  reversals = job.stages.filter_map(stage => stage.route()).map(route => {
    route.moves[..route.reversal_count()].map(it => "{after.points[it.cleared_point()].label()}")
  })

  expect reversals == [["1"], ["5", "4", "3"], ["6", "7"]]
  expect from_buffer(after, "Container quay") == [(2, 5), (3, 20), (4, 35), (5, 49), (1, 62)]
  expect numbers(after.cuts[cut_named(after, "Wagons 1")].vehicles) == [5, 4, 3, 2]
}

test "the lone locomotive can then fetch the Fish vans" {
  yard = planned(ask(Example.harbor.yard(), "Grain train", :deliver(4), "Container quay")).last.yard
  job = planned(ask(yard, "Grain train", fetching(yard, "Fish vans"), "Grain quay"))
  expect cost(job) == (1, 463) and route_lengths(job)[0] == 229
  expect numbers(job.last.cut().vehicles) == [1, 11, 12, 13]
  expect from_buffer(job.last.yard, "Grain quay")[0].0 == 13
}

test "a run-round needs room for the locomotive, and is only for all the wagons" {
  expect cost(planned(ask(harbor_with_spur(22), "Grain train", :deliver(4), "Container quay")))
    == (6, 1267)
  expect ask(harbor_with_spur(21), "Grain train", :deliver(4), "Container quay")
    is :no_route(:coming_up)
  expect ask(harbor_with_spur(60), "Grain train", :deliver(2), "Container quay") is :no_route(_)
}

test "wagons are delivered behind the locomotive if that's asked for" {
  job = planned(
    ask(Example.harbor.yard(), "Grain train", :deliver(2), "Container quay", lead: :front)
  )
  expect cost(job) == (3, 977 + 110 - 79)
  expect from_buffer(job.last.yard, "Container quay")[0] == (1, 5)
}

test "the Fuel train leaves two tanks at the Oil quay, and fetches them back round the loop" {
  there = planned(ask(Example.oil_terminal.yard(), "Fuel train", :deliver(2), "Oil quay"))
  expect cost(there) == (1, 425) and there.last.cut().length() == 52
  expect from_buffer(there.last.yard, "Oil quay")[..2] == [(6, 5), (5, 18)]

  yard = there.last.yard
  back = planned(ask(yard, "Fuel train", fetching(yard, "Wagons 1"), "Arrival road"))
  expect cost(back) == (0, 670) and route_lengths(back) == [0, 670]
  expect back.stages[1].route()?.arriving_end() == :front
  expect back.last.cut().length() == 78 and numbers(back.last.cut().vehicles) == [1, 2, 3, 4, 5, 6]
}

test "a train that's already there only uncouples, and a lone locomotive has nothing to deliver" {
  lead = each(none, some(End.front))
  job = planned(ask(Example.harbor.yard(), "Grain train", :deliver(4), "Siding 2", lead: lead))
  expect job.stages.size == 1 and cost(job) == (0, 0)
  expect from_buffer(job.last.yard, "Siding 2") == from_buffer(job.first.yard, "Siding 2")
  expect ask(job.last.yard, "Grain train", :deliver(0), "Siding 1") is :refused(:no_wagons)
}

test "a tangle of 50 tracks is searched in full for a run-round, on half the budget" {
  set_time_limit(120s)
  var yard = tangled_yard(each(0..3), each(1, 100), each(false, true))
  quay = track_named(yard, "Quay")
  _ = parking.park(edit yard, :van, quay, 20)
  var budget = budget_for(:deliver(3)) / 2
  expect plan_within(
    Scene(yard, cut_named(yard, "Train")),
    :deliver(3),
    Goal { track: quay },
    edit budget,
  ) is :no_route(:going_on)
}

fn numbers_from_buffer(job: Job, track: Str) -> List<Int> {
  from_buffer(job.last.yard, track).map(it => it.0)
}

test "the Harbor pilot's wagons join the Fish vans, and all five can then be fetched" {
  yard = Example.harbor.yard()
  expect ask(yard, "Harbor pilot", :deliver(2), "Cold store") is :no_route(_)

  there = planned(ask(yard, "Harbor pilot", :couple_on(2), "Cold store"))
  expect cost(there) == (3, 866) and cut_in(there, "Fish vans").length() == 76
  after = there.last.yard
  expect from_buffer(after, "Cold store")
    == [(13, 25), (12, 39), (11, 53), (8, 67), (7, 81), (6, 101)]
  expect after.cut_ids() == yard.cut_ids()

  back = planned(ask(after, "Harbor pilot", fetching(after, "Fish vans"), "Quay lead"))
  expect cost(back) == (0, 150) and numbers(back.last.cut().vehicles) == [6, 7, 8, 11, 12, 13]
}

test "its last wagon can join them alone" {
  job = planned(ask(Example.harbor.yard(), "Harbor pilot", :couple_on(1), "Cold store"))
  expect cost(job) == (3, 866)
  expect cut_in(job, "Fish vans").length() == 56 and job.last.cut().length() == 32
}

test "to couple on, the train needs its length and one clearance" {
  expect cost(planned(ask(harbor_with_vans_at(27), "Harbor pilot", :couple_on(2), "Cold store")))
    == (3, 864)
  expect ask(harbor_with_vans_at(28), "Harbor pilot", :couple_on(2), "Cold store") is :no_route(_)
}

test "two tanks join those at the Wagon works, and one Fetch clears it" {
  yard = Example.oil_terminal.yard()
  apart = planned(ask(yard, "Fuel train", :deliver(2), "Wagon works"))
  expect cost(apart) == (1, 262) and apart.last.yard.cuts.size == 3

  there = planned(ask(yard, "Fuel train", :couple_on(2), "Wagon works"))
  expect cost(there) == (1, 267) and numbers(cut_in(there, "For repair").vehicles) == [5, 6, 7, 8]
  expect numbers_from_buffer(there, "Wagon works")[..4] == [8, 7, 6, 5]

  after = there.last.yard
  expect cost(planned(ask(after, "Fuel train", fetching(after, "For repair"), "Loading rack")))
    == (0, 320)
}

test "the Grain train's locomotive runs round, to couple its wagons on to the Spare flat" {
  yard = Example.harbor.yard()
  job = planned(ask(yard, "Grain train", :couple_on(4), "East neck"))
  expect cost(job) == (4, 834) and cut_in(job, "Spare flat").length() == 77
  expect job.stages[0].after.cut().track == track_named(yard, "Middle road")
  expect numbers_from_buffer(job, "East neck") == [14, 2, 3, 4, 5, 1]
  expect job.last.yard.cut_ids() == yard.cut_ids()
  expect ask(yard, "Grain train", :couple_on(3), "East neck") is :no_route(_)
}

test "coupling on is refused behind the locomotive, with no wagons, and with nothing to couple to" {
  yard = Example.harbor.yard()
  expect ask(yard, "Grain train", :couple_on(4), "East neck", lead: :front)
    is :refused(:locomotive_first)
  expect ask(yard, "Grain train", :couple_on(0), "East neck") is :refused(:no_wagons)
  expect ask(yard, "Grain train", :couple_on(4), "Grain quay") is :refused(:nothing_to_couple_to)
  expect ask(yard, "Harbor pilot", :couple_on(2), "Siding 1") is :refused(:nothing_to_couple_to)
}

test "wagons aren't coupled on to another train, or so that 41 vehicles are ever coupled" {
  (first, count, couples_on) =
    each((Kind.van, 37, true), (Kind.van, 38, false), (Kind.locomotive, 2, false))
  var sketch = one_switch(100)
  set_length(edit sketch.yard, "Quay", 900)
  kinds = [first] + List.filled(count - 1, Kind.van)
  sketch.cut("Vans", kinds, "Quay", 0, faces_forward: each(false, true))
  expect (ask(sketch.yard, "Train", :couple_on(1), "Quay") is :found(_)) == couples_on
}

test "a tangle of 50 tracks is searched in full to couple on, too" {
  set_time_limit(120s)
  var yard = tangled_yard(each(0..3), each(1, 100), each(false, true))
  quay = track_named(yard, "Quay")
  _ = parking.park(edit yard, :van, quay, 20)
  var budget = budget_for(:couple_on(3)) / 2
  scene = Scene(yard, cut_named(yard, "Train"))
  expect plan_within(scene, :couple_on(3), Goal { track: quay }, edit budget)
    is :no_route(:going_on)
}

test "the Grain train runs through the Middle road, and pushes its wagons back in" {
  yard = harbor_with_length("Dock road", each(50, 79))
  job = planned(ask(yard, "Grain train", :deliver(4), "Middle road"))
  expect cost(job) == (2, 619) and moves(job) == ["rear 190 at 1", "front 329 at 5", "rear 100"]

  // The Middle road begins at switch 3.
  wagons = cut_in(job, "Wagons 1")
  expect wagons.offset == 5 and wagons.faces_forward and numbers(wagons.vehicles) == [2, 3, 4, 5]
}

test "it backs into the Quay lead only if the locomotive has to arrive first" {
  yard = harbor_with_length("Dock road", each(50, 76, 79))
  job = planned(ask(yard, "Grain train", :move, "Quay lead", lead: :front))
  expect cost(job) == (3, 887)
  expect moves(job) == ["rear 190 at 1", "front 379 at 6", "rear 239 at 7", "front 79"]
  expect cost(planned(ask(yard, "Grain train", :move, "Quay lead"))) == (2, 648)
}

test "the Stone train backs into the Lower incline, if it has the usual room to reverse" {
  var yard = Example.cliff.yard()
  expect cost(planned(ask(yard, "Stone train", :deliver(3), "Lower incline"))) == (3, 899)

  // The Tool vans stand beyond the part of the neck that's kept.
  yard.remove_cut(cut_named(yard, "Tool vans"))
  set_length(edit yard, "Bottom neck", 67)
  expect cost(planned(ask(yard, "Stone train", :deliver(3), "Lower incline"))) == (3, 899)
  set_length(edit yard, "Bottom neck", 66)
  expect ask(yard, "Stone train", :deliver(3), "Lower incline") is :no_route(_)
}

test "a train isn't sent round an oval to the very spot where it reversed" {
  expect ask(oval(100).yard, "Train", :deliver(1), "Neck") is :no_route(_)
  expect ask(oval(62).yard, "Train", :move, "Neck", lead: :rear) is :no_route(_)
  expect moves(planned(ask(oval(100).yard, "Train", :move, "Neck", lead: :rear)))
    == ["front 95 at 1", "rear 362"]
}

test "it takes the next best way instead, even if that ends along the same rails" {
  var sketch = oval(100)
  sketch.track("Spur", (10, 8), (0, 4), 100)
  switch = sketch.yard.tracks[track_named(sketch.yard, "Spur")].to
  wiring.set_toe(edit sketch.yard, switch, track_named(sketch.yard, "Quay"))
  expect moves(planned(ask(sketch.yard, "Train", :deliver(1), "Neck")))
    == ["front 395 at 2", "rear 300"]
}

fn fetch_vans(sketch: Sketch, track: Str) -> Verdict {
  ask(sketch.yard, "Train", fetching(sketch.yard, "Vans"), track)
}

test "a train that couples close past a switch draws clear before it takes the other branch" {
  (neck, offset, reversals, expected) = each<(Int, Int, Int, List<Text>)>(
    (100, 12, 1, ["front 60", "rear 5 at 1", "front 50"]),
    (50, 12, 1, ["front 60", "rear 5 at 1", "front 50"]),
    (100, 16, 1, ["front 64", "rear 1 at 1", "front 50"]),
    (100, 17, 0, ["front 65", "front 50"]),
  )
  job = planned(fetch_vans(with_vans(neck, offset), "Quay"))
  expect cost(job) == (reversals, 115) and moves(job) == expected
}

test "it needs the usual room for that, but none to go back the way that it came" {
  expect fetch_vans(with_vans(49, 12), "Quay") is :no_route(:going_on)
  expect cost(planned(fetch_vans(with_vans(each(100, 49), 12), "Siding"))) == (0, 105)
}

test "a joint between the switch and the train makes no difference" {
  (offset, reversals) = each((14, 1), (15, 0))
  var sketch = with_vans(100, offset + 2)
  wiring.split(edit sketch.yard, track_named(sketch.yard, "Neck"), 2, Spot { x: 12, y: 0 })
  expect cost(planned(fetch_vans(sketch, "Quay"))) == (reversals, 115)
}

test "a train that was parked that close takes either branch, even once it has coupled" {
  var sketch = with_vans(49, each(13, 15))
  replace_train(edit sketch, [:locomotive], "Neck", 1)
  expect planned(fetch_vans(sketch, each("Siding", "Quay"))).reversal_count() == 0
}

test "a locomotive that runs round has to be clear of the switch too, or go back round the oval" {
  (offset, expected) =
    each<(Int, List<Text>)>((16, ["front 166", "front 317"]), (17, ["front 167", "front 100"]))
  var yard = oval(offset + 52).yard
  for track in ["East bend", "Back straight", "Quay"] { set_length(edit yard, track, 50) }
  neck = track_named(yard, "Neck")
  alter_cut(edit yard, "Train", it => it = Cut { ..it, track: neck, offset })
  expect moves(planned(ask(yard, "Train", :deliver(2), "Siding", lead: :front))) == expected
}

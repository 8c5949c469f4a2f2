// Deliver, and its run-round. The cases are the owner's, and were worked out by hand.
import /site/src/model/examples { Example }
import /site/src/model/sketch { cut_named, track_named }
import ./answers { ask, cost, from_buffer, numbers, planned, route_lengths }
import ./move { End }
import ./yards { harbor_with_spur }

test "the Grain train pushes its wagons onto the Grain quay" {
  job = planned(ask(Example.harbor.yard(), "Grain train", :deliver(4), "Grain quay"))
  expect cost(job) == (2, 944) and route_lengths(job) == [944]

  after = job.last.yard
  expect from_buffer(after, "Grain quay") == [(5, 5), (4, 18), (3, 32), (2, 47), (1, 62)]
  expect numbers(after.cuts[cut_named(after, "Wagons 1")].vehicles) == [2, 3, 4, 5]
  expect numbers(after.cuts[cut_named(after, "Grain train")].vehicles) == [1]
}

test "for the Container quay, the Grain train's locomotive runs round by the triangle" {
  job = planned(ask(Example.harbor.yard(), "Grain train", :deliver(4), "Container quay"))
  expect cost(job) == (6, 1267) and route_lengths(job) == [419, 247, 601]

  after = job.last.yard
  expect job.stages[0].after.cut().track == track_named(after, "Middle road")
  reversals = job.stages.filter_map(stage => stage.route()).map(route => {
    route.moves[..route.reversal_count()].map(it => "{after.points[it.cleared_point()].label()}")
  })

  expect reversals == [["1"], ["5", "4", "3"], ["6", "7"]]
  expect from_buffer(after, "Container quay") == [(2, 5), (3, 20), (4, 35), (5, 49), (1, 62)]
  expect numbers(after.cuts[cut_named(after, "Wagons 1")].vehicles) == [5, 4, 3, 2]
}

test "a run-round needs room for the locomotive, and is only for all the wagons" {
  expect cost(planned(ask(harbor_with_spur(22), "Grain train", :deliver(4), "Container quay")))
    == (6, 1267)
  expect ask(harbor_with_spur(21), "Grain train", :deliver(4), "Container quay")
    is :no_route(:coming_up)
  expect ask(harbor_with_spur(60), "Grain train", :deliver(2), "Container quay") is :no_route(_)
}

test "wagons are delivered behind the locomotive if that's asked for" {
  job = planned(
    ask(Example.harbor.yard(), "Grain train", :deliver(2), "Container quay", lead: :front)
  )
  expect cost(job) == (3, 977 + 110 - 79)
  expect from_buffer(job.last.yard, "Container quay")[0] == (1, 5)
}

test "a train that's already there only uncouples, and a lone locomotive has nothing to deliver" {
  lead = each(none, some(End.front))
  job = planned(ask(Example.harbor.yard(), "Grain train", :deliver(4), "Siding 2", lead: lead))
  expect job.stages.size == 1 and cost(job) == (0, 0)
  expect from_buffer(job.last.yard, "Siding 2") == from_buffer(job.first.yard, "Siding 2")
  expect ask(job.last.yard, "Grain train", :deliver(0), "Siding 1") is :refused(:no_wagons)
}

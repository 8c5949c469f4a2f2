import /site/src/model/examples { Example }
import /site/src/model/sketch { cut_named }
import ./answers { ask, planned }
import ./dispatch { Errand }
import ./yards { one_switch, replace_train, with_loop }

fn couplings(written: JobCard) -> List<Text> {
  written.parts.filter_map(part => part.coupling).map(it => {
    "{it.action}. {it.place} {it.order.map(vehicle => "{vehicle.number}").join(" ")}"
  })
}

fn last_stops(written: JobCard) -> List<Text> {
  written.parts.filter_map(part => part.route?.steps.last()?.stop)
}

test "a run-round's card says where to stop, to uncouple and to couple" {
  written =
    JobCard(planned(ask(Example.harbor.yard(), "Grain train", :deliver(4), "Container quay")))
  expect written.title == "Grain train: deliver 4 wagons to Container quay"
  expect last_stops(written) == [
    "Stop on Middle road, tail 5 m past switch 3.",
    "Stop on Harbor line and Middle road, touching Tank 5.",
    "Stop on Container quay, head 5 m short of the buffer stop.",
  ]
  expect couplings(written) == [
    "Uncouple between Locomotive 1 and Hopper 2. Leave Hopper 2, Hopper 3, Van 4 and Tank 5 on Middle road, as Wagons 1. 1",
    "Couple Locomotive 1 to Tank 5. Do it on Middle road. Don't change switch 3 under the train. 1 5 4 3 2",
    "Uncouple between Locomotive 1 and Tank 5. Leave Tank 5, Van 4, Hopper 3 and Hopper 2 on Container quay, as Wagons 1. 1",
  ]
  expect written.last_route()?.arrival == "The wagons arrive first, led by Hopper 2"
  expect written.parts.all(part => part.route?.warning is none)
}

test "a fetch's card warns of being shut in at the destination, and not at the wagons" {
  yard = Example.harbor.yard()
  written =
    JobCard(planned(ask(yard, "Harbor pilot", :fetch(cut_named(yard, "Empty tanks")), "West neck")))
  expect written.title == "Harbor pilot: fetch Empty tanks to West neck"
  expect couplings(written) == ["Couple Van 8 to Tank 10. Do it on Siding 1. 6 7 8 10 9"]
  expect written.parts.map(part => part.route?.warning is not none) == [false, true]
}

test "a delivery warns only if the locomotive leads, and says which wagons it stops short of" {
  var sketch = one_switch(200)
  sketch.cut("Vans", [:van], "Neck", 150)
  ahead = JobCard(planned(ask(sketch.yard, "Train", :deliver(1), "Neck", lead: :front)))
  expect last_stops(ahead) == ["Stop on Neck, head 5 m short of Vans."]
  expect ahead.last_route()?.warning is not none
  expect JobCard(planned(ask(sketch.yard, "Train", :deliver(1), "Quay"))).last_route()?.warning
    is none
  expect JobCard(planned(ask(sketch.yard, "Train", :deliver(1), "Siding"))).last_route() is none
}

test "a card for coupling on gives the room, the coupling, the uncoupling and the joined cut" {
  written =
    JobCard(planned(ask(Example.harbor.yard(), "Harbor pilot", :couple_on(1), "Cold store")))
  expect written.title == "Harbor pilot: deliver 1 wagon to Cold store"
  expect last_stops(written) == ["Stop on Cold store, touching Van 11."]
  expect written.last_route()?.steps.last()?.room == "Needs 51 m, and has 53 m up to Fish vans."
  expect couplings(written) == [
    "Couple Van 8 to Van 11. Do it on Cold store. 6 7 8 11 12 13",
    "Uncouple between Flat 7 and Van 8. Leave the 4 wagons coupled together on Cold store, as Fish vans. 6 7",
  ]
  expect written.parts[1].coupling?.joined?.order.map(it => it.title())
    == ["Van 13", "Van 12", "Van 11", "Van 8"]
}

test "after a run-round, only the coupling at the destination has its room given" {
  written = JobCard(planned(ask(Example.harbor.yard(), "Grain train", :couple_on(4), "East neck")))
  expect written.title == "Grain train: deliver 4 wagons to East neck"
  expect written.parts.filter_map(part => part.coupling?.action) == [
    "Uncouple between Locomotive 1 and Hopper 2",
    "Couple Locomotive 1 to Tank 5",
    "Couple Hopper 2 to Flat 14",
    "Uncouple between Locomotive 1 and Tank 5",
  ]
  expect written.parts[2].route?.steps.last()?.room is none
  expect written.parts[3].route?.steps.last()?.room == "Needs 74 m, and has 80 m up to Spare flat."
}

test "a switch that the train coupled close past is only changed once the tail has cleared it" {
  // To arrive wagons first, the train goes on round a balloon loop and back to it.
  (offset, is_repeat) = each((16, true), (17, false))
  var sketch = with_loop(45, 100)
  replace_train(edit sketch, [:locomotive], "Siding", 40)
  sketch.cut("Vans", [:van, :van], "Neck", offset)
  errand = Errand.fetch(cut_named(sketch.yard, "Vans"))
  written = JobCard(planned(ask(sketch.yard, "Train", errand, "Quay", lead: :rear)))
  expect written.last_route()?.steps.last()?.settings.last()?.is_repeat == is_repeat
  expect couplings(written)[0].contains("Don't change switch 1") == is_repeat
}

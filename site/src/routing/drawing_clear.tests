// Coupling less than the clearance past a switch.
// The cases are the owner's, and were worked out by hand.
import /site/src/model/cut { Cut }
import /site/src/model/sketch { Sketch, track_named }
import /site/src/model/track { Spot }
import /site/src/model/wiring
import ./answers { ask, cost, fetching, moves, planned }
import ./dispatch { Verdict }
import ./yards { alter_cut, oval, replace_train, set_length, with_vans }

fn fetch_vans(sketch: Sketch, track: Str) -> Verdict {
  ask(sketch.yard, "Train", fetching(sketch.yard, "Vans"), track)
}

test "a train that couples close past a switch draws clear before it takes the other branch" {
  (neck, offset, reversals, expected) = each<(Int, Int, Int, List<Text>)>(
    (100, 12, 1, ["front 60", "rear 5 at 1", "front 50"]),
    (50, 12, 1, ["front 60", "rear 5 at 1", "front 50"]),
    (100, 16, 1, ["front 64", "rear 1 at 1", "front 50"]),
    (100, 17, 0, ["front 65", "front 50"]),
  )
  job = planned(fetch_vans(with_vans(neck, offset), "Quay"))
  expect cost(job) == (reversals, 115) and moves(job) == expected
}

test "drawing clear after coupling takes the usual room, but going back the same way takes none" {
  expect fetch_vans(with_vans(49, 12), "Quay") is :no_route(:going_on)
  expect cost(planned(fetch_vans(with_vans(each(100, 49), 12), "Siding"))) == (0, 105)
}

test "a train that couples close past a switch draws clear even if there's a joint in between" {
  (offset, reversals) = each((14, 1), (15, 0))
  var sketch = with_vans(100, offset + 2)
  wiring.split(edit sketch.yard, track_named(sketch.yard, "Neck"), 2, Spot { x: 12, y: 0 })
  expect cost(planned(fetch_vans(sketch, "Quay"))) == (reversals, 115)
}

test "a train that was parked close to a switch takes either branch, even once it has coupled" {
  var sketch = with_vans(49, each(13, 15))
  replace_train(edit sketch, [:locomotive], "Neck", 1)
  expect planned(fetch_vans(sketch, each("Siding", "Quay"))).reversal_count() == 0
}

test "a locomotive that runs round has to be clear of the switch, or go back round the oval" {
  (offset, expected) =
    each<(Int, List<Text>)>((16, ["front 166", "front 317"]), (17, ["front 167", "front 100"]))
  var yard = oval(offset + 52).yard
  for track in ["East bend", "Back straight", "Quay"] { set_length(edit yard, track, 50) }
  neck = track_named(yard, "Neck")
  alter_cut(edit yard, "Train", it => it = Cut { ..it, track: neck, offset })
  expect moves(planned(ask(yard, "Train", :deliver(2), "Siding", lead: :front))) == expected
}

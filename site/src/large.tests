// Tries the page on a yard that's far larger than the examples.
import json
import test_tabs { css }
import ./model/cut { Kind }
import ./model/parking
import ./model/sketch { Sketch, track_named }
import ./model/track { TrackLength }
import ./model/yard { Yard }
import ./routing/random_yards { tangled_yard }
import ./views/steps { open_file, open_yard }

// Four long lines, with crossovers all along them. The train is 292 m long.
fn lattice(section: TrackLength, quay: TrackLength) -> Sketch {
  var sketch = Sketch("Lattice")
  for line in 0..4 {
    for n in 0..30 {
      sketch.track("Line {line}.{n}", (5 * n, 3 * line), (5 * n + 5, 3 * line), section)
    }
  }

  for line in 0..3 {
    for n in 0..7 {
      x = 5 + 20 * n + 10 * (line % 2)
      (from, to) = if n % 2 == 0 { (line, line + 1) } else { (line + 1, line) }
      sketch.track("Link {line}.{n}", (x, 3 * from), (x + 5, 3 * to), section)
    }
  }

  sketch.track("Siding", (-10, 0), (0, 0), 400)
  sketch.track("Quay", (-10, 9), (0, 9), quay)
  sketch.cut("Train", [Kind.locomotive] + List.filled(20, Kind.van), "Siding", 10)
  sketch
}

test "a yard of 143 tracks gets its route" with test_tabs {
  set_time_limit(120s)
  expect open_yard(lattice(40, 400).yard).texts(css(".summary b")) == ["1 reversal"]
}

test "a yard of 143 tracks is searched in full when there's no route" with test_tabs {
  set_time_limit(120s)
  expect open_yard(lattice(40, 100).yard).texts(css(".no-route li"))
    == ["Leave 15 wagons from the rear standing on Siding, to make the train 82 m long."]
}

// `stet profile` times these two. Each click has to take less than a second.
test "a tangle of 50 tracks gets its run-round" with test_tabs {
  set_time_limit(120s)
  tab = open_yard(tangled_yard(1, 100, false))
  tab.click("Deliver")
  expect tab.count(css(".coupling")) == 3
}

test "every run-round in a tangle of 50 tracks is tried when there's no route" with test_tabs {
  set_time_limit(120s)
  var yard = tangled_yard(1, 100, true)
  _ = parking.park(edit yard, :van, track_named(yard, "Quay"), 20)
  tab = open_yard(yard)
  tab.click("Deliver")
  expect tab.texts(css(".no-route li")) == ["Clear Wagons 1 off Quay."]
}

test "coupling on in a tangle of 50 tracks gets a run-round, or no route" with test_tabs {
  set_time_limit(120s)
  (middle, couplings) = each((190, 4), (20, 0))
  var yard = tangled_yard(1, 100, couplings == 0)
  _ = parking.park(edit yard, :van, track_named(yard, "Quay"), middle)
  tab = open_yard(yard)
  tab.click("Deliver")
  tab.click("Couple on to what's there")
  expect tab.count(css(".coupling")) == couplings
  expect tab.count(css(".no-route")) == if couplings == 0 { 1 } else { 0 }
}

test "names are found places among 500 parked vehicles" with test_tabs {
  set_time_limit(120s)
  var sketch = lattice(80, 400)
  for line in 0..4 {
    for n in 0..24 {
      sketch.cut("Vans", List.filled(5, Kind.van), "Line {line}.{n}", 5)
    }
  }

  tab = open_yard(sketch.yard)
  for _ in 0..3 { tab.click("Zoom in") }
  expect tab.count(css(".car")) == 501 and tab.count(css(".caption")) > 50
}

test "a file of 143 tracks opens, and a job there is still done after a reload" with test_tabs {
  set_time_limit(120s)
  tab = open_yard(Yard("Empty"))
  open_file(tab, json.encode(lattice(40, 400).yard))
  tab.click("Deliver")
  tab.click("Mark as done, and leave the wagons there")
  tab.reload()
  expect tab.is_visible("That job is done.")
}

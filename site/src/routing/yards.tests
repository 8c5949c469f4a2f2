// Small yards for the tests of routing.
import /site/src/model/cut { Offset }
import /site/src/model/sketch { Sketch, cut_named }
import /site/src/model/track { TrackLength }
import ./job { Job }

// The train is 52 m long, so it needs 62 m to stop. Its locomotive is 38 m from the switch.
//
//     Siding ───────┬─── Neck
//     Quay ─────────╯
pub fn one_switch(neck: TrackLength) -> Sketch {
  var sketch = Sketch("Test")
  sketch.track("Siding", (0, 0), (10, 0), 100)
  sketch.track("Neck", (10, 0), (20, 0), neck)
  sketch.track("Quay", (0, 4), (10, 0), 100)
  sketch.cut("Train", [:locomotive, :flat, :flat], "Siding", 10)
  sketch
}

// The neck leads to a balloon loop of this length.
pub fn with_loop(neck: TrackLength, length: Int) -> Sketch {
  var sketch = one_switch(neck)
  sketch.track("North", (20, 0), (25, -3), 10)
  sketch.track("South", (20, 0), (25, 3), 10)
  sketch.track("Curve", (25, -3), (27, 0), 10)
  sketch.track("Rest", (27, 0), (25, 3), length - 30)
  sketch
}

// The train is a locomotive of 12 m, which is 48 m from the switch. Two vans of 14 m stand this far
// along the neck.
pub fn with_vans(neck: TrackLength, offset: Offset) -> Sketch {
  var sketch = one_switch(neck)
  sketch.yard.remove_cut(cut_named(sketch.yard, "Train"))
  sketch.cut("Train", [:locomotive], "Siding", 40)
  sketch.cut("Vans", [:van, :van], "Neck", offset)
  sketch
}

pub fn job_in(sketch: Sketch) -> Job { Job(sketch.yard, cut_named(sketch.yard, "Train")) }

// Small yards for the tests, and the changes that tests often make to one.
import /site/src/model/cut { Cut, Kind, Offset }
import /site/src/model/examples { Example }
import /site/src/model/sketch { Sketch, cut_named, track_named }
import /site/src/model/track { Track, TrackLength }
import /site/src/model/wiring
import /site/src/model/yard { Yard }
import ./scene { Scene }

pub fn set_length(edit yard: Yard, track: Str, length: TrackLength) {
  id = track_named(yard, track)
  yard.put_track(id, Track { ..yard.tracks[id], length })
}

pub fn alter_cut(edit yard: Yard, name: Str, alter: fn(edit Cut)) {
  id = cut_named(yard, name)
  var cut = copy yard.cuts[id]
  alter(edit cut)
  yard.put_cut(id, cut)
}

// Puts these vehicles in place of the cut that's called "Train".
pub fn replace_train(
  edit sketch: Sketch,
  kinds: [Kind],
  track: Str,
  offset: Offset,
  faces_forward: Bool = true,
) {
  sketch.yard.remove_cut(cut_named(sketch.yard, "Train"))
  sketch.cut("Train", kinds, track, offset, faces_forward: faces_forward)
}

// The train is 52 m long, so it needs 62 m to stop. Its locomotive is 38 m from the switch.
//
//     Siding ───────┬─── Neck
//     Quay ─────────╯
pub fn one_switch(neck: TrackLength) -> Sketch {
  var sketch = Sketch("Test")
  sketch.track("Siding", (0, 0), (10, 0), 100)
  sketch.track("Neck", (10, 0), (20, 0), neck)
  sketch.track("Quay", (0, 4), (10, 0), 100)
  sketch.cut("Train", [:locomotive, :flat, :flat], "Siding", 10)
  sketch
}

// The neck leads to a balloon loop of this length.
pub fn with_loop(neck: TrackLength, length: Int) -> Sketch {
  var sketch = one_switch(neck)
  sketch.track("North", (20, 0), (25, -3), 10)
  sketch.track("South", (20, 0), (25, 3), 10)
  sketch.track("Curve", (25, -3), (27, 0), 10)
  sketch.track("Rest", (27, 0), (25, 3), length - 30)
  sketch
}

// The train is a locomotive of 12 m, which is 48 m from the switch. Two vans of 14 m stand this far
// along the neck.
pub fn with_vans(neck: TrackLength, offset: Offset) -> Sketch {
  var sketch = one_switch(neck)
  replace_train(edit sketch, [:locomotive], "Siding", 40)
  sketch.cut("Vans", [:van, :van], "Neck", offset)
  sketch
}

// The train is a locomotive and two vans, which make 40 m. Its locomotive is 50 m from the switch.
pub fn with_van_train() -> Sketch {
  var sketch = one_switch(100)
  replace_train(edit sketch, [:locomotive, :van, :van], "Siding", 10)
  sketch
}

// The neck goes on round an oval, and comes back to the switch as the quay. The train comes onto
// the neck locomotive first. If it set back from there, it could go round to the neck's far end.
pub fn oval(neck: Int) -> Sketch {
  var sketch = one_switch(neck)
  sketch.track("East bend", (20, 0), (30, 4), 100)
  sketch.track("Back straight", (30, 4), (0, 4), 100)
  back = track_named(sketch.yard, "Back straight")
  Track { from, to, .. } = copy sketch.yard.tracks[back]
  for joint in [from, to] { wiring.set_toe(edit sketch.yard, joint, back) }
  sketch
}

pub fn harbor_with_length(track: Str, length: TrackLength) -> Yard {
  var yard = Example.harbor.yard()
  set_length(edit yard, track, length)
  yard
}

pub fn harbor_with_spur(length: TrackLength) -> Yard { harbor_with_length("Turning spur", length) }

pub fn harbor_with_vans_at(offset: Offset) -> Yard {
  var yard = Example.harbor.yard()
  alter_cut(edit yard, "Fish vans", it => it.offset = offset)
  yard
}

pub fn scene_in(sketch: Sketch) -> Scene { Scene(sketch.yard, cut_named(sketch.yard, "Train")) }

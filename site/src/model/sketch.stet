// A short way to write a yard down, for the examples and the tests.
import ./cut { Cut, CutId, Kind, Offset }
import ./parking
import ./track { Name, Spot, Track, TrackId, TrackLength }
import ./wiring
import ./yard { Yard }

pub data Sketch { yard: Yard }

pub fn Sketch.new(name: Name) -> Sketch { Sketch { yard: Yard(name) } }

// A track whose name ends in "quay" is one.
pub fn Sketch.track(edit self, name: Name, from: (Int, Int), to: (Int, Int), length: TrackLength) {
  id = wiring.lay(edit @yard, Spot { x: from.0, y: from.1 }, Spot { x: to.0, y: to.1 })
  is_quay = name.lower_ascii().ends_with("quay")
  @yard.put_track(id, Track { ..@yard.tracks[id], name, length, is_quay })
}

pub fn Sketch.cut(
  edit self,
  name: Name,
  kinds: [Kind],
  track: Str,
  offset: Offset,
  faces_forward: Bool = true,
) {
  id = parking.park(edit @yard, kinds[0], track_named(@yard, track), offset)
  for kind in kinds[1..] { parking.add_vehicle(edit @yard, id, kind) }
  @yard.put_cut(id, Cut { ..@yard.cuts[id], name, offset, faces_forward })
}

pub fn track_named(yard: Yard, name: Str) -> TrackId {
  yard.tracks.keys().first_where(id => yard.tracks[id].name == name) else panic("no such track")
}

pub fn cut_named(yard: Yard, name: Str) -> CutId {
  yard.cuts.keys().first_where(id => yard.cuts[id].name == name) else panic("no such cut")
}

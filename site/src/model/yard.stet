// A yard, and the few changes from which every edit is made. None of them can leave it in a state
// that couldn't exist on the ground.
import json { Json }
import ./cut { Cut, CutId }
import ./track { Name, Point, PointId, Spot, Track, TrackId, are_alike, folded }

pub type Clearance = Int where 1 <= it <= 50, "The clearance is 1 to 50 m."

pub type Thing = point(PointId) | track(TrackId) | cut(CutId)

// Why an edit wasn't made.
pub table Refusal    | reason: Str {
  missing            | "That is no longer in the yard."
  point_is_full      | "A switch joins three tracks at most. Branch off a little further along."
  does_not_fit       | "The vehicles wouldn't fit on that track."
  place_is_taken     | "Other vehicles are standing there."
  cut_is_full        | "No more than 40 vehicles can be coupled together."
  spot_is_taken      | "Another track already ends there."
  already_joined     | "A track already joins those two points. For a loop, lay it in two pieces."
  too_short_to_split | "That track is too short to branch off there."
  under_wagons       | "Vehicles are standing there. Move them before you cut into the track."
  name_is_taken      | "That name is taken. Two alike would confuse the crew."
  toe_is_elsewhere   | "A switch's toe has to be one of its own tracks."
}

pub type Yard {
  pub name: Name,
  // A train that stops keeps this far from the switch behind it, and from whatever is ahead.
  pub clearance: Clearance = 5,
  pub readonly points: Map<PointId, Point> = Map(),
  pub readonly tracks: Map<TrackId, Track> = Map(),
  pub readonly cuts: Map<CutId, Cut> = Map(),
}
  claim every _, track in @tracks { @points.has(track.from) and @points.has(track.to) }
  // No switch has a third branch.
  claim every id, _ in @points { @tracks.values().count(track => track.touches(id)) <= 3 }
  // A point's toe is one of its own tracks.
  claim every id, point in @points {
    if point.toe is some(toe) { @tracks.get(toe) is some(track) and track.touches(id) }
  }
  // A move card goes by names, so no two tracks may share one, and nor may two switches.
  // allow(slow-guard): Each pair is compared once, which takes milliseconds for 150 tracks.
  claim every id, track in @tracks {
    name = folded(track.name)
    every other_id, other in @tracks { Int(other_id) >= Int(id) or folded(other.name) != name }
  }
  // allow(slow-guard): Only switches have names to compare, and a yard has tens of those.
  claim every id, point in @points {
    every other_id, other in @points { id == other_id or not point.is_named_like(other) }
  }
  // Every cut stands wholly on its track, and no two stand on the same rails.
  claim every _, cut in @cuts {
    @tracks.get(cut.track) is some(track) and fits_on(cut, track)
  }
  // allow(slow-guard): A yard has tens of cuts.
  claim every id, cut in @cuts {
    every other_id, other in @cuts { id == other_id or not cut.overlaps(other) }
  }

pub Yard is Json

fn fits_on(cut: Cut, track: Track) -> Bool { cut.end_offset() <= track.length }

pub fn Yard.new(name: Name) -> Yard { Yard { name } }

pub fn Yard.has(self, thing: Thing) -> Bool {
  match thing {
    :point(id) => @points.has(id)
    :track(id) => @tracks.has(id)
    :cut(id) => @cuts.has(id)
  }
}

// These are oldest first. The maps' own order changes whenever an entry is removed.
pub fn Yard.track_ids(self) -> List<TrackId> { @tracks.keys().sorted_by(id => Int(id)) }
pub fn Yard.cut_ids(self) -> List<CutId> { @cuts.keys().sorted_by(id => Int(id)) }

pub fn Yard.tracks_at(self, point: PointId) -> List<TrackId> {
  ids = @tracks.filter_map((id, track) => if track.touches(point) { some(id) } else { none })
  ids.sorted_by(id => Int(id))
}

pub fn Yard.is_switch(self, point: PointId) -> Bool {
  @tracks.count((_, track) => track.touches(point)) == 3
}

pub fn Yard.is_dead_end(self, point: PointId) -> Bool {
  @points[point].toe is none or @tracks_at(point).size < 2
}

pub fn Yard.point_at(self, spot: Spot) -> PointId? {
  @points.keys().first_where(id => @points[id].spot == spot)
}

pub fn Yard.cuts_on(self, track: TrackId) -> List<CutId> {
  @cuts.keys().filter(id => @cuts[id].track == track).sorted_by(id => @cuts[id].offset)
}

// Adds a point, or replaces the one that has this id.
pub fn Yard.put_point(edit self, id: PointId, point: Point) {
  claim if fails { identical(self, old self) } else { @points.get(id) == point }

  if point.toe is some(toe) and not (@tracks.get(toe) is some(track) and track.touches(id)) {
    fail Refusal.toe_is_elsewhere
  }

  if @points.any((other_id, other) => other_id != id and point.is_named_like(other)) {
    fail Refusal.name_is_taken
  }

  @points[id] = point
}

// Adds a track, or replaces the one that has this id.
pub fn Yard.put_track(edit self, id: TrackId, track: Track) {
  claim if fails { identical(self, old self) } else { @tracks.get(id) == track }

  if not @points.has(track.from) or not @points.has(track.to) { fail Refusal.missing }
  if @cuts.any((_, cut) => cut.track == id and not fits_on(cut, track)) {
    fail Refusal.does_not_fit
  }

  if @tracks.any((other_id, other) => other_id != id and are_alike(track.name, other.name)) {
    fail Refusal.name_is_taken
  }

  if @points.any((point_id, point) => point.toe == id and not track.touches(point_id)) {
    fail Refusal.toe_is_elsewhere
  }

  var tracks = @tracks
  tracks[id] = track
  if is_overfull(tracks, track.from) or is_overfull(tracks, track.to) { fail Refusal.point_is_full }
  @tracks = tracks
}

fn is_overfull(tracks: Map<TrackId, Track>, point: PointId) -> Bool {
  tracks.values().count(track => track.touches(point)) > 3
}

// Whatever stands on the track goes with it, and so does an end that nothing else is joined to.
pub fn Yard.remove_track(edit self, id: TrackId) {
  @cuts.retain((_, cut) => cut.track != id)
  track = @tracks.swap_remove(id) else return
  if @points[track.from].toe == id { @points[track.from].toe = none }
  if @points[track.to].toe == id { @points[track.to].toe = none }
  @release(track.from)
  @release(track.to)
}

fn Yard.release(edit self, id: PointId) {
  if not @tracks.any((_, track) => track.touches(id)) {
    _ = @points.swap_remove(id)
  } else if edit @points.get(id) is some(point) {
    point.name = none  // Only a switch has a name.
  }
}

// Parks a cut, or replaces the one that has this id.
pub fn Yard.put_cut(edit self, id: CutId, cut: Cut) {
  claim if fails { identical(self, old self) } else { @cuts.get(id) == cut }

  track = @tracks.get(cut.track) else fail Refusal.missing
  if not fits_on(cut, track) { fail Refusal.does_not_fit }
  if @cuts.any((other_id, other) => other_id != id and cut.overlaps(other)) {
    fail Refusal.place_is_taken
  }

  @cuts[id] = cut
}

pub fn Yard.remove_cut(edit self, id: CutId) { _ = @cuts.swap_remove(id) }

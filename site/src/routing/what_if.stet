// A parked train's scene with one thing changed, for the advice to try.
import /site/src/model/cut { Cut, CutId, Vehicle }
import /site/src/model/track { Track, TrackId }
import ./scene { Scene }

pub fn without(scene: Scene, id: CutId) -> Scene {
  var yard = scene.yard
  yard.remove_cut(id)
  Scene(yard, scene.train_id)
}

// Nothing is parked but the train, and any cut that's named.
pub fn alone(scene: Scene, but_for: CutId? = none) -> Scene {
  var yard = scene.yard
  for id in scene.yard.cuts.keys() {
    if id != scene.train_id and but_for != id { yard.remove_cut(id) }
  }

  Scene(yard, scene.train_id)
}

// The cut has to stand on rails that the whole train stood on.
pub fn with_cut(scene: Scene, id: CutId, cut: Cut) -> Scene {
  var yard = scene.yard
  yard.put_cut(id, cut) catch _ { panic("a part of a train fits where all of it did") }
  Scene(yard, scene.train_id)
}

pub fn turned(scene: Scene) -> Scene {
  with_cut(scene, scene.train_id, Cut {
    ..scene.cut(),
    faces_forward: not scene.cut().faces_forward,
  })
}

// The same scene with the smallest train that there can be.
pub fn shrunk(scene: Scene) -> Scene {
  tiny = Cut { ..scene.cut(), vehicles: [Vehicle { ..scene.cut().vehicles[0], length: 3 }] }
  var yard = with_cut(scene, scene.train_id, tiny).yard
  yard.clearance = 1
  Scene(yard, scene.train_id)
}

// The same scene with this track long enough for the train to stop on.
pub fn with_room_on(scene: Scene, id: TrackId) -> Scene {
  var yard = scene.yard
  length = max(yard.tracks[id].length, scene.room_needed())
  yard.put_track(id, Track { ..yard.tracks[id], length }) catch _ {
    panic("a track can always be made longer")
  }

  Scene(yard, scene.train_id)
}

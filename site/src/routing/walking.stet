// Looks a short way along the rails for a point. Short tracks can join up again, so this follows
// each only once for a given distance, where rules.is_no_nearer tries every line.
import /site/src/model/track { PointId, TrackId }
import /site/src/model/yard { Yard }
import ./rules

// Someone has come to the point by this track, and may go this many meters more.
pub data Walk { point: PointId, way: TrackId, meters: Int }

// Whether they can reach the target, by a way that a train could take, with some meters to spare.
pub fn reaches(yard: Yard, first: Walk, target: PointId) -> Bool {
  claim result or rules.is_no_nearer(yard, first.point, first.way, target, first.meters)

  var walks = List<Walk>(), done: Size = 0
  note(edit walks, first)
  while done < walks.size {
    invariant done <= walks.size and is_noted(walks, first.point, first.way, first.meters)

    // Once every walk has been followed, the list has everywhere that they can get to.
    invariant are_followed(yard, target, walks, done)

    walk = copy walks[done]
    if walk.point == target { return true }

    toe = yard.points.get(walk.point)?.toe
    for id, track in yard.tracks {
      invariant every other, _ in yard.tracks {
        _rest.has(other) or has_next(yard, walks, walk, other)
      }

      if id == walk.way or not track.touches(walk.point) { continue }
      if toe != walk.way and toe != id { continue }
      meters = walk.meters - track.length
      note(edit walks, Walk { point: track.other_end(walk.point), way: id, meters })
    }

    done += 1
  }

  proof none_arrives(yard, target, walks, first.point, first.way, first.meters)
  false
}

fn note(edit walks: List<Walk>, walk: Walk) {
  is_known =
    walks.any(it => it.point == walk.point and it.way == walk.way and it.meters >= walk.meters)
  if walk.meters > 0 and not is_known { walks.push(walk) }
}

spec fn is_noted(walks: [Walk], point: PointId, way: TrackId, meters: Int) -> Bool {
  meters <= 0 or any walk in walks {
    walk.point == point and walk.way == way and walk.meters >= meters
  }
}

spec fn has_next(yard: Yard, walks: [Walk], walk: Walk, id: TrackId) -> Bool {
  track = yard.tracks.get(id) else return true
  toe = yard.points.get(walk.point)?.toe
  id == walk.way
    or not track.touches(walk.point)
    or (toe != walk.way and toe != id)
    or is_noted(walks, track.other_end(walk.point), id, walk.meters - track.length)
}

// The first `done` walks aren't at the target, and have been followed one track on.
spec fn are_followed(yard: Yard, target: PointId, walks: [Walk], done: Int) -> Bool {
  every i, walk in walks {
    i >= done
      or (walk.point != target and every id, _ in yard.tracks { has_next(yard, walks, walk, id) })
  }
}

proof fn none_arrives(
  yard: Yard,
  target: PointId,
  walks: [Walk],
  point: PointId,
  way: TrackId,
  meters: Int,
) {
  require are_followed(yard, target, walks, walks.size)
  decreases max(meters, 0)
  claim if is_noted(walks, point, way, meters) {
    rules.is_no_nearer(yard, point, way, target, meters)
  }

  if meters > 0 {
    prove every next, track in yard.tracks {
      if is_noted(walks, track.other_end(point), next, meters - track.length) {
        rules.is_no_nearer(yard, track.other_end(point), next, target, meters - track.length)
      }
    } by {
      none_arrives(yard, target, walks, track.other_end(point), next, meters - track.length)
    }
  }
}

// What a route must never get wrong. These definitions never run. trip.stet proves that every route
// meets them, so they're kept apart from the tests that scene.stet makes.
import /site/src/model/cut { CutId }
import /site/src/model/track { PointId, TrackId }
import /site/src/model/yard { Yard }
import ./move { End, Move, Run, length_of, retraced }
import ./scene { Scene }

// The path is made of the yard's tracks, end to end. Wherever it passes a point, one of the two
// tracks is that point's toe, so it never goes from one branch of a switch to the other.
pub spec fn keeps_to_the_rails(scene: Scene, path: [Run]) -> Bool {
  (every run in path {
    scene.yard.tracks.get(run.track) is some(track)
      and run == Run.of(run.track, track, run.is_forward)
  })
    and (every i in 1..path.size {
      path[i - 1].to == path[i].from
        and scene.yard.points.get(path[i].from) is some(point)
        and (point.toe == path[i - 1].track) != (point.toe == path[i].track)
    })
}

// As the train goes by a switch, nothing is parked within the clearance down its third track.
pub spec fn passes_clear(scene: Scene, path: [Run]) -> Bool {
  every i in 1..path.size {
    every third, _ in scene.yard.tracks {
      if third != path[i - 1].track and third != path[i].track {
        is_clear_for(scene.yard, scene.train_id, path[i].from, third, scene.yard.clearance)
      }
    }
  }
}

// Someone who leaves a point by this track can walk this far, and come to no cut but the train.
// Where the track ends sooner they go on by any other, whichever is the toe.
pub spec fn is_clear_for(
  yard: Yard,
  train_id: CutId,
  point: PointId,
  way: TrackId,
  meters: Int,
) -> Bool {
  decreases max(meters, 0)

  track = yard.tracks.get(way) else return true
  if meters <= 0 or (track.from != point and track.to != point) { return true }

  far_end = if track.from == point { track.to } else { track.from }
  (every id, cut in yard.cuts {
    if id != train_id and cut.track == way {
      if track.from == point {
        cut.offset >= meters
      } else {
        track.length - cut.end_offset() >= meters
      }
    }
  })
    and (every next, _ in yard.tracks {
      next == way or is_clear_for(yard, train_id, far_end, next, meters - track.length)
    })
}

// When the head comes back to within the clearance of a point, the tail is that far past it.
pub spec fn misses_own_tail(scene: Scene, path: [Run]) -> Bool {
  every later in 1..path.size {
    every earlier in 1..later {
      if path[earlier].from == path[later].from {
        length_of(path[earlier..later]) >= scene.train.length() + 2 * scene.yard.clearance
      }
    }
  }
}

// The same goes for a point that the train was parked just beyond, whichever way it had come.
pub spec fn misses_parked_tail(scene: Scene, path: [Run], start: Int) -> Bool {
  every later in 1..path.size {
    clearance = scene.yard.clearance
    head_to_go = length_of(path[..later]) - start - scene.train.length() - clearance
    fouled_within = clearance - max(head_to_go, 0)
    is_no_nearer(scene.yard, path[0].from, path[0].track, path[later].from, fouled_within - start)
  }
}

// Someone who comes to a point by this track, and walks on by any way that a train could take, has
// to go at least this far to reach the target.
pub spec fn is_no_nearer(
  yard: Yard,
  point: PointId,
  way: TrackId,
  target: PointId,
  meters: Int,
) -> Bool {
  decreases max(meters, 0)

  if meters <= 0 { return true }

  toe = yard.points.get(point)?.toe
  point != target and every next, track in yard.tracks {
    if next != way and (toe == way or toe == next) and (track.from == point or track.to == point) {
      far_end = if track.from == point { track.to } else { track.from }
      is_no_nearer(yard, far_end, next, target, meters - track.length)
    }
  }
}

// Where the head of the train stops, with the clearance that it keeps ahead unless it's coupling.
pub spec fn reach(scene: Scene, move: Move) -> Int {
  move.stop()
    + scene.train.length()
    + if move.couples_to() is none { scene.yard.clearance } else { 0 }
}

// The train goes forward, and its tail stops clear of the point behind it. The rails go on for the
// whole train and more.
pub spec fn stops_clear(scene: Scene, move: Move) -> Bool {
  move.stand > 0
    and move.stop() > move.start
    and move.stop() >= length_of(move.path[..move.stand]) + scene.yard.clearance
    and reach(scene, move) <= length_of(move.path)
}

// The head stops just where this cut begins, and the train may have been there already. It comes up
// wagons first, unless it's a lone locomotive.
pub spec fn stops_touching(scene: Scene, move: Move, id: CutId) -> Bool {
  id != scene.train_id
    and scene.yard.cuts.get(id) is some(cut)
    and move.berth() is [run]
    and run.track == cut.track
    and move.past + scene.train.length() == run.span_of(cut).near
    and move.stop() >= move.start
    and (move.lead == :rear or scene.train.vehicles.size == 1)
}

// The head stops just the clearance short of its track's end, or of a cut that's parked there.
pub spec fn goes_all_the_way(scene: Scene, move: Move) -> Bool {
  ahead = move.past + scene.train.length() + scene.yard.clearance
  move.berth() is [run]
    and (ahead == run.length or any id, cut in scene.yard.cuts {
      id != scene.train_id and cut.track == run.track and run.span_of(cut).near == ahead
    })
}

// The train stops against a cut on this track, with its tail at least the clearance along it.
pub spec fn stops_to_couple_on(scene: Scene, move: Move, track: TrackId) -> Bool {
  move.purpose is :couple_on(_)
    and move.berth() is [run]
    and run.track == track
    and move.past >= scene.yard.clearance
}

// Whatever is parked on the path is behind the train on the run where it sets off, or beyond its
// reach.
pub spec fn hits_nothing(scene: Scene, move: Move) -> Bool {
  every i, run in move.path {
    every id, cut in scene.yard.cuts {
      if id != scene.train_id and cut.track == run.track {
        (i == 0 and run.span_of(cut).far <= move.start)
          or length_of(move.path[..i]) + run.span_of(cut).near >= reach(scene, move)
      }
    }
  }
}

pub spec fn is_safe(scene: Scene, move: Move) -> Bool {
  keeps_to_the_rails(scene, move.path)
    and (if move.couples_to() is some(id) {
      stops_touching(scene, move, id)
    } else {
      stops_clear(scene, move)
    })
    and hits_nothing(scene, move)
    and passes_clear(scene, move.path)
    and misses_own_tail(scene, move.path)
}

// A path starts where the train stands, and is led by the end that faces that way. It keeps to all
// the rails that the train is on, so no switch is changed under it.
pub spec fn sets_off(scene: Scene, path: [Run], start: Int, lead: End) -> Bool {
  runs = scene.train.place.runs
  path.size >= runs.size
    and if lead == scene.train.place.lead {
      path[..runs.size] == runs and start == scene.train.place.start
    } else {
      path[..runs.size] == retraced(runs)
        and start == length_of(runs) - scene.train.place.start - scene.train.length()
    }
}

// A path starts exactly where the last move stopped, on the toe side of a switch. It leaves that
// switch by either branch, and the other end now leads.
pub spec fn sets_back(scene: Scene, last: Move, path: [Run], start: Int, lead: End) -> Bool {
  last.couples_to() is none
    and last.stand > 0
    and scene.yard.is_switch(last.cleared_point())
    and scene.yard.points.get(last.cleared_point())?.toe == last.path[last.stand].track
    and path.size > last.berth().size
    and path[..last.berth().size] == retraced(last.berth())
    and start == length_of(last.path) - last.stop() - scene.train.length()
    and lead != last.lead
}

// Each move is safe, and begins where the train was left.
pub spec fn are_sound(scene: Scene, moves: [Move]) -> Bool {
  every i, move in moves {
    is_safe(scene, move)
      and if i == 0 {
        sets_off(scene, move.path, move.start, move.lead)
          and misses_parked_tail(scene, move.path, move.start)
      } else {
        sets_back(scene, moves[i - 1], move.path, move.start, move.lead)
      }
  }
}

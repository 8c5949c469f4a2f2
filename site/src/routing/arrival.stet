// Where a route leaves its train, once the move is marked as done.
import /site/src/model/cut { Cut, CutId }
import /site/src/model/yard { Yard }
import ./consist
import ./move { length_of }
import ./rules
import ./trip { Route }

// The train, as it stands once the route has been driven.
pub fn parked_train(route: Route) -> Cut {
  proved require route.last_move().couples_to() is none

  spec scene = route.scene
  spec last = route.moves[route.moves.size - 1]
  spec entry = last.path[last.stand]

  // It's the same train, in the same order.
  claim result.name == scene.train.name and result.vehicles == scene.train.vehicles

  // It stands on just the rails where the last move stopped.
  claim result.track == entry.track
    and length_of(last.path[..last.stand]) + entry.span_of(result).near == last.stop()

  // Its locomotive points the way that the train went if it led, and the way that it came if not.
  claim scene.yard.tracks.get(result.track) is some(track)
    and (if result.faces_forward { track.to } else { track.from })
      == (if last.lead == :front { entry.to } else { entry.from })
  claim is_out_of_the_way(scene.yard, scene.train_id, result)

  proof entry_is_free(route)

  (run, past, train) = (route.last_move().berth()[0], route.last_move().past, route.scene.train)
  faces_forward = run.is_forward == (route.arriving_end() == :front)

  // The run comes to the train's tail first.
  order = consist.passing_order(train.vehicles, route.arriving_end().other())
  run.cut_at(past, train.name, order, faces_forward)
}

// The last move sets off before it comes to the destination, so nothing there is behind the train.
proof fn entry_is_free(route: Route) {
  require route.last_move().couples_to() is none

  spec scene = route.scene
  spec last = route.moves[route.moves.size - 1]
  spec entry = last.path[last.stand]
  claim every id, cut in scene.yard.cuts {
    if id != scene.train_id and cut.track == entry.track {
      entry.span_of(cut).near >= last.past + scene.train.length() + scene.yard.clearance
    }
  }

  prove rules.hits_nothing(scene, last)
}

// The train keeps the clearance from both ends of its track, so it blocks no switch, and from
// whatever else is parked there.
spec fn is_out_of_the_way(yard: Yard, train_id: CutId, train: Cut) -> Bool {
  yard.tracks.get(train.track) is some(track)
    and train.offset >= yard.clearance
    and train.end_offset() + yard.clearance <= track.length
    and every id, other in yard.cuts {
      if id != train_id and other.track == train.track {
        train.end_offset() + yard.clearance <= other.offset
          or other.end_offset() + yard.clearance <= train.offset
      }
    }
}

pub fn carry_out(edit yard: Yard, route: Route) {
  proved require route.last_move().couples_to() is none

  // The yard that the route was found in never refuses it.
  claim if identical(old yard, route.scene.yard) { succeeds }
  claim if succeeds { yard.cuts.get(route.scene.train_id) == parked_train(route) }

  // Nothing else moves.
  claim every id: CutId {
    id == route.scene.train_id or yard.cuts.get(id) == (old yard).cuts.get(id)
  }

  claim identical(yard.tracks, old yard.tracks) and identical(yard.points, old yard.points)

  yard.put_cut(route.scene.train_id, parked_train(route))
}

// Finds the points that have parked wagons within the clearance. A track can be shorter than that,
// so the wagons may be several joints or switches away.
import /site/src/model/cut { Cut, CutId }
import /site/src/model/track { PointId, TrackId }
import /site/src/model/yard { Yard }
import ./rules

// Someone who leaves the point by this track comes to parked wagons after this many meters.
pub data Gap { point: PointId, track: TrackId, meters: Int }

// The gaps that are less than the clearance. It works outward from every cut but the train.
pub fn short_gaps(yard: Yard, train_id: CutId) -> List<Gap> {
  claim misses_none(yard, train_id, result)

  var gaps = List<Gap>()
  for id, cut in yard.cuts {
    invariant every other_id, other in yard.cuts {
      other_id == train_id or _rest.has(other_id) or has_ends(yard, gaps, other)
    }

    if id == train_id { continue }
    track = yard.tracks[cut.track]
    beyond = track.length - cut.end_offset()
    note(edit gaps, Gap { point: track.from, track: cut.track, meters: cut.offset }, yard.clearance)
    note(edit gaps, Gap { point: track.to, track: cut.track, meters: beyond }, yard.clearance)
  }

  var done: Size = 0
  while done < gaps.size {
    invariant done <= gaps.size and are_followed(yard, train_id, gaps, done)

    gap = copy gaps[done]
    for id, track in yard.tracks {
      invariant every other, _ in yard.tracks {
        _rest.has(other) or has_next(yard, gaps, gap, other)
      }

      if id == gap.track or not track.touches(gap.point) { continue }
      meters = gap.meters + track.length
      note(edit gaps, Gap { point: track.other_end(gap.point), track: id, meters }, yard.clearance)
    }

    done += 1
  }

  prove every point, _ in yard.points {
    every way, _ in yard.tracks {
      has_gap(gaps, point, way, yard.clearance - 1)
        or rules.is_clear_for(yard, train_id, point, way, yard.clearance)
    }
  } by {
    clear_without_gap(yard, train_id, gaps, point, way, yard.clearance)
  }

  gaps
}

fn note(edit gaps: List<Gap>, gap: Gap, clearance: Int) {
  is_known =
    gaps.any(it => it.point == gap.point and it.track == gap.track and it.meters <= gap.meters)
  if gap.meters < clearance and not is_known { gaps.push(gap) }
}

// Each way out of each point is clear, unless it's among the gaps.
pub spec fn misses_none(yard: Yard, train_id: CutId, gaps: [Gap]) -> Bool {
  every point, _ in yard.points {
    every track, _ in yard.tracks {
      rules.is_clear_for(yard, train_id, point, track, yard.clearance)
        or any gap in gaps { gap.point == point and gap.track == track }
    }
  }
}

spec fn has_gap(gaps: [Gap], point: PointId, way: TrackId, at_most: Int) -> Bool {
  any gap in gaps {
    gap.point == point and gap.track == way and gap.meters <= at_most
  }
}

spec fn is_noted(yard: Yard, gaps: [Gap], point: PointId, way: TrackId, meters: Int) -> Bool {
  meters >= yard.clearance or has_gap(gaps, point, way, meters)
}

spec fn has_ends(yard: Yard, gaps: [Gap], cut: Cut) -> Bool {
  yard.tracks.get(cut.track) is some(track)
    and is_noted(yard, gaps, track.from, cut.track, cut.offset)
    and is_noted(yard, gaps, track.to, cut.track, track.length - cut.end_offset())
}

spec fn has_next(yard: Yard, gaps: [Gap], gap: Gap, id: TrackId) -> Bool {
  track = yard.tracks.get(id) else return true
  id == gap.track
    or not track.touches(gap.point)
    or is_noted(yard, gaps, track.other_end(gap.point), id, gap.meters + track.length)
}

// The gaps at both ends of each cut are noted, and the first `done` have been followed one track
// on.
spec fn are_followed(yard: Yard, train_id: CutId, gaps: [Gap], done: Int) -> Bool {
  (every id, cut in yard.cuts { id == train_id or has_ends(yard, gaps, cut) })
    and (every i, gap in gaps {
      every id, _ in yard.tracks { i >= done or has_next(yard, gaps, gap, id) }
    })
}

proof fn clear_without_gap(
  yard: Yard,
  train_id: CutId,
  gaps: [Gap],
  point: PointId,
  way: TrackId,
  meters: Int,
) {
  require meters <= yard.clearance and are_followed(yard, train_id, gaps, gaps.size)
  decreases max(meters, 0)
  claim has_gap(gaps, point, way, meters - 1)
    or rules.is_clear_for(yard, train_id, point, way, meters)

  if meters > 0 and yard.tracks.get(way) is some(track) {
    spec far_end = track.other_end(point)
    spec rest = meters - track.length
    prove every next, _ in yard.tracks {
      has_gap(gaps, far_end, next, rest - 1)
        or rules.is_clear_for(yard, train_id, far_end, next, rest)
    } by {
      clear_without_gap(yard, train_id, gaps, far_end, next, rest)
    }
  }
}

// What a route must never get wrong. These definitions never run. trip.stet proves that every route
// meets them, so they're kept apart from the tests that job.stet makes.
import /site/src/model/cut { Cut }
import /site/src/model/track { PointId }
import /site/src/model/yard { Yard }
import ./job { Job }
import ./move { End, Move, Run, length_of, retraced }

// The path is made of the yard's tracks, end to end. Wherever it passes a point, one of the two
// tracks is that point's toe, so it never goes from one branch of a switch to the other.
pub spec fn keeps_to_the_rails(job: Job, path: [Run]) -> Bool {
  (every run in path {
    job.yard.tracks.get(run.track) is some(track)
      and run == Run.of(run.track, track, run.is_forward)
  })
    and (every i in 1..path.size {
      path[i - 1].to == path[i].from
        and job.yard.points.get(path[i].from) is some(point)
        and (point.toe == path[i - 1].track) != (point.toe == path[i].track)
    })
}

// Nothing that's parked on a switch's third track is within the clearance as the train goes by.
pub spec fn passes_clear(job: Job, path: [Run]) -> Bool {
  every i in 1..path.size {
    every id, cut in job.yard.cuts {
      if id != job.train_id and cut.track != path[i - 1].track and cut.track != path[i].track {
        keeps_back(job.yard, cut, path[i].from)
      }
    }
  }
}

spec fn keeps_back(yard: Yard, cut: Cut, point: PointId) -> Bool {
  yard.tracks.get(cut.track) is some(track)
    and (track.from != point or cut.offset >= yard.clearance)
    and (track.to != point or track.length - cut.end_offset() >= yard.clearance)
}

// The head never comes back to a point until the tail is well clear of it.
pub spec fn misses_own_tail(job: Job, path: [Run]) -> Bool {
  every later in 1..path.size {
    every earlier in 1..later {
      if path[earlier].from == path[later].from {
        length_of(path[earlier..later]) >= job.train().length() + job.yard.clearance
      }
    }
  }
}

// Where the head of the train stops, with the clearance that it keeps ahead.
pub spec fn reach(job: Job, move: Move) -> Int {
  job.stop(move) + job.train().length() + job.yard.clearance
}

// The tail stops clear of the point behind it, and the rails go on for the whole train and more.
pub spec fn stops_clear(job: Job, move: Move) -> Bool {
  job.stop(move) >= length_of(move.path[..move.stand]) + job.yard.clearance
    and reach(job, move) <= length_of(move.path)
}

// Whatever is parked on the path is behind the train when it sets off, or beyond its reach.
pub spec fn hits_nothing(job: Job, move: Move) -> Bool {
  every i, run in move.path {
    every id, cut in job.yard.cuts {
      if id != job.train_id and cut.track == run.track {
        length_of(move.path[..i]) + run.span_of(cut).far <= move.start
          or length_of(move.path[..i]) + run.span_of(cut).near >= reach(job, move)
      }
    }
  }
}

pub spec fn is_safe(job: Job, move: Move) -> Bool {
  keeps_to_the_rails(job, move.path)
    and stops_clear(job, move)
    and hits_nothing(job, move)
    and passes_clear(job, move.path)
    and misses_own_tail(job, move.path)
}

// A path starts where the train is parked, and is led by the end that faces that way.
pub spec fn sets_off(job: Job, path: [Run], start: Int, lead: End) -> Bool {
  path.first() is some(run)
    and run.track == job.train().track
    and start == run.span_of(job.train()).near
    and (lead == :front) == (run.is_forward == job.train().faces_forward)
}

// A path starts exactly where the last move stopped, beyond a switch, and the other end now leads.
pub spec fn sets_back(job: Job, last: Move, path: [Run], start: Int, lead: End) -> Bool {
  job.yard.is_switch(last.cleared_point())
    and path.size >= last.berth().size
    and path[..last.berth().size] == retraced(last.berth())
    and start == length_of(last.path) - job.stop(last) - job.train().length()
    and lead != last.lead
}

// Each move is safe, and begins where the train was left.
pub spec fn are_sound(job: Job, moves: [Move]) -> Bool {
  every i, move in moves {
    is_safe(job, move)
      and if i == 0 {
        sets_off(job, move.path, move.start, move.lead)
      } else {
        sets_back(job, moves[i - 1], move.path, move.start, move.lead)
      }
  }
}

// Where a train stands on the rails, and which way round.
import /site/src/model/cut { Cut }
import /site/src/model/track { Track }
import ./move { End, Move, Run, length_of, retraced }

// The runs may begin behind the tail. A train that has just coupled keeps to any rails that it has
// come by and isn't yet the clearance past, so those are part of its place.
pub data Place {
  runs: List<Run>,  // The train's head is on the last of these.
  start: Int,       // Its tail is this many meters along them,
  lead: End,        // and this end is ahead.
}

// A parked cut's place, with its front ahead.
pub fn Place.of(cut: Cut, track: Track) -> Place {
  run = Run.of(cut.track, track, cut.faces_forward)
  Place { runs: [run], start: run.span_of(cut).near, lead: :front }
}

// Just the runs under a train of this length, when its tail is this far along a move's path.
pub fn Place.along(move: Move, tail: Int, length: Int) -> Place {
  var runs = List<Run>(), begins = 0, start = tail
  for run in move.path {
    if begins + run.length <= tail {
      start -= run.length
    } else if begins < tail + length {
      runs.push(run)
    }

    begins += run.length
  }

  Place { runs, start, lead: move.lead }
}

// The same place for a train of this length, as it's seen when this end leads.
pub fn Place.led_by(take self, lead: End, length: Int) -> Place {
  if lead == @lead { return self }
  Place { runs: retraced(@runs), start: length_of(@runs) - @start - length, lead }
}

// Whether a move sets off from here, and the way that the runs go.
pub fn Place.goes_on_in(self, move: Move) -> Bool {
  (move.lead, move.start) == (@lead, @start) and move.path.starts_with(@runs)
}

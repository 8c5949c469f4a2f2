// A move takes a train in one direction, from one stop to the next.
import json { Json }
import /site/src/model/cut { Cut, CutId, Vehicle, covers }
import /site/src/model/track { Name, PointId, Track, TrackId, TrackLength }

// A stretch of rails, in meters from the start of a run or a path.
pub data Span { near: Int, far: Int }

// One track, taken in one direction.
pub data Run { track: TrackId, from: PointId, to: PointId, length: TrackLength, is_forward: Bool }

pub fn Run.of(id: TrackId, track: Track, is_forward: Bool) -> Run {
  claim result.track == id and result.length == track.length and result.is_forward == is_forward
  claim track.touches(result.from) and track.touches(result.to) and result.from != result.to
  claim is_forward == (result.from == track.from)

  (from, to) = if is_forward { (track.from, track.to) } else { (track.to, track.from) }
  Run { track: id, from, to, length: track.length, is_forward }
}

// The run that leads on from a point, along one of its tracks.
pub fn Run.leaving(point: PointId, id: TrackId, track: Track) -> Run {
  Run.of(id, track, track.from == point)
}

pub fn Run.turned(self) -> Run {
  Run { ..self, from: @to, to: @from, is_forward: not @is_forward }
}

// Where a cut that's on this track stands, as seen from the start of the run.
pub fn Run.span_of(self, cut: Cut) -> Span {
  claim every meter: Int {
    (result.near <= meter < result.far)
      == covers(cut, if @is_forward { meter } else { @length - 1 - meter })
  }

  near = if @is_forward { Int(cut.offset) } else { @length - cut.end_offset() }
  Span { near, far: near + cut.length() }
}

// The vehicles of a cut that's on this track, in the order that the run comes to them.
pub fn Run.order_of(self, cut: Cut) -> List<Vehicle> {
  if @is_forward == cut.faces_forward { cut.vehicles.reversed() } else { cut.vehicles }
}

// The cut that the run comes to this many meters along, and whose vehicles it meets in this order.
pub fn Run.cut_at(self, near: Int, name: Name, order: [Vehicle], faces_forward: Bool) -> Cut {
  claim result.name == name and result.track == @track and result.faces_forward == faces_forward
  claim @span_of(result).near == near and @order_of(result) == order

  vehicles = if @is_forward == faces_forward { order.reversed() } else { order }
  cut = Cut { name, vehicles, track: @track, offset: 0, faces_forward }
  Cut { ..cut, offset: if @is_forward { near } else { @length - near - cut.length() } }
}

pub fn length_of(path: [Run]) -> Int { path.sum(run => Int(run.length)) }

pub fn retraced(path: [Run]) -> List<Run> {
  claim result.size == path.size
  claim every i, run in path {
    result.get(path.size - 1 - i) is some(back)
      and (back.track, back.from, back.to) == (run.track, run.to, run.from)
  }

  path.reversed().map(run => run.turned())
}

// The front of a train is its locomotive.
pub type End = front | rear
pub End is Json

pub fn End.other(self) -> End {
  if self == :front { :rear } else { :front }
}

// Why a move ends where it does: to stop clear of everything, to take a cut away, or to leave
// wagons coupled on to one.
pub type Purpose = stop | couple(CutId) | couple_on(CutId)

pub fn Purpose.cut(self) -> CutId? {
  match self {
    :stop => none
    :couple(id) | :couple_on(id) => id
  }
}

pub data Move {
  path: List<Run>,  // This begins under the train's tail, and ends ahead of where its head stops.
  start: Int,       // The tail sets off this many meters along the path.
  lead: End,
  stand: Size,  // The stop is measured from the start of the run that has this index.
  past: Int,    // The tail stops this far past that. As a train couples, it may be short of it.
  purpose: Purpose = :stop,
} where stand < path.size

// The cut that the move ends against.
pub fn Move.couples_to(self) -> CutId? {
  claim if result is some(id) {
    @purpose == :couple(id) or @purpose == :couple_on(id)
  } else {
    @purpose == :stop
  }

  @purpose.cut()
}

// How far along its path a move leaves the train's tail.
pub fn Move.stop(self) -> Int { length_of(@path[..@stand]) + @past }

pub fn Move.distance(self) -> Int { @stop() - @start }

// The runs on which the train comes to rest.
pub fn Move.berth(self) -> [Run] { @path[@stand..] }

// The point that the train has to clear before it stops.
pub fn Move.cleared_point(self) -> PointId { @path[@stand].from }

// Where a train is, once it has gone some of the way along its route.
import ./trip { Route }

// The train is making the move that has this index, and its tail is this far along that move's
// path.
pub data Progress { index: Size, tail: F64 }

// The meters that the train has gone before the move that has this index.
pub fn distance_before(route: Route, index: Size) -> F64 {
  F64(route.moves[..index].sum(move => move.distance()))
}

pub fn progress(route: Route, traveled: F64) -> Progress {
  var index = route.moves.size - 1
  while index > 0 and traveled < distance_before(route, index) { index -= 1 }

  move = route.moves[index]
  gone = (traveled - distance_before(route, index)).clamp(0.0, F64(move.distance()))
  Progress { index, tail: F64(move.start) + gone }
}

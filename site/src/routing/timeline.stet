// Where a train is, once it has gone some of the way through its job.
import ./job { Job }
import ./move { Move }
import ./scene { Scene }

// What the train does when it stops.
pub table Ending | label: Str {
  set_back       | "Reverse"
  couple         | "Couple"
  uncouple       | "Uncouple"
  couple_on      | "Couple, uncouple"
  arrive         | "Arrive"
}

// A move of the stage that has this index.
pub data Leg { stage: Size, scene: Frozen<Scene>, move: Move, ending: Ending }

// A train that couples without moving makes no leg of that.
pub fn legs_of(job: Job) -> List<Leg> {
  var legs = List<Leg>()
  for index, stage in job.stages {
    route = stage.route() else continue
    for i, move in route.moves {
      ending = if i < route.reversal_count() {
        Ending.set_back
      } else if move.purpose is :couple_on(_) {
        Ending.couple_on
      } else if move.purpose is :couple(_) {
        Ending.couple
      } else if job.stages.get(index + 1)?.action is some(:uncouple(_)) {
        Ending.uncouple
      } else {
        Ending.arrive
      }

      if move.distance() > 0 {
        legs.push(Leg { stage: index, scene: route.scene, move, ending })
      }
    }
  }

  legs
}

// The train is on the leg that has this index, and its tail is this far along that move's path.
pub data Progress { index: Size, tail: F64 }

// The meters that the train has gone before the leg that has this index.
pub fn distance_before(legs: [Leg], index: Size) -> F64 {
  F64(legs[..index].sum(leg => leg.move.distance()))
}

pub fn progress(legs: [Leg], traveled: F64) -> Progress? {
  if legs.is_empty() { return none }
  var index = legs.size - 1
  while index > 0 and traveled < distance_before(legs, index) { index -= 1 }

  move = legs[index].move
  gone = (traveled - distance_before(legs, index)).clamp(0.0, F64(move.distance()))
  Progress { index, tail: F64(move.start) + gone }
}

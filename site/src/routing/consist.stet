// A consist is a train's vehicles in their order. This says where each is while the train moves.
import /site/src/model/cut { Vehicle, total_length }
import ./move { End, Span }

// Where the vehicle that has this index is, in meters ahead of the train's tail.
pub fn span_of(vehicles: [Vehicle], index: Size, lead: End) -> Span {
  require index < vehicles.size

  behind = if lead == :front { vehicles[index + 1..] } else { vehicles[..index] }
  near = total_length(behind)
  Span { near, far: near + vehicles[index].length }
}

// The vehicles in the order that they pass someone who's standing by the track.
pub fn passing_order(vehicles: [Vehicle], lead: End) -> List<Vehicle> {
  claim result.size == vehicles.size
  claim every i, vehicle in vehicles {
    result[if lead == :front { i } else { vehicles.size - 1 - i }] == vehicle
  }

  if lead == :front { vehicles } else { vehicles.reversed() }
}

// Whichever end leads, each vehicle touches the one that it's coupled to, on the same side.
pub proof fn each_touches_the_next(vehicles: [Vehicle], index: Size, lead: End) {
  require index + 1 < vehicles.size

  spec first = span_of(vehicles, index, lead)
  spec second = span_of(vehicles, index + 1, lead)
  claim if lead == :front { second.far == first.near } else { first.far == second.near }

  add_up(vehicles, index)
  add_up(vehicles, index + 1)
}

// When a train reverses, each vehicle is as far from the new tail as it was from the old head.
pub proof fn reversing_moves_none(vehicles: [Vehicle], index: Size, lead: End) {
  require index < vehicles.size

  spec stopped = span_of(vehicles, index, lead)
  claim span_of(vehicles, index, lead.other()).near == total_length(vehicles) - stopped.far

  add_up(vehicles, index)
}

proof fn add_up(vehicles: [Vehicle], index: Size) {
  require index < vehicles.size

  spec others = total_length(vehicles[..index]) + total_length(vehicles[index + 1..])
  claim total_length(vehicles) == others + vehicles[index].length
}

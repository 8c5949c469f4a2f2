// A cut is a string of coupled vehicles that stands on a track. With a locomotive, it's a train.
import json { Json }
import ./track { Name, TrackId }

pub const max_vehicles = 40

pub type CutId = distinct Int
pub CutId is Json

pub type Offset = Int where 0 <= it <= 9999, "A distance is 0 to 9999 m."
pub type VehicleLength = Int where 3 <= it <= 40, "A vehicle is 3 to 40 m long."

pub table Kind | label: Str   | usual_length: VehicleLength {
  locomotive   | "Locomotive" | 12
  van          | "Van"        | 14
  hopper       | "Hopper"     | 15
  tank         | "Tank"       | 13
  flat         | "Flat"       | 20
}

pub Kind is Json

// The number is painted on the vehicle, and tells it from the others in the yard.
pub data Vehicle is Json { number: u32, kind: Kind, length: VehicleLength }

pub fn Vehicle.title(self) -> Text { "{@kind.label} {@number}" }

pub fn total_length(vehicles: [Vehicle]) -> Int { vehicles.sum(vehicle => Int(vehicle.length)) }

pub data Cut is Json {
  name: Name,
  vehicles: List<Vehicle>,  // These are in coupled order, from the front.
  track: TrackId,
  offset: Offset,              // This many meters lie between the track's `from` end and the cut.
  faces_forward: Bool = true,  // If so, its front is toward the track's `to` end.
} where 1 <= vehicles.size <= max_vehicles

pub fn Cut.length(self) -> Int {
  claim result > 0 and result == @vehicles.map(vehicle => Int(vehicle.length)).sum()

  total_length(@vehicles)
}

// The cut stands on the meter of its track that begins this far from the `from` end.
pub spec fn covers(cut: Cut, meter: Int) -> Bool { cut.offset <= meter < cut.offset + cut.length() }

pub fn Cut.end_offset(self) -> Int {
  claim covers(self, result - 1) and not covers(self, result)

  @offset + @length()
}

pub fn Cut.is_train(self) -> Bool { @vehicles[0].kind == :locomotive }

pub fn Cut.has_locomotive(self) -> Bool { @vehicles.any(vehicle => vehicle.kind == :locomotive) }

// The front and the rear of a cut that's uncoupled behind this many vehicles. None of them moves.
pub fn Cut.divided(self, kept: Size) -> (Cut, Cut) {
  require 0 < kept < @vehicles.size

  spec near = if @faces_forward { result.1 } else { result.0 }
  spec far = if @faces_forward { result.0 } else { result.1 }
  claim result.0.vehicles == @vehicles[..kept] and result.1.vehicles == @vehicles[kept..]
  claim every part in [near, far] {
    part.track == @track and part.faces_forward == @faces_forward
  }

  claim near.offset == @offset
    and far.offset == near.end_offset()
    and far.end_offset() == @end_offset()

  var front = Cut { ..self, vehicles: @vehicles[..kept] }
  var rear = Cut { ..self, vehicles: @vehicles[kept..] }
  if @faces_forward { front.offset = rear.end_offset() } else { rear.offset = front.end_offset() }
  (front, rear)
}

pub fn Cut.overlaps(self, other: Cut) -> Bool {
  claim result
    == (@track == other.track and any meter: Int { covers(self, meter) and covers(other, meter) })

  // If they share any meter, they share the first one of the cut that begins later.
  spec first = max(@offset, other.offset)
  prove if first < min(@end_offset(), other.end_offset()) {
    covers(self, first) and covers(other, first)
  }

  @track == other.track and @offset < other.end_offset() and other.offset < @end_offset()
}

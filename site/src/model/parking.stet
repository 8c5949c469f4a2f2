// The edits that a foreman makes to the vehicles.
import ./cut { Cut, CutId, Kind, Offset, Vehicle, VehicleLength, max_vehicles }
import ./track { TrackId }
import ./wiring
import ./yard { Refusal, Yard }

// Parks one new vehicle, with its middle as near as it can be to this many meters along a track.
pub fn park(edit yard: Yard, kind: Kind, track: TrackId, middle: Int) -> CutId {
  id = CutId((yard.cuts.keys().map(used => Int(used)).max() else 0) + 1)
  prefix = if kind == :locomotive { "Train " } else { "Wagons " }
  name = wiring.first_unused(prefix, yard.cuts.map((_, cut) => cut.name))
  cut = Cut { name, vehicles: [new_vehicle(yard, kind)], track, offset: 0 }
  settle(edit yard, id, cut, middle - cut.length() / 2)
  id
}

// A locomotive is coupled to the front of a cut, and a wagon to its rear.
pub fn couple(edit yard: Yard, id: CutId, kind: Kind) {
  var cut = copy yard.cuts.get(id) else fail Refusal.missing
  if cut.vehicles.size == max_vehicles { fail Refusal.cut_is_full }

  vehicle = new_vehicle(yard, kind)
  is_at_front = kind == :locomotive
  cut.vehicles.insert(if is_at_front { 0 } else { cut.vehicles.size }, vehicle)

  // The vehicles that were there stay put, if there's room.
  grows_forward = is_at_front == cut.faces_forward
  settle(edit yard, id, cut, if grows_forward { cut.offset } else { cut.offset - vehicle.length })
}

pub fn uncouple(edit yard: Yard, id: CutId, number: u32) {
  cut = copy yard.cuts.get(id) else fail Refusal.missing
  vehicles = cut.vehicles.filter(vehicle => vehicle.number != number)
  if vehicles.is_empty() { yard.remove_cut(id) } else { yard.put_cut(id, Cut { ..cut, vehicles }) }
}

pub fn resize(edit yard: Yard, id: CutId, number: u32, length: VehicleLength) {
  cut = copy yard.cuts.get(id) else fail Refusal.missing
  vehicles = cut.vehicles.map(it => if it.number == number { Vehicle { ..it, length } } else { it })
  settle(edit yard, id, Cut { ..cut, vehicles }, cut.offset)
}

// Puts a cut in the free place on its track that's nearest to the offset that's wanted.
pub fn settle(edit yard: Yard, id: CutId, cut: Cut, wanted: Int) {
  track = yard.tracks.get(cut.track) else fail Refusal.missing
  last = track.length - cut.length()
  others = yard.cuts_on(cut.track).filter(other => other != id).map(other => copy yard.cuts[other])

  // If it can't go where it's wanted, it ends up against something.
  var offsets: List<Int> = [wanted, 0, last]
  for other in others {
    offsets.extend([other.offset - cut.length(), other.end_offset()])
  }

  places = offsets.filter(offset => 0 <= offset <= last).map(offset => Cut { ..cut, offset })
  free = places.filter(place => not others.any(other => place.overlaps(other)))
  nearest = free.min_by(place => (place.offset - wanted).abs()) else fail Refusal.does_not_fit
  yard.put_cut(id, nearest)
}

fn new_vehicle(yard: Yard, kind: Kind) -> Vehicle {
  taken = yard.cuts.values().flat_map(cut => cut.vehicles.map(vehicle => vehicle.number))
  var number: u32 = 1
  while taken.has(number) { number += 1 }
  Vehicle { number, kind, length: kind.usual_length }
}

// The edits that a foreman makes to the vehicles.
import ./cut { Cut, CutId, Kind, Vehicle, VehicleLength, max_vehicles }
import ./track { Name, TrackId }
import ./wiring
import ./yard { Refusal, Yard }

// Parks one new vehicle, with its middle as near as it can be to this many meters along a track.
pub fn park(edit yard: Yard, kind: Kind, track: TrackId, middle: Int) -> CutId {
  (id, name) = (unused_id(yard), unused_name(yard, kind))
  cut = Cut { name, vehicles: [new_vehicle(yard, kind)], track, offset: 0 }
  settle(edit yard, id, cut, middle - cut.length() / 2)
  id
}

pub fn unused_id(yard: Yard) -> CutId {
  claim not yard.cuts.has(result)

  CutId(wiring.unused_id(yard.cuts.keys().map(used => Int(used))))
}

// The name for a new cut that has this kind of vehicle at its front.
pub fn unused_name(yard: Yard, kind: Kind) -> Name {
  prefix = if kind == :locomotive { "Train " } else { "Wagons " }
  wiring.first_unused(prefix, yard.cuts.map((_, cut) => cut.name))
}

// A locomotive is added at the front of a cut, and a wagon at its rear.
pub fn add_vehicle(edit yard: Yard, id: CutId, kind: Kind) {
  claim passes_none(old yard, yard, id)

  var cut = copy yard.cuts.get(id) else fail Refusal.missing
  if cut.vehicles.size == max_vehicles { fail Refusal.cut_is_full }

  vehicle = new_vehicle(yard, kind)
  is_at_front = kind == :locomotive
  cut.vehicles.insert(if is_at_front { 0 } else { cut.vehicles.size }, vehicle)

  // The vehicles that were there stay put, if there's room.
  grows_forward = is_at_front == cut.faces_forward
  refit(edit yard, id, cut, if grows_forward { cut.offset } else { cut.offset - vehicle.length })
}

// The vehicles ahead of the one that goes stay put. If there are none, those behind it do.
pub fn remove_vehicle(edit yard: Yard, id: CutId, number: u32) {
  claim passes_none(old yard, yard, id)
  claim if succeeds and (old yard).cuts.get(id) is some(was) and yard.cuts.get(id) is some(now) {
    if was.vehicles[0].number == number {
      rear_of(now) == rear_of(was)
    } else {
      front_of(now) == front_of(was)
    }
  }

  cut = copy yard.cuts.get(id) else fail Refusal.missing
  vehicles = cut.vehicles.filter(vehicle => vehicle.number != number)
  if vehicles.is_empty() { return yard.remove_cut(id) }

  var rest = Cut { ..cut, vehicles }
  is_at_front = cut.vehicles[0].number == number
  if is_at_front != cut.faces_forward { rest.offset = cut.end_offset() - rest.length() }
  yard.put_cut(id, rest)
}

pub fn resize(edit yard: Yard, id: CutId, number: u32, length: VehicleLength) {
  claim passes_none(old yard, yard, id)

  cut = copy yard.cuts.get(id) else fail Refusal.missing
  vehicles = cut.vehicles.map(it => if it.number == number { Vehicle { ..it, length } } else { it })
  refit(edit yard, id, Cut { ..cut, vehicles }, cut.offset)
}

// Puts a cut whose length has changed as near to the offset that's wanted as its neighbors allow.
fn refit(edit yard: Yard, id: CutId, cut: Cut, wanted: Int) {
  proved require yard.cuts.get(id) is some(was)
    and (was.track, was.offset) == (cut.track, cut.offset)
  claim passes_none(old yard, yard, id)

  var low = 0, high = Int(yard.tracks[cut.track].length)
  for other_id, other in yard.cuts {
    invariant every seen_id, seen in yard.cuts {
      if seen_id != id and seen.track == cut.track and not _rest.has(seen_id) {
        if seen.offset < cut.offset { seen.offset < low } else { high <= seen.offset }
      }
    }

    if other_id == id or other.track != cut.track { continue }
    if other.offset < cut.offset {
      low = max(low, other.end_offset())
    } else {
      high = min(high, other.offset)
    }
  }

  if high - low < cut.length() { fail Refusal.does_not_fit }
  yard.put_cut(id, Cut { ..cut, offset: wanted.clamp(low, high - cut.length()) })
}

pub spec fn front_of(cut: Cut) -> Int {
  if cut.faces_forward { cut.end_offset() } else { cut.offset }
}

pub spec fn rear_of(cut: Cut) -> Int {
  if cut.faces_forward { cut.offset } else { cut.end_offset() }
}

// Nothing else moves. If any of the cut is left, it's on the same track, and on the same side of
// everything else there.
spec fn passes_none(before: Yard, after: Yard, id: CutId) -> Bool {
  (every other_id: CutId {
    other_id == id or after.cuts.get(other_id) == before.cuts.get(other_id)
  })
    and if before.cuts.get(id) is some(was) and after.cuts.get(id) is some(now) {
      now.track == was.track and every other_id, other in before.cuts {
        if other_id != id and other.track == was.track {
          (other.offset < was.offset) == (other.offset < now.offset)
        }
      }
    }
}

// Puts a cut in the free place on its track that's nearest to the offset that's wanted.
pub fn settle(edit yard: Yard, id: CutId, cut: Cut, wanted: Int) {
  track = yard.tracks.get(cut.track) else fail Refusal.missing
  last = track.length - cut.length()
  others = yard.cuts_on(cut.track).filter(other => other != id).map(other => copy yard.cuts[other])

  // If it can't go where it's wanted, it ends up against something.
  var offsets: List<Int> = [wanted, 0, last]
  for other in others {
    offsets.extend([other.offset - cut.length(), other.end_offset()])
  }

  places = offsets.filter(offset => 0 <= offset <= last).map(offset => Cut { ..cut, offset })
  free = places.filter(place => not others.any(other => place.overlaps(other)))
  nearest = free.min_by(place => (place.offset - wanted).abs()) else fail Refusal.does_not_fit
  yard.put_cut(id, nearest)
}

fn new_vehicle(yard: Yard, kind: Kind) -> Vehicle {
  taken = yard.cuts.values().flat_map(cut => cut.vehicles.map(vehicle => vehicle.number))
  var number: u32 = 1
  while taken.has(number) { number += 1 }
  Vehicle { number, kind, length: kind.usual_length }
}

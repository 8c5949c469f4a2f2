// A train that's standing still. Unlike a parked cut, one that has just coupled may stand over
// several tracks.
import /site/src/model/cut { Cut, Vehicle, max_vehicles, total_length }
import /site/src/model/track { Name, Track }
import ./move { length_of }
import ./place { Place }

pub data Train {
  name: Name,
  vehicles: List<Vehicle>,  // These are in coupled order, from the front.
  place: Place,
}
  where 1 <= vehicles.size <= max_vehicles
    and place.runs.size > 0
    and length_of(place.runs[..place.runs.size - 1]) <= place.start + total_length(vehicles)

pub fn Train.parked(cut: Cut, track: Track) -> Train {
  claim result.name == cut.name and result.vehicles == cut.vehicles
  claim result.place.runs is [run]
    and run.track == cut.track
    and result.place.start == run.span_of(cut).near
    and (result.place.lead == :front) == (run.is_forward == cut.faces_forward)

  Train { name: cut.name, vehicles: cut.vehicles, place: Place.of(cut, track) }
}

pub fn Train.length(self) -> Int {
  claim result > 0 and result == @vehicles.map(vehicle => Int(vehicle.length)).sum()

  total_length(@vehicles)
}

// Every vehicle but the locomotive is a wagon.
pub fn Train.wagon_count(self) -> Int { @vehicles.size - 1 }

pub fn Train.has_wagons(self) -> Bool { @wagon_count() > 0 }

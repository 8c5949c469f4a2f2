// A train that's standing still. Unlike a parked cut, one that has just coupled may stand over
// several tracks. That counts any that it has come by and isn't yet the clearance past.
import /site/src/model/cut { Cut, Vehicle, max_vehicles, total_length }
import /site/src/model/track { Name, Track }
import ./move { End, Move, Run, length_of, retraced }

pub data Train {
  name: Name,
  vehicles: List<Vehicle>,  // These are in coupled order, from the front.
  runs: List<Run>,          // The train stands over these, and its head is on the last.
  start: Int,               // Its tail is this many meters along them,
  lead: End,                // and this end is ahead.
}
  where 1 <= vehicles.size <= max_vehicles
    and runs.size > 0
    and length_of(runs[..runs.size - 1]) <= start + total_length(vehicles)

pub fn Train.parked(cut: Cut, track: Track) -> Train {
  claim result.name == cut.name and result.vehicles == cut.vehicles
  claim result.runs is [run]
    and run.track == cut.track
    and result.start == run.span_of(cut).near
    and (result.lead == :front) == (run.is_forward == cut.faces_forward)

  run = Run.of(cut.track, track, cut.faces_forward)
  start = run.span_of(cut).near
  Train { name: cut.name, vehicles: cut.vehicles, runs: [run], start, lead: :front }
}

pub fn Train.length(self) -> Int {
  claim result > 0 and result == @vehicles.map(vehicle => Int(vehicle.length)).sum()

  total_length(@vehicles)
}

// Every vehicle but the locomotive is a wagon.
pub fn Train.wagon_count(self) -> Int { @vehicles.size - 1 }

pub fn Train.has_wagons(self) -> Bool { @wagon_count() > 0 }

// The runs under the train when this end leads, and how far along them its tail is then.
pub fn Train.led_by(self, lead: End) -> (List<Run>, Int) {
  if lead == @lead { return (@runs, @start) }
  (retraced(@runs), length_of(@runs) - @start - @length())
}

// Whether a move sets off from here, and the way that the runs go.
pub fn Train.goes_on_in(self, move: Move) -> Bool {
  (move.lead, move.start) == (@lead, @start) and move.path.starts_with(@runs)
}

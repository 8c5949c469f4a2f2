// Asks for a job by the names in a yard, and reads the answer back as plain values.
import /site/src/model/cut { Cut, Vehicle }
import /site/src/model/sketch { cut_named, track_named }
import /site/src/model/yard { Yard }
import ./dispatch { Errand, Verdict }
import ./job { Job }
import ./move { End }
import ./scene { Scene }
import ./search { Goal }
import ./timeline
import ./trip { Route }

pub fn ask(yard: Yard, train: Str, errand: Errand, track: Str, lead: End? = none) -> Verdict {
  dispatch.plan(Scene(yard, cut_named(yard, train)), errand, Goal {
    track: track_named(yard, track),
    lead,
  })
}

pub fn planned(verdict: Verdict) -> Job {
  :found(job) = verdict else panic("there should be a route")
  job
}

// The route of a Move, if it has one.
pub fn route_in(verdict: Verdict) -> Route? {
  :found(job) = verdict else return none
  job.stages[0].route()
}

// The route of a Move that has to have one, for the cut that's called "Train".
pub fn route_to(yard: Yard, track: Str, lead: End? = none) -> Route {
  route_in(ask(yard, "Train", :move, track, lead: lead)) else panic("there should be a route")
}

pub fn fetching(yard: Yard, name: Str) -> Errand { :fetch(cut_named(yard, name)) }

pub fn cost(job: Job) -> (Int, Int) { (job.reversal_count(), job.distance()) }

// The meters of each route.
pub fn route_lengths(job: Job) -> List<Int> {
  job.stages.filter_map(stage => stage.route()?.distance())
}

// Each move of a job: the end that leads, its meters, and the switch where it then reverses.
pub fn moves(job: Job) -> List<Text> {
  timeline.legs_of(job).map(leg => {
    switch = leg.scene.yard.points[leg.move.cleared_point()].label()
    "{leg.move.lead.name} {leg.move.distance()}"
      + if leg.ending == :set_back { " at {switch}" } else { "" }
  })
}

pub fn cut_in(job: Job, name: Str) -> Cut { job.last.yard.cuts[cut_named(job.last.yard, name)] }

// Each vehicle on a track, and the meters from the track's buffer stop to its nearer end.
pub fn from_buffer(yard: Yard, name: Str) -> List<(Int, Int)> {
  id = track_named(yard, name)
  track = yard.tracks[id]
  var found = List<(Int, Int)>()
  for _, cut in yard.cuts {
    if cut.track != id { continue }
    var at = Int(cut.offset)
    for vehicle in if cut.faces_forward { cut.vehicles.reversed() } else { cut.vehicles } {
      meters = if yard.is_dead_end(track.from) { at } else { track.length - at - vehicle.length }
      found.push((Int(vehicle.number), meters))
      at += vehicle.length
    }
  }

  found.sorted_by(it => it.1)
}

pub fn numbers(vehicles: [Vehicle]) -> List<Int> { vehicles.map(vehicle => Int(vehicle.number)) }

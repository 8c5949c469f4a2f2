// What the card tells the crew about a whole job: its routes, and where to couple and uncouple.
import /site/src/model/cut { Cut, Vehicle }
import /site/src/model/track { Name }
import ./card { Card }
import ./card_rules
import ./job { Job }
import ./stage { Stage }
import ./wording { listed }

// A cut that wagons have been coupled on to. Its order is from the far end, as is that of arrival.
pub data JoinedCut { name: Name, order: List<Vehicle> }

// `order` has the train as it is afterwards, from its locomotive.
pub data Coupling { action: Text, place: Text, order: List<Vehicle>, joined: JoinedCut? = none }

// The crew drives the route, if there is one, and then couples or uncouples.
pub data Part { route: Card?, coupling: Coupling? }

pub data JobCard { title: Text, parts: List<Part> }

pub fn JobCard.new(job: Job) -> JobCard {
  claim result.parts.size == job.stages.size
  claim every i, stage in job.stages { card_rules.gives(stage, result.parts[i]) }

  var parts = List<Part>()
  for at, stage in job.stages {
    invariant parts.size == at and every i in 0..at { card_rules.gives(job.stages[i], parts[i]) }

    parts.push(part_for(stage))
  }

  JobCard { title: title(job), parts }
}

// The card of the route that comes onto the destination.
pub fn JobCard.last_route(self) -> read Card? {
  @parts.last_where(part => part.route is not none)?.route
}

pub fn title(job: Job) -> Text {
  (name, yard) = (job.first.train.name, job.last.yard)
  destination = yard.tracks[job.last.cut().track].name
  left = job.first.train.vehicles.size - job.last.train.vehicles.size
  if left > 0 {
    return "{name}: deliver {left.with_noun("wagon", "wagons")} to {destination}"
  }

  if job.stages.first()?.route()?.last_move().couples_to() is some(id) {
    return "{name}: fetch {job.first.yard.cuts[id].name} to {destination}"
  }

  "{name} to {destination}"
}

fn part_for(stage: Stage) -> Part {
  claim card_rules.gives(stage, result)

  match stage.action {
    :park(route) => Part { route: Card(route), coupling: none }
    :couple(route) => Part { route: Card(route), coupling: couple(stage) }
    :uncouple(id) => Part { route: none, coupling: uncouple(stage, stage.after.yard.cuts[id]) }
    :leave_coupled_on(id) => Part {
      route: none,
      coupling: leave_coupled_on(stage, stage.after.yard.cuts[id]),
    }
  }
}

fn couple(stage: Stage) -> Coupling {
  (yard, train, joint) = (stage.after.yard, stage.after.train, stage.before.train.vehicles.size)
  var words = "Do it on {yard.tracks[train.place.runs[train.place.runs.size - 1].track].name}."
  switches = train.place.runs[1..].filter(run => yard.is_switch(run.from))
  if not switches.is_empty() {
    names = listed(switches.map(run => "switch {yard.points[run.from].label()}"))
    words.add(" Don't change {names} under the train.")
  }

  action = "Couple {train.vehicles[joint - 1].title()} to {train.vehicles[joint].title()}"
  Coupling { action, place: words, order: train.vehicles }
}

fn uncouple(stage: Stage, left: Cut) -> Coupling {
  kept = stage.after.train.vehicles
  wagons = stage.before.train.vehicles[kept.size..].map(vehicle => vehicle.title())
  Coupling {
    action: "Uncouple between {kept[kept.size - 1].title()} and {wagons[0]}",
    place: "Leave {listed(wagons)} on {stage.after.yard.tracks[left.track].name}, as {left.name}.",
    order: kept,
  }
}

fn leave_coupled_on(stage: Stage, cut: Cut) -> Coupling {
  order = stage.before.train.vehicles[stage.after.train.vehicles.size..].reversed()
  track = stage.after.yard.tracks[cut.track].name
  Coupling {
    ..uncouple(stage, cut),
    place: "Leave the {order.size} wagons coupled together on {track}, as {cut.name}.",
    joined: JoinedCut { name: cut.name, order },
  }
}

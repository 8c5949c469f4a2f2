// What the move card tells the crew about a route.
import /site/src/model/cut { Cut }
import /site/src/model/track { PointId, TrackId }
import /site/src/model/wiring { Side }
import /site/src/model/yard { Yard }
import ./job { Job }
import ./move { End, Move, Run, length_of }
import ./trip { Route }

pub data Setting {
  switch: PointId,
  branch: TrackId,
  side: Side,
  is_repeat: Bool,  // The train has been over this switch earlier in the same move.
}

pub data Step { lead: End, distance: Int, settings: List<Setting>, stop: Text, room: Text }

pub fn direction(train: Cut, lead: End) -> Text {
  if train.vehicles.size == 1 {
    return if lead == :front { "Forward" } else { "Backward" }
  }

  if lead == :front { "Locomotive first" } else { "Wagons first" }
}

pub fn arrival(train: Cut, lead: End) -> Text {
  if train.vehicles.size == 1 { return "The locomotive arrives {lead.name} first" }

  if lead == :front { return "The locomotive arrives first" }
  "The wagons arrive first, led by {train.vehicles[train.vehicles.size - 1].title()}"
}

pub fn steps(route: Route) -> List<Step> {
  route.moves.map(move => Step {
    lead: move.lead,
    distance: route.job.distance(move),
    settings: settings(route.job, move),
    stop: describe_stop(route.job, move),
    room: describe_room(route.job, move.berth()),
  })
}

// The switches that are ahead of the train when it sets off, in the order that it comes to them.
pub fn settings(job: Job, move: Move) -> List<Setting> {
  head = move.start + job.train().length()
  var found = List<Setting>()
  for i in 1..move.path.size {
    (before, after) = (move.path[i - 1], move.path[i])
    switch = after.from
    if not job.yard.is_switch(switch) or length_of(move.path[..i]) < head { continue }

    branch = if job.yard.points[switch].toe == before.track { after.track } else { before.track }
    is_repeat = move.path[1..i].any(run => run.from == switch)
    found.push(Setting {
      switch,
      branch,
      side: wiring.side_of(job.yard, switch, branch),
      is_repeat,
    })
  }

  found
}

fn describe_stop(job: Job, move: Move) -> Text {
  yard = job.yard
  tracks = listed(under_train(job, move.berth()).map(run => "{yard.tracks[run.track].name}"))
  "Stop on {tracks}, tail {yard.clearance} m past {landmark(yard, move.cleared_point())}."
}

// This leaves out a run that holds nothing but the clearance at one end of the train.
fn under_train(job: Job, berth: [Run]) -> List<Run> {
  tail = job.yard.clearance
  var runs = List<Run>(), begins = 0
  for run in berth {
    if begins + run.length > tail and begins < tail + job.train().length() { runs.push(run) }
    begins += run.length
  }

  runs
}

fn describe_room(job: Job, berth: [Run]) -> Text {
  last = berth[berth.size - 1]
  limit = job.first_parked(last).map(cut => "{cut.name}") else landmark(job.yard, last.to)
  "Needs {job.room_needed()} m, and has {job.room_in(berth)} m up to {limit}."
}

fn landmark(yard: Yard, point: PointId) -> Text {
  if yard.is_switch(point) { return "switch {yard.points[point].label()}" }
  if yard.is_dead_end(point) { "the buffer stop" } else { "the joint" }
}

pub fn listed(names: [Text], last_word: Str = "and") -> Text {
  if names.size < 2 { return names.join("") }
  "{names[..names.size - 1].join(", ")} {last_word} {names[names.size - 1]}"
}

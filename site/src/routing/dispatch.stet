// Plans a whole job, by joining the routes that the search finds with couplings and uncouplings.
import /site/src/model/cut { CutId }
import /site/src/model/parking
import /site/src/model/track { TrackId }
import ./frontier { OutOfBudget, Start }
import ./job { Job }
import ./job_rules
import ./scene { Scene }
import ./search { Finish, Goal }
import ./stage { Stage }
import ./trip { Route }

// Wagons that are to be delivered are counted from the train's rear. To `couple_on` is to deliver
// them into a cut that's standing on the destination.
pub type Errand = move | deliver(wagons: Int) | couple_on(wagons: Int) | fetch(CutId)

// Why an errand isn't one that can be asked for.
pub table Objection    | reason: Str {
  no_wagons            | "This train has no wagons to deliver."
  not_wagons           | "Only wagons that have no locomotive can be fetched."
  same_track           | "Those wagons are on that track already. Choose another destination."
  too_many             | "That would make a train of more than 40 vehicles, and no more than 40 can be coupled together."
  locomotive_first     | "Wagons can't be coupled on if the locomotive arrives first, since it would be in between."
  nothing_to_couple_to | "The train is there already, or there's nothing to couple on to."
}

// The part of a job that can't be done: coming up to wagons, or going on to the destination.
pub type Hitch = coming_up | going_on

pub type Verdict = found(Job) | already_there | refused(Objection) | no_route(Hitch) | out_of_budget

// A run-round takes a search from each place where the train can stop. In a tangle of 50 tracks,
// that's some 25,000 positions in all.
pub fn budget_for(errand: Errand) -> Int {
  if errand is :move { search.usual_budget } else { 3 * search.usual_budget }
}

pub fn plan(scene: Scene, errand: Errand, goal: Goal) -> Verdict {
  claim if result is :found(job) {
    identical(job.first, Frozen.of(scene)) and job_rules.serves(job, errand, goal)
  }

  claim (result is :already_there) == (errand is :move and scene.cut().track == goal.track)

  // Coupling on pushes nothing, wherever it was parked.
  claim if errand is :couple_on(_) and result is :found(job) {
    every id, was in scene.yard.cuts {
      id == scene.train_id
        or (job.last.yard.cuts.get(id) is some(now) and job_rules.stays_put(was, now))
    }
  }

  var budget = budget_for(errand)
  plan_within(scene, errand, goal, edit budget)
}

pub fn plan_within(scene: Scene, errand: Errand, goal: Goal, edit budget: Int) -> Verdict {
  claim if result is :found(job) {
    identical(job.first, Frozen.of(scene)) and job_rules.serves(job, errand, goal)
  }

  claim (result is :already_there) == (errand is :move and scene.cut().track == goal.track)

  start = Job(Frozen.of(scene))
  {
    match errand {
      :move => move(start, goal, edit budget)
      :deliver(wagons) => deliver(start, wagons, goal, edit budget)
      :couple_on(wagons) => couple_on(start, wagons, goal, edit budget)
      :fetch(cut) => fetch(start, cut, goal, edit budget)
    }
  } catch OutOfBudget(_) {
    :out_of_budget
  }
}

fn move(start: Job, goal: Goal, edit budget: Int) -> Verdict {
  if start.last.cut().track == goal.track { return :already_there }
  route = search.route_to(start.last, goal, edit budget) else return :no_route(:going_on)
  :found(start.then(Stage.park(route)))
}

fn deliver(start: Job, wagons: Int, wanted: Goal, edit budget: Int) -> Verdict {
  proved require start.stages.is_empty()
  claim if succeeds and result is :found(job) {
    identical(job.first, start.first) and job_rules.serves(job, :deliver(wagons), wanted)
  }

  if not 0 < wagons <= start.last.train.wagon_count() { return :refused(:no_wagons) }
  if start.last.cut().track == wanted.track { return :found(leave(start, wagons)) }

  goal = Goal { ..wanted, lead: wanted.lead else :rear }
  verdict = bring(start, wagons, goal, :draw_up, edit budget)
  if verdict is :found(there) { :found(leave(there, wagons)) } else { verdict }
}

// Whether something is parked on this track, and the train isn't.
pub fn can_couple_on(scene: Scene, track: TrackId) -> Bool {
  scene.cut().track != track and not scene.yard.cuts_on(track).is_empty()
}

fn couple_on(start: Job, wagons: Int, wanted: Goal, edit budget: Int) -> Verdict {
  proved require start.stages.is_empty()
  claim if succeeds and result is :found(job) {
    identical(job.first, start.first) and job_rules.serves(job, :couple_on(wagons), wanted)
  }

  if not 0 < wagons <= start.last.train.wagon_count() { return :refused(:no_wagons) }
  if not can_couple_on(start.last, wanted.track) { return :refused(:nothing_to_couple_to) }
  if wanted.lead == :front { return :refused(:locomotive_first) }

  verdict = bring(start, wagons, Goal { ..wanted, lead: :rear }, :couple_on, edit budget)
  :found(there) = verdict else return verdict
  parting = Stage.leave_coupled_on(there.stages[there.stages.size - 1], wagons)
  :found(there.then(parting else panic("a train that couples on is on one track")))
}

// Takes a train that has wagons to leave onto its destination, with a run-round if it has to.
fn bring(start: Job, wagons: Int, goal: Goal, finish: Finish, edit budget: Int) -> Verdict {
  claim if succeeds and result is :found(there) {
    identical(there.first, start.first)
      and there.stages.last() is some(last)
      and job_rules.arrives(last, goal, finish)
      and job_rules.has_same_cuts(start.last, last.before, none)
  }

  if go_on([start], goal, finish, edit budget) is some(there) { return :found(there) }
  if wagons < start.last.train.wagon_count() { return :no_route(:going_on) }

  var turned = run_round(start, edit budget)
  for stop in stops_short_of(start, goal.track, edit budget) {
    invariant every job in turned { only_moves_train(start, job) }

    turned.append(run_round(stop, edit budget))
  }

  if turned.is_empty() { return :no_route(:coming_up) }
  :found(go_on(turned, goal, finish, edit budget) else return :no_route(:going_on))
}

// Each way to park the train on any track but this one.
fn stops_short_of(start: Job, destination: TrackId, edit budget: Int) -> List<Job> {
  claim if succeeds {
    every job in result { only_moves_train(start, job) }
  }

  var stops = List<Job>()
  for route in search.ways_to_stop(start.last, edit budget) {
    if route.destination() != destination { stops.push(start.then(Stage.park(route))) }
  }

  stops
}

fn leave(job: Job, wagons: Int) -> Job {
  job.then(Stage.uncouple(job.last, wagons) else panic("a parked train can leave its wagons"))
}

// Each way for the locomotive of a parked train to couple to the other end of its wagons.
fn run_round(parked: Job, edit budget: Int) -> List<Job> {
  claim if succeeds {
    every job in result { only_moves_train(parked, job) }
  }

  alone = leave(parked, parked.last.train.wagon_count())
  routes = search.ways_up_to(alone.last, parking.unused_id(parked.last.yard), edit budget)
  faces_forward = parked.last.cut().faces_forward
  coupled(alone, routes.filter(route => route.last_move().berth()[0].is_forward == faces_forward))
}

fn coupled(job: Job, routes: [Route]) -> List<Job> {
  proved require every route in routes { identical(route.scene, job.last) }
  claim every longer in result {
    extends(longer, job)
      and longer.stages[job.stages.size].action is :couple(driven)
      and any route in routes { identical(route, driven) }
  }

  routes.filter_map(route => Stage.couple(route).map(stage => job.then(stage)))
}

fn fetch(start: Job, id: CutId, goal: Goal, edit budget: Int) -> Verdict {
  proved require start.stages.is_empty()
  claim if succeeds and result is :found(job) {
    identical(job.first, start.first) and job_rules.serves(job, :fetch(id), goal)
  }

  cut = start.last.yard.cuts[id]
  match start.last.bar_to_coupling(cut) {
    some(:has_locomotive) => return :refused(:not_wagons)
    some(:too_many(_)) => return :refused(:too_many)
    none => {}
  }

  if cut.track == goal.track { return :refused(:same_track) }

  longer = coupled(start, search.ways_up_to(start.last, id, edit budget))
  if longer.is_empty() { return :no_route(:coming_up) }
  :found(go_on(longer, goal, :stop, edit budget) else return :no_route(:going_on))
}

// The best way to take the train on from any of these jobs, and park or couple it at its
// destination.
fn go_on(jobs: [Job], goal: Goal, finish: Finish, edit budget: Int) -> Job? {
  claim if succeeds and result is some(there) {
    (any job in jobs { extends(there, job) })
      and there.stages.last() is some(last)
      and job_rules.arrives(last, goal, finish)
  }

  starts = jobs.map(it => Start {
    scene: it.last,
    reversals: it.reversal_count(),
    distance: it.distance(),
  })

  (origin, route) = try search.best_from(starts, goal, finish, edit budget)
  if finish != :couple_on { return jobs[origin].then(Stage.park(route)) }
  jobs[origin].then(
    Stage.couple(route) else panic("a route to couple on ends at a cut that it may couple to")
  )
}

// The later job goes on from the same start, and has left every other cut as the earlier did.
spec fn only_moves_train(earlier: Job, later: Job) -> Bool {
  identical(later.first, earlier.first) and job_rules.has_same_cuts(earlier.last, later.last, none)
}

// The one is the other with a stage more.
spec fn extends(longer: Job, job: Job) -> Bool {
  identical(longer.first, job.first)
    and longer.stages.size == job.stages.size + 1
    and every i, stage in job.stages { identical(longer.stages[i], stage) }
}

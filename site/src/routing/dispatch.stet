// Plans a whole job, by joining the routes that the search finds with couplings and uncouplings.
import /site/src/model/cut { CutId, max_vehicles }
import ./job { Job }
import ./search { Goal, OutOfBudget, Start }
import ./shunt { Shunt }
import ./stage { Stage }

pub type Errand = move | fetch(CutId)

// Why an errand isn't one that can be asked for.
pub table Objection | reason: Str {
  not_wagons        | "Only wagons that have no locomotive can be fetched."
  same_track        | "Those wagons are on that track already. Choose another destination."
  too_many          | "That would make a train of more than 40 vehicles, and no more than 40 can be coupled together."
}

// The part of a job that can't be done.
pub type Hitch = coming_up | going_on

pub type Verdict = found(Shunt) | already_there | refused(Objection) | no_route(Hitch) | gave_up

pub fn plan(job: Job, errand: Errand, goal: Goal) -> Verdict {
  var budget = search.usual_budget
  plan_within(job, errand, goal, edit budget)
}

pub fn plan_within(job: Job, errand: Errand, goal: Goal, edit budget: Int) -> Verdict {
  start = Shunt(Frozen.of(job))
  {
    match errand {
      :move => move(start, goal, edit budget)
      :fetch(cut) => fetch(start, cut, goal, edit budget)
    }
  } catch OutOfBudget(_) {
    :gave_up
  }
}

fn move(start: Shunt, goal: Goal, edit budget: Int) -> Verdict {
  match search.find_within(start.last, goal, edit budget) {
    :found(route) => :found(start.then(Stage.park(route)))
    :already_there => :already_there
    :no_route => :no_route(:going_on)
    :gave_up => :gave_up
  }
}

fn fetch(start: Shunt, id: CutId, goal: Goal, edit budget: Int) -> Verdict {
  cut = start.last.yard.cuts[id]
  if cut.has_locomotive() { return :refused(:not_wagons) }
  if start.last.train.vehicles.size + cut.vehicles.size > max_vehicles {
    return :refused(:too_many)
  }

  if cut.track == goal.track { return :refused(:same_track) }

  routes = search.ways_up_to(start.last, id, edit budget)
  coupled = routes.filter_map(route => Stage.couple(route).map(stage => start.then(stage)))
  if coupled.is_empty() { return :no_route(:coming_up) }
  :found(go_on(coupled, goal, false, edit budget) else return :no_route(:going_on))
}

// The best way to take the train on from any of these shunts, and park it at its destination.
fn go_on(shunts: [Shunt], goal: Goal, draws_up: Bool, edit budget: Int) -> Shunt? {
  starts = shunts.map(it => Start {
    job: it.last,
    reversals: it.reversal_count(),
    distance: it.distance(),
  })

  (origin, route) = try search.best_from(starts, goal, draws_up, edit budget)
  shunts[origin].then(Stage.park(route))
}

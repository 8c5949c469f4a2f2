// What it takes for a job to be the one that was asked for. These definitions never run, and
// dispatch.stet proves that every job meets them.
import /site/src/model/cut { Cut, CutId }
import /site/src/model/parking { front_of, rear_of }
import ./dispatch { Errand }
import ./job { Job }
import ./scene { Scene }
import ./search { Finish, Goal }
import ./stage { Stage }

// The stage brings the train onto its destination, with the right end first. It couples there if it
// was to couple on, and otherwise parks.
pub spec fn arrives(stage: Stage, goal: Goal, finish: Finish) -> Bool {
  if finish == :couple_on {
    stage.action is :couple(route) and search.finishes(route, goal, finish)
  } else {
    stage.action is :park(route) and search.finishes(route, goal, finish)
  }
}

pub spec fn couples_to(stage: Stage, id: CutId) -> Bool {
  stage.action is :couple(route) and route.last_move().couples_to() == id
}

pub spec fn leaves(stage: Stage, wagons: Int) -> Bool {
  stage.action is :uncouple(id) and stage.after.yard.cuts.get(id)?.vehicles.size == wagons
}

// Each vehicle of a cut stands just where it did, though there may be more at one end of it.
pub spec fn stays_put(was: Cut, now: Cut) -> Bool {
  added = now.vehicles.size - was.vehicles.size
  (now.track, now.faces_forward) == (was.track, was.faces_forward)
    and added >= 0
    and ((now.vehicles[..was.vehicles.size] == was.vehicles and front_of(now) == front_of(was))
      or (now.vehicles[added..] == was.vehicles and rear_of(now) == rear_of(was)))
}

// No cut has come or gone or changed, but the train and any one that's named.
pub spec fn has_same_cuts(before: Scene, after: Scene, but: CutId?) -> Bool {
  every id: CutId {
    id == before.train_id or but == id or after.yard.cuts.get(id) == before.yard.cuts.get(id)
  }
}

// This cut keeps its name and its place, and has gained this many wagons. No new cut is left.
pub spec fn couples_on(before: Scene, after: Scene, id: CutId, wagons: Int) -> Bool {
  id != before.train_id
    and before.yard.cuts.get(id) is some(was)
    and after.yard.cuts.get(id) is some(now)
    and now.name == was.name
    and now.vehicles.size == was.vehicles.size + wagons
    and stays_put(was, now)
    and has_same_cuts(before, after, id)
}

pub spec fn serves(job: Job, errand: Errand, goal: Goal) -> Bool {
  count = job.stages.size
  last = job.stages.last() else return false
  job.last.is_parked() and job.last.cut().track == goal.track and match errand {
    :move => count == 1 and arrives(last, goal, :stop)
    :fetch(id) => count == 2 and couples_to(job.stages[0], id) and arrives(last, goal, :stop)
    :deliver(wagons) => leaves(last, wagons)
      and (count == 1
        or arrives(job.stages[count - 2], Goal { ..goal, lead: goal.lead else :rear }, :draw_up))
    :couple_on(wagons) => count >= 2
      and arrives(job.stages[count - 2], Goal { ..goal, lead: goal.lead else :rear }, :couple_on)
      and last.action is :leave_coupled_on(id)
      and couples_to(job.stages[count - 2], id)
      and couples_on(job.first, job.last, id, wagons)
  }
}

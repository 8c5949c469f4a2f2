// What it takes for a job to be the one that was asked for. These definitions never run, and
// dispatch.stet proves that every job meets them.
import /site/src/model/cut { CutId }
import ./dispatch { Errand }
import ./search { Finish, Goal }
import ./shunt { Shunt }
import ./stage { Stage }

// The stage brings the train onto its destination, with the right end first. It couples there if it
// was to push up, and otherwise parks.
pub spec fn arrives(stage: Stage, goal: Goal, finish: Finish) -> Bool {
  if finish == :push_up {
    stage.action is :couple(route) and search.finishes(route, goal, finish)
  } else {
    stage.action is :park(route) and search.finishes(route, goal, finish)
  }
}

pub spec fn couples_to(stage: Stage, id: CutId) -> Bool {
  stage.action is :couple(route) and route.last_move().couples_to == id
}

pub spec fn leaves(stage: Stage, wagons: Int) -> Bool {
  stage.action is :uncouple(id) and stage.after.yard.cuts.get(id)?.vehicles.size == wagons
}

pub spec fn serves(shunt: Shunt, errand: Errand, goal: Goal) -> Bool {
  count = shunt.stages.size
  last = shunt.stages.last() else return false
  shunt.last.is_parked() and shunt.last.cut().track == goal.track and match errand {
    :move => count == 1 and arrives(last, goal, :stop)
    :fetch(id) => count == 2 and couples_to(shunt.stages[0], id) and arrives(last, goal, :stop)
    :deliver(wagons) => leaves(last, wagons)
      and (count == 1
        or arrives(shunt.stages[count - 2], Goal { ..goal, lead: goal.lead else :rear }, :draw_up))
    :couple_on(wagons) => count >= 2
      and arrives(shunt.stages[count - 2], Goal { ..goal, lead: goal.lead else :rear }, :push_up)
      and last.action is :leave_joined(id)
      and couples_to(shunt.stages[count - 2], id)
  }
}

// What it takes for a job to be the one that was asked for. These definitions never run, and
// dispatch.stet proves that every job meets them.
import /site/src/model/cut { CutId }
import ./dispatch { Errand }
import ./rules
import ./search { Goal }
import ./shunt { Shunt }
import ./stage { Stage }

// The stage parks the train on its destination, with the right end first.
pub spec fn arrives(stage: Stage, goal: Goal, draws_up: Bool) -> Bool {
  stage.action is :park(route)
    and search.meets(route, goal)
    and (not draws_up or rules.goes_all_the_way(route.job, route.last_move()))
}

pub spec fn couples_to(stage: Stage, id: CutId) -> Bool {
  stage.action is :couple(route) and route.last_move().couples_to == id
}

pub spec fn leaves(stage: Stage, wagons: Int) -> Bool {
  stage.action is :uncouple(id) and stage.after.yard.cuts.get(id)?.vehicles.size == wagons
}

pub spec fn serves(shunt: Shunt, errand: Errand, goal: Goal) -> Bool {
  count = shunt.stages.size
  last = shunt.stages.last() else return false
  shunt.last.is_parked() and shunt.last.cut().track == goal.track and match errand {
    :move => count == 1 and arrives(last, goal, false)
    :fetch(id) => count == 2 and couples_to(shunt.stages[0], id) and arrives(last, goal, false)
    :deliver(wagons) => leaves(last, wagons)
      and (count == 1
        or arrives(shunt.stages[count - 2], Goal { ..goal, lead: goal.lead else :rear }, true))
  }
}

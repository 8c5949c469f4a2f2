// The searches that the advice makes. They share one budget, and once that has run out they find
// nothing. So what the advice says depends on the order in which it asks.
import ./dispatch { Errand, Verdict }
import ./frontier { Start }
import ./scene { Scene }
import ./search { Goal }
import ./trip { Route }
import ./what_if

pub type Trials { budget: Int }

pub fn Trials.new(errand: Errand) -> Trials { Trials { budget: dispatch.budget_for(errand) } }

pub fn Trials.is_spent(self) -> Bool { @budget <= 0 }

pub fn Trials.plan(edit self, scene: Scene, errand: Errand, goal: Goal) -> Verdict {
  dispatch.plan_within(scene, errand, goal, edit @budget)
}

pub fn Trials.works(edit self, scene: Scene, errand: Errand, goal: Goal) -> Bool {
  // Looking for a run-round is slow, and hardly ever helps a train that can't get there at all.
  if errand is :deliver(_) and not @can_get_there(scene, goal) { return false }
  if errand is :couple_on(_) and not @could_couple_on(scene, goal) { return false }
  @plan(scene, errand, goal) is :found(_)
}

// A route with either end first.
pub fn Trials.route_to(edit self, scene: Scene, goal: Goal) -> Route? {
  search.route_to(Frozen.of(scene), Goal { track: goal.track }, edit @budget) catch _ { none }
}

pub fn Trials.can_get_there(edit self, scene: Scene, goal: Goal) -> Bool {
  @route_to(scene, goal) is not none
}

// Whether the train could couple on as it stands, or if it faced the other way.
pub fn Trials.could_couple_on(edit self, scene: Scene, goal: Goal) -> Bool {
  starts = [scene, what_if.turned(scene)].map(it => Start { scene: Frozen.of(it) })
  found = search.best_from(starts, Goal { track: goal.track }, :couple_on, edit @budget) catch _ {
    return false
  }

  found is not none
}

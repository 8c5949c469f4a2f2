// Looks for a change that would open a route, by trying each in turn.
import /site/src/model/cut { Cut, CutId }
import /site/src/model/parking
import ./dispatch { Errand }
import ./scene { Scene }
import ./search { Goal }
import ./trials { Trials }
import ./what_if

// It's enough to `clear` any one of those cuts. The last two divide the train into these parts.
pub type Remedy =
  | clear(List<CutId>)
  | deliver_all
  | leave_standing(front: Cut, rear: Cut)
  | uncouple_and_clear(front: Cut, rear: Cut)

pub fn find(edit trials: Trials, scene: Scene, errand: Errand, goal: Goal) -> List<Remedy> {
  clearing = clear_the_way(edit trials, scene, errand, goal)

  // A shorter train would be without the very wagons that are to be delivered.
  other = if errand is :deliver(_) | :couple_on(_) {
    deliver_all(edit trials, scene, errand, goal)
  } else {
    shorten(edit trials, scene, errand, goal)
  }

  [clearing, other].filter_map(remedy => remedy)
}

fn clear_the_way(edit trials: Trials, scene: Scene, errand: Errand, goal: Goal) -> Remedy? {
  var cuts = List<CutId>()
  for id, _ in scene.yard.cuts {
    if id == scene.train_id or errand == :fetch(id) { continue }
    if trials.works(what_if.without(scene, id), errand, goal) { cuts.push(id) }
  }

  if cuts.is_empty() { none } else { :clear(cuts) }
}

fn deliver_all(edit trials: Trials, scene: Scene, errand: Errand, goal: Goal) -> Remedy? {
  all = scene.train.wagon_count()
  with_all = if errand is :couple_on(_) { Errand.couple_on(all) } else { Errand.deliver(all) }
  if errand != with_all and trials.works(scene, with_all, goal) { :deliver_all } else { none }
}

// Uncoupled wagons are often in the way, so this finds out whether they may be left standing.
fn shorten(edit trials: Trials, scene: Scene, errand: Errand, goal: Goal) -> Remedy? {
  for kept in reverse 1..scene.cut().vehicles.size {
    (front, rear) = scene.cut().divided(kept)
    shorter = what_if.with_cut(scene, scene.train_id, front)
    if not trials.works(shorter, errand, goal) { continue }

    divided = what_if.with_cut(shorter, parking.unused_id(scene.yard), rear)
    if trials.works(divided, errand, goal) { return :leave_standing(front, rear) }
    return :uncouple_and_clear(front, rear)
  }

  none
}

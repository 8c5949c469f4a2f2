// What a move card must never get wrong about its route. These definitions never run, and card.stet
// proves that every card meets them.
import /site/src/drawing/sides { Side }
import /site/src/model/cut { Vehicle }
import /site/src/model/track { PointId, TrackId }
import ./card { Card, Setting, Step }
import ./job_card { Coupling, Part }
import ./move { End, Move, length_of }
import ./scene { Scene }
import ./stage { Stage }

// The run that has this index starts at a switch, which is ahead of the train as it sets off.
pub spec fn is_switch_ahead(scene: Scene, move: Move, at: Int) -> Bool {
  0 < at < move.path.size
    and scene.yard.is_switch(move.path[at].from)
    and length_of(move.path[..at]) >= move.start + scene.train.length()
}

// The result is optional so that a proof needn't show that side_of returns.
fn drawn_side(scene: Scene, switch: PointId, branch: TrackId) -> Side? {
  sides.side_of(scene.yard, switch, branch)
}

// A switch that's set this way joins the very two tracks that the train takes there.
pub spec fn is_right(scene: Scene, move: Move, setting: Setting) -> Bool {
  if not is_switch_ahead(scene, move, setting.at) { return false }

  (before, after) = (move.path[setting.at - 1], move.path[setting.at])
  toe = scene.yard.points.get(setting.switch)?.toe
  setting.switch == after.from
    and ((toe == before.track and setting.branch == after.track)
      or (toe == after.track and setting.branch == before.track))
    and toe != setting.branch
    and drawn_side(scene, setting.switch, setting.branch) == setting.side
    and setting.is_repeat == is_passed_again(scene, move, setting.at)
}

// The tail has gone over this run's starting point earlier in the move, or the train stood over it.
pub spec fn is_passed_again(scene: Scene, move: Move, at: Size) -> Bool {
  at < move.path.size and any earlier in 1..at {
    move.path[earlier].from == move.path[at].from
      and (length_of(move.path[..earlier]) > move.start or scene.train.place.goes_on_in(move))
  }
}

// Each switch that's ahead is listed once for each time that the train comes to it, in that order.
pub spec fn sets_the_way(scene: Scene, move: Move, settings: [Setting]) -> Bool {
  (every setting in settings { is_right(scene, move, setting) })
    and (every i in 1..settings.size { settings[i - 1].at < settings[i].at })
    and every at in 1..move.path.size {
      if is_switch_ahead(scene, move, at) {
        any setting in settings { setting.at == at }
      }
    }
}

// The step sends the train off with the right end first, along the move's path, and to its stop.
pub spec fn describes(scene: Scene, move: Move, step: Step) -> Bool {
  sets_the_way(scene, move, step.settings)
    and move.start + step.distance == move.stop()
    and match move.lead {
      :front => step.direction == "Locomotive first" or step.direction == "Forward"
      :rear => step.direction == "Wagons first" or step.direction == "Backward"
    }
}

// The card says that this end arrives first, and lists the vehicles from that end.
pub spec fn announces(vehicles: [Vehicle], lead: End, written: Card) -> Bool {
  last = vehicles.last() else return false
  is_alone = vehicles.size == 1
  match lead {
    :front => written.order == vehicles
      and written.arrival
        == if is_alone {
          "The locomotive arrives front first"
        } else {
          "The locomotive arrives first"
        }
    :rear => written.order == vehicles.reversed()
      and written.arrival
        == if is_alone {
          "The locomotive arrives rear first"
        } else {
          "The wagons arrive first, led by {last.title()}"
        }
  }
}

// The card names the two vehicles at the coupling that's made or undone, and then the whole train.
spec fn names_the_coupling(stage: Stage, written: Coupling) -> Bool {
  (was, now) = (stage.before.train.vehicles, stage.after.train.vehicles)
  written.order == now
    and if stage.action is :couple(_) {
      was.last() is some(own)
        and now.get(was.size) is some(theirs)
        and written.action == "Couple {own.title()} to {theirs.title()}"
    } else {
      now.last() is some(kept)
        and was.get(now.size) is some(left)
        and written.action == "Uncouple between {kept.title()} and {left.title()}"
    }
}

// If wagons are left joined to a cut, the card gives that cut as it then stands, from the far end.
spec fn names_the_joined_cut(stage: Stage, written: Coupling) -> Bool {
  :leave_coupled_on(id) = stage.action else return written.joined is none
  written.joined is some(joined)
    and stage.after.yard.cuts.get(id) is some(cut)
    and joined.name == cut.name
    and joined.order == stage.before.train.place.runs[0].order_of(cut).reversed()
}

// A stage's part of the card has each of its moves, and says to couple or uncouple just if it does.
pub spec fn gives(stage: Stage, part: Part) -> Bool {
  (match stage.action {
    :park(route) | :couple(route) => part.route is some(written)
      and written.steps.size == route.moves.size
      and (every i, move in route.moves { describes(route.scene, move, written.steps[i]) })
      and announces(route.scene.train.vehicles, route.arriving_end(), written)
    :uncouple(_) | :leave_coupled_on(_) => part.route is none
  })
    and if stage.action is :park(_) {
      part.coupling is none
    } else {
      part.coupling is some(written)
        and names_the_coupling(stage, written)
        and names_the_joined_cut(stage, written)
    }
}

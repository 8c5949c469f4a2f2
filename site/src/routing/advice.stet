// What the page says when there's no route. This puts the cause and the remedies into words.
import /site/src/model/cut { Cut, max_vehicles }
import ./causes { Cause, NoRunRound, Obstacle, Snag }
import ./dispatch { Errand, Hitch }
import ./remedies { Remedy }
import ./scene { Scene }
import ./search { Goal }
import ./trials { Trials }
import ./wording { landmark, listed, name_on_track }

pub data Advice { cause: Text, remedies: List<Text> }

pub fn advise(scene: Scene, errand: Errand, goal: Goal, hitch: Hitch) -> Advice {
  var trials = Trials(errand)
  cause = causes.find(edit trials, scene, errand, goal, hitch)
  found = remedies.find(edit trials, scene, errand, goal)
  Advice {
    cause: describe_cause(scene, goal, cause),
    remedies: found.map(remedy => describe_remedy(scene, remedy)),
  }
}

fn describe_cause(scene: Scene, goal: Goal, cause: Cause) -> Text {
  match cause {
    :cant_move(obstacle) => describe_obstacle(scene, goal, obstacle)
    :cant_deliver(obstacle) =>
      because("The train can't get there with either end first.", scene, goal, obstacle)
    :delivers_wrong_way(why) => {
      end = if goal.lead == :front { "wagons" } else { "locomotive" }
      "The train can get there, but only with its {end} first. {describe_no_run_round(why)}"
    }
    :cant_reach_cut(obstacle) => {
      part = "The train can't reach the wagons that are there with either end first."
      because(part, scene, goal, obstacle)
    }
    :reaches_cut_wrong_way(why) => {
      part = "The train can reach the wagons that are there, but only with its locomotive first."
      "{part} {describe_no_run_round(why)}"
    }
    :cant_couple_on(snags) => {
      sentences = snags.map(snag => describe_snag(scene, snag))
      if sentences is [first, second] and first == second { first } else { sentences.join(" ") }
    }
    :cant_reach_wagons(obstacle) => {
      how = if scene.train.has_wagons() { " with its own wagons first" } else { "" }
      because("The train can't reach the wagons{how}.", scene, goal, obstacle)
    }
    :cant_take_wagons(obstacle) =>
      because("The train can reach the wagons, but can't take them there.", scene, goal, obstacle)
  }
}

// The part of the job that can't be done, and then why not, if that's known.
fn because(part: Str, scene: Scene, goal: Goal, obstacle: Obstacle?) -> Text {
  "{part} {describe_obstacle(scene, goal, obstacle else return part)}"
}

fn describe_obstacle(scene: Scene, goal: Goal, obstacle: Obstacle) -> Text {
  track = scene.yard.tracks[goal.track]
  needs = "the train needs {scene.room_needed()} m"
  match obstacle {
    :short_track => "{track.name} is {track.length} m long, and {needs}."
    :short_for_longer_train(needed) =>
      "{track.name} is {track.length} m long, and the longer train needs {needed} m."
    :other_end_first => "It can get there, but only with its other end first."
    :parked_vehicles => "Parked vehicles are in the way, or leave too little room."
    :tight_switch(switch, room) =>
      "Switch {scene.yard.points[switch].label()} has {room} m to reverse in, and {needs}."
    :tight_loop => "A loop on the way is too short, and {needs}."
    :out_of_budget => "No way through was found."
    :no_rails => "The tracks don't lead there from the train."
  }
}

table describe_no_run_round(why: NoRunRound) -> Str {
  :keeps_wagons     => "The locomotive may only run round if all the wagons are to be left."
  :nowhere_to_do_it => "There's nowhere for the locomotive to run round its wagons."
  :cant_go_on       => "The locomotive can run round its wagons, but can't then take them there."
}

fn describe_snag(scene: Scene, snag: Snag) -> Text {
  yard = scene.yard
  match snag {
    :barred(id, :has_locomotive) =>
      "{name_on_track(yard, yard.cuts[id])} has a locomotive, so wagons can't be coupled on to it."
    :barred(id, :too_many(count)) => {
      name = name_on_track(yard, yard.cuts[id])
      "The train and {name} have {count} vehicles, and no more than {max_vehicles} can be coupled together."
    }
    :cramped(id, way_in) => {
      (room, needed) = (scene.room_in([way_in]), scene.room_to_couple_on())
      (from, to) = (landmark(yard, way_in.from), name_on_track(yard, yard.cuts[id]))
      "{yard.tracks[way_in.track].name} has {room} m from {from} up to {to}, and the train needs {needed} m."
    }
    :out_of_reach => "The train can't get to the track's other end."
  }
}

fn describe_remedy(scene: Scene, remedy: Remedy) -> Text {
  yard = scene.yard
  match remedy {
    :clear(ids) => {
      choices = ids.map(
        id => "{name_on_track(yard, yard.cuts[id])} off {yard.tracks[yard.cuts[id].track].name}"
      )
      "Clear {listed(choices, last_word: "or")}."
    }
    :deliver_all =>
      "Deliver all {scene.train.wagon_count()} wagons, so that the locomotive may run round them."
    :leave_standing(front, rear) =>
      "Leave {from_the_rear(rear)} standing on {yard.tracks[rear.track].name}, {to_make(front)}."
    :uncouple_and_clear(front, rear) => {
      (them, track) =
        (if rear.vehicles.size == 1 { "it" } else { "them" }, yard.tracks[rear.track].name)
      "Uncouple {from_the_rear(rear)} and clear {them} off {track}, {to_make(front)}."
    }
  }
}

fn from_the_rear(rear: Cut) -> Text {
  "{rear.vehicles.size.with_noun("wagon", "wagons")} from the rear"
}

fn to_make(front: Cut) -> Text { "to make the train {front.length()} m long" }

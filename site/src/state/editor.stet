// What the foreman is doing, and to what.
import /site/src/drawing/picking
import /site/src/model/vector { Vector }
import /site/src/model/yard { Thing }
import ./document
import ./plan

pub table Mode | label: Str {
  planning     | "Plan a move"
  editing      | "Edit the yard"
}

pub var mode = Mode.planning
var chosen: Thing? = none

// What was chosen may have been removed since, or undone.
pub live selected = if @chosen is some(thing) and document.yard.has(thing) {
  some(thing)
} else {
  none
}

// Where the pointer is on the schematic.
pub var cursor: Vector? = none
pub live hovered = if @cursor is some(at) { target_at(at) } else { none }

pub fn aim(at: Vector?) { @cursor = at }

// While a move is being planned, only trains and tracks can be chosen.
fn target_at(at: Vector) -> Thing? {
  thing = try picking.thing_at(document.yard, document.drawn, at)
  if @mode == :editing or (thing is :cut(id) and document.yard.cuts[id].is_train()) { return thing }
  :track((try picking.track_near(document.yard, document.drawn, at, picking.track_reach)).track)
}

pub fn tap(at: Vector) {
  if @mode == :editing { return select(target_at(at)) }
  match target_at(at) {
    some(:cut(id)) => plan.choose_train(id)
    some(:track(id)) => plan.choose_destination(id)
    else => {}
  }
}

pub fn set_mode(next: Mode) {
  @mode = next
  @chosen = none
}

pub fn select(thing: Thing?) { @chosen = thing }

pub fn remove_selected() {
  match @selected {
    some(:track(id)) => document.change(yard => yard.remove_track(id))
    some(:cut(id)) => document.change(yard => yard.remove_cut(id))
    else => return
  }

  @chosen = none
}

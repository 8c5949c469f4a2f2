// What the foreman is doing, and to what.
import widgets/toasts
import /site/src/drawing/handling
import /site/src/drawing/picking
import /site/src/model/cut { Kind }
import /site/src/model/parking
import /site/src/model/track { Spot }
import /site/src/model/vector { Vector }
import /site/src/model/yard { Thing }
import ./document
import ./names
import ./plan

pub table Mode | label: Str {
  planning     | "Plan a move"
  editing      | "Edit the yard"
}

pub table Tool | label: Str   | hint: Str {
  select       | "Select"     | "Click anything to edit it. Drag vehicles, switches and the ends of tracks."
  track        | "Lay track"  | "Drag, or click each end. Begin on a track to make a switch."
  wagon        | "Park wagon" | "Click a track to park a wagon there."
  locomotive   | "Park loco"  | "Click a track to start a new train there."
}

pub var mode = Mode.planning
pub var tool = Tool.select

// Where the track that's being laid begins.
pub var anchor: Spot? = none

var chosen: Thing? = none

// What was chosen may have been removed since, or undone.
pub live selected = if @chosen is some(thing) and document.yard.has(thing) {
  some(thing)
} else {
  none
}

// Where the pointer is on the schematic.
pub var cursor: Vector? = none
pub live hovered = if @cursor is some(at) { target_at(at) } else { none }

pub fn aim(at: Vector?) { @cursor = at }

// While a move is being planned, only trains, tracks and wagons to fetch can be chosen.
fn target_at(at: Vector) -> Thing? {
  // A name stands for its own track or switch, whatever rails it's drawn over.
  if @tool == :select and names.placed.thing_at(at) is some(named) {
    return if @mode == :editing or named is :track(_) { some(named) } else { none }
  }

  thing = try picking.thing_at(document.yard, document.drawn, at)
  if @mode == :editing { return thing }
  if thing is :cut(id) and (document.yard.cuts[id].is_train() or plan.kind == :fetch) {
    return thing
  }

  :track((try picking.track_near(document.yard, document.drawn, at, picking.track_reach)).track)
}

pub fn tap(at: Vector) {
  match @tool {
    :select => if @mode == :editing { select(target_at(at)) } else { choose_for_plan(at) }
    :track => extend_line(at.nearest_spot())
    :wagon => park(:van, at)
    :locomotive => park(:locomotive, at)
  }
}

fn choose_for_plan(at: Vector) {
  match target_at(at) {
    some(:cut(id)) if document.yard.cuts[id].is_train() => plan.choose_train(id)
    some(:cut(id)) => plan.choose_to_fetch(id)
    some(:track(id)) => plan.choose_destination(id)
    else => {}
  }
}

pub fn set_anchor(spot: Spot?) { @anchor = spot }

// Lays a track from the anchor, and carries on from its end.
pub fn extend_line(end: Spot) {
  start = @anchor else return set_anchor(end)
  if start == end { return set_anchor(none) }
  id = document.make(yard => handling.lay_track(edit yard, start, end)) else return
  @chosen = :track(id)
  @anchor = end
}

fn park(kind: Kind, at: Vector) {
  hit = picking.track_near(document.yard, document.drawn, at, picking.track_reach)
    else return toasts.show("Vehicles go on a track. Click one.")
  id = document.make(yard => parking.park(edit yard, kind, hit.track, hit.meters)) else return
  @chosen = :cut(id)
  @tool = :select
}

pub fn pick_up(next: Tool) {
  @mode = :editing
  @tool = next
  @anchor = none
}

pub fn set_mode(next: Mode) {
  pick_up(:select)
  @mode = next
  @chosen = none
}

pub fn select(thing: Thing?) { @chosen = thing }

pub fn remove_selected() {
  match @selected {
    some(:track(id)) => document.change(yard => yard.remove_track(id))
    some(:cut(id)) => document.change(yard => yard.remove_cut(id))
    else => return
  }

  @chosen = none
}

// What the foreman is doing, and to what.
import /site/src/model/yard { Thing }
import ./document

pub table Mode | label: Str {
  planning     | "Plan a move"
  editing      | "Edit the yard"
}

pub var mode = Mode.planning
var chosen: Thing? = none

// What was chosen may have been removed since, or undone.
pub live selected = if @chosen is some(thing) and document.yard.has(thing) {
  some(thing)
} else {
  none
}

pub fn set_mode(next: Mode) {
  @mode = next
  @chosen = none
}

pub fn select(thing: Thing?) { @chosen = thing }

pub fn remove_selected() {
  match @selected {
    some(:track(id)) => document.change(yard => yard.remove_track(id))
    some(:cut(id)) => document.change(yard => yard.remove_cut(id))
    else => return
  }

  @chosen = none
}

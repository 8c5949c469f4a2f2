// Turns presses on the schematic into taps, drags and pans.
import extra/gestures
import /site/src/model/track { Spot }
import /site/src/model/vector { Vector }
import ./camera
import ./editor

// What a press will do if it turns into a drag.
type Grip = pan | lay(from: Spot)

var pointers = gestures.Pointers.new()
var grip: Grip? = none

fn screen_of(event: PointerEvent) -> Vector { Vector { x: event.width, y: event.height } }

fn place_of(event: PointerEvent) -> Vector {
  camera.shown.under(Vector { x: event.x, y: event.y }, screen_of(event))
}

pub fn press(event: PointerEvent) {
  if event.button != 0 { return }
  @pointers.press(event)

  // A second finger turns whatever the first was doing into a pinch.
  if @pointers.count() > 1 { abandon() }
  @grip = if @pointers.count() > 1 { :pan } else { grip_at(place_of(event)) }
}

fn grip_at(at: Vector) -> Grip {
  if editor.tool == :track { return :lay(at.nearest_spot()) }
  :pan
}

pub fn move(event: PointerEvent) {
  at = place_of(event)
  editor.aim(at)
  motion = @pointers.move(event) else return
  held = @grip else return
  match held {
    :pan => camera.follow(motion, screen_of(event))
    :lay(from) => editor.set_anchor(from)
  }
}

pub fn lift(event: PointerEvent) {
  is_tap = @pointers.lift(event)
  if @pointers.count() > 0 { return }
  held = @grip.take() else return
  if is_tap { return editor.tap(place_of(event)) }

  if held is :lay(_) and editor.tool == :track {
    editor.extend_line(place_of(event).nearest_spot())
    editor.set_anchor(none)
  }
}

pub fn cancel(event: PointerEvent) {
  @pointers.cancel(event)
  abandon()
}

// Drops whatever is half done.
pub fn abandon() {
  @grip = none
  editor.set_anchor(none)
}

pub fn turn_wheel(event: PointerEvent) {
  event.prevent_default()
  camera.follow(gestures.wheel(event, always_zooms: true), screen_of(event))
}

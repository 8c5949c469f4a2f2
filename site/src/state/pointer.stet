// Turns presses on the schematic into taps, drags and pans.
import extra/gestures
import /site/src/model/vector { Vector }
import ./camera
import ./editor

var pointers = gestures.Pointers.new()

fn screen_of(event: PointerEvent) -> Vector { Vector { x: event.width, y: event.height } }

fn place_of(event: PointerEvent) -> Vector {
  camera.shown.under(Vector { x: event.x, y: event.y }, screen_of(event))
}

pub fn press(event: PointerEvent) {
  if event.button == 0 { @pointers.press(event) }
}

pub fn move(event: PointerEvent) {
  editor.aim(place_of(event))
  if @pointers.move(event) is some(motion) { camera.follow(motion, screen_of(event)) }
}

pub fn lift(event: PointerEvent) {
  if @pointers.lift(event) { editor.tap(place_of(event)) }
}

pub fn cancel(event: PointerEvent) { @pointers.cancel(event) }

pub fn turn_wheel(event: PointerEvent) {
  event.prevent_default()
  camera.follow(gestures.wheel(event, always_zooms: true), screen_of(event))
}

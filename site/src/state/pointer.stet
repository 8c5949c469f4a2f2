// Turns presses on the schematic into taps, drags and pans.
import browser
import extra/gestures
import /site/src/drawing/handling
import /site/src/drawing/picking { Hit }
import /site/src/model/cut { CutId }
import /site/src/model/track { PointId, Spot }
import /site/src/model/vector { Vector }
import /site/src/model/wiring
import ./camera
import ./document
import ./editor
import ./playback

// What a press will do if it turns into a drag.
type Grip = pan | lay(from: Spot) | carry(CutId, Hit) | shift(PointId)

var pointers = gestures.Pointers.new()
var grip: Grip? = none

fn screen_of(event: PointerEvent) -> Vector { Vector { x: event.width, y: event.height } }

fn place_of(event: PointerEvent) -> Vector {
  camera.shown.under(Vector { x: event.x, y: event.y }, screen_of(event))
}

pub fn press(event: PointerEvent) {
  if event.button != 0 { return }
  @pointers.press(event)

  // A finger only takes the focus once it's lifted, and by then its tap may have replaced the form.
  // So this enters whatever is being typed. Focusing the schematic could scroll the page.
  if event.touch or event.pen { browser.document.active_element?.blur() }

  // A second finger turns whatever the first was doing into a pinch.
  if @pointers.count() > 1 { abandon() }
  @grip = if @pointers.count() > 1 { :pan } else { grip_at(place_of(event)) }
}

fn grip_at(at: Vector) -> Grip {
  if editor.tool == :track { return :lay(at.nearest_spot()) }
  hit = picking.track_near(document.yard, document.drawn, at, F64.infinity()) else return :pan
  match picking.thing_at(document.yard, document.drawn, at) {
    some(:cut(id)) if not playback.is_away(id) => :carry(id, hit)
    some(:point(id)) if editor.mode == :editing => :shift(id)
    else => :pan
  }
}

pub fn move(event: PointerEvent) {
  at = place_of(event)
  editor.aim(at)
  motion = @pointers.move(event) else return
  held = @grip else return
  match held {
    :pan => camera.follow(motion, screen_of(event))
    :lay(from) => editor.set_anchor(from)
    :shift(id) => document.preview(yard => wiring.move_point(edit yard, id, at.nearest_spot()))
    :carry(id, from) =>
      document.preview(yard => handling.carry_cut(edit yard, document.drawn, id, from, at))
  }
}

pub fn lift(event: PointerEvent) {
  is_tap = @pointers.lift(event)
  if @pointers.count() > 0 { return }
  held = @grip.take() else return
  if is_tap { return editor.tap(place_of(event)) }

  document.keep_preview()
  if held is :lay(_) and editor.tool == :track {
    editor.extend_line(place_of(event).nearest_spot())
    editor.set_anchor(none)
  }
}

pub fn cancel(event: PointerEvent) {
  @pointers.cancel(event)
  abandon()
}

// Drops whatever is half done.
pub fn abandon() {
  @grip = none
  document.drop_preview()
  editor.set_anchor(none)
}

pub fn turn_wheel(event: PointerEvent) {
  event.prevent_default()
  camera.follow(gestures.wheel(event, always_zooms: true), screen_of(event))
}

// The part of the schematic that's in view. It's centered in its element, and as large as fits.
import /site/src/model/vector { Vector }
import /site/src/model/yard { Yard }
import ./curve { coordinates }
import ./layout { Layout }
import ./quays

const narrowest = 8.0
const widest = 1200.0

pub data Frame { middle: Vector, size: Vector }

// Shows the whole yard and its water, with room round it for labels.
pub fn Frame.around(yard: Yard) -> Frame {
  var corners = List<Vector>()
  for id, curve in Layout(yard).curves {
    corners += curve.part(0.0, 1.0)
    if yard.tracks[id].is_quay { corners.push(quays.waterfront_of(yard, curve).0.beside(3.5)) }
  }

  (xs, ys) = (corners.map(corner => corner.x), corners.map(corner => corner.y))
  low = Vector { x: xs.min() else 0.0, y: ys.min() else 0.0 }
  high = Vector { x: xs.max() else 0.0, y: ys.max() else 0.0 }
  size = Vector { x: max(high.x - low.x + 4.0, 36.0), y: max(high.y - low.y + 3.5, 22.0) }
  Frame { middle: low.plus(high).times(0.5), size }
}

pub fn Frame.view_box(self) -> Text {
  "{coordinates(@middle.minus(@size.times(0.5)))} {coordinates(@size)}"
}

// The size of a pixel in grid squares, in an element that's `screen` pixels in size.
pub fn Frame.pixel(self, screen: Vector) -> F64 {
  max(@size.x / max(screen.x, 1.0), @size.y / max(screen.y, 1.0))
}

pub fn Frame.under(self, pointer: Vector, screen: Vector) -> Vector {
  @middle.plus(pointer.minus(screen.times(0.5)).times(@pixel(screen)))
}

pub fn Frame.can_zoom_in(self) -> Bool { @size.x > narrowest + 0.01 }

// Zooms, and moves so that what was under `from` is under `to`.
pub fn Frame.follow(edit self, from: Vector, to: Vector, zoom: F64, screen: Vector) {
  held = @under(from, screen)
  @size = @size.times((@size.x / zoom).clamp(narrowest, widest) / @size.x)
  @middle = @middle.plus(held.minus(@under(to, screen)))
}

// Moves just far enough for a place to be in view.
pub fn Frame.take_in(edit self, at: Vector) {
  reach = @size.times(0.47)
  @middle.x = @middle.x.clamp(at.x - reach.x, at.x + reach.x)
  @middle.y = @middle.y.clamp(at.y - reach.y, at.y + reach.y)
}

test "what's under the pointer stays under it through a zoom" {
  var frame = Frame { middle: Vector { x: 5.0, y: 5.0 }, size: Vector { x: 40.0, y: 20.0 } }
  (screen, pointer) = (Vector { x: 400.0, y: 400.0 }, Vector { x: 300.0, y: 100.0 })
  expect frame.under(pointer, screen) == Vector { x: 15.0, y: -5.0 }
  frame.follow(pointer, pointer, 2.0, screen)
  expect frame.under(pointer, screen) == Vector { x: 15.0, y: -5.0 } and frame.size.x == 20.0
}

// The part of the schematic that's in view. It's centered in its element, and as large as fits.
import /site/src/model/vector { Vector }
import /site/src/model/yard { Yard }
import ./curve { coordinates }
import ./layout { Layout }

pub data Frame { middle: Vector, size: Vector }

// Shows the whole yard, with room round it for labels and water.
pub fn Frame.around(yard: Yard) -> Frame {
  corners = Layout(yard).curves.values().flat_map(curve => curve.part(0.0, 1.0))
  (xs, ys) = (corners.map(corner => corner.x), corners.map(corner => corner.y))
  low = Vector { x: xs.min() else 0.0, y: ys.min() else 0.0 }
  high = Vector { x: xs.max() else 0.0, y: ys.max() else 0.0 }
  size = Vector { x: max(high.x - low.x + 4.0, 36.0), y: max(high.y - low.y + 9.0, 22.0) }
  Frame { middle: low.plus(high).times(0.5), size }
}

pub fn Frame.view_box(self) -> Text {
  "{coordinates(@middle.minus(@size.times(0.5)))} {coordinates(@size)}"
}

// Pans and zooms the schematic.
import page
import extra/gestures { Motion }
import /site/src/drawing/curve { square }
import /site/src/drawing/frame { Frame }
import /site/src/model/vector { Vector }
import ./document

// This doesn't follow the yard, or the picture would shift under the pointer at each edit.
pub var shown = Frame.around(document.yard)

// The schematic's size in pixels, once it has been laid out.
var measured: Vector? = none

pub live pixels_per_square = @measured.map(screen => 1.0 / @shown.pixel(screen)) else square

task measure {
  await page.watch_rect("#schematic", box => {
    size = box.map(it => Vector { x: it.width, y: it.height })
    if size != @measured { @measured = size }
  })
}

pub fn show_all() { @shown = Frame.around(document.yard) }

pub fn follow(motion: Motion, screen: Vector) {
  to = Vector { x: motion.x, y: motion.y }
  @shown.follow(to.minus(Vector { x: motion.dx, y: motion.dy }), to, motion.scale, screen)
}

pub fn zoom(factor: F64) {
  if factor == 0.0 { return show_all() }
  follow(Motion { x: 1.0, y: 1.0, scale: factor }, Vector { x: 2.0, y: 2.0 })
}

pub fn keep_in_view(at: Vector) { @shown.take_in(at) }

// Where the stop at the end of each move is drawn, and its flag.
import /site/src/model/vector { Vector }
import /site/src/routing/timeline { Ending, Leg }
import ./curve { Curve }
import ./labels { Labels }
import ./layout { Layout }
import ./lettering { Box }

// The line that the train stands on at the end of a move.
pub fn stand_of(layout: Layout, leg: Leg) -> List<Vector> {
  layout.trace(leg.move.path, F64(leg.move.stop()), F64(leg.move.stop() + leg.scene.train.length()))
}

pub const flag_height = 0.9

pub fn flag_width(ending: Ending) -> F64 {
  if ending == :couple_on { 6.2 } else { 3.7 }
}

// Each move's flag goes below the place where it ends, and below any flag or name that's there.
pub fn flags_of(layout: Layout, legs: [Leg], names: Labels) -> List<Vector> {
  var flags = List<Vector>(), boxes = List<Box>()
  for leg in legs {
    pose = Curve.through(stand_of(layout, leg)).pose(0.5)
    gap = 1.1 + 1.3 * pose.heading.y.abs()
    var at = pose.beside(if pose.is_upright() { gap } else { -gap })
    width = flag_width(leg.ending)
    while is_covered(Box.around(at, width, flag_height), boxes, names) { at.y += 0.5 }
    flags.push(at)
    boxes.push(Box.around(at, width, flag_height))
  }

  flags
}

fn is_covered(box: Box, flags: [Box], names: Labels) -> Bool {
  flags.any(flag => box.meets(flag)) or names.shown.any((_, label) => label.covers(box))
}

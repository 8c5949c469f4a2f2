// The route, as it's drawn on the schematic.
import /site/src/drawing/curve { coordinates, square, svg_path }
import /site/src/drawing/flags
import /site/src/model/track { TrackId }
import /site/src/routing/timeline { Leg }
import /site/src/state/document
import /site/src/state/names
import /site/src/state/playback

// All the rails that the train covers in a move.
fn swept_line(leg: Leg) -> Text {
  head = leg.move.stop() + leg.scene.train.length()
  svg_path(document.drawn.trace(leg.move.path, F64(leg.move.start), F64(head)))
}

// This goes under the rails.
pub view RouteLine(legs: [Leg]) {
  for i, leg in legs key i {
    <path class="stand" d={svg_path(flags.stand_of(document.drawn, leg))}/>
  }
  for i, leg in legs key i { <path class="way" d={swept_line(leg)}/> }

  leg = legs.get(playback.move_index else 0) else return

  <path class="way current" d={swept_line(leg)}/>
}

// A numbered flag marks the place where each move ends.
pub view StopFlags(legs: [Leg]) {
  height = flags.flag_height * square

  for i, at in flags.flags_of(document.drawn, legs, names.placed) key i {
    width = flags.flag_width(legs[i].ending) * square
    <g class="flag" transform="translate({coordinates(at)})">
      <rect x={-width / 2.0} y={-height / 2.0} width={width} height={height} rx="9"/>
      <text>"{i + 1} {legs[i].ending.label}"</text>
    </g>
  }
}

pub view OutOfReach(track: TrackId) {
  line = document.drawn.curves.get(track) else return

  <path class="out-of-reach" d={svg_path(line.part(0.0, 1.0))}/>
}

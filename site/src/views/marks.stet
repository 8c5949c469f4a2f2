// What the schematic shows of the editor's state.
import /site/src/drawing/curve { coordinates, svg_path }
import /site/src/model/vector { Vector }
import /site/src/model/yard { Thing }
import /site/src/state/document
import /site/src/state/editor

// These go under the rails.
pub view Glows() {
  if editor.hovered is some(thing) { <path class="glow" d={outline(thing)}/> }
  if editor.selected is some(thing) { <path class="glow selected" d={outline(thing)}/> }
}

fn outline(thing: Thing) -> Text {
  if not document.yard.has(thing) { return "" }
  match thing {
    :point(id) => "M{coordinates(Vector.of(document.yard.points[id].spot))}h0"
    :track(id) => svg_path(document.drawn.curves[id].part(0.0, 1.0))
    :cut(id) => {
      cut = document.yard.cuts[id]
      length = F64(document.yard.tracks[cut.track].length)
      line = document.drawn.curves[cut.track]
      svg_path(line.part(F64(cut.offset) / length, F64(cut.end_offset()) / length))
    }
  }
}

pub view Grid() {
  <pattern id="grid" x="-10" y="-10" width="20" height="20" patternUnits="userSpaceOnUse">
    <circle class="dot" cx="10" cy="10" r="1"/>
  </pattern>
  <rect x="-10010" y="-10010" width="20020" height="20020" fill="url(#grid)"/>
}

// The track that the next click would lay.
pub view Chalk() {
  end = editor.cursor.map(at => Vector.of(at.nearest_spot()))

  if editor.anchor is some(spot) {
    <path class="chalk" d={svg_path([Vector.of(spot), end else Vector.of(spot)])}/>
    <circle class="peg" r="5" transform="translate({coordinates(Vector.of(spot))})"/>
  }
  if end is some(at) {
    <circle class="peg" r="5" transform="translate({coordinates(at)})"/>
  }
}

// This shows only while the schematic has the keyboard's focus.
pub view Crosshair() {
  at = editor.cursor else return

  <path class="crosshair" d="M{coordinates(at)}m-9 0h18m-9 -9v18"/>
}

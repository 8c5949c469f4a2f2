// What the schematic shows of the editor's state.
import /site/src/drawing/curve { coordinates, svg_path }
import /site/src/model/vector { Vector }
import /site/src/model/yard { Thing }
import /site/src/state/document
import /site/src/state/editor

// These go under the rails.
pub view Glows() {
  if editor.hovered is some(thing) { <path class="glow" d={outline(thing)}/> }
  if editor.selected is some(thing) { <path class="glow selected" d={outline(thing)}/> }
}

fn outline(thing: Thing) -> Text {
  if not document.yard.has(thing) { return "" }
  match thing {
    :point(id) => "M{coordinates(Vector.of(document.yard.points[id].spot))}h0"
    :track(id) => svg_path(document.drawn.curves[id].part(0.0, 1.0))
    :cut(id) => {
      cut = document.yard.cuts[id]
      length = F64(document.yard.tracks[cut.track].length)
      line = document.drawn.curves[cut.track]
      svg_path(line.part(F64(cut.offset) / length, F64(cut.end_offset()) / length))
    }
  }
}

// The fixed parts of the schematic.
import /site/src/drawing/curve { coordinates, square, svg_path }
import /site/src/drawing/layout { pose_of }
import /site/src/drawing/lettering { Words }
import /site/src/drawing/quays
import /site/src/state/document
import /site/src/state/names

pub view Quays() {
  for id, track in document.yard.tracks key Int(id) {
    if not track.is_quay { continue }
    (pose, length) = quays.waterfront_of(document.yard, document.drawn.curves[id])
    width = length * square
    <g class="quay" transform={pose.transform()}>
      <rect class="water" x={-width / 2.0} y="10" width={width} height="66" rx="12"/>
      <rect fill="url(#waves)" x={-width / 2.0} y="10" width={width} height="66" rx="12"/>
      <rect class="apron" x={-width / 2.0} y="-7" width={width} height="28" rx="2"/>
      <path class="bollards" d="M{8.0 - width / 2.0} 16H{width / 2.0 - 4.0}"/>
      if width > 130.0 { <Ship/> }
    </g>
  }

  <pattern id="waves" width="36" height="18" patternUnits="userSpaceOnUse">
    <path class="wave" d="M2 4q3 3 6 0q3 3 6 0M20 13q3 3 6 0q3 3 6 0"/>
  </pattern>
}

view Ship() {
  <g transform="translate(0 46)">
    <path class="hull" d="M-54 -13H30Q50 -12 60 0Q50 12 30 13H-54Q-60 0 -54 -13Z"/>
    <rect class="bridge" x="-50" y="-9" width="13" height="18" rx="2"/>
    for x in [-31, -9, 13] {
      <rect class="hatch" x={x} y="-8" width="19" height="16" rx="1.5"/>
    }
  </g>
}

pub view Rails() {
  for id, line in document.drawn.curves key Int(id) {
    <path class="sleepers" d={svg_path(line.part(0.0, 1.0))}/>
  }
  for id, line in document.drawn.curves key Int(id) {
    <path class="rail" d={svg_path(line.part(0.0, 1.0))}/>
  }
}

pub view Points() {
  for id, _ in document.yard.points key Int(id) {
    place = pose_of(document.yard, id).transform()
    if document.yard.is_dead_end(id) {
      <path class="buffer" transform={place} d="M0 -6V6"/>
    } else if document.yard.is_switch(id) {
      <circle class="blades" transform={place} r="3.4"/>
    } else {
      <path class="joint" transform={place} d="M0 -6V6"/>
    }
  }
}

pub view Names() {
  for id, _ in document.yard.tracks key Int(id) {
    label = names.placed.shown.get(:track(id)) else continue
    <g class="caption" stroke-width={units(label.name.size / 4.0)}>
      <Lettering words={label.name}/>
      if label.length is some(length) { " " <g class="length"><Lettering words={length}/></g> }
    </g>
  }
  for id, _ in document.yard.points key Int(id) {
    label = names.placed.shown.get(:point(id)) else continue
    box = label.name.box
    <g class="switch">
      <rect
        x={units(box.left)}
        y={units(box.top)}
        width={units(box.right - box.left)}
        height={units(box.bottom - box.top)}
        rx={units(label.name.size / 3.0)}
      />
      <Lettering words={label.name}/>
    </g>
  }
}

view Lettering(words: Words) {
  <text
    transform="translate({coordinates(words.middle)})"
    font-size={units(words.size)}
    textLength={units(words.width)}
    lengthAdjust="spacingAndGlyphs"
  >
    {words.text}
  </text>
}

fn units(squares: F64) -> F64 { (squares * square).round_to(2) }

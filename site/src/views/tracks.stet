// The fixed parts of the schematic.
import /site/src/drawing/curve { coordinates, square, svg_path }
import /site/src/drawing/figures
import /site/src/drawing/layout { pose_of }
import /site/src/state/document

pub view Quays() {
  for id, track in document.yard.tracks key Int(id) {
    if not track.is_quay { continue }
    (pose, length) = figures.waterfront_of(document.yard, document.drawn.curves[id])
    width = length * square
    <g class="quay" transform={pose.transform()}>
      <rect class="water" x={-width / 2.0} y="10" width={width} height="66" rx="12"/>
      <rect fill="url(#waves)" x={-width / 2.0} y="10" width={width} height="66" rx="12"/>
      <rect class="apron" x={-width / 2.0} y="-7" width={width} height="28" rx="2"/>
      <path class="bollards" d="M{8.0 - width / 2.0} 16H{width / 2.0 - 4.0}"/>
      if width > 130.0 { <Ship/> }
    </g>
  }

  <pattern id="waves" width="36" height="18" patternUnits="userSpaceOnUse">
    <path class="wave" d="M2 4q3 3 6 0q3 3 6 0M20 13q3 3 6 0q3 3 6 0"/>
  </pattern>
}

view Ship() {
  <g transform="translate(0 46)">
    <path class="hull" d="M-54 -13H30Q50 -12 60 0Q50 12 30 13H-54Q-60 0 -54 -13Z"/>
    <rect class="bridge" x="-50" y="-9" width="13" height="18" rx="2"/>
    for x in [-31, -9, 13] {
      <rect class="hatch" x={x} y="-8" width="19" height="16" rx="1.5"/>
    }
  </g>
}

pub view Rails() {
  for id, line in document.drawn.curves key Int(id) {
    <path class="sleepers" d={svg_path(line.part(0.0, 1.0))}/>
  }
  for id, line in document.drawn.curves key Int(id) {
    <path class="rail" d={svg_path(line.part(0.0, 1.0))}/>
  }
}

pub view Points() {
  for id, point in document.yard.points key Int(id) {
    place = pose_of(document.yard, id).transform()
    if document.yard.is_dead_end(id) {
      <path class="buffer" transform={place} d="M0 -6V6"/>
    } else if document.yard.is_switch(id) {
      half = 5 + 3 * point.label().char_count()
      <circle class="blades" transform={place} r="3.4"/>
      <g class="switch" transform="translate({coordinates(figures.badge_of(document.yard, id))})">
        <rect x={-half} y="-8" width={2 * half} height="16" rx="4"/>
        <text>{point.label()}</text>
      </g>
    } else {
      <path class="joint" transform={place} d="M0 -6V6"/>
    }
  }
}

pub view Captions() {
  for id, track in document.yard.tracks key Int(id) {
    caption = figures.caption_of(document.yard, document.drawn, id)
    <text
      class="caption"
      class.two-lines={caption.is_split}
      transform="translate({coordinates(caption.at)})"
      text-anchor={caption.anchor.name}
    >
      "{track.name} "
      if caption.is_split {
        <tspan x="0" y="33">"{track.length} m"</tspan>
      } else {
        <tspan>"{track.length} m"</tspan>
      }
    </text>
  }
}

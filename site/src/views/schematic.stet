// The drawing of the yard, layer by layer.
import /site/src/drawing/figures
import /site/src/drawing/frame { Frame }
import /site/src/state/document
import ./cars { Cars }
import ./tracks { Captions, Points, Quays, Rails }

pub view Schematic() {
  <div class="schematic">
    <svg
      id="schematic"
      role="img"
      aria-label="Schematic"
      viewBox={Frame.around(document.yard).view_box()}
    >
      <Quays/>
      <Rails/>
      <Points/>
      <Captions/>
      for id, cut in document.yard.cuts key Int(id) {
        <Cars name={cut.name} cars={figures.parked_cars(document.yard, document.drawn, cut)}/>
      }
    </svg>
  </div>
}

// The drawing of the yard, layer by layer.
import /site/src/drawing/figures
import /site/src/drawing/frame { Frame }
import /site/src/model/cut { Cut, CutId }
import /site/src/state/document
import /site/src/state/plan
import /site/src/state/playback
import ./cars { Cars }
import ./route_layer { RouteLine, StopFlags }
import ./tracks { Captions, Points, Quays, Rails }

pub view Schematic() {
  <div class="schematic">
    <svg
      id="schematic"
      role="img"
      aria-label="Schematic"
      viewBox={Frame.around(document.yard).view_box()}
    >
      <Quays/>
      if plan.route is some(route) { <RouteLine route={route}/> }
      <Rails/>
      <Points/>
      <Captions/>
      for id, cut in document.yard.cuts key Int(id) {
        <Stock id={id} cut={cut}/>
      }
      if plan.route is some(route) { <StopFlags route={route}/> }
    </svg>
  </div>
}

// The chosen train is wherever the rehearsal has got to, and everything else is where it's parked.
view Stock(id: CutId, cut: Cut) {
  if plan.train == id and plan.route is some(route) and playback.progress is some(progress) {
    move = route.moves[progress.index]
    <Cars
      name={cut.name}
      cars={figures.cars_on(document.drawn, cut, move.path, progress.tail, move.lead)}
    />
  } else {
    <Cars name={cut.name} cars={figures.parked_cars(document.yard, document.drawn, cut)}/>
  }
}

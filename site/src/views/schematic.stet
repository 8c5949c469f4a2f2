// The drawing of the yard, layer by layer.
import extra/zoomable/buttons
import /site/src/drawing/figures
import /site/src/model/cut { Cut, CutId }
import /site/src/state/camera
import /site/src/state/document
import /site/src/state/editor
import /site/src/state/keys
import /site/src/state/plan
import /site/src/state/playback
import /site/src/state/pointer
import ./cars { Cars }
import ./marks { Chalk, Crosshair, Glows, Grid }
import ./route_layer { OutOfReach, RouteLine, StopFlags }
import ./tracks { Captions, Points, Quays, Rails }

pub view Schematic() {
  <div class="schematic">
    <Cartouche/>
    <svg
      id="schematic"
      role="application"
      tabindex="0"
      aria-label="Schematic"
      viewBox={camera.shown.view_box()}
      class.over-thing={editor.hovered is not none}
      on.pointerdown={pointer.press(event)}
      on.pointermove={pointer.move(event)}
      on.pointerup={pointer.lift(event)}
      on.pointercancel={pointer.cancel(event)}
      on.pointerleave={editor.aim(none)}
      on.keydown={keys.press_on_schematic(event)}
      on.wheel={pointer.turn_wheel(event)}
    >
      if editor.mode == :editing { <Grid/> }
      <Quays/>
      if plan.route is some(route) { <RouteLine route={route}/> }
      if plan.outcome is some(:no_route) and plan.destination is some(track) {
        <OutOfReach track={track}/>
      }
      <Glows/>
      <Rails/>
      <Captions/>
      <Points/>
      for id, cut in document.yard.cuts key Int(id) {
        <Stock id={id} cut={cut}/>
      }
      if plan.route is some(route) { <StopFlags route={route}/> }
      if editor.tool == :track { <Chalk/> } else { <Crosshair/> }
    </svg>
    <buttons.Buttons
      can_zoom_in={camera.shown.can_zoom_in()}
      can_zoom_out={true}
      on.zoom={camera.zoom(value)}
    />
  </div>
}

// The chosen train is wherever the rehearsal has got to, and everything else is where it's parked.
view Stock(id: CutId, cut: Cut) {
  if plan.train == id and plan.route is some(route) and playback.progress is some(progress) {
    move = route.moves[progress.index]
    <Cars
      name={cut.name}
      cars={figures.cars_on(document.drawn, cut, move.path, progress.tail, move.lead)}
    />
  } else {
    <Cars name={cut.name} cars={figures.parked_cars(document.yard, document.drawn, cut)}/>
  }
}

// The yard's name, and a line that keeps the route in sight while the yard is being edited.
view Cartouche() {
  <div class="cartouche">
    <h2>{document.yard.name}</h2>
    <p>
      if document.yard.tracks.is_empty() {
        "There's no track yet. Choose Lay track in the editor, and drag across the grid."
      } else if editor.mode == :planning {
        "Click a train, then where it should go. Drag parked wagons, and the route follows."
      } else if plan.route is some(route) {
        "{route.job.train.name} to {route.job.yard.tracks[route.destination()].name}: "
        {route.reversal_count().with_noun("reversal", "reversals")}
      } else {
        "No route at the moment"
      }
    </p>
  </div>
}

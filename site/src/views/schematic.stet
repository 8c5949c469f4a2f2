// The drawing of the yard, layer by layer.
import extra/zoomable/buttons
import /site/src/drawing/stock
import /site/src/routing/job_card
import /site/src/routing/timeline { Leg }
import /site/src/state/camera
import /site/src/state/document
import /site/src/state/editor
import /site/src/state/keys
import /site/src/state/plan
import /site/src/state/playback
import /site/src/state/pointer
import ./cars { Cars }
import ./marks { Chalk, Crosshair, Glows, Grid }
import ./route_layer { OutOfReach, RouteLine, StopFlags }
import ./tracks { Names, Points, Quays, Rails }

pub view Schematic() {
  <div class="schematic">
    <Cartouche/>
    <svg
      id="schematic"
      role="application"
      tabindex="0"
      aria-label="Schematic"
      viewBox={camera.shown.view_box()}
      class.over-thing={editor.hovered is not none}
      on.pointerdown={pointer.press(event)}
      on.pointermove={pointer.move(event)}
      on.pointerup={pointer.lift(event)}
      on.pointercancel={pointer.cancel(event)}
      on.pointerleave={editor.aim(none)}
      on.keydown={keys.press_on_schematic(event)}
      on.wheel={pointer.turn_wheel(event)}
    >
      if editor.mode == :editing { <Grid/> }
      <Quays/>
      <RouteLine legs={plan.legs}/>
      if plan.verdict is some(:no_route(_)) and plan.destination is some(track) {
        <OutOfReach track={track}/>
      }
      <Glows/>
      <Rails/>
      <Points/>
      <Stock/>
      <Names/>
      <StopFlags legs={plan.legs}/>
      if editor.tool == :track { <Chalk/> } else { <Crosshair/> }
    </svg>
    <buttons.Buttons
      can_zoom_in={camera.shown.can_zoom_in()}
      can_zoom_out={true}
      on.zoom={camera.zoom(value)}
    />
  </div>
}

// The chosen train is wherever the rehearsal has got to, and everything else is where it's parked.
view Stock() {
  for id, cut in playback.cuts key Int(id) {
    if plan.train == id and not playback.has_coupled_on and playback.under_way is some(leg) {
      <Moving leg={leg}/>
    } else {
      <Cars name={cut.name} cars={stock.parked_cars(document.yard, document.drawn, cut)}/>
    }
  }
}

view Moving(leg: Leg) {
  tail = playback.progress?.tail else return
  (train, move) = (leg.scene.train, leg.move)

  <Cars
    name={train.name}
    cars={stock.cars_on(document.drawn, train.vehicles, move.path, tail, move.lead)}
  />
}

// The yard's name, and a line that keeps the route in sight while the yard is being edited.
view Cartouche() {
  <div class="cartouche">
    <h2>{document.yard.name}</h2>
    <p>
      if document.yard.tracks.is_empty() {
        "There's no track yet. Choose Lay track in the editor, and drag across the grid."
      } else if editor.mode == :planning and plan.kind == :fetch {
        "Click a train, the wagons to fetch, and then where they should go."
      } else if editor.mode == :planning {
        "Click a train, then where it should go. Drag parked wagons, and the route follows."
      } else if plan.job is some(job) {
        "{job_card.title(job)}: "
        {job.reversal_count().with_noun("reversal", "reversals")}
      } else {
        "No route at the moment"
      }
    </p>
  </div>
}

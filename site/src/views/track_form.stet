// The forms for a track, and for the point at which tracks end.
import /site/src/drawing/sides
import /site/src/model/track { PointId, Spot, Track, TrackId }
import /site/src/model/wiring
import /site/src/state/document
import /site/src/state/editor
import ./inputs { LengthInput, NameField }

pub view TrackForm(id: TrackId) {
  fn set_quay(is_quay: Bool) {
    document.change(yard => yard.put_track(id, Track { ..yard.tracks[id], is_quay }))
  }

  track = document.yard.tracks.get(id) else return

  <h2>"Track"</h2>
  <NameField
    label="Name"
    name={track.name}
    on.enter={document.change(yard => wiring.rename_track(edit yard, id, value))}
  />
  <label>"Length in meters" <LengthInput track={id}/></label>
  <label>
    <input type="checkbox" role="switch" checked={track.is_quay} on.change={set_quay(checked)}/>
    "It runs along a quay"
  </label>
  <div class="row neighbors">
    for end in [track.from, track.to] key Int(end) {
      <button on.click={editor.select(:point(end))}>{title_of_end(id, end)}</button>
    }
    for cut in document.yard.cuts_on(id) key Int(cut) {
      <button on.click={editor.select(:cut(cut))}>{document.yard.cuts[cut].name}</button>
    }
  </div>
}

fn title_of_end(track: TrackId, end: PointId) -> Text {
  if document.yard.is_switch(end) { return "Switch {document.yard.points[end].label()}" }
  kind = if document.yard.tracks_at(end).size == 2 { "Joint" } else { "Buffer stop" }
  "{kind} at the {wiring.end_name(document.yard, track, end)} end"
}

pub view PointForm(id: PointId) {
  fn move_to(spot: Spot) {
    document.change(yard => wiring.move_point(edit yard, id, spot))
  }

  point = document.yard.points.get(id) else return

  if document.yard.is_switch(id) {
    <SwitchForm id={id}/>
  } else if document.yard.tracks_at(id) is [first, _] {
    <h2>"Joint"</h2>
    <label>
      <input
        type="checkbox"
        role="switch"
        checked={not document.yard.is_dead_end(id)}
        on.change={document.change(
          yard => wiring.set_toe(edit yard, id, if checked { some(first) } else { none })
        )}
      />
      "Trains can run through"
    </label>
    <p class="hint">"Lay a third track from here to make a switch."</p>
  } else {
    <h2>"Buffer stop"</h2>
    <p class="hint">"Lay another track from here to carry the line on."</p>
  }
  <div class="spot">
    <label>
      "Column"
      <input value={point.spot.x} on.change={move_to(Spot { ..point.spot, x: value })}/>
    </label>
    <label>
      "Row"
      <input value={point.spot.y} on.change={move_to(Spot { ..point.spot, y: value })}/>
    </label>
  </div>
}

view SwitchForm(id: PointId) {
  point = document.yard.points.get(id) else return
  tracks = document.yard.tracks_at(id)

  <h2>"Switch"</h2>
  <NameField
    label="Number or name"
    name={point.label()}
    on.enter={document.change(yard => wiring.rename_switch(edit yard, id, value))}
  />
  <label>
    "Toe"
    <select
      value={point.toe.map(toe => Int(toe))}
      on.change={document.change(
        yard => wiring.set_toe(edit yard, id, value.map(toe => TrackId(toe)))
      )}
    >
      for track in tracks key Int(track) {
        <option value={Int(track)}>{document.yard.tracks[track].name}</option>
      }
    </select>
  </label>
  <p class="hint">
    "Trains pass between the toe and either branch, and never from branch to branch."
  </p>
  <ul class="list branches">
    for track in tracks.filter(it => point.toe != it) key Int(track) {
      <li>
        "{document.yard.tracks[track].name} is the {sides.side_of(document.yard, id, track).name} branch."
      </li>
    }
  </ul>
}

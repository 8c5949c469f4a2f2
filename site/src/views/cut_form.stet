// The form for a train, or for parked wagons.
import icons { Icon }
import extra/sortable { Sortable }
import /site/src/model/cut { Cut, CutId, Kind, Vehicle }
import /site/src/model/parking
import /site/src/model/track { TrackId }
import /site/src/model/wiring
import /site/src/state/document
import ./inputs { NameField }

fn alter(id: CutId, make_edit: fn(edit Cut)) {
  var cut = copy document.yard.cuts.get(id) else return
  make_edit(edit cut)
  document.change(yard => yard.put_cut(id, cut))
}

fn carry(id: CutId, track: TrackId) {
  cut = copy document.yard.cuts.get(id) else return
  document.change(yard => parking.settle(edit yard, id, Cut { ..cut, track }, cut.offset))
}

pub view CutForm(id: CutId) {
  cut = document.yard.cuts.get(id) else return
  track = document.yard.tracks[cut.track]

  <h2>
    if cut.is_train() { "Train" } else { "Wagons" } " of {cut.length()} m, on {track.name}"
  </h2>
  <NameField label="Name" name={cut.name} on.enter={alter(id, it => it.name = value)}/>
  <label>
    "Track"
    <select value={Int(cut.track)} on.change={carry(id, TrackId(value))}>
      for choice in document.yard.track_ids() key Int(choice) {
        <option value={Int(choice)}>{document.yard.tracks[choice].name}</option>
      }
    </select>
  </label>
  <div class="placing">
    <label>
      "Meters from the {wiring.end_name(document.yard, cut.track, track.from)} end"
      <input inputmode="numeric" value={cut.offset} on.change={alter(id, it => it.offset = value)}/>
    </label>
    <button on.click={alter(id, it => it.faces_forward = not it.faces_forward)}>
      <Icon name={icons.arrow_left_right}/>"Turn around"
    </button>
  </div>
  <h3>"Coupled order, from the front"</h3>
  <Consist id={id} cut={cut}/>
  <div class="row">
    for kind in Kind.all {
      if kind == :locomotive and cut.is_train() { continue }
      <button
        class="small"
        aria-label="Add a {kind.name}"
        on.click={document.change(yard => parking.add_vehicle(edit yard, id, kind))}
      >
        <Icon name={icons.plus}/>{kind.label}
      </button>
    }
  </div>
}

// The locomotive stays at the front, and the wagons can be dragged into order.
view Consist(id: CutId, cut: Cut) {
  <div>
    if cut.is_train() {
      <div class="engine"><VehicleRow id={id} vehicle={cut.vehicles[0]}/></div>
    }
    <Sortable
      items={cut.vehicles[if cut.is_train() { 1 } else { 0 }..]}
      id={wagon => wagon.number}
      name={wagon => wagon.title()}
      label="Wagons"
      by_handle_only={true}
      on.move={alter(id, it => value.apply(edit it.vehicles, wagon => wagon.number))}
    >
      view row(wagon) { <VehicleRow id={id} vehicle={wagon}/> }
    </Sortable>
  </div>
}

view VehicleRow(id: CutId, vehicle: Vehicle) {
  <div class="vehicle">
    <span class="plate kind-{vehicle.kind.name}">{vehicle.title()}</span>
    <input
      class="short"
      inputmode="numeric"
      aria-label="Length of {vehicle.title()}"
      value={vehicle.length}
      on.change={document.change(yard => parking.resize(edit yard, id, vehicle.number, value))}
    />
    "m"
    <button
      class="ghost icon"
      aria-label="Remove {vehicle.title()}"
      on.click={document.change(yard => parking.remove_vehicle(edit yard, id, vehicle.number))}
    >
      <Icon name={icons.x}/>
    </button>
  </div>
}

// The settings of the whole yard, and a table in which to enter all the lengths.
import fields { Fields }
import extra/data_table
import /site/src/model/track { TrackId }
import /site/src/state/document
import /site/src/state/editor
import ./inputs { LengthInput, NameField }

data TrackRow { id: Int, name: Text, length: Int }
pub TrackRow is Fields

pub view YardForm() {
  <NameField
    label="Yard name"
    name={document.yard.name}
    on.enter={document.change(yard => yard.name = value)}
  />
  <label>
    "Clearance in meters"
    <input
      inputmode="numeric"
      value={document.yard.clearance}
      on.change={document.change(yard => yard.clearance = value)}
    />
  </label>
  <p class="hint">
    "A train stops this far past a switch, and at least this far short of wagons or a buffer stop."
  </p>
  <TrackTable/>
}

view TrackTable() {
  live rows = document.yard.track_ids().map(id => {
    track = document.yard.tracks[id]
    TrackRow { id: Int(id), name: track.name, length: track.length }
  })

  live columns = [
    data_table.column("name", "Track"),
    data_table.column("length", "Meters", numeric: true),
  ]
  live table = data_table.table(@rows, row => "{row.id}", @columns, is_paged: false)

  <data_table.Table table={@table} label="Tracks" empty="No track has been laid yet." cards={false}>
    view cell(row, field) {
      if field == "name" {
        <button class="link" on.click={editor.select(:track(TrackId(row.id)))}>{row.name}</button>
      } else {
        <LengthInput track={TrackId(row.id)} class="short" aria-label="Length of {row.name}"/>
      }
    }
  </data_table.Table>
}

// Fields that report a value once it's entered and valid, and then show whatever the yard has.
import /site/src/model/track { Name, Track, TrackId }
import /site/src/state/document

pub view NameField(label: Str, name: Name, on.enter: Name) {
  <label>
    {label}
    <input
      maxlength="30"
      value={name}
      on.change={if Name.of(value.trim()) is some(trimmed) { on.enter(trimmed) }}
    />
  </label>
}

pub view LengthInput(track: TrackId, ...input) {
  shown = document.yard.tracks.get(track) else return
  <input
    inputmode="numeric"
    value={shown.length}
    on.change={document.change(yard => yard.put_track(track, Track {
      ..yard.tracks[track],
      length: value,
    }))}
    ...
  />
}

// Fields that report a value once it's entered and valid, and then show whatever the yard has.
import unicode
import /site/src/model/track { Name, Track, TrackId, as_read }
import /site/src/state/document

fn entered_name(text: Str) -> Name? {
  if as_read(text).is_empty() { none } else { Name.of(unicode.trim(text)) }
}

pub view NameField(label: Str, name: Name, on.enter: Name) {
  <label>
    {label}
    <input
      maxlength="30"
      value={name}
      on.change={if entered_name(value) is some(entered) { on.enter(entered) }}
    />
  </label>
}

pub view LengthInput(track: TrackId, ...input) {
  shown = document.yard.tracks.get(track) else return
  <input
    inputmode="numeric"
    value={shown.length}
    on.change={document.change(yard => yard.put_track(track, Track {
      ..yard.tracks[track],
      length: value,
    }))}
    ...
  />
}

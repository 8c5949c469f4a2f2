import ./cut { Cut, CutId, Vehicle }
import ./examples { Example }
import ./parking
import ./sketch { track_named }
import ./track { Point, PointId, Spot, Track, TrackId }
import ./wiring

// Why the harbor's file is refused, once this has been changed in it.
fn flaw_after(from: Str, to: Str) -> Flaw? {
  saved = json.encode(Example.harbor.yard())
  expect saved.contains(from)
  _ = read_yard(saved.replace(from, to)) catch flaw { return flaw }
  none
}

test flaw_after {
  `"toe":1,"name":"1"`, `"toe":2,"name":"1"`         => none
  `"toe":1,"name":"1"`, `"toe":10,"name":"1"`        => some(:not_a_yard)
  `"toe":1,"name":"1"`, `"toe":99,"name":"1"`        => some(:not_a_yard)
  `"toe":1,"name":"1"`, `"name":"1"`                 => some(:switch_has_no_toe)
  `"toe":1,"name":"1"`, `"toe":1`                    => some(:name_is_missing)
  `"name":"1"`, `"name":"2"`                         => some(:not_a_yard)
  `"Gate"`, `"Customs"`                              => none
  `"Gate"`, `"Ladder"`                               => some(:not_a_yard)
  `"Ladder"`, `"GATE"`                               => some(:not_a_yard)
  `"Ladder"`, `"Gate "`                              => some(:name_is_missing)
  `"x":0,"y":11`, `"x":9,"y":11`                     => some(:spot_is_shared)
  `"number":2,`, `"number":9,`                       => some(:number_is_shared)
  `"hopper"`, `"locomotive"`                         => some(:locomotive_is_inside)
  `"offset":92`, `"offset":80`                       => some(:not_a_yard)
  `"y":11},"toe":1}`, `"y":11},"toe":1,"name":null}` => none
  `"clearance":5`, `"clearance":10.0`                => none
  `"clearance":5`, `"clearance":5,"clearance":10`    => some(:not_a_yard)
}

test "two tracks can't join the same two points, even in opposite directions" {
  var yard = Example.harbor.yard()
  quay = copy yard.tracks[track_named(yard, "Grain quay")]
  yard.put_track(TrackId(99), Track { ..quay, name: "Twin", from: quay.to, to: quay.from })
  yard.put_point(quay.to, Point { ..yard.points[quay.to], name: "9" })
  expect read_yard(json.encode(yard)) fails Flaw.tracks_coincide
}

test "an empty yard and each example are read back as they were saved" {
  for yard in Example.all.map(it => it.yard()) + [Yard("Empty")] {
    expect read_yard(json.encode(yard)) == yard
  }
}

test "a yard whose file has the largest id can still be edited" {
  saved = json.encode(Example.harbor.yard())
  var yard = read_yard(saved.replace(`[5,{"name":"Spare`, `[9223372036854775807,{"name":"Spare`))
  expect yard.cuts.has(CutId(Int.max_value()))
  expect parking.park(edit yard, :van, track_named(yard, "Gate"), 20) succeeds
}

test "whatever its ids are, a yard can be added to, and loses nothing" (drawn: Int) {
  id = each(drawn, Int.max_value(), Int.max_value() - 1, Int.min_value())
  (near, far) = (PointId(id), PointId(if id == 1 { 2 } else { 1 }))
  var yard = Yard("Test")
  yard.put_point(near, Point { spot: Spot { x: 0, y: 0 } })
  yard.put_point(far, Point { spot: Spot { x: 9, y: 0 } })
  yard.put_track(TrackId(id), Track { name: "Old", from: near, to: far, length: 90 })
  van = Vehicle { number: 1, kind: :van, length: 14 }
  yard.put_cut(CutId(id), Cut { name: "Old", vehicles: [van], track: TrackId(id), offset: 0 })

  for y in 1..=3 {
    track = wiring.lay(edit yard, Spot { x: 0, y }, Spot { x: 9, y })
    _ = parking.park(edit yard, :van, track, 20)
  }

  expect (yard.points.size, yard.tracks.size, yard.cuts.size) == (8, 4, 4)
}

// Each file that differs from this one by a single key, which is added, misspelled or left out.
fn slips(file: json.Tree) -> List<json.Tree> {
  var found = List<json.Tree>()
  if file is :list(items) {
    for i, item in items {
      for slip in slips(item) { found.push(:list(items[..i] + [slip] + items[i + 1..])) }
    }
  }

  :object(fields) = file else return found
  for i, key in fields.names {
    var without = copy file
    _ = without.remove(key)
    found.push(with_key(without, "{key}s", fields.values[i]))
    for slip in slips(fields.values[i]) { found.push(with_key(file, key, slip)) }
    if not (is_point(file) and key != "spot") { found.push(without) }
  }

  // Some of these are at home in other parts of a file.
  for key in ["version", "toe", "name", "length"] {
    if fields.names.has(key) or (is_point(file) and key is "toe" | "name") { continue }
    for value in [json.Tree.null, json.Tree.text("1")] { found.push(with_key(file, key, value)) }
  }

  found
}

// A point needn't have a toe or a name.
fn is_point(file: json.Tree) -> Bool { file.get("spot") is not none }

fn with_key(take file: json.Tree, key: Str, value: json.Tree) -> json.Tree {
  _ = file.put(key, value)
  file
}

test "a file is refused if any one key is added, misspelled or left out, at any depth" {
  yard = (Example.all.map(it => it.yard()) + [Yard("Empty")])[each(0..4)]
  files = slips(json.decode<json.Tree>(json.encode(yard)))
  expect files.size >= 16
  for file in files { expect read_yard(file.json()) fails Flaw.not_a_yard }
}

test "a null doesn't stand in for a yard's vehicles" {
  expect read_yard(
    json.encode(Yard("Empty")).replace(`"cuts":[]`, `"cuts":null`)
  ) fails Flaw.not_a_yard
}

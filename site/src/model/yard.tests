import ./cut { Vehicle }

// Tracks 1 to 3 are each 100 m long, and run from point 0 to the point of their own number.
fn one_switch() -> Yard {
  var yard = Yard("Test")
  for n in 0..=4 {
    yard.put_point(PointId(n), Point { spot: Spot { x: n, y: 0 } })
  }

  for n in 1..=3 { yard.put_track(TrackId(n), spoke(n)) }
  yard.put_point(PointId(0), Point { spot: Spot { x: 0, y: 0 }, toe: TrackId(1) })
  yard
}

fn spoke(n: Int) -> Track {
  Track { name: "Spoke {n}", from: PointId(0), to: PointId(n), length: 100 }
}

fn flat_at(offset: Int) -> Cut {
  Cut {
    name: "Flat",
    vehicles: [Vehicle { number: 1, kind: :flat, length: 20 }],
    track: TrackId(1),
    offset,
  }
}

test "a switch takes no fourth track, but its own can be changed" {
  var yard = one_switch()
  expect yard.is_switch(PointId(0)) and not yard.is_switch(PointId(1))
  expect yard.put_track(TrackId(4), spoke(4)) fails Refusal.point_is_full
  yard.put_track(TrackId(3), spoke(4))
  expect yard.tracks_at(PointId(4)) == [TrackId(3)]
}

test "cuts may touch each other and the ends of their track, but not overlap them" {
  var yard = one_switch()
  expect yard.put_cut(CutId(1), flat_at(81)) fails Refusal.does_not_fit
  yard.put_cut(CutId(1), flat_at(80))
  expect yard.put_cut(CutId(2), flat_at(61)) fails Refusal.place_is_taken
  yard.put_cut(CutId(2), flat_at(60))
  expect yard.cuts_on(TrackId(1)) == [CutId(2), CutId(1)]
  expect yard.put_track(TrackId(1), Track { ..spoke(1), length: 99 }) fails Refusal.does_not_fit
}

test "a track that's removed takes its wagons and its loose end with it" {
  var yard = one_switch()
  yard.put_cut(CutId(1), flat_at(0))
  yard.remove_track(TrackId(1))
  expect yard.cuts.is_empty() and not yard.points.has(PointId(1))
  expect yard.points[PointId(0)].toe is none
}

test "a toe can't be another point's track, or be laid somewhere else" {
  var yard = one_switch()
  end = Point { ..yard.points[PointId(2)], toe: TrackId(each(1, 9)) }
  expect yard.put_point(PointId(2), end) fails Refusal.toe_is_elsewhere
  expect yard.put_track(TrackId(1), Track {
    ..spoke(1),
    from: PointId(4),
  }) fails Refusal.toe_is_elsewhere
}

test "no two tracks have the same name in any case, and nor do two switches" {
  var yard = one_switch()
  name: Name = each("Café", "CAFÉ", "café")
  yard.put_track(TrackId(1), Track { ..spoke(1), name: "Café" })
  expect yard.put_track(TrackId(2), Track { ..spoke(2), name }) fails Refusal.name_is_taken
  yard.put_track(TrackId(2), Track { ..spoke(2), name: "Cafe" })

  yard.put_point(PointId(0), Point { ..yard.points[PointId(0)], name: "Café" })
  expect yard.put_point(PointId(1), Point {
    ..yard.points[PointId(1)],
    name,
  }) fails Refusal.name_is_taken

  yard.put_point(PointId(0), Point { ..yard.points[PointId(0)], name })
}

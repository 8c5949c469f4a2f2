// Yards that are drawn from a seed, for the tests of routing.
import random
import /site/src/model/cut { Cut, CutId, Kind, Vehicle, total_length }
import /site/src/model/sketch { Sketch, track_named }
import /site/src/model/track { Point, PointId, Spot, Track, TrackId }
import /site/src/model/wiring
import /site/src/model/yard { Yard }
import ./yards { set_length }

pub const train = CutId(0)

pub fn all_wagons(yard: Yard) -> Int { yard.cuts[train].vehicles.size - 1 }

// Lays a track of this length, unless the editor would refuse it.
fn try_to_lay(edit yard: Yard, from: Spot, to: Spot, length: Int) {
  var laid = copy yard
  id = wiring.lay(edit laid, from, to) catch _ { return }
  laid.put_track(id, Track { ..laid.tracks[id], length })
  yard = laid
}

// A single locomotive, short tracks and a clearance of 1 or 2 m.
pub fn small_yard(seed: Int) -> Yard {
  var rng = random.new(seed), yard = Yard("Random")
  yard.clearance = 1 + rng.below(2)
  count = 4 + rng.below(7)
  for n in 0..count {
    yard.put_point(PointId(n), Point { spot: Spot { x: n, y: 0 } })
  }

  for n in 0..count + 3 {
    from = rng.below(count)
    to = (from + 1 + rng.below(count - 1)) % count
    length = if n == 0 {
      12
    } else {
      1 + rng.below(if n % 2 == 0 { 18 } else { 6 })
    }

    track = Track { name: "Track {n}", from: PointId(from), to: PointId(to), length }
    yard.put_track(TrackId(n), track) catch _ { continue }
  }

  for n in 0..count {
    tracks = yard.tracks_at(PointId(n))
    if tracks.size > 0 {
      wiring.set_toe(edit yard, PointId(n), tracks[rng.below(tracks.size)])
    }
  }

  for n in 0..4 {
    vehicle = Vehicle { number: 1, kind: :locomotive, length: 3 + rng.below(4) }
    track = TrackId(if n == 0 { 0 } else { rng.below(count) })
    offset = rng.below(if n == 0 { 7 } else { 14 })
    cut = Cut { name: "Cut", vehicles: [vehicle], track, offset, faces_forward: rng.below(2) == 0 }
    yard.put_cut(CutId(n), cut) catch _ { continue }
  }

  yard
}

// A train of up to four vehicles, in a yard that the editor could have made. Every fifth has a
// clearance of up to 50 m. A third of the tracks are no longer than the clearance.
pub fn varied_yard(seed: Int) -> Yard {
  var rng = random.new(seed), yard = Yard("Random")
  clearance = 1 + rng.below(if seed % 5 == 0 { 50 } else { 8 })
  yard.clearance = clearance
  consists = List.filled_by(4, n => List.filled_by(1 + rng.below(if n == 0 { 4 } else { 2 }), i => {
    kind = if n == 0 and i == 0 { Kind.locomotive } else { Kind.van }
    Vehicle { number: u32(10 * n + i), kind, length: 3 + rng.below(4) }
  }))

  room = total_length(consists[0]) + 2 * clearance

  count = 5 + rng.below(9)
  spots = List.filled_by(count, n => Spot { x: n * 7 % 13, y: rng.below(13) })
  for n in 1..count + 5 {
    // The first tracks make a tree, and the rest close loops in it.
    (a, b) = if n < count { (n, rng.below(n)) } else { (rng.below(count), rng.below(count)) }
    (from, to) = if rng.below(2) == 0 { (a, b) } else { (b, a) }
    length = match if n == 1 { 2 } else { rng.below(3) } {
      0 => 1 + rng.below(clearance)
      1 => 1 + rng.below(room + 2)
      else => room - 1 + rng.below(12)
    }

    try_to_lay(edit yard, spots[from], spots[to], length)
  }

  for id in yard.points.keys() {
    tracks = yard.tracks_at(id)
    is_closed = tracks.size == 2 and rng.below(10) == 0
    wiring.set_toe(
      edit yard,
      id,
      if is_closed { none } else { some(tracks[rng.below(tracks.size)]) },
    )
  }

  for n, vehicles in consists {
    track = yard.tracks.keys()[if n == 0 { 0 } else { rng.below(yard.tracks.size) }]
    spare = yard.tracks[track].length - total_length(vehicles)
    if spare < 0 { continue }
    cut = Cut {
      name: "Cut {n}",
      vehicles,
      track,
      offset: rng.below(spare + 1),
      faces_forward: rng.below(2) == 0,
    }

    yard.put_cut(CutId(n), cut) catch _ { continue }
  }

  yard
}

// A locomotive on a loop that it almost fills. Most of the loop's points have a spur that can hold
// it, or a short cut to another point.
pub fn looped_yard(seed: Int) -> Yard {
  var rng = random.new(seed), yard = Yard("Random")
  (clearance, length, count) = (1 + rng.below(8), 3 + rng.below(6), 3 + rng.below(4))
  yard.clearance = clearance

  var ways = List<(Spot, Spot, Int)>()
  for n in 0..count {
    meters = if n == 0 { length + rng.below(2 * clearance) } else { 1 + rng.below(3) }
    ways.push((Spot { x: n, y: 0 }, Spot { x: (n + 1) % count, y: 0 }, meters))
  }

  for n in 0..count {
    match rng.below(4) {
      0 => {}
      1 => ways.push((Spot { x: n, y: 0 }, Spot { x: rng.below(count), y: 0 }, 1 + rng.below(4)))
      else => ways.push((Spot { x: n, y: 0 }, Spot { x: n, y: 5 }, length + 2 * clearance))
    }
  }

  for (from, to, meters) in ways { try_to_lay(edit yard, from, to, meters) }

  for id in yard.points.keys() {
    tracks = yard.tracks_at(id)
    wiring.set_toe(edit yard, id, tracks[rng.below(tracks.size)])
  }

  track = yard.tracks.keys()[0]
  yard.put_cut(train, Cut {
    name: "Train",
    vehicles: [Vehicle { number: 1, kind: :locomotive, length }],
    track,
    offset: rng.below(yard.tracks[track].length - length + 1),
    faces_forward: rng.below(2) == 0,
  })

  yard
}

// A line with passing loops and spurs, where a locomotive can often run round. Some tracks are so
// short that a train stands over several, and some cuts are hard against a point.
pub fn passing_yard(seed: Int) -> Yard {
  var rng = random.new(seed), yard = Yard("Random")
  clearance = 1 + rng.below(3)
  yard.clearance = clearance
  consists = List.filled_by(
    3,
    n => List.filled_by(if n == 0 { 2 + rng.below(2) } else { 1 + rng.below(2) }, i => {
      kind = if n == 0 and i == 0 { Kind.locomotive } else { Kind.van }
      Vehicle { number: u32(10 * n + i), kind, length: 3 + rng.below(3) }
    }),
  )

  room = total_length(consists[0]) + 2 * clearance
  count = 5 + rng.below(5)
  var ways = List.filled_by(count, n => (Spot { x: 9 * n, y: 0 }, Spot { x: 9 * n + 9, y: 0 }))
  for n in 1..count {
    (here, side) =
      (Spot { x: 9 * n, y: 0 }, Spot { x: 9 * n + 6 - 12 * rng.below(2), y: 1 + n % 3 })
    ways.push((here, side))
    if rng.below(3) > 0 {
      ways.push((side, Spot { x: 9 * (n + rng.below(5) - 2), y: 0 }))
    }
  }

  for n, (a, b) in ways {
    length = match if n == 1 { 3 } else { rng.below(4) } {
      0 => 1 + rng.below(4)
      1 => room / 2 + rng.below(4)
      else => room + rng.below(10)
    }

    (from, to) = if rng.below(2) == 0 { (a, b) } else { (b, a) }
    try_to_lay(edit yard, from, to, length)
  }

  for n, vehicles in consists {
    track = yard.tracks.keys()[if n == 0 { 1 } else { rng.below(yard.tracks.size) }]
    spare = yard.tracks[track].length - total_length(vehicles)
    if spare < 0 { continue }
    offset = [0, spare, rng.below(spare + 1)][rng.below(3)]
    cut = Cut { name: "Cut {n}", vehicles, track, offset, faces_forward: rng.below(2) == 0 }
    yard.put_cut(CutId(n), cut) catch _ { continue }
  }

  yard
}

// One of those yards, with a short cut on a third of its empty tracks. Some of these are trains.
// The room at each end of a cut is mostly within a few meters of what the train needs to couple on.
pub fn stocked_yard(seed: Int) -> Yard {
  var yard = if seed % 3 == 0 { varied_yard(seed) } else { passing_yard(seed) }
  var rng = random.new(seed + 1)
  needed = yard.cuts[train].length() + yard.clearance
  for n, id in yard.tracks.keys() {
    if not yard.cuts_on(id).is_empty() or rng.below(3) > 0 { continue }
    first = if rng.below(5) == 0 { Kind.locomotive } else { Kind.van }
    vehicles = List.filled_by(1 + rng.below(2), i => {
      Vehicle {
        number: u32(100 + 2 * n + i),
        kind: if i == 0 { first } else { :van },
        length: 3 + i,
      }
    })

    rooms = List.filled_by(2, _ => if rng.below(5) == 0 { 0 } else { needed - 1 + rng.below(5) })
    faces_forward = rng.below(2) == 0
    cut = Cut { name: "Stock {n}", vehicles, track: id, offset: rooms[0], faces_forward }
    yard.put_track(id, Track { ..yard.tracks[id], length: cut.end_offset() + rooms[1] })
    yard.put_cut(CutId(10 + n), cut)
  }

  yard
}

// Fifty tracks, with far more ways round than a real yard has: a line, and links between its
// points. A track is from `shortest` to 200 m long. In a yard that `can_turn` a train, toes are at
// random.
pub fn tangled_yard(seed: Int, shortest: Int, can_turn: Bool) -> Yard {
  var rng = random.new(seed), sketch = Sketch("Tangle")
  spots = List.filled_by(34, n => (4 * n, n * n % 7))
  for n in 0..33 {
    sketch.track("Line {n}", spots[n], spots[n + 1], shortest + rng.below(201 - shortest))
  }

  var loose = List.filled_by(32, n => n + 1)
  while sketch.yard.tracks.size < 49 {
    var linked = copy sketch
    rng.shuffle(edit loose)
    for n in 0..16 {
      (a, b) = (min(loose[2 * n], loose[2 * n + 1]), max(loose[2 * n], loose[2 * n + 1]))
      linked.track("Link {n}", spots[a], spots[b], shortest + rng.below(201 - shortest)) catch _ {
        break
      }

      for (end, toe) in [(a, a - 1), (b, b)] {
        point =
          linked.yard.point_at(Spot { x: spots[end].0, y: spots[end].1 }) else panic("it's laid")
        wiring.set_toe(
          edit linked.yard,
          point,
          if can_turn {
            linked.yard.tracks_at(point)[rng.below(3)]
          } else {
            track_named(linked.yard, "Line {toe}")
          },
        )
      }
    }

    if linked.yard.tracks.size == 49 { sketch = linked }
  }

  sketch.track("Quay", spots[33], (140, 4), 200)
  set_length(edit sketch.yard, "Line 0", 200)
  sketch.cut("Train", [:locomotive, :van, :van, :van], "Line 0", 10)
  sketch.yard
}

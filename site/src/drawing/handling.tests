import json
import random
import /site/src/model/cut { CutId, Kind }
import /site/src/model/examples { Example }
import /site/src/model/inspection
import /site/src/model/sketch { Sketch, cut_named }
import /site/src/model/track { PointId }
import /site/src/routing/advice
import /site/src/routing/dispatch
import /site/src/routing/job_card { JobCard }
import /site/src/routing/scene { Scene }
import /site/src/routing/search { Goal }
import /site/src/routing/timeline
import ./flags
import ./labels { Labels }
import ./stock

test "a train that's carried to a track laid the other way still faces east" {
  var sketch = Sketch("Test")
  sketch.track("Eastward", (0, 0), (10, 0), 100)
  sketch.track("Westward", (10, 3), (0, 3), 100)
  sketch.cut("Train", [:locomotive, :flat], "Eastward", 10)
  (id, layout) = (cut_named(sketch.yard, "Train"), Layout(sketch.yard))
  from =
    picking.track_near(sketch.yard, layout, Vector { x: 2.0, y: 0.0 }, 1.0) else panic("no track")

  carry_cut(edit sketch.yard, layout, id, from, Vector { x: 2.0, y: 3.0 })
  cars = stock.parked_cars(sketch.yard, layout, sketch.yard.cuts[id])
  expect cars.map(car => (car.pose.at.x.round_to(2), car.pose.at.y)) == [(3.6, 3.0), (2.0, 3.0)]
}

test "a track that's laid to a joint that's already there may become its toe" {
  var yard = Yard("Test")
  joint = Spot { x: 5, y: -5 }
  _ = lay_track(edit yard, Spot { x: 0, y: 0 }, joint)
  _ = lay_track(edit yard, joint, Spot { x: 10, y: 0 })
  third = lay_track(edit yard, joint, Spot { x: 5, y: -10 })
  expect yard.points[yard.tracks[third].from].toe == third
}

test "a link between Cliff Wharf's inclines is joined to both, whichever way it's dragged" {
  (upper, lower) = (Spot { x: 11, y: 5 }, Spot { x: 18, y: 8 })
  (from, to) = each((upper, lower), (lower, upper))
  var yard = Example.cliff.yard()
  id = lay_track(edit yard, from, to)
  expect yard.is_switch(yard.tracks[id].from) and yard.is_switch(yard.tracks[id].to)
}

test "a track can't begin and end in the middle of the same one" {
  var yard = Example.oil_terminal.yard()
  expect lay_track(
    edit yard,
    Spot { x: 38, y: 4 },
    Spot { x: 38, y: 10 },
  ) fails Refusal.already_joined
}

// Half of these spots are on a track, and the rest are up to six squares off one.
fn spot_by_a_track(yard: Yard, edit rng: random.Rng) -> Spot {
  line = layout.curve_of(yard, yard.track_ids()[rng.below(yard.tracks.size)])
  spot = line.pose(rng.float()).at.nearest_spot()
  if rng.below(2) == 0 { return spot }
  Spot { x: spot.x + rng.below(13) - 6, y: spot.y + rng.below(13) - 6 }
}

// The way that a track's drawing leaves one of its ends.
fn drawn_heading(yard: Yard, point: PointId, track: TrackId) -> Vector {
  line = layout.curve_of(yard, track)
  if yard.tracks[track].from == point { return line.pose(0.0).heading }
  line.pose(1.0).heading.times(-1.0)
}

fn expect_whole_line(before: Yard, after: Yard, switch: PointId, spur: TrackId) {
  parts = after.tracks_at(switch).filter(id => id != spur)
  toe = after.points[switch].toe else panic("a switch has a toe")
  expect parts.has(toe)

  other = parts[if parts[0] == toe { 1 } else { 0 }]
  outward = wiring.bearing(after, switch, spur)
  turns = [toe, other].map(id => outward.turn_to(wiring.bearing(after, switch, id)).abs())
  expect turns[0] >= turns[1] - 0.000001
  expect drawn_heading(after, switch, toe).dot(drawn_heading(after, switch, other)) < -0.9

  // Each part takes the old track's place at its far end, unless the spur was laid to that too.
  for part in parts {
    end = after.tracks[part].other_end(switch)
    if after.tracks[spur].touches(end) { continue }
    expect (after.points[end].toe == part) == (before.points[end].toe == parts[0])
  }
}

test "wherever a track is laid off the middle of a line, the line runs through the new switch" {
  set_time_limit(120s)
  var rng = random.new(1), switches = 0
  for round in 0..300 {
    var yard = Example.all[round % 3].yard()
    for _ in 0..8 {
      (from, to) = (spot_by_a_track(yard, edit rng), spot_by_a_track(yard, edit rng))
      var after = copy yard
      spur = lay_track(edit after, from, to) catch _ { continue }
      for end in [after.tracks[spur].from, after.tracks[spur].to] {
        if yard.points.has(end) or not after.is_switch(end) { continue }
        expect_whole_line(yard, after, end, spur)
        switches += 1
      }

      yard = after
    }
  }

  expect switches > 1000
}

test "each end of a new track joins just the track that was drawn under it, if any" {
  set_time_limit(120s)
  var rng = random.new(2), links = 0
  for example in Example.all {
    yard = example.yard()
    drawn = Layout(yard)
    for _ in 0..700 {
      spots = [spot_by_a_track(yard, edit rng), spot_by_a_track(yard, edit rng)]
      var after = copy yard
      _ = lay_track(edit after, spots[0], spots[1]) catch _ { continue }
      for spot in spots {
        if yard.point_at(spot) is not none { continue }
        under = picking.track_near(yard, drawn, Vector.of(spot), joining_reach)
        end = after.point_at(spot) else panic("the track ends there")
        expect after.tracks_at(end).first_where(id => yard.tracks.has(id)) == under?.track
      }

      if after.tracks.size == yard.tracks.size + 3 { links += 1 }
    }
  }

  expect links > 200
}

type Column = Int where 0 <= it <= 46
type Row = Int where 0 <= it <= 23
data Place { x: Column, y: Row }
type Edit = lay(Place, Place) | shift(Place, Place) | remove(Place) | park(Place, Kind)

fn Place.spot(self) -> Spot { Spot { x: @x, y: @y } }

fn Place.hit(self, yard: Yard) -> Hit {
  picking.track_near(yard, Layout(yard), Vector.of(@spot()), 99.0) else fail Refusal.missing
}

fn edited(take yard: Yard, step: Edit) -> Yard {
  match step {
    :lay(from, to) => _ = lay_track(edit yard, from.spot(), to.spot())
    :shift(from, to) =>
      wiring.move_point(edit yard, yard.tracks[from.hit(yard).track].to, to.spot())
    :remove(place) => yard.remove_track(place.hit(yard).track)
    :park(place, kind) => {
      hit = place.hit(yard)
      _ = parking.park(edit yard, kind, hit.track, hit.meters)
    }
  }

  yard
}

test "after any edits, each route can be written out, drawn and carried out" (steps: List<Edit>) {
  set_time_limit(120s)
  var yard = Example.harbor.yard()
  for step in steps {
    yard = edited(yard, step) catch _ { continue }
  }

  expect yard.points.all((id, point) => yard.is_switch(id) == (point.name is not none))

  train_id = yard.cuts.keys().first_where(id => yard.cuts[id].is_train()) else return
  (scene, layout) = (Scene(yard, train_id), Layout(yard))
  for track in yard.tracks.keys() {
    match dispatch.plan(scene, :move, Goal { track }) {
      :found(job) => {
        expect JobCard(job).last_route() is some(card) and card.steps.all(step => step.distance > 0)
        legs = timeline.legs_of(job)
        parked = yard.cuts.values().flat_map(cut => stock.parked_cars(yard, layout, cut))
        names = Labels(labels.sites_of(yard, layout, legs), parked, 8.0)
        expect flags.flags_of(layout, legs, names).all(at => at.length().is_finite())
        expect job.last.cut().track == track
      }
      :refused(_) => panic("a Move is never refused")
      :no_route(hitch) => _ = advice.advise(scene, :move, Goal { track }, hitch)
      :already_there => expect scene.cut().track == track
      :out_of_budget => panic("a yard this small should be searched in full")
    }
  }
}

type Number = Int where 1 <= it <= 9

type FormEdit =
  | draw(Edit)
  | name_track(Place, Number)
  | name_switch(Place, Number)
  | make_toe(Place)
  | add_vehicle(Number, Kind)
  | remove_vehicle(Number, Number)

// It does only what the forms offer.
fn filled_in(take yard: Yard, step: FormEdit) -> Yard {
  match step {
    :draw(drawn) => return edited(yard, drawn)
    :name_track(place, n) => wiring.rename_track(edit yard, place.hit(yard).track, "TRACK {n}")
    :name_switch(place, n) => {
      end = yard.tracks[place.hit(yard).track].to
      if yard.is_switch(end) { wiring.rename_switch(edit yard, end, "{n + 4}") }
    }
    :make_toe(place) => {
      track = place.hit(yard).track
      wiring.set_toe(edit yard, yard.tracks[track].to, track)
    }
    :add_vehicle(id, kind) => if yard.cuts.get(CutId(id)) is some(cut)
        and not (kind == :locomotive and cut.is_train()) {
      parking.add_vehicle(edit yard, CutId(id), kind)
    }
    :remove_vehicle(id, number) => parking.remove_vehicle(edit yard, CutId(id), u32(number))
  }

  yard
}

test "after any edits, a yard that's saved can be opened" (steps: List<FormEdit>) {
  set_time_limit(120s)
  var yard = Example.harbor.yard()
  for step in steps {
    yard = filled_in(yard, step) catch refusal {
      expect refusal != :toe_is_elsewhere
      continue
    }

    expect inspection.read_yard(json.encode(yard)) == yard
  }
}

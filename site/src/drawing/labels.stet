// Chooses which names the schematic shows, and how large. Sizes are in grid squares.
import /site/src/model/track { Name, PointId, TrackId }
import /site/src/model/vector { Vector }
import /site/src/model/yard { Thing, Yard }
import /site/src/routing/timeline { Leg }
import ./captions { Anchor, Caption }
import ./curve { square }
import ./layout { Layout }
import ./lettering { Box, Words }
import ./stock { Car }

// No name is under 9 pixels high, with a little to spare for rounding.
const least_pixels = 9.5

const switch_size = 11.0 / square
const track_size = 11.5 / square
const split_size = 9.0 / square
const split_gap = 33.0 / square

// A track's length goes with its name, if there's room.
pub data Label { name: Words, length: Words? = none }

pub fn Label.covers(self, box: Box) -> Bool {
  @name.box.meets(box) or (@length is some(length) and length.box.meets(box))
}

fn Label.meets(self, other: Label) -> Bool {
  @covers(other.name.box) or (other.length is some(length) and @covers(length.box))
}

fn Label.hides(self, car: Car) -> Bool {
  car.meets(@name.box) or (@length is some(length) and car.meets(length.box))
}

// This takes in the space between a name and a length that are on one line.
fn Label.is_at(self, at: Vector) -> Bool {
  spot = Box.around(at, 0.0, 0.0)
  if @length is some(length) and length.middle.y == @name.middle.y {
    return Box { ..@name.box, right: length.box.right }.meets(spot)
  }

  @covers(spot)
}

pub type Labels { pub readonly shown: Map<Thing, Label> = Map(), parked: List<Car> }
  claim every _, label in @shown {
    every car in @parked { not label.hides(car) }
  }
  claim every thing, label in @shown {
    every other_thing, other in @shown { thing == other_thing or not label.meets(other) }
  }

// Shows a thing's label, in place of any that it had, unless that would overlap another or
// hide a parked vehicle.
fn Labels.offer(edit self, thing: Thing, label: Label) -> Bool {
  if @shown.any((other_thing, other) => other_thing != thing and label.meets(other)) {
    return false
  }

  if @parked.any(car => label.hides(car)) { return false }

  @shown[thing] = label
  true
}

// The track or switch whose name or length is drawn at a place.
pub fn Labels.thing_at(self, at: Vector) -> Thing? {
  @shown.keys().first_where(thing => @shown[thing].is_at(at))
}

// Something that has a name, and the places where that may go, best first.
pub data Site { thing: Thing, name: Name, length: Text? = none, places: List<Caption> }

// The first have the first pick: the switches where the train reverses, the route's other switches,
// its destination, the rest of the switches, and the route's tracks.
pub fn sites_of(yard: Yard, layout: Layout, legs: [Leg]) -> List<Site> {
  runs = legs.flat_map(leg => leg.move.path)
  turns = legs.filter(leg => leg.ending == :set_back).map(leg => leg.move.cleared_point())
  passed = legs.flat_map(leg => leg.move.path[1..].map(run => run.from))
  points = turns + passed
  things = points.map(id => Thing.point(id))
    + runs[max(runs.size - 1, 0)..].map(run => Thing.track(run.track))
    + yard.points.keys().sorted_by(id => Int(id)).map(id => Thing.point(id))
    + (runs.map(run => run.track) + yard.track_ids()).map(id => Thing.track(id))

  var seen = Set<Thing>()
  things.filter_map(thing => match thing {
    :point(id) if seen.add(thing) and yard.is_switch(id) => some(switch_site(yard, id))
    :track(id) if seen.add(thing) => some(track_site(yard, layout, id))
    else => none
  })
}

// If there's no room beside a switch, its number goes on it, or toward its other side.
fn switch_site(yard: Yard, id: PointId) -> Site {
  spot = Vector.of(yard.points[id].spot)
  beside = Caption.beside(spot, captions.badge_of(yard, id), :middle)
  places = [beside, Caption { ..beside, at: spot, away: beside.away.times(-1.0) }]
  Site { thing: :point(id), name: yard.points[id].label(), places }
}

fn track_site(yard: Yard, layout: Layout, id: TrackId) -> Site {
  track = yard.tracks[id]
  places = captions.captions_of(yard, layout, id)
  Site { thing: :track(id), name: track.name, length: "{track.length} m", places }
}

// As many names as will fit are shown at their smallest. Then each grows toward its usual size, and
// gains its length, if there's room. So zooming in brings out names that would always collide at
// that size.
pub fn Labels.new(sites: [Site], parked: [Car], pixels_per_square: F64) -> Labels {
  claim identical(result.parked[..], parked)

  least = least_pixels / pixels_per_square
  var labels = Labels { parked }, placed = List<(Site, Caption)>()
  for site in sites {
    places = site.places.filter_map(it => site.clear_of(parked, it, least))
    place = places.first_where(it => labels.offer(site.thing, site.bare(it, least))) else continue
    placed.push((site, place))
  }

  for (site, place) in placed {
    var size = max(site.usual_size(place), least)
    while not labels.offer(site.thing, site.full(place, size)) and size > least {
      size = max(0.9 * size, least)
    }
  }

  labels
}

// Moves a name off the vehicles, but not so far that it would seem to belong to something else.
fn Site.clear_of(self, parked: [Car], place: Caption, size: F64) -> Caption? {
  for step in 0..=5 {
    moved = Caption { ..place, at: place.at.plus(place.away.times(F64(step) * size / 4.0)) }
    label = @bare(moved, size)
    if not parked.any(car => label.hides(car)) { return moved }
  }

  none
}

fn Site.usual_size(self, place: Caption) -> F64 {
  if @length is none { return switch_size }
  if place.is_split { split_size } else { track_size }
}

fn Site.bare(self, place: Caption, size: F64) -> Label {
  if @length is none { return Label { name: Words.on_plate(@name, size, place.at) } }
  Label { name: Words.at(@name, size, place.at, share_before(place.anchor)) }
}

fn Site.full(self, place: Caption, size: F64) -> Label {
  var label = @bare(place, size)
  length = @length else return label
  if place.is_split {
    below = Vector { ..place.at, y: place.at.y + max(split_gap, 1.5 * size) }
    return Label { ..label, length: Words.at(length, size, below, 0.5) }
  }

  // The two stand on one line, which is anchored as a whole.
  rest = lettering.width_of(" {length}", size)
  start = Vector { ..place.at, x: label.name.box.left - rest * share_before(place.anchor) }
  end = Vector { ..start, x: start.x + label.name.width + rest }
  Label { name: Words.at(@name, size, start, 0.0), length: Words.at(length, size, end, 1.0) }
}

table share_before(anchor: Anchor) -> F64 {
  :start  => 0.0
  :middle => 0.5
  :end    => 1.0
}

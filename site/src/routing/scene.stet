// A scene is one train as it stands in a yard. This says what that train may do there.
import /site/src/model/cut { Cut, CutId, max_vehicles }
import /site/src/model/yard { Yard }
import ./fouling { Gap }
import ./move { Run, Span, length_of }
import ./train { Train }

// The yard has the train where it was last parked, under `train_id`. That cut is in nobody's way.
pub type Scene {
  pub readonly yard: Yard,
  pub readonly train_id: CutId,
  pub readonly train: Train,
  gaps: List<Gap>,
} where yard.cuts.has(train_id)
  claim fouling.misses_none(@yard, @train_id, @gaps)

pub fn Scene.new(take yard: Yard, train_id: CutId) -> Scene {
  claim identical(result.yard, yard) and result.train_id == train_id
  claim result.is_parked()

  cut = yard.cuts[train_id]
  train = Train.parked(cut, yard.tracks[cut.track])
  Scene.standing(yard, train_id, train)
}

// The scene of a train that isn't where it was parked.
pub fn Scene.standing(take yard: Yard, train_id: CutId, take train: Train) -> Scene {
  claim identical(result.yard, yard) and result.train_id == train_id and result.train == train

  Scene { gaps: fouling.short_gaps(yard, train_id), yard, train_id, train }
}

// The train as it was last parked.
pub fn Scene.cut(self) -> read Cut { @yard.cuts[@train_id] }

pub fn Scene.is_parked(self) -> Bool { @train == Train.parked(@cut(), @yard.tracks[@cut().track]) }

// To stop beyond a switch, the train needs its own length and the clearance at each end.
pub fn Scene.room_needed(self) -> Int { @train.length() + 2 * @yard.clearance }

// To couple on, it keeps no clearance ahead.
pub fn Scene.room_to_couple_on(self) -> Int { @train.length() + @yard.clearance }

// Why a train may not couple to a cut. `too_many` has the vehicles that there would be in all.
pub type CouplingBar = has_locomotive | too_many(Int)

pub fn Scene.bar_to_coupling(self, cut: Cut) -> CouplingBar? {
  if cut.has_locomotive() { return :has_locomotive }
  count = @train.vehicles.size + cut.vehicles.size
  if count > max_vehicles { :too_many(count) } else { none }
}

pub fn Scene.can_couple_to(self, cut: Cut) -> Bool { @bar_to_coupling(cut) is none }

// Whether nothing but the train itself is parked on this part of a run.
pub fn Scene.is_free(self, run: Run, part: Span) -> Bool {
  @yard.cuts.all((id, cut) => {
    if id == @train_id or cut.track != run.track { return true }
    parked = run.span_of(cut)
    parked.far <= part.near or parked.near >= part.far
  })
}

pub fn Scene.can_cross(self, before: Run, after: Run) -> Bool {
  toe = @yard.points.get(before.to)?.toe
  before.to == after.from
    and before.track != after.track
    and (toe == before.track or toe == after.track)
    and not @is_fouled(before, after)
}

// Wagons that stand close to a switch, down its third track, would be struck by a passing train.
fn Scene.is_fouled(self, before: Run, after: Run) -> Bool {
  @gaps.any(
    gap => gap.point == before.to and gap.track != before.track and gap.track != after.track
  )
}

// Whether the train can stop with its tail this far into a berth, and keep the clearance ahead.
pub fn Scene.fits_in(self, berth: [Run], past: Int) -> Bool {
  last = berth.last() else return false
  rest = past + @train.length() + @yard.clearance - length_of(berth[..berth.size - 1])
  rest <= last.length and @is_free(last, Span { near: 0, far: rest })
}

// The meters of free track from the start of a berth, as far as its last run goes.
pub fn Scene.room_in(self, berth: [Run]) -> Int {
  last = berth[berth.size - 1]
  free = @first_parked(last).map(cut => last.span_of(cut).near) else last.length
  length_of(berth[..berth.size - 1]) + free
}

// The length of the longest line that begins with this run. It stops counting at the room needed.
pub fn Scene.room_from(self, first: Run) -> Int {
  var longest = Map<Run, Int>()
  var open: List<(Run, Int)> = [(first, first.length)]
  while open.pop() is some((run, room)) {
    if room >= @room_needed() { return room }
    if room <= (longest.get(run) else 0) { continue }
    longest[run] = room
    for id in @yard.tracks_at(run.to) {
      next = Run.leaving(run.to, id, @yard.tracks[id])
      if @can_cross(run, next) { open.push((next, room + next.length)) }
    }
  }

  longest.values().max() else first.length
}

pub fn Scene.first_parked(self, run: Run) -> Cut? { @yard.cuts[try @first_parked_id(run)] }

pub fn Scene.first_parked_id(self, run: Run) -> CutId? {
  parked = @yard.cuts_on(run.track).filter(id => id != @train_id)
  parked.min_by(id => run.span_of(@yard.cuts[id]).near)
}

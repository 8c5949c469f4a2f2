// A rehearsal of the route on the schematic. It never changes the yard.
import /site/src/model/cut { CutId }
import /site/src/routing/timeline
import ./document
import ./editor
import ./plan

const pause_at_stop = 600ms

pub var traveled = 0.0
pub var is_playing = false

pub live total = F64(plan.job?.distance() else 0)
pub live progress = timeline.progress(plan.legs, @traveled)
pub live move_index = @progress?.index

// Once the train has set off, this has the vehicles as they're coupled and parked for now.
pub live under_way = if @traveled > 0.0 { plan.legs.get(@move_index else 0) } else { none }

// At the very end of a job that couples on, the train has coupled and uncoupled again.
pub live has_coupled_on = @traveled == @total and plan.legs.last()?.ending == :couple_on

// The cuts as they're parked for now. A train that's under way is where it last was.
pub live cuts = if @has_coupled_on and plan.job is some(job) {
  job.last.yard.cuts
} else {
  @under_way?.scene.yard.cuts else document.yard.cuts
}

task rewind {
  restart on plan.legs, editor.mode

  seek(0.0)
}

task play {
  run while @is_playing

  // A long route is played faster, so that none takes more than about 15 seconds.
  meters_per_second = max(110.0, @total / 15.0)
  var last_frame = await Window.next_frame()
  while @traveled < @total {
    now = await Window.next_frame()
    seconds = min(now - last_frame, 50.0) / 1000.0
    last_frame = now

    index = @move_index else break
    next_stop = timeline.distance_before(plan.legs, index + 1)
    @traveled = min(@traveled + meters_per_second * seconds, next_stop)
    if @traveled == next_stop and next_stop < @total { await sleep(pause_at_stop) }
  }

  @is_playing = false
}

pub fn toggle() {
  if @traveled >= @total { @traveled = 0.0 }
  @is_playing = not @is_playing
}

pub fn seek(meters: F64) {
  @is_playing = false
  @traveled = meters
}

pub fn go_to_move(index: Size) {
  if index < plan.legs.size { seek(timeline.distance_before(plan.legs, index)) }
}

// A train that's out on a rehearsal isn't drawn where it's parked, and nor are wagons that it has
// fetched.
pub fn is_away(id: CutId) -> Bool {
  @under_way is some(leg) and (leg.scene.train_id == id or not leg.scene.yard.cuts.has(id))
}

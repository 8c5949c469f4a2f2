// A rehearsal of the route on the schematic. It never changes the yard.
import /site/src/routing/timeline
import ./editor
import ./plan

const pause_to_reverse = 600ms

pub var traveled = 0.0
pub var is_playing = false

pub live total = F64(plan.route.map(route => route.distance()) else 0)
pub live progress = plan.route.map(route => timeline.progress(route, @traveled))
pub live move_index = @progress?.index

task rewind {
  restart on plan.route, editor.mode

  seek(0.0)
}

task play {
  run while @is_playing

  // A long route is played faster, so that none takes more than about 15 seconds.
  meters_per_second = max(110.0, @total / 15.0)
  var last_frame = await Window.next_frame()
  while @traveled < @total {
    now = await Window.next_frame()
    seconds = min(now - last_frame, 50.0) / 1000.0
    last_frame = now

    route = plan.route else break
    next_stop = timeline.distance_before(route, (@move_index else 0) + 1)
    @traveled = min(@traveled + meters_per_second * seconds, next_stop)
    if @traveled == next_stop and next_stop < @total { await sleep(pause_to_reverse) }
  }

  @is_playing = false
}

pub fn toggle() {
  if @traveled >= @total { @traveled = 0.0 }
  @is_playing = not @is_playing
}

pub fn seek(meters: F64) {
  @is_playing = false
  @traveled = meters
}

pub fn go_to_move(index: Size) {
  seek(timeline.distance_before(plan.route else return, index))
}

// The bar under the schematic that plays the route.
import icons { Icon }
import /site/src/routing/card
import /site/src/state/plan
import /site/src/state/playback

pub view Player() {
  meters = playback.traveled.round().to_int_clamped()

  <div class="under-board">
    <button class="primary play" disabled={plan.route is none} on.click={playback.toggle()}>
      if playback.is_playing {
        <Icon name={icons.pause}/>"Pause"
      } else {
        <Icon name={icons.play}/>"Play"
      }
    </button>
    <input
      type="range"
      aria-label="Meters traveled"
      min="0"
      max={playback.total}
      disabled={plan.route is none}
      value={meters}
      on.input={playback.seek(F64(value))}
    />
    if plan.route is some(route) and playback.move_index is some(index) {
      <span class="readout">
        <b>"Move {index + 1} of {route.moves.size}"</b>
        " · {card.direction(route.job.train, route.moves[index].lead)}"
      </span>
    }
  </div>
}

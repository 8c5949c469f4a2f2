// The bar under the schematic that plays the route.
import icons { Icon }
import /site/src/routing/card
import /site/src/state/plan
import /site/src/state/playback

pub view Player() {
  meters = playback.traveled.round().to_int_clamped()

  <div class="under-board">
    <button class="primary play" disabled={plan.legs.is_empty()} on.click={playback.toggle()}>
      if playback.is_playing {
        <Icon name={icons.pause}/>"Pause"
      } else {
        <Icon name={icons.play}/>"Play"
      }
    </button>
    <input
      type="range"
      aria-label="Meters traveled"
      min="0"
      max={playback.total}
      disabled={plan.legs.is_empty()}
      value={meters}
      on.input={playback.seek(F64(value))}
    />
    if playback.move_index is some(index) and plan.legs.get(index) is some(leg) {
      <span class="readout">
        <b>"Move {index + 1} of {plan.legs.size}"</b>
        if playback.has_coupled_on {
          " · {leg.ending.label}"
        } else {
          " · {card.direction(leg.scene.train, leg.move.lead)}"
        }
      </span>
    }
  </div>
}

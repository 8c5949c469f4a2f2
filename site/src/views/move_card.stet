// The card that the crew takes with them.
import icons { Icon }
import /site/src/model/yard { Yard }
import /site/src/routing/card { Card, Setting, Step }
import /site/src/routing/trip { Route }
import /site/src/state/playback

pub view MoveCard(route: Route) {
  yard = route.job.yard
  train = route.job.cut()
  written = Card(route)

  <article class="move-card" aria-label="Move card">
    <header>
      <button class="ghost small print" on.click={Window.print()}>
        <Icon name={icons.printer}/>"Print"
      </button>
      <small>"Move card · {yard.name}"</small>
      <h2>"{train.name} to {yard.tracks[route.destination()].name}"</h2>
      <p class="summary" role="status">
        "From {yard.tracks[train.track].name} · "
        <b>{route.reversal_count().with_noun("reversal", "reversals")}</b>
        " · {route.distance().with_commas()} m"
      </p>
    </header>
    <Arrival written={written}/>
    <ol class="steps">
      for index, step in written.steps key index {
        <StepRow route={route} index={index} step={step}/>
      }
    </ol>
    <footer>"Left and right are as seen from a switch's toe, facing its two branches."</footer>
  </article>
}

view Arrival(written: Card) {
  <section class="arrives">
    <h3>{written.arrival}</h3>
    <div>
      <Icon name={icons.chevrons_left}/>
      <ol aria-label="Order of arrival">
        for i, vehicle in written.order key i {
          <li class="kind-{vehicle.kind.name}">{vehicle.title()}</li>
        }
      </ol>
    </div>
    if written.warning is some(warning) {
      <p class="alert warning"><Phrases text={warning}/></p>
    }
  </section>
}

view StepRow(route: Route, index: Size, step: Step) {
  is_last = index == route.reversal_count()

  <li class.current={playback.move_index == index}>
    <button
      class="step-number plain"
      aria-label="Show move {index + 1}"
      on.click={playback.go_to_move(index)}
    >
      "{index + 1}"
    </button>
    <div>
      <h3>"{step.direction}, {step.distance.with_commas()} m"</h3>
      <ul class="settings">
        for i, setting in step.settings key i {
          <SettingRow yard={route.job.yard} setting={setting}/>
        }
      </ul>
      <p class="stop">
        <Phrases text={step.stop}/> if not is_last { " " <b>"Reverse."</b> }
      </p>
      if step.room is some(room) { <p class="room"><Phrases text={room}/></p> }
    </div>
  </li>
}

view SettingRow(yard: Yard, setting: Setting) {
  <li>
    <Icon name={if setting.side == :left { icons.arrow_up_left } else { icons.arrow_up_right }}/>
    <span>
      <Phrases text="Switch {yard.points[setting.switch].label()}"/> " " <b>{setting.side.name}</b>
      ", for {yard.tracks[setting.branch].name}"
      if setting.is_repeat { <em>", once the tail has cleared it"</em> }
    </span>
  </li>
}

view Phrases(text: Str) {
  for i, phrase in phrases(text) key i {
    if i > 0 { " " }
    <span class="phrase">{phrase}</span>
  }
}

// The pieces between which a line may break. A line that began with "1." or "A." would read as a
// step, so a word with a digit or a full stop stays with the one before it.
fn phrases(text: Str) -> List<Text> {
  var found = List<Text>()
  for word in text.words() {
    if not found.is_empty() and word.bytes.any(c => c.is_digit() or c == '.') {
      found[found.size - 1].add(" {word}")
    } else {
      found.push(word)
    }
  }

  found
}

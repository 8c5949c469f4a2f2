// The card that the crew takes with them.
import icons { Icon }
import /site/src/model/cut { Vehicle }
import /site/src/model/yard { Yard }
import /site/src/routing/card { Card, Setting, Step }
import /site/src/routing/job { Job }
import /site/src/routing/job_card { Coupling, JobCard, Part }
import /site/src/routing/timeline { Leg }
import /site/src/state/playback

pub view MoveCard(job: Job) {
  yard = job.first.yard
  written = JobCard(job)
  legs = timeline.legs_of(job)

  <article class="move-card" aria-label="Move card">
    <header>
      <button class="ghost small print" on.click={Window.print()}>
        <Icon name={icons.printer}/>"Print"
      </button>
      <small>"Move card · {yard.name}"</small>
      <h2>{written.title}</h2>
      <p class="summary" role="status">
        "From {yard.tracks[job.first.cut().track].name} · "
        <b>{job.reversal_count().with_noun("reversal", "reversals")}</b>
        " · {job.distance().with_commas()} m"
      </p>
    </header>
    if written.last_route() is some(last) { <Arrival written={last}/> }
    <ol class="steps">
      for stage, part in written.parts key stage {
        <PartRows yard={yard} legs={legs} stage={stage} part={part}/>
      }
    </ol>
    <footer>"Left and right are as seen from a switch's toe, facing its two branches."</footer>
  </article>
}

view Arrival(written: Card) {
  <section class="arrives">
    <h3>{written.arrival}</h3>
    <div>
      <Icon name={icons.chevrons_left}/>
      <Order label="Order of arrival" vehicles={written.order}/>
    </div>
    if written.warning is some(warning) {
      <p class="alert warning"><Phrases text={warning}/></p>
    }
  </section>
}

view Order(label: Str, vehicles: [Vehicle]) {
  <ol class="order" aria-label={label}>
    for i, vehicle in vehicles key i {
      <li class="kind-{vehicle.kind.name}">{vehicle.title()}</li>
    }
  </ol>
}

// The moves are numbered through the whole job, as their flags are on the schematic.
view PartRows(yard: Yard, legs: [Leg], stage: Size, part: Part) {
  steps = part.route?.steps else []
  first = legs.count(leg => leg.stage < stage)
  meters = timeline.distance_before(legs, legs.count(leg => leg.stage <= stage))

  for i, step in steps key i {
    if step.distance == 0 { continue }
    <StepRow yard={yard} index={first + i} step={step} is_last={i == steps.size - 1}/>
  }
  if part.coupling is some(coupling) {
    <CouplingRow coupling={coupling} meters={meters}>
      if steps is [step] and step.distance == 0 {
        <p>"They're touching already."</p>
        <Settings yard={yard} settings={step.settings}/>
      }
    </CouplingRow>
  }
}

view StepRow(yard: Yard, index: Size, step: Step, is_last: Bool) {
  <li class.current={playback.move_index == index}>
    <button
      class="step-number plain"
      aria-label="Show move {index + 1}"
      on.click={playback.go_to_move(index)}
    >
      "{index + 1}"
    </button>
    <div>
      <h3>"{step.direction}, {step.distance.with_commas()} m"</h3>
      <Settings yard={yard} settings={step.settings}/>
      <p class="stop">
        <Phrases text={step.stop}/> if not is_last { " " <b>"Reverse."</b> }
      </p>
      if step.room is some(room) { <p class="room"><Phrases text={room}/></p> }
    </div>
  </li>
}

// This comes once the locomotive has gone this many meters.
view CouplingRow(coupling: Coupling, meters: F64, children: view()) {
  <li class="coupling" class.current={playback.traveled == meters}>
    <span class="hook"><Icon name={icons.link}/></span>
    <div>
      <h3><Phrases text={coupling.action}/></h3>
      children()
      <p class="place"><Phrases text={coupling.place}/></p>
      <div class="afterwards">
        "The train is then" <Order label="Order afterwards" vehicles={coupling.order}/>
      </div>
      if coupling.joined is some(joined) {
        <div class="afterwards joined">
          <span><Phrases text="From the far end, {joined.name} is then"/></span>
          <Order label="Order of the joined cut" vehicles={joined.order}/>
        </div>
      }
    </div>
  </li>
}

view Settings(yard: Yard, settings: [Setting]) {
  <ul class="settings">
    for i, setting in settings key i { <SettingRow yard={yard} setting={setting}/> }
  </ul>
}

view SettingRow(yard: Yard, setting: Setting) {
  <li>
    <Icon name={if setting.side == :left { icons.arrow_up_left } else { icons.arrow_up_right }}/>
    <span>
      <Phrases text="Switch {yard.points[setting.switch].label()}"/> " " <b>{setting.side.name}</b>
      ", for {yard.tracks[setting.branch].name}"
      if setting.is_repeat { <em>", once the tail has cleared it"</em> }
    </span>
  </li>
}

view Phrases(text: Str) {
  for i, phrase in phrases(text) key i {
    if i > 0 { " " }
    <span class="phrase">{phrase}</span>
  }
}

// The pieces between which a line may break. A line that began with "1." or "A." would read as a
// step, so a word with a digit or a full stop stays with the one before it.
fn phrases(text: Str) -> List<Text> {
  var found = List<Text>()
  for word in text.words() {
    if not found.is_empty() and word.bytes.any(c => c.is_digit() or c == '.') {
      found[found.size - 1].add(" {word}")
    } else {
      found.push(word)
    }
  }

  found
}

// The side panel in which a move is asked for and read.
import /site/src/model/cut { CutId }
import /site/src/model/track { TrackId }
import /site/src/routing/advice { advise }
import /site/src/routing/dispatch { Hitch }
import /site/src/routing/move { End }
import /site/src/state/document
import /site/src/state/plan
import ./move_card { MoveCard }

pub view Planner() {
  if plan.train is some(train) {
    <Request train={train}/>
    <Answer/>
  } else {
    <p class="empty">
      "There's no train yet. Edit the yard, lay some track and park a locomotive."
    </p>
  }
}

view Answer() {
  match plan.outcome {
    none => <p class="empty">"This yard has no quay. Choose any track as the destination."</p>
    some(:found(shunt)) => {
      <MoveCard shunt={shunt}/>
      <button class="done" on.click={plan.carry_out()}>
        "Mark as done, and park the train there"
      </button>
    }
    some(:already_there) => <p class="alert success">"The train is standing at its destination."</p>
    some(:refused(objection)) => <p class="alert warning">{objection.reason}</p>
    some(:no_route(hitch)) => <NoRoute hitch={hitch}/>
    some(:gave_up) => <p class="alert warning">
      "This yard has too many ways through it to try them all. A route may exist, but none was found."
    </p>
  }
}

view NoRoute(hitch: Hitch) {
  (some(job), some(goal)) = (plan.work, plan.goal) else return
  found = advise(job, :move, goal, hitch)

  <section class="no-route" role="status">
    <h2>"No route to {job.yard.tracks[goal.track].name}"</h2>
    <p>{found.cause}</p>
    if not found.remedies.is_empty() {
      <h3>
        if found.remedies.size == 1 {
          "This would open one"
        } else {
          "Either of these would open one"
        }
      </h3>
      <ul>
        for remedy in found.remedies { <li>{remedy}</li> }
      </ul>
    }
  </section>
}

view Request(train: CutId) {
  <div class="request">
    <label>
      "Train"
      <select value={Int(train)} on.change={plan.choose_train(CutId(value))}>
        for id in plan.trains key Int(id) {
          cut = document.yard.cuts[id]
          <option value={Int(id)}>"{cut.name}, {cut.length()} m"</option>
        }
      </select>
    </label>
    <Destination/>
    <div class="arrival">
      <span id="arrival">"Arriving first"</span>
      <div class="segmented" role="group" aria-labelledby="arrival">
        <LeadButton end={none} label="Either end"/>
        <LeadButton end={End.front} label="Locomotive"/>
        <LeadButton end={End.rear} label="Wagons"/>
      </div>
    </div>
  </div>
}

view Destination() {
  others = document.yard.track_ids().filter(id => not plan.quays.has(id))

  <label>
    "Destination"
    <select
      value={plan.destination.map(id => Int(id))}
      on.change={if value is some(id) { plan.choose_destination(TrackId(id)) }}
    >
      if plan.destination is none { <option value="">"Choose a track"</option> }
      <TrackOptions label="Quays" ids={plan.quays}/>
      <TrackOptions label="Other tracks" ids={others}/>
    </select>
  </label>
}

view TrackOptions(label: Str, ids: [TrackId]) {
  if ids.is_empty() { return }
  <optgroup label={label}>
    for id in ids key Int(id) {
      <option value={Int(id)}>{document.yard.tracks[id].name}</option>
    }
  </optgroup>
}

view LeadButton(end: End?, label: Str) {
  <button aria-pressed={plan.lead == end} on.click={plan.choose_lead(end)}>{label}</button>
}

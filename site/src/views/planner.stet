// The side panel in which a move is asked for and read.
import /site/src/model/cut { CutId }
import /site/src/model/track { TrackId }
import /site/src/routing/advice { advise }
import /site/src/routing/dispatch { Hitch }
import /site/src/routing/move { End }
import /site/src/routing/wording { name_on_track }
import /site/src/state/document
import /site/src/state/plan { JobKind }
import ./move_card { MoveCard }

pub view Planner() {
  if plan.train is some(train) {
    <Request train={train}/>
    <Answer/>
  } else {
    <p class="empty">
      "There's no train yet. Edit the yard, lay some track and park a locomotive."
    </p>
  }
}

view Answer() {
  match plan.verdict {
    none if plan.is_done => <p class="alert success" role="status">"That job is done."</p>
    none if plan.errand is none => <p class="empty">"This yard has no wagons to fetch."</p>
    none => <p class="empty">"This yard has no quay. Choose any track as the destination."</p>
    some(:found(job)) => {
      <MoveCard job={job}/>
      <button class="done" on.click={plan.carry_out()}>
        if plan.kind == :deliver {
          "Mark as done, and leave the wagons there"
        } else {
          "Mark as done, and park the train there"
        }
      </button>
    }
    some(:already_there) => <p class="alert success">"The train is standing at its destination."</p>
    some(:refused(objection)) => <p class="alert warning">{objection.reason}</p>
    some(:no_route(hitch)) => <NoRoute hitch={hitch}/>
    some(:out_of_budget) => <p class="alert warning">
      "This yard has too many ways through it to try them all. A route may exist, but none was found."
    </p>
  }
}

view NoRoute(hitch: Hitch) {
  (some(scene), some(errand), some(goal)) = (plan.scene, plan.errand, plan.goal) else return
  found = advise(scene, errand, goal, hitch)

  <section class="no-route" role="status">
    <h2>"No route to {scene.yard.tracks[goal.track].name}"</h2>
    <p>{found.cause}</p>
    if not found.remedies.is_empty() {
      <h3>
        if found.remedies.size == 1 {
          "This would open one"
        } else {
          "Either of these would open one"
        }
      </h3>
      <ul>
        for remedy in found.remedies { <li>{remedy}</li> }
      </ul>
    }
  </section>
}

view Request(train: CutId) {
  <div class="request">
    <div class="choice">
      <span id="job">"Job"</span>
      <div class="segmented" role="group" aria-labelledby="job">
        for kind in JobKind.all {
          <button aria-pressed={plan.kind == kind} on.click={plan.choose_kind(kind)}>
            {kind.label}
          </button>
        }
      </div>
    </div>
    <label>
      "Train"
      <select value={Int(train)} on.change={plan.choose_train(CutId(value))}>
        for id in plan.trains key Int(id) {
          cut = document.yard.cuts[id]
          <option value={Int(id)}>"{cut.name}, {cut.length()} m"</option>
        }
      </select>
    </label>
    <Destination/>
    if plan.kind == :deliver and plan.wagon_count > 0 { <ToLeave train={train}/> }
    if plan.can_couple_on { <CoupleOn/> }
    if plan.kind == :fetch and plan.to_fetch is some(chosen) { <ToFetch chosen={chosen}/> }
    <div class="choice">
      <span id="arrival">"Arriving first"</span>
      <div class="segmented" role="group" aria-labelledby="arrival">
        if plan.kind != :deliver { <LeadButton end={none} label="Either end"/> }
        <LeadButton end={End.front} label="Locomotive"/>
        <LeadButton end={End.rear} label="Wagons"/>
      </div>
    </div>
  </div>
}

view Destination() {
  others = document.yard.track_ids().filter(id => not plan.quays.has(id))

  <label>
    "Destination"
    <select
      value={plan.destination.map(id => Int(id))}
      on.change={if value is some(id) { plan.choose_destination(TrackId(id)) }}
    >
      if plan.destination is none { <option value="">"Choose a track"</option> }
      <TrackOptions label="Quays" ids={plan.quays}/>
      <TrackOptions label="Other tracks" ids={others}/>
    </select>
  </label>
}

view ToLeave(train: CutId) {
  vehicles = document.yard.cuts[train].vehicles

  <label class="whole-row">
    "Wagons to leave"
    <select value={plan.to_leave} on.change={plan.choose_to_leave(value)}>
      for count in reverse 1..=plan.wagon_count {
        <option value={count}>
          if count == plan.wagon_count {
            "All of them"
          } else {
            "The last {count}, from {vehicles[vehicles.size - count].title()}"
          }
        </option>
      }
    </select>
  </label>
}

view CoupleOn() {
  <label class="whole-row">
    <input
      type="checkbox"
      role="switch"
      checked={plan.couples_on}
      on.change={plan.choose_to_couple_on(checked)}
    />
    "Couple on to what's there"
  </label>
}

view ToFetch(chosen: CutId) {
  <label class="whole-row">
    "Wagons to fetch"
    <select value={Int(chosen)} on.change={plan.choose_to_fetch(CutId(value))}>
      for id in plan.wagons key Int(id) {
        cut = document.yard.cuts[id]
        <option value={Int(id)}>
          "{name_on_track(document.yard, cut)}, on {document.yard.tracks[cut.track].name}"
        </option>
      }
    </select>
  </label>
}

view TrackOptions(label: Str, ids: [TrackId]) {
  if ids.is_empty() { return }
  <optgroup label={label}>
    for id in ids key Int(id) {
      <option value={Int(id)}>{document.yard.tracks[id].name}</option>
    }
  </optgroup>
}

view LeadButton(end: End?, label: Str) {
  <button aria-pressed={plan.lead == end} on.click={plan.choose_lead(end)}>{label}</button>
}

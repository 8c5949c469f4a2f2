// What the foreman has asked for, and the route that answers it.
import json { Json }
import storage
import /site/src/model/cut { CutId }
import /site/src/model/track { TrackId }
import /site/src/model/yard { Yard }
import /site/src/routing/dispatch { Errand, Verdict }
import /site/src/routing/move { End }
import /site/src/routing/scene { Scene }
import /site/src/routing/search { Goal }
import /site/src/routing/timeline
import ./document

pub table JobKind | label: Str {
  move            | "Move"
  deliver         | "Deliver"
  fetch           | "Fetch"
}

pub JobKind is Json

data Request is Json {
  train: CutId? = none,
  destination: TrackId? = none,
  lead: End? = none,
  kind: JobKind = :move,
  to_leave: Int? = none,  // If this is none, all the wagons are delivered.
  to_fetch: CutId? = none,
  couples_on: Bool = false,
  // The yard as the last Deliver or Fetch left it, until something else is asked for. Otherwise the
  // same request would at once get a card for other wagons.
  finished: Yard? = none,
}

live request = storage.slot("request", Request {})

pub live is_done = @request.value.finished == document.yard

pub live trains = document.yard.cut_ids().filter(id => document.yard.cuts[id].is_train())
pub live wagons = document.yard.cut_ids().filter(id => not document.yard.cuts[id].has_locomotive())
pub live quays = document.yard.track_ids().filter(id => document.yard.tracks[id].is_quay)

// Until something is chosen, or once it's been removed, the first train, the first quay and the
// first wagons stand in.
pub live train = @trains.first_where(id => @request.value.train == id) else @trains.first()

pub live destination = document.yard.tracks.keys()
    .first_where(id => @request.value.destination == id)
  else @quays.first()

pub live to_fetch = @wagons.first_where(id => @request.value.to_fetch == id) else @wagons.first()

pub live scene = @train.map(train_id => Scene(document.yard, train_id))
pub live wagon_count = @scene?.train.wagon_count() else 0

pub live to_leave = if @request.value.to_leave is some(count) and 0 < count < @wagon_count {
  count
} else {
  @wagon_count
}

pub live kind = @request.value.kind

pub live lead = if @kind == :deliver {
  some(@request.value.lead else End.rear)
} else {
  @request.value.lead
}

pub live can_couple_on = @kind == :deliver
  and @scene is some(scene)
  and @destination is some(track)
  and dispatch.can_couple_on(scene, track)

// The choice is kept while it isn't offered, but has no effect.
pub live couples_on = @can_couple_on and @request.value.couples_on

pub live errand = match @kind {
  :move => some(Errand.move)
  :deliver if @couples_on => some(Errand.couple_on(@to_leave))
  :deliver => some(Errand.deliver(@to_leave))
  :fetch => @to_fetch.map(id => Errand.fetch(id))
}

pub live goal = @destination.map(track => Goal { track, lead: @lead })
pub live verdict = if @is_done { none } else { answer(@scene, @errand, @goal) }
pub live job = if @verdict is some(:found(found)) { some(found) } else { none }
pub live legs = @job.map(found => timeline.legs_of(found)) else []

fn answer(start: Scene?, asked: Errand?, wanted: Goal?) -> Verdict? {
  dispatch.plan(try start, try asked, try wanted)
}

fn ask(alter: fn(edit Request)) {
  @request.change(it => {
    it.finished = none
    alter(edit it)
  })
}

pub fn choose_train(id: CutId) {
  is_another = @train != id
  ask(it => {
    it.train = id
    if is_another { it.to_leave = none }
  })
}

// Each kind of job has its own usual end first.
pub fn choose_kind(chosen: JobKind) {
  ask(it => {
    if it.kind != chosen { it.lead = none }
    it.kind = chosen
  })
}

pub fn choose_destination(id: TrackId) { ask(it => it.destination = id) }
pub fn choose_lead(end: End?) { ask(it => it.lead = end) }
pub fn choose_to_fetch(id: CutId) { ask(it => it.to_fetch = id) }
pub fn choose_to_couple_on(is_on: Bool) { ask(it => it.couples_on = is_on) }

pub fn choose_to_leave(count: Int) {
  is_all = count == @wagon_count
  ask(it => it.to_leave = if is_all { none } else { some(count) })
}

pub fn start_over() { ask(it => it = Request {}) }

// Leaves everything where the job ends, so that the next one can be planned from there.
pub fn carry_out() {
  after = copy @job?.last.yard else return

  // This is saved first, so that another tab never has the new yard without it.
  if @kind != :move { @request.change(it => it.finished = copy after) }
  document.change(yard => yard = after)
}

// What the foreman has asked for, and the route that answers it.
import json { Json }
import storage
import /site/src/model/cut { CutId }
import /site/src/model/track { TrackId }
import /site/src/routing/dispatch { Verdict }
import /site/src/routing/job { Job }
import /site/src/routing/move { End }
import /site/src/routing/search { Goal }
import /site/src/routing/timeline
import ./document

data Request is Json { train: CutId? = none, destination: TrackId? = none, lead: End? = none }

live request = storage.slot("request", Request {})

pub live trains = document.yard.cut_ids().filter(id => document.yard.cuts[id].is_train())
pub live quays = document.yard.track_ids().filter(id => document.yard.tracks[id].is_quay)

// Until something is chosen, or once it's been removed, the first train and the first quay stand
// in.
pub live train = @trains.first_where(id => @request.value.train == id) else @trains.first()

pub live destination = document.yard.tracks.keys()
    .first_where(id => @request.value.destination == id)
  else @quays.first()

pub live lead = @request.value.lead

pub live work = @train.map(train_id => Job(document.yard, train_id))
pub live goal = @destination.map(track => Goal { track, lead: @lead })
pub live outcome = answer(@work, @goal)
pub live shunt = if @outcome is some(:found(found)) { some(found) } else { none }
pub live legs = @shunt.map(found => timeline.legs_of(found)) else []

fn answer(job: Job?, wanted: Goal?) -> Verdict? { dispatch.plan(try job, :move, try wanted) }

pub fn choose_train(id: CutId) { @request.change(it => it.train = id) }
pub fn choose_destination(id: TrackId) { @request.change(it => it.destination = id) }
pub fn choose_lead(end: End?) { @request.change(it => it.lead = end) }
pub fn start_over() { @request.set(Request {}) }

// Leaves everything where the job ends, so that the next one can be planned from there.
pub fn carry_out() {
  after = @shunt?.last.yard else return
  document.change(yard => yard = after)
}

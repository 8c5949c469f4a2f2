// The yard that's open, which is saved in the browser at each change.
import storage
import extra/undo { History }
import widgets/toasts
import /site/src/drawing/layout { Layout }
import /site/src/model/examples { Example }
import /site/src/model/yard { Refusal, Yard }

var history = History<Yard>.new(max_steps: 200)

// Undo mustn't erase what another tab has done.
live saved = storage.slot("yard", Example.harbor.yard(), on.outside_change: @history.clear())

pub live yard = @saved.value
pub live drawn = Layout(@yard)
pub live can_undo = @history.can_undo()
pub live can_redo = @history.can_redo()

// Makes an edit as one step of the history. If it's refused, nothing changes and a toast says why.
pub fn make<R: Owned>(make_edit: fn(edit Yard) -> R fails Refusal) -> R? {
  var edited = copy @saved.value
  made = make_edit(edit edited) catch refusal {
    toasts.show(refusal.reason, kind: :warning)
    return none
  }

  if edited != @saved.value {
    @history.record(@saved.value)
    @saved.set(edited)
  }

  made
}

// The same, for an edit that has no result.
pub fn change(make_edit: fn(edit Yard) fails Refusal) {
  _ = make(it => {
    make_edit(edit it)
    true
  })
}

pub fn step_back() {
  var earlier = copy @saved.value
  if @history.undo(edit earlier) { @saved.set(earlier) }
}

pub fn step_forward() {
  var later = copy @saved.value
  if @history.redo(edit later) { @saved.set(later) }
}

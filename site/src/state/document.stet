// The yard that's open, which is saved in the browser at each change.
import storage
import extra/undo { History }
import widgets/toasts
import /site/src/drawing/layout { Layout }
import /site/src/model/examples { Example }
import /site/src/model/yard { Refusal, Yard }

pub const storage_key = "yard"

var history = History<Yard>.new(max_steps: 200)

// The yard as it would be if the drag that's under way ended now.
var draft: Yard? = none

live saved = storage.slot(storage_key, Example.harbor.yard(), on.outside_change: forget_edits())

pub live yard = @draft else @saved.value
pub live drawn = Layout(@yard)
pub live can_undo = @history.can_undo()
pub live can_redo = @history.can_redo()

// Whether the example is on show in place of a saved yard that can't be read.
pub live is_stand_in = @saved.is_unreadable and @saved.found is none

// Makes an edit as one step of the history. If it's refused, nothing changes and a toast says why.
pub fn make<R: Owned>(make_edit: fn(edit Yard) -> R fails Refusal) -> R? {
  var edited = copy @saved.value
  made = make_edit(edit edited) catch refusal {
    toasts.show(refusal.reason, kind: :warning)
    return none
  }

  if edited != @saved.value {
    @history.record(@saved.value)
    @saved.set(edited)
  }

  made
}

// The same, for an edit that has no result.
pub fn change(make_edit: fn(edit Yard) fails Refusal) {
  _ = make(it => {
    make_edit(edit it)
    true
  })
}

// Shows an edit without making it. If it's refused, the last one that wasn't stays on show.
pub fn preview(make_edit: fn(edit Yard) fails Refusal) {
  var edited = @saved.value
  make_edit(edit edited) catch _ { return }
  if edited != @yard { @draft = edited }
}

pub fn keep_preview() {
  edited = @draft.take() else return
  change(it => it = edited)
}

pub fn drop_preview() { @draft = none }

// Erases the saved text, so that no copy of it is put aside, and saves the yard that's on show.
pub fn save_afresh() {
  shown = copy @saved.value
  _ = Storage.set(:local, storage_key, none)
  @saved.set(shown)
}

// Neither Undo nor the end of a drag may erase what another tab has done.
fn forget_edits() {
  @history.clear()
  @draft = none
}

pub fn step_back() {
  var earlier = copy @saved.value
  if @history.undo(edit earlier) { @saved.set(earlier) }
}

pub fn step_forward() {
  var later = copy @saved.value
  if @history.redo(edit later) { @saved.set(later) }
}

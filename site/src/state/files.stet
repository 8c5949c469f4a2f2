// Opens other yards, and saves this one as a file.
import browser
import json
import widgets/dialog
import widgets/toasts
import /site/src/model/examples { Example }
import /site/src/model/inspection
import /site/src/model/yard { Yard }
import ./camera
import ./document
import ./editor
import ./plan

pub action open(yard: Yard) {
  skip if running

  // The browser keeps just one yard, and Undo doesn't outlast a reload.
  is_own_work =
    not document.yard.tracks.is_empty() and Example.all.all(it => it.yard() != document.yard)
  detail = "Only one yard is kept in this browser. To keep this one, save it to a file first."
  if is_own_work
      and not await dialog.confirm(
        "Replace {document.yard.name}?",
        detail: detail,
        accept: "Replace",
      ) {
    return
  }

  document.change(it => it = yard)
  plan.start_over()
  camera.show_all()
  editor.set_mode(:planning)
  if yard.tracks.is_empty() { editor.pick_up(:track) }
}

pub action open_file(file: File) {
  queue if running

  text = await Files.read_text(file)
  yard = inspection.read_yard(text else "") catch flaw {
    toasts.show(flaw.reason, kind: :error)
    return
  }

  open(yard)
}

pub fn save_file() {
  Files.download(File([json.encode(document.yard)], "{document.yard.name}.json"))
}

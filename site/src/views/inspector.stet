// The side panel while the yard is being edited.
import icons { Icon }
import /site/src/state/editor
import ./cut_form { CutForm }
import ./track_form { PointForm, TrackForm }
import ./yard_form { YardForm }

pub view Inspector() {
  if editor.selected is some(thing) {
    <div class="row">
      <button class="ghost" on.click={editor.select(none)}>
        <Icon name={icons.arrow_left}/>"Whole yard"
      </button>
      if thing is not :point(_) {
        <button class="end" on.click={editor.remove_selected()}>
          <Icon name={icons.trash_2}/>"Remove"
        </button>
      }
    </div>
  }
  match editor.selected {
    some(:track(id)) => <TrackForm key={Int(id)} id={id}/>
    some(:point(id)) => <PointForm key={Int(id)} id={id}/>
    some(:cut(id)) => <CutForm key={Int(id)} id={id}/>
    none => <YardForm/>
  }
}

// The warning about a saved yard that couldn't be read.
import /site/src/state/document
import /site/src/state/salvage

pub view Unreadable() {
  <div class="unreadable alert warning">
    <p>
      if document.is_stand_in {
        "Your saved yard couldn't be read, so this is an example."
      } else {
        "A yard that you saved earlier couldn't be read."
      }
    </p>
    <div class="row">
      <button class="small" on.click={salvage.save_file()}>"Save it as a file"</button>
      <button class="small" on.click={salvage.ask_to_discard()}>"Discard it"</button>
    </div>
  </div>
}

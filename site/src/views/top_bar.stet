// The page's title, and the commands for the whole yard.
import icons { Icon }
import uploads
import widgets/menus
import /site/src/model/examples { Example }
import /site/src/model/yard { Yard }
import /site/src/state/document
import /site/src/state/files
import /site/src/state/keys

pub view TopBar() {
  <header class="top dark">
    <h1><Icon name={icons.train_track}/><span>"Port Siding Move Finder"</span></h1>
    <YardMenu/>
    <uploads.FileButton
      class="ghost"
      aria-label="Open"
      accept=".json"
      multiple={false}
      on.files={for file in value { files.open_file(file) }}
    >
      <Icon name={icons.folder_open}/><span class="wide-only">"Open"</span>
    </uploads.FileButton>
    <button class="ghost" aria-label="Save" on.click={files.save_file()}>
      <Icon name={icons.download}/><span class="wide-only">"Save"</span>
    </button>
    <button
      class="ghost icon"
      aria-label="Undo"
      data-tip="Undo"
      disabled={not document.can_undo}
      on.click={keys.perform(:step_back)}
    >
      <Icon name={icons.undo_2}/>
    </button>
    <button
      class="ghost icon"
      aria-label="Redo"
      data-tip="Redo"
      disabled={not document.can_redo}
      on.click={keys.perform(:step_forward)}
    >
      <Icon name={icons.redo_2}/>
    </button>
    <button class="ghost icon" aria-label="Help" data-tip="Help" on.click={keys.perform(:help)}>
      <Icon name={icons.circle_question_mark}/>
    </button>
  </header>
}

view YardMenu() {
  <menus.Menu class="ghost" aria-label="New">
    view label() {
      <Icon name={icons.map}/><span class="wide-only">"New"</span>
    }
    <menus.MenuItem on.click={files.open(Yard("My yard"))}>"Empty yard"</menus.MenuItem>
    <hr/>
    for example in Example.all {
      <menus.MenuItem aria-label={example.title} on.click={files.open(example.yard())}>
        <span class="example">
          {example.title}<br/><small class="muted">{example.summary}</small>
        </span>
      </menus.MenuItem>
    }
  </menus.Menu>
}

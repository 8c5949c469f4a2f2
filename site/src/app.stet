import widgets/dialog
import widgets/tabs
import widgets/toasts
import widgets/tooltips
import ./state/document
import ./state/editor { Mode }
import ./state/files
import ./state/keys
import ./views/help { Help }
import ./views/inspector { Inspector }
import ./views/planner { Planner }
import ./views/player { Player }
import ./views/schematic { Schematic }
import ./views/toolbar { Toolbar }
import ./views/top_bar { TopBar }

view Page() {
  <div class="app" on.keydown={keys.press(event)}>
    <TopBar/>
    <main on.drop={for file in event.files { files.open_file(file) }}>
      <section class="board" aria-label="Yard">
        <Schematic/>
        if editor.mode == :editing { <Toolbar/> } else { <Player/> }
      </section>
      <SidePanel/>
    </main>
    if keys.shows_help { <Help/> }
    <dialog.ConfirmDialog/>
    <toasts.ToastList/>
    <tooltips.Tooltips/>
  </div>
}

view SidePanel() {
  <div class="side-panel">
    <tabs.Tabs
      id="mode"
      aria-label="Mode"
      items={Mode.all}
      selected={editor.mode}
      on.select={editor.set_mode(value)}
    >
      view label(mode) { {mode.label} }
    </tabs.Tabs>
    <tabs.Panel id="mode" class="stack">
      if document.is_unreadable {
        <p class="alert warning">"Your saved yard couldn't be read, so this is an example."</p>
      }
      match editor.mode {
        :planning => <Planner/>
        :editing => <Inspector/>
      }
    </tabs.Panel>
  </div>
}

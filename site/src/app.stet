import widgets/dialog
import widgets/tabs
import widgets/toasts
import widgets/tooltips
import ./state/document
import ./state/editor { Mode }
import ./state/files
import ./state/keys
import ./state/salvage
import ./views/help { Help }
import ./views/inspector { Inspector }
import ./views/planner { Planner }
import ./views/player { Player }
import ./views/schematic { Schematic }
import ./views/toolbar { Toolbar }
import ./views/top_bar { TopBar }
import ./views/unreadable { Unreadable }

// A yard that couldn't be read is only discarded once the foreman has confirmed it.
claim before salvage.discard() { dialog.confirm returned true }
claim before document.save_afresh() { dialog.confirm returned true }

view Page() {
  <div class="app" on.keydown={keys.press(event)}>
    <TopBar/>
    <main on.drop={for file in event.files { files.open_file(file) }}>
      <section class="board" aria-label="Yard">
        <Schematic/>
        if editor.mode == :editing { <Toolbar/> } else { <Player/> }
      </section>
      <SidePanel/>
    </main>
    if keys.shows_help { <Help/> }
    <dialog.ConfirmDialog/>
    <toasts.ToastList/>
    <tooltips.Tooltips/>
  </div>
}

view SidePanel() {
  <div class="side-panel">
    <tabs.Tabs
      id="mode"
      aria-label="Mode"
      items={Mode.all}
      selected={editor.mode}
      on.select={editor.set_mode(value)}
    >
      view label(mode) { {mode.label} }
    </tabs.Tabs>
    <tabs.Panel id="mode" class="stack">
      if salvage.is_offered { <Unreadable/> }
      match editor.mode {
        :planning => <Planner/>
        :editing => <Inspector/>
      }
    </tabs.Panel>
  </div>
}

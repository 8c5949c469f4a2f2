import widgets/tabs
import widgets/toasts
import widgets/tooltips
import ./state/editor { Mode }
import ./views/inspector { Inspector }
import ./views/planner { Planner }
import ./views/player { Player }
import ./views/schematic { Schematic }
import ./views/toolbar { Toolbar }
import ./views/top_bar { TopBar }

view Page() {
  <div class="app">
    <TopBar/>
    <main>
      <section class="board" aria-label="Yard">
        <Schematic/>
        if editor.mode == :editing { <Toolbar/> } else { <Player/> }
      </section>
      <SidePanel/>
    </main>
    <toasts.ToastList/>
    <tooltips.Tooltips/>
  </div>
}

view SidePanel() {
  <div class="side-panel">
    <tabs.Tabs
      id="mode"
      aria-label="Mode"
      items={Mode.all}
      selected={editor.mode}
      on.select={editor.set_mode(value)}
    >
      view label(mode) { {mode.label} }
    </tabs.Tabs>
    <tabs.Panel id="mode" class="stack">
      match editor.mode {
        :planning => <Planner/>
        :editing => <Inspector/>
      }
    </tabs.Panel>
  </div>
}

import icons { Icon }
import ./views/planner { Planner }
import ./views/player { Player }
import ./views/schematic { Schematic }

view Page() {
  <div class="app">
    <header class="top">
      <h1><Icon name={icons.train_track}/><span>"Port Siding Move Finder"</span></h1>
    </header>
    <main>
      <section class="board" aria-label="Yard"><Schematic/><Player/></section>
      <aside class="side-panel"><div class="stack"><Planner/></div></aside>
    </main>
  </div>
}

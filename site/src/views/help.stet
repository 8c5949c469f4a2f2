// Says how the page works.
import widgets/dialog
import widgets/shortcuts
import /site/src/state/keys

pub view Help() {
  <dialog.Dialog aria-label="How it works" on.close={keys.close_help()}>
    <div class="stack">
      <div class="row">
        <h2>"How it works"</h2>
        <button class="end" on.click={keys.close_help()}>"Close"</button>
      </div>
      <SwitchPicture/>
      <p>
        "A train can't go from one branch of a switch to the other. It has to run out onto the "
        "toe, and reverse. That takes its whole length, and the yard's clearance at each end."
      </p>
      <p>
        "The route is the one with the fewest reversals, and then the shortest. Parked wagons are "
        "never pushed aside, and any that stand within the clearance of a switch block it."
      </p>
      <p>
        "Move takes a whole train somewhere. Deliver leaves its wagons there, and if it has to, "
        "the locomotive runs round them on the way. It can also couple them on to wagons that are "
        "there already. Fetch couples to parked wagons first."
      </p>
      <h3>"Keys"</h3>
      <p>"On the schematic, the arrows move a cursor and Enter clicks. Zoom with +, - and 0."</p>
      <shortcuts.Sheet commands={keys.commands}/>
    </div>
  </dialog.Dialog>
}

view SwitchPicture() {
  <svg
    viewBox="0 0 400 110"
    role="img"
    aria-label="A train stands on the toe of a switch, clear of both branches"
  >
    <path class="room" d="M165 40H385"/>
    <path class="line" d="M15 40H385M15 88H70C115 88 115 40 165 40M385 32V48"/>
    <circle cx="165" cy="40" r="4"/>
    for x in [182, 230, 278] {
      <rect class="kind-hopper" x={x} y="33" width="45" height="14" rx="3"/>
    }
    <rect class="kind-locomotive" x="326" y="33" width="42" height="14" rx="3"/>
    <text x="55" y="28">"Right branch"</text>
    <text x="50" y="76">"Left branch"</text>
    <text x="275" y="70">"Toe, with room to reverse"</text>
  </svg>
}

import widgets/dialog
import widgets/shortcuts

import ../commands

pub view HelpDialog(on.close) {
  <dialog.Dialog class="help" aria-labelledby="help-title" on.close={on.close()}>
    <h2 id="help-title" tabindex="-1" autofocus>"How it works"</h2>
    <ol>
      <li>"Set the water level, and enter the ground, walls, drains and key buildings."</li>
      <li>"Drag sandbag lines from wall to wall, or up onto high ground."</li>
      <li>"Follow the red trails, and close each way in without running out of bags or time."</li>
    </ol>
    <h3>"The water"</h3>
    <p>
      "The sea spreads to all the ground below the water level that it can get to: round the ends of lines, between corners, along the map's edge, through buildings and either way through open drains. A building is protected only if none of it can be reached."
    </p>
    <p>
      "Open drains that have an end on the same square are joined, however high the ground is there. Drains that merely cross aren't, and a plugged one carries nothing. A drain's ends are at ground level, so water only goes in or out at one that's below the water level. Draw each run of drains all the way to the water."
    </p>
    <h3>"The bags"</h3>
    <p>
      "Bags are stacked in courses of 10 cm, up to the water level plus the safety margin, in a pyramid that's one bag wider at each course down. Each bag covers 30 cm of the line, so a meter takes 20 bags at 30 cm high, and 70 at 60 cm. A stack isn't trusted above 1.5 m."
    </p>
    <h3>"What's left out"</h3>
    <p>
      "Waves, rain, seepage and walls that give way. This is an aid to planning, and doesn't replace an engineer or an order to evacuate."
    </p>
    <h3>"Keys"</h3>
    <p>
      "On the map, the arrows move the cursor, faster with Shift. Enter starts a drag, and Enter again ends it."
    </p>
    <shortcuts.Sheet commands={commands.all}/>
    <footer><button class="primary" on.click={on.close()}>"Close"</button></footer>
  </dialog.Dialog>
}

import widgets/dialog
import widgets/shortcuts

import ../commands
import ../plan { spare_limits }

pub view HelpDialog(on.close) {
  <dialog.Dialog class="help" aria-labelledby="help-title" on.close={on.close()}>
    <h2 id="help-title" tabindex="-1" autofocus>"How it works"</h2>
    <ol>
      <li>"Set the water level, and enter the ground, walls, drains and key buildings."</li>
      <li>"Drag sandbag lines from wall to wall, or up onto high ground."</li>
      <li>"Follow the red trails, and close each way in without running out of bags or time."</li>
      <li>"Go and check each caution, which has a yellow diamond on the map."</li>
    </ol>
    <h3>"The water"</h3>
    <p>
      "The sea spreads to all the ground below the water level that it can get to: round the ends of lines, between corners, along the map's edge, through buildings and either way through open drains. A building is protected only if none of it can be reached."
    </p>
    <p>
      "Open drains that have an end on the same square are joined, however high the ground is there. Drains that merely cross aren't, and a plugged one carries nothing. A drain's ends are at ground level, so water only goes in or out at one that's below the water level. Draw each run of drains all the way to the water."
    </p>
    <p>
      "“Dry up to” and “Floods above” both give the highest sea that has no route to a building, with the bags stacked as they're planned."
    </p>
    <h3>"Cautions"</h3>
    <p>
      "The sea only starts at an edge that's at or below 0 m, and a wall that's exactly at the water level holds. A real town may not be so lucky, so a protected key building gets a caution for each of these:"
    </p>
    <ul>
      <li>
        <strong>"An open drain"</strong>
        " that would flood it if the sea were inside. Find out where the drain goes, or plug it."
      </li>
      <li>
        <strong>"A low edge"</strong>
        " of the map that's joined to it below the water level. Find out whether the sea can come from beyond."
      </li>
      <li>
        <strong>"A thin margin,"</strong>
        " if its “Dry up to” is below the water level plus the safety margin. One place where the sea would get over is marked, and others may be as low."
      </li>
    </ul>
    <p>
      "Cautions change no status, bag count or crew hours, but a plan that has any only “holds, with cautions”."
    </p>
    <h3>"Suggested lines"</h3>
    <p>
      "Put the key buildings in order, most important first. Drag one by its handle, or press Space on the handle, then the up and down arrows, and Space again."
    </p>
    <p>
      "“Keep my lines” adds stretches and plugs to yours, and “Start afresh” replaces your lines. Both keep the walls and the plugs, and only suggest what the pile and the crew can build. Going down the list, each building is protected if it can be, and one that's too costly is skipped. What's left goes to their full safety margins, in the same order. Then it's the fewest bags, and the fewest plugs. It's the best plan that was found, and may not be the best possible."
    </p>
    <p>
      "A suggestion is drawn in violet, with a ring round each drain to plug and a cross on each stretch that would go. A building that's left out shows what more it would take, or “No line can protect it” if it would flood with every drain plugged and bags everywhere. If the pile can't cover the whole plan with that building protected, it also shows how many bags the pile is short. Add those to the pile and ask again before you accept, and if the crew has the time, that building or a higher one that was left out is protected. Nothing changes until you accept, which is one step to undo. Any change to the plan drops the suggestion."
    </p>
    <h3>"The bags"</h3>
    <p>
      "Bags are stacked in courses of 10 cm, up to the water level plus the safety margin, in a pyramid that's one bag wider at each course down. Each bag covers 30 cm of the line, so a meter takes 20 bags at 30 cm high, and 70 at 60 cm. A stack isn't trusted above 1.5 m."
    </p>
    <p>
      "“Spare bags”, under “What you have”, adds from {spare_limits.low} to {spare_limits.high}% for bags that burst or go astray. Each stretch gets that share on top, rounded up to a whole bag, and the total is the sum of the stretches. Spares come from the pile, and take the crew as long as any other bag, so the crew hours, the verdict, “If the forecast changes” and the suggestions all allow for them. They make no stack taller or wider, and a plug takes no longer."
    </p>
    <h3>"What's left out"</h3>
    <p>
      "Waves, rain, seepage and walls that give way. This is an aid to planning, and doesn't replace an engineer or an order to evacuate."
    </p>
    <h3>"Keys"</h3>
    <p>
      "On the map, the arrows move the cursor, faster with Shift. Enter starts a drag, and Enter again ends it."
    </p>
    <shortcuts.Sheet commands={commands.all}/>
    <footer><button class="primary" on.click={on.close()}>"Close"</button></footer>
  </dialog.Dialog>
}

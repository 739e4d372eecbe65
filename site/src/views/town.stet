// The lists of buildings and drains.
import extra/sortable { Sortable }

import ../editor
import ../exposure { Exposure }
import ../plan { Drain }
import ../priority
import ../results
import ../units

fn detail(exposure: Exposure) -> Text {
  match exposure {
    :dry_up_to(level) => "Dry up to a sea of {units.meters(level)}"
    :water_up_to(depth, _) => "Water up to {units.meters(depth)} deep"
    :no_sea => "There's no sea to check against"
  }
}

pub view KeyBuildings() {
  // The list is only given what seldom changes, since it's slow to redraw.
  live order =
    priority.order(editor.plan.buildings).map(index => (index, editor.plan.buildings[index].name))

  <section class="card stack" aria-labelledby="buildings-title">
    <h2 id="buildings-title">"Key buildings"</h2>
    <Sortable
      class="buildings"
      label="Key buildings, most important first"
      items={@order}
      id={((index, _)) => index}
      name={((_, name)) => name}
      by_handle_only
      on.move={editor.change(it => priority.move(edit it.buildings, value.id, value.to.index))}
    >
      view row(item) { <KeyBuilding index={item.0}/> }
    </Sortable>
    <small class="muted">
      if @order.size > 1 {
        "The most important come first. "
        <span class="screen-only">"Move one up or down by its handle. "</span>
      }
      if editor.plan.buildings.is_empty() {
        "There are none yet. "
        <span class="screen-only">"Draw one with the Building tool."</span>
      } else {
        <span class="screen-only">
          "To mark a building, click it on the map and turn on “Must stay dry”."
        </span>
      }
    </small>
  </section>
}

view KeyBuilding(index: Size) {
  building = editor.plan.buildings.get(index) else return

  <div>
    <button class="plain name" on.click={editor.select(:building(index))}>{building.name}</button>
    <small class="muted">{detail(results.exposures[index])}</small>
    if results.exposures[index] is :water_up_to(_, safe) {
      <small class="muted">"Floods above a sea of {units.meters(safe)}"</small>
    }
  </div>
  match results.outcome.statuses[index] {
    :protected => <span class="badge success">"Protected"</span>
    :flooded => <span class="badge danger">"Flooded"</span>
    :unknown => <span class="badge">"Not known"</span>
  }
}

// A drain that seems harmless may only have had its outfall drawn on the bank.
fn flow_in(drain: Drain) -> Str {
  flood = results.outcome.flood
  own = [drain.grate, drain.outfall].count(end => flood.is_wet(end.square()))
  joined = flood.terrain.network_at(drain.grate.square()).count(end => flood.is_wet(end))
  match (own, joined) {
    (_, 0) => "The sea doesn't reach either end"
    (1, 1) => "One end is above the water"
    (0, 1) => "The sea is in it, but both ends are above the water"
    else => "The sea runs through it"
  }
}

pub view Drains() {
  if editor.plan.drains.is_empty() { return }

  <section class="card stack" aria-labelledby="drains-title">
    <h2 id="drains-title">"Drains"</h2>
    <ul class="roll drains">
      for index, drain in editor.plan.drains key index {
        <li>
          <div>
            <button class="plain name" on.click={editor.select(:drain(index))}>{drain.name}</button>
            if not drain.is_plugged { <small class="muted">{flow_in(drain)}</small> }
          </div>
          <label>
            <span class="muted">
              if drain.is_plugged { "Plugged" } else { "Open" }
            </span>
            <input
              type="checkbox"
              role="switch"
              aria-label="{drain.name} is plugged"
              checked={drain.is_plugged}
              on.change={editor.change(it => it.drains[index].is_plugged = checked)}
            />
          </label>
        </li>
      }
    </ul>
  </section>
}

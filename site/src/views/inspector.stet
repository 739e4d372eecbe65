// The strip under the map. It edits what's selected, or else explains the tool and sets it up.
import icons { Icon }

import ../brush { Brush, Effect, radius_limits }
import ../editor
import ../gesture { Tool }
import ../priority
import ../results
import ../things { Thing }
import ../units
import ./fields { HeightField, NameField }

table hint(tool: Tool) -> Str {
  :sandbags => "Drag to lay a stretch of sandbags. Start at the end of a line to carry it on, or click anything to select it."
  :adjust   => "Drag a handle or a building to move it. A small handle adds a bend, and bare ground pans the map."
  :building => "Drag from corner to corner to add a building that matters, or click one to mark it."
  :drain    => "Drag from a drain's grate to its outfall, or click one to plug it."
  :wall     => "Drag to add a wall that's already standing. Its top is measured from sea level."
  :ground   => "Drag to:"
}

pub view Inspector(on.enter_heights) {
  <div class="inspector" tabindex="-1">
    if editor.selected is some(thing) {
      <Selected key={thing} thing={thing}/>
      <button class="ghost danger last" on.click={editor.remove_selected()}>
        <Icon name={icons.trash_2}/>"Remove"
      </button>
    } else {
      <p class="muted">{hint(editor.toolbox.tool)}</p>
      match editor.toolbox.tool {
        :wall => <HeightField
          label="Top of new walls"
          height={editor.toolbox.wall_top}
          on.change={editor.set_wall_top(value)}
        />
        :ground => {
          <BrushOptions brush={editor.toolbox.brush}/>
          <button class="last" on.click={on.enter_heights()}>"Enter heights…"</button>
        }
        else => {}
      }
    }
  </div>
}

view Selected(thing: Thing) {
  match thing {
    :stretch(line, position) => <StretchSummary line={line} position={position}/>
    :wall(index) => <WallFields index={index}/>
    :building(index) => <BuildingFields index={index}/>
    :drain(index) => <DrainFields index={index}/>
  }
}

view StretchSummary(line: Size, position: Size) {
  stretch = results.estimate.stretch(line, position) else return

  <p>
    <strong>"Stretch {stretch.place.name()}"</strong>
    " is {units.distance(stretch.length)} long and up to {units.meters(stretch.height())} high, and takes "
    <strong>{units.bags(stretch.bags)}</strong>
    "."
  </p>
}

view WallFields(index: Size) {
  wall = editor.plan.walls.get(index) else return

  <HeightField
    label="Top of this wall"
    height={wall.top}
    on.change={editor.change(it => it.walls[index].top = value)}
  />
  <p class="muted">
    if wall.top < editor.plan.forecast {
      "It's below the water level."
    } else {
      "It's high enough for the forecast."
    }
  </p>
}

view BuildingFields(index: Size) {
  building = editor.plan.buildings.get(index) else return

  <NameField
    label="Building's name"
    name={building.name}
    on.change={editor.change(it => it.buildings[index].name = value)}
  />
  <label>
    <input
      type="checkbox"
      role="switch"
      checked={building.matters}
      on.change={editor.change(it => priority.mark(edit it.buildings, index, checked))}
    />
    "Must stay dry"
  </label>
}

view DrainFields(index: Size) {
  drain = editor.plan.drains.get(index) else return

  <NameField
    label="Drain's name"
    name={drain.name}
    on.change={editor.change(it => it.drains[index].name = value)}
  />
  <label>
    <input
      type="checkbox"
      role="switch"
      checked={drain.is_plugged}
      on.change={editor.change(it => it.drains[index].is_plugged = checked)}
    />
    "Plugged"
  </label>
}

view BrushOptions(brush: Brush) {
  <div class="segmented" role="group" aria-label="Brush">
    for effect in Effect.all {
      <button
        aria-pressed={brush.effect == effect}
        on.click={editor.set_brush(Brush { ..editor.toolbox.brush, effect })}
      >
        {effect.label}
      </button>
    }
  </div>
  if brush.effect == :set {
    <HeightField
      label="Height"
      height={brush.height}
      on.change={editor.set_brush(Brush { ..editor.toolbox.brush, height: value })}
    />
  }
  <label class="field">
    "Size"
    <input
      type="range"
      min={radius_limits.low}
      max={radius_limits.high}
      value={brush.radius}
      on.input={editor.set_brush(Brush { ..editor.toolbox.brush, radius: value })}
    />
  </label>
}

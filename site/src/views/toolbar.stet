import icons { Icon }

import ../editor
import ../gesture { Tool }
import ../surge

table icon(tool: Tool) -> icons.Drawing {
  :sandbags => icons.pen_line
  :adjust   => icons.mouse_pointer_2
  :building => icons.house
  :drain    => icons.circle_dot
  :wall     => icons.brick_wall
  :ground   => icons.mountain
}

pub view Toolbar() {
  <div class="toolbar">
    <div class="segmented tools" role="group" aria-label="Tools">
      for tool in Tool.all {
        <button
          aria-pressed={editor.toolbox.tool == tool}
          aria-keyshortcuts={tool.key}
          on.click={editor.pick_tool(tool)}
        >
          <Icon name={icon(tool)}/>
          {tool.label}
        </button>
      }
    </div>
    <div class="row end">
      <button class="ghost" disabled={surge.play.running} on.click={surge.play()}>
        <Icon name={icons.play}/>"Play the surge"
      </button>
      <button
        class="ghost icon"
        aria-label="Undo"
        data-tip="Undo"
        disabled={not editor.can_undo}
        on.click={editor.undo()}
      >
        <Icon name={icons.undo_2}/>
      </button>
      <button
        class="ghost icon"
        aria-label="Redo"
        data-tip="Redo"
        disabled={not editor.can_redo}
        on.click={editor.redo()}
      >
        <Icon name={icons.redo_2}/>
      </button>
    </div>
  </div>
}

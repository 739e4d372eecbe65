// The map, and the pointer and keys that work on it.
import extra/zoomable { Zoomable }

import ../editor
import ../geometry { map_height, map_width, unit }
import ../grid { Point, Square, columns, nearest_point, rows }
import ../results
import ../surge
import ../things
import ../units
import ./cautions { CautionSigns }
import ./landscape { Ground, ScaleBar, Water }
import ./leaks { Leaks }
import ./marks { Cursor, Grips, Selection }
import ./settling
import ./suggestion { SuggestedWorks }
import ./works { BuildingShape, DrainShape, Sandbags, StretchLabels, Walls }

// The square that the pointer is over, or that the arrow keys have moved to.
var cursor: Point? = none

// The pointer that's making the drag. It's none if the keys are.
var holder: Int? = none

// Where that pointer went down, until it has moved far enough to mean a drag and not a click.
var pressed_at: (F64, F64)? = none
const slack_pixels = 5.0

pub view TownMap() {
  <div class="frame">
    <Zoomable label="Zoom and pan the map" most={4.0}>
      <svg
        id="map"
        viewBox="0 0 {map_width} {map_height}"
        role="application"
        aria-label="Map"
        tabindex="0"
        aria-description="The arrow keys move the cursor. Enter starts a drag, and Enter again ends it."
        data-tool={editor.toolbox.tool.name}
        on.pointerdown={await press(event)}
        on.pointermove={follow(event)}
        on.pointerup={if event.id == @holder { release() }}
        on.pointercancel={editor.cancel_drag()}
        on.pointerleave={if not editor.is_dragging { @cursor = none }}
        on.keydown={press_key(event)}
        on.blur={editor.cancel_drag()}
      >
        <Layers/>
      </svg>
    </Zoomable>
    if @cursor is some(point) {
      <output aria-label="Under the cursor">{readout(point.square())}</output>
    }
  </div>
}

view Layers() {
  <Ground ground={results.ground}/>
  <Water flood={results.outcome.flood} ground={results.ground} front={surge.front}/>
  <ScaleBar square_width={editor.plan.square_width}/>
  if editor.selected is some(thing) { <Selection plan={editor.plan} thing={thing}/> }
  <Walls walls={editor.plan.walls} level={editor.plan.forecast}/>
  <Sandbags stretches={results.estimate.stretches}/>
  for i, building in editor.plan.buildings key i {
    <BuildingShape
      building={building}
      status={surge.status_so_far(building, results.outcome.statuses[i])}
    />
  }
  if surge.front is none { <Leaks/> }
  for i, drain in editor.plan.drains key i { <DrainShape drain={drain}/> }
  <StretchLabels stretches={results.estimate.stretches}/>
  <SuggestedWorks/>
  if surge.front is none { <CautionSigns/> }
  if editor.toolbox.tool == :adjust { <Grips grips={things.grips(editor.plan)}/> }
  if @cursor is some(point) { <Cursor point={point} toolbox={editor.toolbox}/> }
}

fn readout(square: Square) -> Text {
  ground = "Ground {units.meters(results.ground[square])}"
  if not results.outcome.flood.is_wet(square) { return "{ground}, dry" }
  "{ground}, under {units.meters(editor.plan.forecast - results.ground[square])} of water"
}

fn point_under(event: PointerEvent) -> Point {
  x = (event.x / event.width * map_width / unit).to_int_clamped(0, columns)
  y = (event.y / event.height * map_height / unit).to_int_clamped(0, rows)
  nearest_point(x, y)
}

fn press(event: PointerEvent) {
  if event.button != 0 { return }

  // A second finger is more likely a pinch or a resting hand than a wish to draw.
  if editor.is_dragging and @holder is some(id) and id != event.id { return editor.cancel_drag() }

  point = point_under(event)
  @cursor = point
  is_panning = is_for_panning(point)
  if not is_panning { event.stop_propagation() }
  await settling.leave_field()
  if is_panning { return editor.let_go() }

  (@holder, @pressed_at) = (event.id, (event.x, event.y))
  editor.begin_drag(point)
}

// With the Adjust tool, a press on bare ground is left to the frame, which pans and pinches.
fn is_for_panning(point: Point) -> Bool {
  editor.toolbox.tool == :adjust
    and things.thing_at(editor.plan, point) is none
    and things.grip_at(editor.plan, point) is none
}

fn follow(event: PointerEvent) {
  if editor.is_dragging and event.id != @holder { return }
  if @pressed_at is some((x, y)) and (event.x - x).hypot(event.y - y) < slack_pixels { return }
  @pressed_at = none
  move_cursor(point_under(event))
}

fn move_cursor(point: Point) {
  if @cursor == point { return }
  @cursor = point
  editor.drag_to(point)
}

fn release() {
  (@holder, @pressed_at) = (none, none)
  editor.end_drag()
}

fn press_key(event: KeyEvent) {
  if event.ctrl or event.meta or event.alt { return }
  here = @cursor else nearest_point(columns / 2, rows / 2)
  step = if event.shift { 5 } else { 1 }
  match event.key {
    "ArrowLeft" => move_cursor(nearest_point(here.x - step, here.y))
    "ArrowRight" => move_cursor(nearest_point(here.x + step, here.y))
    "ArrowUp" => move_cursor(nearest_point(here.x, here.y - step))
    "ArrowDown" => move_cursor(nearest_point(here.x, here.y + step))
    "Enter" | " " => if not event.repeat { start_or_end_drag(here) }
    else => return
  }

  event.prevent_default()
  event.stop_propagation()
}

fn start_or_end_drag(point: Point) {
  if editor.is_dragging { return release() }
  (@cursor, @holder) = (point, none)
  editor.begin_drag(point)
}

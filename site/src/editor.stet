// The plan that's being edited, and the ways to change it.
import storage
import extra/undo

import ./brush { Brush }
import ./gesture { Gesture, Tool, Toolbox }
import ./grid { Height, Point }
import ./plan { Plan, WaterLevel, forecast_limits }
import ./things { Thing }
import ./towns

live saved = storage.slot("plan", towns.saltby(), on.outside_change: forget_history())
var history = undo.History<Plan>.new(max_steps: 200)
pub var toolbox = Toolbox {}

// These three refer to the saved plan, so whatever replaces that has to see to them.
var gesture: Gesture? = none
var selection: Thing? = none
var trial_forecast: WaterLevel? = none  // It's under the slider's thumb, which hasn't been let go.

// The plan and the selection as they're shown, with any change that's under way.
pub live plan = if @gesture is some(gesture) {
  gesture.draft
} else {
  Plan { ..@saved.value, forecast: @trial_forecast else @saved.value.forecast }
}

pub live selected = if @gesture is some(gesture) { gesture.thing } else { @selection }

pub live saved_plan = @saved.value
pub live is_unreadable = @saved.is_unreadable
pub live is_dragging = @gesture is not none
pub live can_undo = @history.can_undo()
pub live can_redo = @history.can_redo()

// The top of the slider and the chart, which holds still while the slider is dragged.
pub live highest_forecast = if @saved.value.forecast > 350 { forecast_limits.high } else { 350 }

// Makes a change as one step that can be undone, and saves it.
pub fn change(make_change: fn(edit Plan)) {
  var next = copy @saved.value
  make_change(edit next)
  (@gesture, @trial_forecast) = (none, none)
  if next == @saved.value { return }
  @history.record(@saved.value)
  @saved.set(next)
}

pub fn try_forecast(level: WaterLevel) { @trial_forecast = level }

// A slider that's let go where it started reports no change, though it may differ from the
// forecast.
pub fn keep_forecast() {
  if @trial_forecast.take() is some(level) { change(it => it.forecast = level) }
}

pub fn pick_tool(tool: Tool) {
  let_go()
  @toolbox.tool = tool
}

pub fn set_wall_top(top: Height) { @toolbox.wall_top = top }
pub fn set_brush(brush: Brush) { @toolbox.brush = brush }

pub fn begin_drag(at: Point) { @gesture = Gesture(@saved.value, @toolbox, at) }

pub fn drag_to(point: Point) {
  if edit @gesture is some(gesture) { gesture.move(point) }
}

pub fn end_drag() {
  ended = @gesture.take() else return
  change(it => it = ended.draft)
  @selection = ended.thing
}

pub fn cancel_drag() { @gesture = none }

pub fn select(thing: Thing) {
  let_go()
  @selection = thing
}

pub fn remove_selected() {
  if @is_dragging { return }
  thing = @selection.take() else return
  change(it => things.remove(edit it, thing))
}

// In the middle of a drag, Undo takes back just the drag.
pub fn undo() {
  if @is_dragging { return cancel_drag() }
  var earlier = copy @saved.value
  if @history.undo(edit earlier) { restore(earlier) }
}

pub fn redo() {
  var later = copy @saved.value
  if @history.redo(edit later) { restore(later) }
}

fn restore(version: Plan) {
  let_go()
  @saved.set(version)
}

pub fn let_go() { (@gesture, @selection, @trial_forecast) = (none, none, none) }

// Another tab has saved, and Undo would erase its work.
fn forget_history() {
  let_go()
  @history.clear()
}

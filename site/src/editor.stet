// The plan that's being edited, and the ways to change it.
import storage
import extra/undo
import ./plan { Plan, WaterLevel }
import ./towns

live saved = storage.slot("plan", towns.saltby(), on.outside_change: forget_history())
var history = undo.History<Plan>.new(max_steps: 200)

// The forecast under the slider's thumb, until that's let go.
var trial_forecast: WaterLevel? = none

// The plan as it's shown, with any change that's under way.
pub live plan = Plan { ..@saved.value, forecast: @trial_forecast else @saved.value.forecast }

// The top of the slider and the chart, which holds still while the slider is dragged.
pub live highest_forecast = if @saved.value.forecast > 350 { 1000 } else { 350 }

// Makes a change as one step that can be undone, and saves it.
pub fn change(make_change: fn(edit Plan)) {
  @trial_forecast = none
  var next = copy @saved.value
  make_change(edit next)
  if next == @saved.value { return }
  @history.record(@saved.value)
  @saved.set(next)
}

pub fn try_forecast(level: WaterLevel) { @trial_forecast = level }

// Undo would erase the work of the tab that saved.
fn forget_history() { @history.clear() }

import ../editor
import ../plan { forecast_limits, freeboard_limits }
import ../units
import ./fields { MetersField }

pub view Forecast() {
  <section class="card stack" aria-label="Forecast">
    <div class="pair">
      <MetersField
        label="Water level"
        centimeters={editor.plan.forecast}
        limits={forecast_limits}
        on.change={editor.change(it => it.forecast = value)}
      />
      <MetersField
        label="Safety margin"
        centimeters={editor.plan.freeboard}
        limits={freeboard_limits}
        on.change={editor.change(it => it.freeboard = value)}
      />
    </div>
    <input
      type="range"
      aria-label="Try a water level"
      aria-valuetext={units.meters(editor.plan.forecast)}
      min={forecast_limits.low}
      max={editor.highest_forecast}
      step="5"
      value={editor.plan.forecast}
      on.input={editor.try_forecast(value)}
      on.pointerup={editor.keep_forecast()}
      on.pointercancel={editor.keep_forecast()}
      on.change={editor.change(it => it.forecast = value)}
    />
    <small class="muted">
      "Above normal sea level. Bags are stacked to {units.meters(editor.plan.crest())}."
    </small>
  </section>
}

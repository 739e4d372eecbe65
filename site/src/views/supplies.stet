// The fields for the pile, the crew and the time.
import ../editor
import ../estimate
import ../plan { crew_limits, hours_limits, pile_limits, rate_limits, spare_limits }
import ./fields { CountField }

pub view SupplyFields() {
  supplies = editor.plan.supplies

  <section class="card stack" aria-labelledby="supplies-title">
    <h2 id="supplies-title">"What you have"</h2>
    <div class="pair">
      <CountField
        label="Bags in the pile"
        count={supplies.bags}
        limits={pile_limits}
        on.change={editor.change(it => it.supplies.bags = value)}
      />
      <CountField
        label="Hours until the surge"
        count={supplies.hours_left}
        limits={hours_limits}
        on.change={editor.change(it => it.supplies.hours_left = value)}
      />
      <CountField
        label="People in the crew"
        count={supplies.crew}
        limits={crew_limits}
        on.change={editor.change(it => it.supplies.crew = value)}
      />
      <CountField
        label="Bags an hour each"
        count={supplies.bags_per_hour}
        limits={rate_limits}
        on.change={editor.change(it => it.supplies.bags_per_hour = value)}
      />
      <CountField
        label="Spare bags"
        count={supplies.spare_percent}
        limits={spare_limits}
        unit="%"
        on.change={editor.change(it => it.supplies.spare_percent = value)}
      />
    </div>
    <small class="muted">
      "The rate covers filling, carrying and laying. Plugging a drain takes {estimate.hours_to_plug} crew hours, and no bags. Spares allow for bags that burst or go astray."
    </small>
  </section>
}

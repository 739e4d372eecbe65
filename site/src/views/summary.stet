// The answer at a glance, and the supplies that it's measured against.
import icons { Icon }

import ../editor
import ../estimate
import ../plan { Plan, Supplies, crew_limits, hours_limits, pile_limits, rate_limits, spare_limits }
import ../results
import ../review { Review, Verdict }
import ../units
import ./fields { CountField }

table icon(verdict: Verdict) -> icons.Drawing {
  :holds  => icons.shield_check
  :floods => icons.waves
  else    => icons.triangle_alert
}

// A headline, and a sentence on what to do about it.
pub fn wording(plan: Plan, reviewed: Review) -> (Text, Text) {
  marked = plan.buildings.count(building => building.matters)
  flooded = review.count_marked(plan, reviewed.outcome, :flooded)
  left_over = plan.supplies.bags - reviewed.estimate.bags
  late = reviewed.effort.elapsed_tenths - plan.supplies.hours_left * 10
  match reviewed.verdict {
    :no_sea => ("This map has no sea", "Lower the ground at an edge of the map to 0 m or below.")
    :nothing_marked =>
      ("No building is marked", "Add the ones that must stay dry with the Building tool.")
    :floods => (
      "{flooded} of {marked.with_noun("key building")} flooded",
      "Follow the red trails, and close each way in.",
    )
    :short_of_bags => (
      "{units.bags(-left_over)} short",
      "The lines would hold, but the pile won't build them. Try shorter lines, or higher ground.",
    )
    :short_of_time => (
      "{units.tenths(late)} hours too late",
      "The lines would hold, but the crew can't finish them before the surge.",
    )
    :holds_with_cautions => (
      "The plan holds, with cautions",
      "It has {units.bags(left_over)} left over, but check each caution below before you rely on it.",
    )
    :holds =>
      ("The plan holds", "Every key building is protected, with {units.bags(left_over)} left over.")
  }
}

// What's said by a total of bags.
pub fn spares_remark(supplies: Supplies) -> Text? {
  if supplies.spare_percent == 0 { none } else { "Includes {supplies.spare_percent}% spare" }
}

pub view Summary() {
  (headline, advice) = wording(editor.plan, results.reviewed)
  supplies = editor.plan.supplies

  <section class="card summary" aria-label="Summary">
    <div class="verdict" data-verdict={results.verdict.name} role="status">
      <Icon name={icon(results.verdict)}/>
      <div><h2>{headline}</h2><p>{advice}</p></div>
    </div>
    <dl class="gauges">
      <Gauge
        label="Sandbags"
        figure={results.estimate.bags.with_commas()}
        note="of {supplies.bags.with_commas()} in the pile"
        used={results.estimate.bags}
        limit={supplies.bags}
        remark={spares_remark(supplies)}
      />
      <Gauge
        label="Crew hours"
        figure={units.tenths(results.effort.crew_tenths)}
        note="{units.tenths(results.effort.elapsed_tenths)} of {supplies.hours_left} h, with {supplies.crew.with_noun("person", "people")}"
        used={results.effort.elapsed_tenths}
        limit={supplies.hours_left * 10}
      />
    </dl>
  </section>
}

view Gauge(label: Str, figure: Str, note: Str, used: Int, limit: Int, remark: Text? = none) {
  <div class.over={used > limit}>
    <dt>{label}</dt>
    <dd class="figure">{figure}</dd>
    <dd class="track" aria-hidden="true">
      <span style.width="{min(used * 100 / max(limit, 1), 100)}%"></span>
    </dd>
    <dd class="note">{note}</dd>
    if remark is some(words) { <dd class="note">{words}</dd> }
  </div>
}

pub view SupplyFields() {
  supplies = editor.plan.supplies

  <section class="card stack" aria-labelledby="supplies-title">
    <h2 id="supplies-title">"What you have"</h2>
    <div class="pair">
      <CountField
        label="Bags in the pile"
        count={supplies.bags}
        limits={pile_limits}
        on.change={editor.change(it => it.supplies.bags = value)}
      />
      <CountField
        label="Hours until the surge"
        count={supplies.hours_left}
        limits={hours_limits}
        on.change={editor.change(it => it.supplies.hours_left = value)}
      />
      <CountField
        label="People in the crew"
        count={supplies.crew}
        limits={crew_limits}
        on.change={editor.change(it => it.supplies.crew = value)}
      />
      <CountField
        label="Bags an hour each"
        count={supplies.bags_per_hour}
        limits={rate_limits}
        on.change={editor.change(it => it.supplies.bags_per_hour = value)}
      />
      <CountField
        label="Spare bags"
        count={supplies.spare_percent}
        limits={spare_limits}
        unit="%"
        on.change={editor.change(it => it.supplies.spare_percent = value)}
      />
    </div>
    <small class="muted">
      "The rate covers filling, carrying and laying. Plugging a drain takes {estimate.hours_to_plug} crew hours, and no bags. Spares allow for bags that burst or go astray."
    </small>
  </section>
}

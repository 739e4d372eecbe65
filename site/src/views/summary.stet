// The answer at a glance: the verdict, the bags and the crew hours.
import icons { Icon }

import ../editor
import ../results
import ../review { Verdict }
import ../units
import ./wording

table icon(verdict: Verdict) -> icons.Drawing {
  :holds  => icons.shield_check
  :floods => icons.waves
  else    => icons.triangle_alert
}

pub view Summary() {
  (headline, advice) = wording.verdict(editor.plan, results.reviewed)
  supplies = editor.plan.supplies

  <section class="card summary" aria-label="Summary">
    <div class="verdict" data-verdict={results.verdict.name} role="status">
      <Icon name={icon(results.verdict)}/>
      <div><h2>{headline}</h2><p>{advice}</p></div>
    </div>
    <dl class="gauges">
      <Gauge
        label="Sandbags"
        figure={results.estimate.bags.with_commas()}
        note="of {supplies.bags.with_commas()} in the pile"
        used={results.estimate.bags}
        limit={supplies.bags}
        remark={wording.spares_remark(supplies)}
      />
      <Gauge
        label="Crew hours"
        figure={units.tenths(results.effort.crew_tenths)}
        note="{units.tenths(results.effort.elapsed_tenths)} of {supplies.hours_left} h, with {supplies.crew.with_noun("person", "people")}"
        used={results.effort.elapsed_tenths}
        limit={supplies.hours_left * 10}
      />
    </dl>
  </section>
}

view Gauge(label: Str, figure: Str, note: Str, used: Int, limit: Int, remark: Text? = none) {
  <div class.over={used > limit}>
    <dt>{label}</dt>
    <dd class="figure">{figure}</dd>
    <dd class="track" aria-hidden="true">
      <span style.width="{min(used * 100 / max(limit, 1), 100)}%"></span>
    </dd>
    <dd class="note">{note}</dd>
    if remark is some(words) { <dd class="note">{words}</dd> }
  </div>
}

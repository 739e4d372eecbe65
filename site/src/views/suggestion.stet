// A suggestion, both as a layer of the map and as a card with what the whole plan would come to.
import ../advice { Fate, Mode, Suggestion }
import ../estimate { Effort }
import ../geometry
import ../plan { Plan, line_letter }
import ../priority
import ../suggesting { Reply }
import ../units
import ./wording { in_a_sentence }

pub view SuggestedWorks() {
  if not suggesting.is_current { return }

  reply = suggesting.reply else return
  :suggested(suggestion, _) = reply.advice.answer else return
  replaced = if reply.advice.mode == :afresh {
    reply.asked.lines.flat_map(line => line.spans())
  } else {
    []
  }

  <g class="suggested">
    for i, span in replaced key i { <path class="going" d={geometry.path_along(span)}/> }
    for index in suggestion.added.plugs {
      drain = reply.asked.drains[index]
      grate = geometry.of_point(drain.grate)
      <path class="stopped" d={geometry.path_along(drain.span())}/>
      <circle class="to-plug" cx={grate.x} cy={grate.y} r="23"/>
    }
    for i, span in suggestion.added.spans key i {
      <path class="halo" d={geometry.path_along(span)}/>
    }
    for i, span in suggestion.added.spans key i {
      <path class="to-lay" d={geometry.path_along(span)}/>
      <path class="dashes" d={geometry.path_along(span)}/>
    }

    // The cross goes on the stretch's label, since a new stretch may lie right over the old one.
    for i, span in replaced key i {
      <path
        class="struck"
        transform="translate({geometry.beside(span, 30.0)})"
        d="M-19-13l38 26M19-13l-38 26"
      />
    }
  </g>
}

pub view Suggest() {
  <section class="card stack suggest" aria-labelledby="suggest-title" tabindex="-1">
    <div class="row">
      <h2 id="suggest-title">"Suggest lines"</h2>
      for mode in Mode.all {
        <button class="small" on.click={suggesting.ask(mode)}>{mode.label}</button>
      }
    </div>
    <div class="outcome" role="status">
      if suggesting.ask.running {
        <div class="row">
          <span class="spinner" aria-hidden="true"></span>
          <p>"Looking for lines…"</p>
          <button class="small end" on.click={suggesting.dismiss()}>"Cancel"</button>
        </div>
      }
      if suggesting.reply is some(reply) { <Answer reply={reply}/> }
    </div>
  </section>
}

view Answer(reply: Reply) {
  (plan, advice) = (reply.asked, reply.advice)

  <div class="stack answer" class.out-of-date={not suggesting.is_current}>
    match advice.answer {
      :no_sea => <p>"This map has no sea, so there's nothing to keep out."</p>
      :nothing_marked => <p>"No key building is marked, so there's nothing to protect."</p>
      :kept_too_much(bags, effort) => <p>{too_much(plan, advice.mode, bags, effort)}</p>
      :nothing_better(fates) => {
        <p>"Your plan fits, and nothing better was found."</p>
        <Fates plan={plan} fates={fates}/>
      }
      :suggested(suggestion, fates) => {
        <Changes plan={plan} mode={advice.mode} suggestion={suggestion}/>
        <Figures suggestion={suggestion}/>
        <Fates plan={plan} fates={fates}/>
      }
    }
    if advice.would_afresh_help {
      <p class="offer">
        if advice.answer is :kept_too_much(_, _) {
          "A plan without your lines would fit. "
        } else {
          "There's a better plan without your lines. "
        }
        <button class="link" on.click={suggesting.ask(:afresh)}>"Start afresh instead"</button>
      </p>
    }
    <div class="row">
      if advice.answer is :suggested(_, _) {
        <button class="primary" on.click={suggesting.accept()}>"Accept"</button>
      }
      <button on.click={suggesting.dismiss()}>"Dismiss"</button>
    </div>
  </div>
}

fn too_much(plan: Plan, mode: Mode, bags: Int, effort: Effort) -> Text {
  supplies = plan.supplies
  var kept = List<Text>(), wants = List<Text>()
  if mode == :keep and not plan.lines.is_empty() { kept.push("lines") }
  if plan.plug_count() > 0 and not effort.is_in_time { kept.push("plugs") }
  if bags > supplies.bags {
    wants.push("They take {units.bags(bags)}, and the pile has {supplies.bags.with_commas()}.")
  }

  if not effort.is_in_time {
    hours = units.tenths(supplies.crew * supplies.hours_left * 10)
    wants.push("They take {units.tenths(effort.crew_tenths)} crew hours, and the crew has {hours}.")
  }

  "Your {in_a_sentence(kept)} already don't fit. {wants.join(" ")}"
}

// This is also the key to what's drawn on the map.
view Changes(plan: Plan, mode: Mode, suggestion: Suggestion) {
  added = suggestion.added

  <ul class="changes">
    if not added.spans.is_empty() {
      <li><i class="lay"></i>"Lay {added.spans.size.with_noun("stretch", "stretches")}"</li>
    }
    if not added.plugs.is_empty() {
      names = in_a_sentence(added.plugs.sorted().map(index => plan.drains[index].name))
      <li><i class="plug"></i>"Plug {names}"</li>
    }
    if mode == :afresh and not plan.lines.is_empty() {
      letters = in_a_sentence(List.filled_by(plan.lines.size, index => line_letter(index)))
      <li>
        <i class="remove"></i>
        "Remove your {if plan.lines.size == 1 { "line" } else { "lines" }} {letters}"
      </li>
    }
  </ul>
}

view Figures(suggestion: Suggestion) {
  review = suggestion.review

  <dl class="would-be" aria-label="The whole plan, with this suggestion">
    <div class="whole">
      <dt>"Verdict, if you accept"</dt>
      <dd>{wording.verdict(suggestion.plan, review).0}</dd>
    </div>
    <div><dt>"Bags in all"</dt><dd>{review.estimate.bags.with_commas()}</dd></div>
    <div><dt>"Crew hours"</dt><dd>{units.tenths(review.effort.crew_tenths)}</dd></div>
    <div><dt>"Cautions"</dt><dd>"{review.cautions.size}"</dd></div>
  </dl>
}

view Fates(plan: Plan, fates: [Fate]) {
  <ul class="fates">
    for place, index in priority.order(plan.buildings) key index {
      <li>
        <div>
          <strong>{plan.buildings[index].name}</strong>
          match fates[place] {
            :protected => {}
            :hopeless => <small class="muted">"No line can protect it"</small>
            :priced(bags, crew_tenths, shortfall) => {
              <small class="muted">{extra(bags, crew_tenths)}</small>
              if shortfall > 0 {
                <small class="muted">"The pile is {shortfall.with_commas()} short."</small>
              }
            }
          }
        </div>
        if fates[place] == :protected {
          <span class="badge success">"Protected"</span>
        } else {
          <span class="badge danger">"Left out"</span>
        }
      </li>
    }
  </ul>
}

fn extra(bags: Int, crew_tenths: Int) -> Text {
  noun = if bags.abs() == 1 { "bag" } else { "bags" }
  hours = "{units.tenths(crew_tenths.abs())} {more_or_fewer(crew_tenths)} crew hours"
  "Needs {bags.abs().with_commas()} {more_or_fewer(bags)} {noun} and {hours}"
}

fn more_or_fewer(change: Int) -> Str {
  if change < 0 { "fewer" } else { "more" }
}

expect extra(1, 1) == "Needs 1 more bag and 0.1 more crew hours"
expect extra(-1200, 15) == "Needs 1,200 fewer bags and 1.5 more crew hours"

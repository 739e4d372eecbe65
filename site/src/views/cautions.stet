// The cautions, as a list of what to go and check.
import ../cautions { Doubt }
import ../editor
import ../results
import ../units

// A heading, and a sentence on what it means for the buildings.
fn wording(doubt: Doubt, buildings: [Size]) -> (Text, Text) {
  plan = editor.plan
  names = in_a_sentence(buildings.map(index => plan.buildings[index].name))
  match doubt {
    :open_drain(index) =>
      ("An open drain: {plan.drains[index].name}", "{names} would flood if the sea were inside it.")
    :low_edge(square) => (
      "A low edge, at {units.meters(plan.ground[square])}",
      "{names} would flood if the sea came from beyond the map.",
    )
    :thin_margin(safe, _) => (
      "A thin margin: {units.meters(safe - plan.forecast)} to spare",
      "{names} would flood above a sea of {units.meters(safe)}.",
    )
  }
}

fn in_a_sentence(names: [Text]) -> Text {
  last = names.size - 1
  if last == 0 { names[0] } else { "{names[..last].join(", ")} and {names[last]}" }
}

pub view Cautions() {
  if results.cautions.is_empty() { return }

  <section class="card stack" aria-labelledby="cautions-title">
    <h2 id="cautions-title">"Cautions: go and check"</h2>
    <ol class="cautions" tabindex="-1">
      for i, (doubt, buildings) in results.cautions key i {
        (heading, meaning) = wording(doubt, buildings)
        <li>
          <span class="diamond" aria-hidden="true">"{i + 1}"</span>
          <div><strong>{heading}</strong><small class="muted">{meaning}</small></div>
          if doubt is :open_drain(index) {
            <button
              class="small"
              aria-label="Plug {editor.plan.drains[index].name}"
              on.click={editor.change(it => it.drains[index].is_plugged = true)}
            >
              "Plug it"
            </button>
          }
        </li>
      }
    </ol>
  </section>
}

// The cautions, both as signs on the map and as a list with the same numbers.
import ../cautions { Doubt }
import ../editor
import ../geometry { Spot }
import ../results
import ../units
import ./findings { Finding, Findings }
import ./wording { in_a_sentence }

pub view CautionSigns() {
  for i, (doubt, _) in results.cautions key i {
    match doubt {
      :open_drain(index) => {
        drain = editor.plan.drains[index]
        <path class="doubted" d={geometry.path_along(drain.span())}/>
        <Sign number={i + 1} spot={geometry.middle_of(drain.span())}/>
      }
      :low_edge(square) | :thin_margin(_, square) => <Sign
        number={i + 1}
        spot={geometry.of_square(square)}
      />
    }
  }
}

// The diamond stands off from its place, so that it neither hides that nor falls off the map.
view Sign(number: Int, spot: Spot) {
  post = geometry.inward_from(spot, 50.0)

  <g class="caution">
    <path d={geometry.path_through([spot, post])}/>
    <circle cx={spot.x} cy={spot.y} r="8"/>
    <g transform="translate({post})"><path d="M0-23L23 0L0 23L-23 0Z"/><text>"{number}"</text></g>
  </g>
}

// A heading, and a sentence on what it means for the buildings.
fn describe(doubt: Doubt, buildings: [Size]) -> (Text, Text) {
  plan = editor.plan
  names = in_a_sentence(buildings.map(index => plan.buildings[index].name))
  match doubt {
    :open_drain(index) =>
      ("An open drain: {plan.drains[index].name}", "{names} would flood if the sea were inside it.")
    :low_edge(square) => (
      "A low edge, at {units.meters(plan.ground[square])}",
      "{names} would flood if the sea came from beyond the map.",
    )
    :thin_margin(safe, _) => (
      "A thin margin: {units.meters(safe - plan.forecast)} to spare",
      "{names} would flood above a sea of {units.meters(safe)}.",
    )
  }
}

pub view Cautions() {
  if results.cautions.is_empty() { return }

  <Findings class="cautions" title="Cautions: go and check" title_id="cautions-title">
    for i, (doubt, buildings) in results.cautions key i {
      (heading, detail) = describe(doubt, buildings)
      drain: Size? = if doubt is :open_drain(index) { index } else { none }
      <Finding heading={heading} detail={detail} drain={drain}>
        <span class="diamond" aria-hidden="true">"{i + 1}"</span>
      </Finding>
    }
  </Findings>
}

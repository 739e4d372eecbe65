// The words that several views share.
import ../plan { Plan, Supplies }
import ../review { Review }
import ../units

// A headline, and a sentence on what to do about it.
pub fn verdict(plan: Plan, reviewed: Review) -> (Text, Text) {
  marked = plan.buildings.count(building => building.matters)
  flooded = review.count_marked(plan, reviewed.outcome, :flooded)
  left_over = plan.supplies.bags - reviewed.estimate.bags
  late = reviewed.effort.elapsed_tenths - plan.supplies.hours_left * 10
  match reviewed.verdict {
    :no_sea => ("This map has no sea", "Lower the ground at an edge of the map to 0 m or below.")
    :nothing_marked =>
      ("No building is marked", "Add the ones that must stay dry with the Building tool.")
    :floods => (
      "{flooded} of {marked.with_noun("key building")} flooded",
      "Follow the red trails, and close each way in.",
    )
    :short_of_bags => (
      "{units.bags(-left_over)} short",
      "The lines would hold, but the pile won't build them. Try shorter lines, or higher ground.",
    )
    :short_of_time => (
      "{units.tenths(late)} hours too late",
      "The lines would hold, but the crew can't finish them before the surge.",
    )
    :holds_with_cautions => (
      "The plan holds, with cautions",
      "It has {units.bags(left_over)} left over, but check each caution below before you rely on it.",
    )
    :holds =>
      ("The plan holds", "Every key building is protected, with {units.bags(left_over)} left over.")
  }
}

// What's said by a total of bags.
pub fn spares_remark(supplies: Supplies) -> Text? {
  if supplies.spare_percent == 0 { none } else { "Includes {supplies.spare_percent}% spare" }
}

// As in "Clinic, Mill and School". There has to be at least one name.
pub fn in_a_sentence(names: [Text]) -> Text {
  last = names.size - 1
  if last == 0 { names[0] } else { "{names[..last].join(", ")} and {names[last]}" }
}

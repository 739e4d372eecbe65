// What follows from the plan as it's shown.
import ./editor
import ./review
import ./ways

pub live reviewed = review.review(editor.plan)

// These are values of their own so that what's drawn from one isn't redrawn when another changes.
pub live ground = editor.plan.ground
pub live outcome = @reviewed.outcome
pub live exposures = @reviewed.exposures
pub live cautions = @reviewed.cautions.map((doubt, buildings) => (doubt, buildings))
pub live estimate = @reviewed.estimate
pub live effort = @reviewed.effort
pub live verdict = @reviewed.verdict

pub live ways_in = ways.ways_in(editor.plan, @outcome.flood)
pub live loose_ends = ways.loose_ends(editor.plan, @outcome.flood)

// What follows from the plan as it's shown.
import ./editor
import ./estimate { Estimate }
import ./protection
import ./ways

// These are values of their own so that what's drawn from them isn't redrawn at each other change.
pub live ground = editor.plan.ground

pub live outcome = protection.assess(editor.plan)
pub live estimate = Estimate(editor.plan)
pub live ways_in = ways.ways_in(editor.plan, @outcome.flood)
pub live loose_ends = ways.loose_ends(editor.plan, @outcome.flood)

// The setup that the page shows, and what follows from it.
import ./rules/example { example }
import ./rules/plan

pub var setup = example
pub live race = plan.plan(@setup)

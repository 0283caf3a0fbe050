// The three warnings. Each function returns its line, or none if there's nothing to warn of.
import ./budget { budget_needed, could_recommend }
import ./study { Study }

// Simulating this many machines takes most of a minute on one core.
const slow_run_machines = 1e9

// Nothing else is printed until sampling ends, so a long run could be mistaken for a hang.
pub fn slow_run(study: Study) -> LogLine? {
  // Each period also draws the failure that falls past its end.
  machines = F64(study.budget) * (study.fleet.machines_to_simulate() + 1.0)
  if machines <= slow_run_machines { return none }

  // A budget that's too small already shouldn't be lowered.
  advice: LogLine = if could_recommend(study, study.budget) {
    " A lower --max-trials ends sooner."
  } else {
    ""
  }

  "spares: a close call could take a while here.{advice}"
}

// This saves waiting for a run that can't recommend anything.
pub fn hopeless_budget(study: Study) -> LogLine? {
  if could_recommend(study, study.budget) { return none }

  remedy: LogLine = match budget_needed(study) {
    some(needed) => "a --max-trials of at least {needed}"
    none => "more trials than --max-trials allows"
  }

  "spares: this budget can't show any level to be sufficient. That takes {remedy}."
}

// An owned stock includes the spares that are away, but the default start puts them on the shelf.
pub fn assumed_start(owned: Size?, is_start_chosen: Bool) -> LogLine? {
  if owned is none or is_start_chosen { return none }

  "spares: this assumes that no spare is away for repair as the period begins. For a site in service, pass --start running."
}

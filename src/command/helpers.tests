// The questions that the tests of the whole command ask, and the warnings that they expect.
import /src/fleet { Start }

pub const question = "--servers 2000 --failure-rate 4% --repair 3d..10d --period 1y --target 1%"

// This fleet has one failure a day.
pub const daily = "--servers 365 --failure-rate 100% --target 10% --seed 1"

// Adds the changes to the arguments, and leaves out the options that they replace.
pub fn amend(arguments: Str, changes: Str) -> Text {
  kept = arguments.words().list().chunks(2).filter(option => not changes.words().has(option[0]))
  "{kept.map(option => option.join(" ")).join(" ")} {changes}"
}

// These are small enough to give every kind of conclusion for `question`, whose answer is near 8.
pub data Variation {
  target: Int where 1 <= it <= 99,
  confidence: Int where 1 <= it <= 99,
  lowest: Int where 0 <= it <= 10,
  more: Int where 0 <= it <= 8,
  budget: Int where 1 <= it <= 500,
  start: Start?,
  seed: u64,
}

pub fn Variation.arguments(self) -> Text {
  goal = "--target {@target}% --confidence {@confidence}%"
  sampling = "--spares {@lowest}..{@lowest + @more} --max-trials {@budget} --seed {@seed}"
  start = if @start is some(chosen) { " --start {chosen.name}" } else { "" }
  amend(question, "{goal} {sampling}{start}")
}

pub const slow_warning =
  "spares: a close call could take a while here. A lower --max-trials ends sooner.\n"

pub const start_warning = "spares: this assumes that no spare is away for repair as the period begins. For a site in service, pass --start running.\n"

pub const hopeless = "spares: this budget can't show any level to be sufficient."
pub const any_budget_warning = "{hopeless} That takes more trials than --max-trials allows.\n"

pub fn budget_warning(needed: Int) -> Text {
  "{hopeless} That takes a --max-trials of at least {needed}.\n"
}

// The command line of `spares`. Only this module uses ports.
import cli
import io
import ./confidence { Trials }
import ./default_levels
import ./findings
import ./fleet { Fleet, Servers, Start }
import ./limits
import ./notation { BatchKind, Candidates, Percentage, RepairTimes, Span, Stock }
import ./report
import ./study { Outcome, Study }
import ./warnings

// A refused command line exits with 2, which comes from `cli.report`.
table Ending        | exit_code: u8 {
  help_shown        | 0
  recommendation    | 0
  no_recommendation | 1
  output_lost       | 3
}

type Rate = Percentage where it.value >= 0, "can't be negative"
type Probability = Percentage where 0 < it.value < 100, "has to be above 0% and below 100%"
type Period = Span where it.days > 0.0, "has to be longer than 0"

// Simulates server failures and repairs to find how many spares are enough.
// If the site is already in service, pass --start running, or the risk may look too low.
// If servers also fail together, pass a --batch SIZE/EVERY or SIZE/EVERY/REPAIR for each kind.
// SIZE is how many fail at once (20, or evenly from 5..15), EVERY is the mean time between such
// batches at the whole site, and REPAIR is written like --repair, which is its default.
// If you own spares already, pass --own to be told whether they're enough, and how many to buy.
// Exits with 0 if it recommends a level, and with 1 if no level was shown to be sufficient.
data Options {
  servers: Servers,  // how many servers are running
  failure_rate: Rate,  // failures of one server in a year, such as 4%
  repair: RepairTimes,  // repair time: always 7d, evenly from 3d..10d, or exp:7d on average
  batches: List<BatchKind>,  // servers that fail together, such as 20/10y or 5..15/90d/exp:30d
  period: Period,  // the planning period, such as 36h, 90d, 2w or 1.5y
  start: Start?,  // a new site's full shelf (the default), or a running site with repairs under way
  target: Probability,  // the highest acceptable chance of a shortage, such as 1%
  confidence: Probability = Percentage { value: 95 },  // how surely all the ranges hold
  spares: Candidates?,  // the levels to try, such as 8 or 5..12 (default: from 0 to plenty)
  own: Stock?,  // the spares that you own now, on the shelf or away for repair
  max_trials: Trials = 1_000_000,  // the most periods to simulate
  seed: u64?,  // repeats an earlier report (default: a fresh seed, which is printed)
}

Options is cli.Cli {
  failure_rate as "--failure-rate PERCENT",
  repair as "--repair TIMES",
  batches as "--batch KIND",
  period as "--period TIME",
  start as "--start STATE",
  target as "--target PERCENT",
  confidence as "--confidence PERCENT",
  spares as "--spares LEVELS",
  own as "--own N"
}

// The spares owned are kept out of the study, so that they can't change what's sampled.
data Question { study: Study, owned: Size?, is_start_chosen: Bool }

fn read_question() -> Question {
  options = cli.read<Options>("spares", reject_repeats: true, prints_help: false)
  fleet = options.fleet()
  if limits.refusal(fleet) is some(refusal) { fail cli.invalid("spares", refusal.message) }

  Question {
    study: options.study_of(fleet),
    owned: options.own?.spares,
    is_start_chosen: options.start is not none,
  }
}

fn Options.fleet(self) -> Fleet {
  Fleet {
    servers: @servers,
    failure_rate: F64(@failure_rate.value) / 100.0,
    repair: @repair.repair,
    period: @period.days,
    start: @start else :full,
    batches: @batches.map(kind => kind.batch),
  }
}

// The fleet has to be within the limits, or it has no default levels.
fn Options.study_of(self, fleet: Fleet) -> Study {
  Study {
    fleet,
    levels: @spares?.levels else default_levels.choose(fleet, @target.value),
    target: @target.value,
    confidence: @confidence.value,
    budget: @max_trials,
    seed: @seed else Random.bytes(8).load_le64(0),
  }
}

fn warn(warning: LogLine?) {
  if warning is some(line) { Log.line(line) }
}

// Returns `ending` if all of the text was written. Otherwise it complains, and ends as lost output.
fn print(text: Str, ending: Ending, complaint: LogLine) -> Ending {
  io.with_stdout(add => add(text)) catch e {
    Log.line("spares: {complaint}: {e}")
    return :output_lost
  }

  ending
}

// std/cli can print this itself, but then exits with 101 if it's lost.
fn print_help(lines: [LogLine]) -> Ending {
  help = lines.map(line => "{line.unquoted()}\n").join("")
  print(help, :help_shown, complaint: "the output was lost")
}

fn print_report(study: Study, outcome: Outcome, owned: Size?) -> Ending {
  recommended = findings.recommend(outcome.rows, study.target)
  ending: Ending = if recommended is none { :no_recommendation } else { :recommendation }
  print(report.render(study, outcome, owned), ending, complaint: "the report is incomplete")
}

fn main() -> u8 {
  // It runs the study that was asked for.
  claim before Study.run(study) {
    last read_question returned asked and identical(study, asked.study)
  }

  claim after read_question() returned _ { Study.run called }

  // All that it prints is checked, and it always ends by returning, with 3 if any output was lost.
  claim Console.print never called and Console.line never called
  claim Exit.quit never called
  claim never uses Stdout except [io.with_stdout, cli.read, cli.report]
  claim (result == 3) == (io.with_stdout failed _)

  // It never simulates a fleet whose repairs, or gaps between failures, would be lost to rounding.
  claim before Study.run(study) { limits.keeps_time(study.fleet) }

  // Unless output was lost, it prints the report of the study that it ran, for the spares owned,
  // and exits with 0 just when that study has a sufficient level.
  claim every read_question() returned asked {
    every Study.run(study) returned outcome {
      result == 3 or io.printed() == report.render(study, outcome, asked.owned).bytes
    }
  }

  claim every Study.run(study) returned outcome {
    result == 3
      or result == if any row in outcome.rows { row.bounds.high <= study.target } { 0 } else { 1 }
  }

  Question { study, owned, is_start_chosen } = read_question() catch e {
    return if e.reason is :help { print_help(e.help).exit_code } else { cli.report(e) }
  }

  warn(warnings.slow_run(study))
  warn(warnings.hopeless_budget(study))
  outcome = study.run()
  ending = print_report(study, outcome, owned)

  // This comes last, so that a long table doesn't scroll it away.
  warn(warnings.assumed_start(owned, is_start_chosen))
  ending.exit_code
}

// exposure EXPERIMENTS EVENTS... [--exclude FILE]
//   [--customer ID | --json | --compare [--within DAYS]]
//
// Reads the files, and prints the report. Nothing is printed unless all of the input is valid.
import cli
import io
import system
import ./compare { compare }
import ./comparisons { Days }
import ./coverage { Coverage }
import ./early_downloads { count_early_downloads, max_clock_lag }
import ./event_log { EventLog, FileSummary, Logs }
import ./events { Customer }
import ./exclusions { leave_out }
import ./experiments { Experiment }
import ./export { export }
import ./invalid_line { InvalidLine }
import ./outcomes { Outcome, rebuild }
import ./report { report }
import ./rules
import ./timeline { timeline }

// Rebuilds which design each customer really saw. EXPERIMENTS is a JSON file, and EVENTS are CSV
// files with the columns time, customer, device, event, name and design.
data Options {
  experiments: cli.File,
  events: Files,
  exclude: List<cli.File>,  // leave out the accounts in FILE, which has one id on each line
  customer: Text?,  // show this customer's exposure periods and actions
  json: Bool,  // print every customer's results, as a line of JSON for each experiment
  compare: Bool,  // compare how many customers acted under each design, in place of the report
  within: Days?,  // with --compare, count actions for DAYS days from each customer's start
}
  where customer is none or not json, "--customer and --json can't be used together",
    not compare or (customer is none and not json),
    "--compare can't be used with --customer or --json",
    within is none or compare, "--within needs --compare"

type Files = List<cli.File> where it.size > 0

Options is cli.Cli {
  experiments as "EXPERIMENTS",
  events as "EVENTS",
  exclude as "--exclude FILE",
  customer as "--customer ID",
  within as "--within DAYS"
}

// The ways that a run can fail. Each one holds the message for the user.
type Failure = invalid_input(Text) | read_failed(Text) | write_failed(Text)

fn refusal(file: cli.File, invalid: InvalidLine) -> Failure {
  :invalid_input("{file.text()}:{invalid.line}: {invalid.reason}")
}

fn read_text(file: cli.File) -> Text {
  io.read_text(file.path()) catch e { fail Failure.read_failed("{e}") }
}

fn read_experiments(file: cli.File) -> List<Experiment> {
  text = read_text(file)
  experiments.parse(text) catch e { fail Failure.invalid_input("{file.text()}: {e.reason}") }
}

fn read_listed(files: [cli.File]) -> Set<Text> {
  var listed = Set<Text>()
  for file in files {
    text = read_text(file)
    ids = exclusions.parse(text) catch e { fail refusal(file, e) }
    listed.add_all(ids)
  }

  listed
}

fn read_logs(described: [Experiment], files: [cli.File]) -> Logs {
  var log = EventLog.new()
  for file in files {
    text = read_text(file)
    log.add_file(described, file.text(), text) catch e { fail refusal(file, e) }
  }

  log.finish()
}

fn warn_of_logs(described: [Experiment], logs: Logs) {
  warn_of_misspellings(described, logs.coverage)
  for experiment in described { warn_of_missing_exports(experiment, logs.coverage) }
  warn_of_slow_clocks(described, logs.customers)
  for file in logs.files { warn_of_stray_quotes(file) }
  for file in logs.files { warn_of_overlap(file) }
}

// A name that the files spell differently would otherwise lose exposures or actions silently.
fn warn_of_misspellings(described: [Experiment], coverage: Coverage) {
  for name, rows in coverage.unknown_experiments {
    _ = tell(
      0,
      "left out {rows.with_noun("row")} for \"{name}\", which isn't in the experiments file",
    )
  }

  for experiment in described {
    for screen in experiment.screens {
      if not coverage.viewed_screens.has(screen) {
        _ = tell(0, "the logs have no view of \"{screen}\", a screen of \"{experiment.name}\"")
      }
    }
  }

  for experiment in described {
    for action in Set.of(experiment.actions) {
      if not coverage.taken_actions.has(action) {
        _ = tell(0, "the logs have no action \"{action}\", an action of \"{experiment.name}\"")
      }
    }
  }
}

// Logs that lack a whole kind of row still give a believable report.
fn warn_of_missing_exports(experiment: Experiment, coverage: Coverage) {
  name = experiment.name
  if not coverage.assigned_experiments.has(name) { warn_of_missing("assign", name) }
  if not coverage.downloaded_experiments.has(name) { warn_of_missing("download", name) }
  if experiment.takes_effect is :next_launch and not coverage.has_launch {
    warn_of_missing("launch", name)
  }
}

fn warn_of_missing(event: Str, experiment: Str) {
  _ = tell(0, "the logs have no {event} row for \"{experiment}\", so an export may be missing")
}

// The logs can't say what such a download fetched, so it's still ignored.
fn warn_of_slow_clocks(described: [Experiment], customers: [Customer]) {
  counts = count_early_downloads(customers)
  for experiment in described {
    count = counts.get(experiment.name) else continue
    _ = tell(
      0,
      "\"{experiment.name}\" has {count.with_noun("blank download")} at most "
        + "{max_clock_lag.seconds()} seconds before the customer's first assignment. "
        + "A slow clock may have lost a setting, so log each download's design",
    )
  }
}

// Two stray quotes make one valid cell of all the rows between them.
fn warn_of_stray_quotes(file: FileSummary) {
  line = file.multiline_rows.first() else return
  rows = file.multiline_rows.size.with_noun("row")
  _ = tell(
    0,
    "{file.name}:{line}: a stray quote may be hiding rows. "
      + "The log has {rows} with a cell of several lines, starting here",
  )
}

// Rows have no ids, so an action that's in two exports can't be told from one that was taken twice.
fn warn_of_overlap(file: FileSummary) {
  if file.repeats == 0 { return }

  actions = file.repeats.with_noun("action")
  _ = tell(0, "{file.name} repeats {actions} from earlier files, and each repeat is counted")
}

fn warn_of_left_out(experiment: Experiment, saw_both: [Text]) {
  if saw_both.is_empty() { return }

  accounts = saw_both.size.with_noun("listed account")
  ids = saw_both.map(id => "\"{id}\"").join(", ")
  _ = tell(0, "left out {accounts} that saw both designs of \"{experiment.name}\": {ids}")
}

// The outcomes that the report, the comparison and the JSON are made from.
fn results(experiment: Experiment, customers: [Customer], listed: Set<Text>) -> List<Outcome> {
  // No listed account is there. Everyone else who takes part is, just as with no list.
  claim every outcome in result { not listed.has(outcome.customer) }
  claim result == rebuild(experiment, customers).filter(outcome => not listed.has(outcome.customer))

  // What they saw and did comes from their own events alone, whoever shares their devices.
  claim every customer in customers {
    if not listed.has(customer.id) and rules.takes_part(experiment, customer.events) {
      result.has(Outcome.new(experiment, customer))
    }
  }

  // Someone who saw both designs is either there or passed to the warning.
  claim every customer in customers {
    if rules.saw(experiment, customer.events, :control)
        and rules.saw(experiment, customer.events, :trial) {
      (any outcome in result { outcome.customer == customer.id and outcome.saw_both() })
        or any warn_of_left_out(_, named) returned _ { named.has(customer.id) }
    }
  }

  var outcomes = rebuild(experiment, customers)
  saw_both = leave_out(edit outcomes, listed)
  warn_of_left_out(experiment, saw_both)
  outcomes
}

spec fn are_unlisted(outcomes: [Outcome], everyone: [Outcome], listed: Set<Text>) -> Bool {
  outcomes == everyone.filter(outcome => not listed.has(outcome.customer))
}

fn render(
  options: Options,
  described: [Experiment],
  customers: [Customer],
  listed: Set<Text>,
) -> Text {
  // Every kind of output but --customer's is made from the unlisted customers, and all of them.
  claim before report(experiment, outcomes) {
    are_unlisted(outcomes, rebuild(experiment, customers), listed)
  }

  claim before compare(experiment, outcomes, _) {
    are_unlisted(outcomes, rebuild(experiment, customers), listed)
  }

  claim before export(experiment, outcomes) {
    are_unlisted(outcomes, rebuild(experiment, customers), listed)
  }

  if options.customer is some(id) {
    customer = customers.first_where(each => each.id == id)
      else fail Failure.invalid_input("the logs have no customer \"{id}\"")
    return described
      .map(experiment => timeline(experiment, Outcome.new(experiment, customer)))
      .join("\n")
  }

  sections = described.map(experiment => {
    outcomes = results(experiment, customers, listed)
    if options.json {
      export(experiment, outcomes)
    } else if options.compare {
      compare(experiment, outcomes, options.within)
    } else {
      report(experiment, outcomes)
    }
  })

  // A blank line goes between experiments, except in the JSON.
  sections.join(if options.json { "" } else { "\n" })
}

fn run(options: Options) {
  described = read_experiments(options.experiments)
  listed = read_listed(options.exclude)
  logs = read_logs(described, options.events)
  warn_of_logs(described, logs)
  output = render(options, described, logs.customers, listed)
  io.with_stdout(printer => printer(output)) catch e {
    fail Failure.write_failed("the output is incomplete: {e.text()}")
  }
}

// Prints the message on standard error, with any control characters escaped, and returns the code.
fn tell(exit_code: u8, message: Str) -> u8 {
  io.report(exit_code, "exposure: {system.unquoted_line(message)}")
}

fn main() -> u8 {
  options = cli.read<Options>("exposure") catch e { return cli.report(e) }
  run(options) catch failure {
    return match failure {
      :invalid_input(message) => tell(1, message)
      :read_failed(message) => tell(2, message)
      :write_failed(message) => tell(3, message)
    }
  }

  0
}

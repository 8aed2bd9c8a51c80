// exposure EXPERIMENTS EVENTS... [--exclude FILE]
//   [--customer ID | --json | --compare [--within DAYS]]
//
// Reads the files, and prints the report. Nothing is printed unless all of the input is valid.
import cli
import io
import system
import ./comparison_counts { Days }
import ./comparison_report { comparison_report }
import ./event_log { EventLog, Logs }
import ./events { Customer }
import ./exclusions { leave_out }
import ./experiments { Experiment }
import ./invalid_line { InvalidLine }
import ./json_report { json_report }
import ./outcomes { Outcome, rebuild }
import ./report { report }
import ./rules
import ./timeline { timeline }
import ./warnings

// Rebuilds which design each customer really saw. EXPERIMENTS is a JSON file, and EVENTS are CSV
// files with the columns time, customer, device, event, name and design.
data Options {
  experiments: cli.File,
  events: Files,
  exclude: List<cli.File>,  // leave out the accounts in FILE, which has one id on each line
  customer: Text?,  // show this customer's exposure periods and actions
  json: Bool,  // print every customer's results, as a line of JSON for each experiment
  compare: Bool,  // compare how many customers acted under each design, in place of the report
  within: Days?,  // with --compare, count actions for DAYS days from each customer's start
}
  where customer is none or not json, "--customer and --json can't be used together",
    not compare or (customer is none and not json),
    "--compare can't be used with --customer or --json",
    within is none or compare, "--within needs --compare"

type Files = List<cli.File> where it.size > 0

Options is cli.Cli {
  experiments as "EXPERIMENTS",
  events as "EVENTS",
  exclude as "--exclude FILE",
  customer as "--customer ID",
  within as "--within DAYS"
}

// The ways that a run can fail. Each one holds the message for the user.
type Failure = invalid_input(Text) | read_failed(Text) | write_failed(Text)

fn refusal(file: cli.File, invalid: InvalidLine) -> Failure {
  :invalid_input("{file.text()}:{invalid.line}: {invalid.reason}")
}

fn read_text(file: cli.File) -> Text {
  io.read_text(file.path()) catch e { fail Failure.read_failed("{e}") }
}

fn read_experiments(file: cli.File) -> List<Experiment> {
  text = read_text(file)
  experiments.parse(text) catch e { fail Failure.invalid_input("{file.text()}: {e.reason}") }
}

fn read_listed(files: [cli.File]) -> Set<Text> {
  var listed = Set<Text>()
  for file in files {
    text = read_text(file)
    ids = exclusions.parse(text) catch e { fail refusal(file, e) }
    listed.add_all(ids)
  }

  listed
}

fn read_logs(described: [Experiment], files: [cli.File]) -> Logs {
  var log = EventLog.new()
  for file in files {
    text = read_text(file)
    log.add_file(described, file.text(), text) catch e { fail refusal(file, e) }
  }

  log.finish()
}

// Says that no listed account is there, and that everyone else is, just as with no list.
spec fn are_unlisted(outcomes: [Outcome], everyone: [Outcome], listed: Set<Text>) -> Bool {
  outcomes == everyone.filter(outcome => not listed.has(outcome.customer))
}

// The outcomes that the report, the comparison and the JSON are made from.
fn results(experiment: Experiment, customers: [Customer], listed: Set<Text>) -> List<Outcome> {
  claim are_unlisted(result, rebuild(experiment, customers), listed)

  // What the others saw and did comes from their own events alone, whoever shares their devices.
  claim every customer in customers {
    if not listed.has(customer.id) and rules.takes_part(experiment, customer.events) {
      result.has(Outcome.new(experiment, customer))
    }
  }

  // Someone who saw both designs is either there or passed to the warning, which is printed.
  claim every customer in customers {
    if rules.saw(experiment, customer.events, :control)
        and rules.saw(experiment, customer.events, :trial) {
      (any outcome in result { outcome.customer == customer.id and outcome.saw_both() })
        or any warnings.about_left_out(_, named) returned some(_) { named.has(customer.id) }
    }
  }

  claim after warnings.about_left_out(_, _) returned some(warning) { tell(warning) called }

  var outcomes = rebuild(experiment, customers)
  saw_both = leave_out(edit outcomes, listed)
  if warnings.about_left_out(experiment, saw_both) is some(warning) { tell(warning) }
  outcomes
}

fn render(
  options: Options,
  described: [Experiment],
  customers: [Customer],
  listed: Set<Text>,
) -> Text {
  // Every kind of output but --customer's is made from the unlisted customers, and all of them.
  claim before report(experiment, outcomes) {
    are_unlisted(outcomes, rebuild(experiment, customers), listed)
  }

  claim before comparison_report(experiment, outcomes, _) {
    are_unlisted(outcomes, rebuild(experiment, customers), listed)
  }

  claim before json_report(experiment, outcomes) {
    are_unlisted(outcomes, rebuild(experiment, customers), listed)
  }

  if options.customer is some(id) {
    customer = customers.first_where(each => each.id == id)
      else fail Failure.invalid_input("the logs have no customer \"{id}\"")
    return described
      .map(experiment => timeline(experiment, Outcome.new(experiment, customer)))
      .join("\n")
  }

  sections = described.map(experiment => {
    outcomes = results(experiment, customers, listed)
    if options.json {
      json_report(experiment, outcomes)
    } else if options.compare {
      comparison_report(experiment, outcomes, options.within)
    } else {
      report(experiment, outcomes)
    }
  })

  // A blank line goes between experiments, except in the JSON.
  sections.join(if options.json { "" } else { "\n" })
}

fn run(options: Options) {
  described = read_experiments(options.experiments)
  listed = read_listed(options.exclude)
  logs = read_logs(described, options.events)
  warnings.about_logs(described, logs, tell)
  output = render(options, described, logs.customers, listed)
  io.with_stdout(printer => printer(output)) catch e {
    fail Failure.write_failed("the output is incomplete: {e.text()}")
  }
}

// Prints on standard error, with any control characters escaped.
fn tell(message: Str) { Log.line("exposure: {system.unquoted_line(message)}") }

fn give_up(exit_code: u8, message: Str) -> u8 {
  tell(message)
  exit_code
}

fn main() -> u8 {
  options = cli.read<Options>("exposure") catch e { return cli.report(e) }
  run(options) catch failure {
    return match failure {
      :invalid_input(message) => give_up(1, message)
      :read_failed(message) => give_up(2, message)
      :write_failed(message) => give_up(3, message)
    }
  }

  0
}

// Which warnings a run gets, in what words and in what order. main.stet prints them.
import ./coverage { Coverage }
import ./early_downloads { count_early_downloads, max_clock_lag }
import ./event_log { FileSummary, Logs }
import ./events { Customer }
import ./experiments { Experiment }

// These come before any results are worked out. Each guards against a mistake that would otherwise
// give a believable, wrong report.
pub fn about_logs(described: [Experiment], logs: Logs) -> List<Text> {
  unknown_experiments(logs.coverage)
    + described.flat_map(experiment => unviewed_screens(experiment, logs.coverage))
    + described.flat_map(experiment => untaken_actions(experiment, logs.coverage))
    + described.flat_map(experiment => missing_exports(experiment, logs.coverage))
    + slow_clocks(described, logs.customers)
    + logs.files.filter_map(stray_quotes)
    + logs.files.filter_map(overlap)
}

// This comes last, as each experiment's results are worked out. It names the listed accounts that
// saw both designs.
pub fn about_left_out(experiment: Experiment, saw_both: [Text]) -> Text? {
  claim (result is none) == saw_both.is_empty()

  if saw_both.is_empty() { return none }

  accounts = saw_both.size.with_noun("listed account")
  ids = saw_both.map(id => "\"{id}\"").join(", ")
  "left out {accounts} that saw both designs of \"{experiment.name}\": {ids}"
}

fn unknown_experiments(coverage: Coverage) -> List<Text> {
  coverage.unknown_experiments.map((name, rows) => {
    "left out {rows.with_noun("row")} for \"{name}\", which isn't in the experiments file"
  })
}

fn unviewed_screens(experiment: Experiment, coverage: Coverage) -> List<Text> {
  experiment.screens
    .filter(screen => not coverage.viewed_screens.has(screen))
    .map(screen => "the logs have no view of \"{screen}\", a screen of \"{experiment.name}\"")
}

fn untaken_actions(experiment: Experiment, coverage: Coverage) -> List<Text> {
  experiment.distinct_actions()
    .filter(action => not coverage.taken_actions.has(action))
    .map(action => "the logs have no action \"{action}\", an action of \"{experiment.name}\"")
}

fn missing_exports(experiment: Experiment, coverage: Coverage) -> List<Text> {
  name = experiment.name
  var missing = List<Str>()
  if not coverage.assigned_experiments.has(name) { missing.push("assign") }
  if not coverage.downloaded_experiments.has(name) { missing.push("download") }
  if experiment.takes_effect is :next_launch and not coverage.has_launch { missing.push("launch") }
  missing.map(event => "the logs have no {event} row for \"{name}\", so an export may be missing")
}

// The logs can't say what such a download fetched, so it's still ignored.
fn slow_clocks(described: [Experiment], customers: [Customer]) -> List<Text> {
  counts = count_early_downloads(customers)
  described.filter_map(experiment => {
    count = try counts.get(experiment.name)
    "\"{experiment.name}\" has {count.with_noun("blank download")} at most "
      + "{max_clock_lag.seconds()} seconds before the customer's first assignment. "
      + "A slow clock may have lost a setting, so log each download's design"
  })
}

// Two stray quotes make one valid cell of all the rows between them.
fn stray_quotes(file: FileSummary) -> Text? {
  line = try file.multiline_rows.first()
  rows = file.multiline_rows.size.with_noun("row")
  "{file.name}:{line}: a stray quote may be hiding rows. "
    + "The log has {rows} with a cell of several lines, starting here"
}

// Rows have no ids, so an action that's in two exports can't be told from one that was taken twice.
fn overlap(file: FileSummary) -> Text? {
  if file.repeats == 0 { return none }

  actions = file.repeats.with_noun("action")
  "{file.name} repeats {actions} from earlier files, and each repeat is counted"
}

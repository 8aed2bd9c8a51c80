// Which warnings a run gets, in what words and in what order. main.stet prints them.
import ./coverage { Coverage }
import ./early_downloads { count_early_downloads, max_clock_lag }
import ./event_log { FileSummary, Logs }
import ./events { Customer }
import ./experiments { Experiment }

// These come before any results are worked out. Each guards against a mistake that would otherwise
// give a believable, wrong report. They're passed on one at a time, since every row could have one.
pub fn about_logs(described: [Experiment], logs: Logs, warn: fn(Str)) {
  unknown_experiments(logs.coverage, warn)
  unviewed_screens(described, logs.coverage, warn)
  untaken_actions(described, logs.coverage, warn)
  missing_exports(described, logs.coverage, warn)
  slow_clocks(described, logs.customers, warn)
  stray_quotes(logs.files, warn)
  overlaps(logs.files, warn)
}

// This comes last, as each experiment's results are worked out. It names the listed accounts that
// saw both designs.
pub fn about_left_out(experiment: Experiment, saw_both: [Text]) -> Text? {
  claim (result is none) == saw_both.is_empty()

  if saw_both.is_empty() { return none }

  accounts = saw_both.size.with_noun("listed account")
  ids = saw_both.map(id => "\"{id}\"").join(", ")
  "left out {accounts} that saw both designs of \"{experiment.name}\": {ids}"
}

fn unknown_experiments(coverage: Coverage, warn: fn(Str)) {
  for name, rows in coverage.unknown_experiments {
    warn("left out {rows.with_noun("row")} for \"{name}\", which isn't in the experiments file")
  }
}

fn unviewed_screens(described: [Experiment], coverage: Coverage, warn: fn(Str)) {
  for experiment in described {
    for screen in experiment.screens {
      if not coverage.viewed_screens.has(screen) {
        warn("the logs have no view of \"{screen}\", a screen of \"{experiment.name}\"")
      }
    }
  }
}

fn untaken_actions(described: [Experiment], coverage: Coverage, warn: fn(Str)) {
  for experiment in described {
    for action in experiment.distinct_actions() {
      if not coverage.taken_actions.has(action) {
        warn("the logs have no action \"{action}\", an action of \"{experiment.name}\"")
      }
    }
  }
}

fn missing_exports(described: [Experiment], coverage: Coverage, warn: fn(Str)) {
  for experiment in described {
    name = experiment.name
    if not coverage.assigned_experiments.has(name) { warn(missing_export("assign", name)) }
    if not coverage.downloaded_experiments.has(name) { warn(missing_export("download", name)) }
    if experiment.takes_effect is :next_launch and not coverage.has_launch {
      warn(missing_export("launch", name))
    }
  }
}

fn missing_export(event: Str, experiment: Str) -> Text {
  "the logs have no {event} row for \"{experiment}\", so an export may be missing"
}

// The logs can't say what such a download fetched, so it's still ignored.
fn slow_clocks(described: [Experiment], customers: [Customer], warn: fn(Str)) {
  counts = count_early_downloads(customers)
  for experiment in described {
    count = counts.get(experiment.name) else continue
    warn(
      "\"{experiment.name}\" has {count.with_noun("blank download")} at most "
        + "{max_clock_lag.seconds()} seconds before the customer's first assignment. "
        + "A slow clock may have lost a setting, so log each download's design"
    )
  }
}

// Two stray quotes make one valid cell of all the rows between them.
fn stray_quotes(files: [FileSummary], warn: fn(Str)) {
  for file in files {
    line = file.multiline_rows.first() else continue
    rows = file.multiline_rows.size.with_noun("row")
    warn(
      "{file.name}:{line}: a stray quote may be hiding rows. "
        + "The log has {rows} with a cell of several lines, starting here"
    )
  }
}

// Rows have no ids, so an action that's in two exports can't be told from one that was taken twice.
fn overlaps(files: [FileSummary], warn: fn(Str)) {
  for file in files {
    if file.repeats > 0 {
      actions = file.repeats.with_noun("action")
      warn("{file.name} repeats {actions} from earlier files, and each repeat is counted")
    }
  }
}

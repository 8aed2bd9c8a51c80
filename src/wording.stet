// The sentences that the reports share.
import printf
import time
import ./crossovers { Crossover }
import ./experiments { Experiment, Rule }
import ./outcomes { Outcome }
import ./replay { Sighting }

// Names come from the logs, so they mustn't reach a terminal with control characters in them.
pub fn line(text: Str) -> Text { printf.replace_control_chars(text) + "\n" }

pub fn heading(experiment: Experiment) -> Text {
  var text =
    line("== {experiment.name}: {experiment.control} (control) or {experiment.trial} (trial)")
  text += line("A setting takes effect {experiment.takes_effect.description}.")
  if experiment.ends is some(end) {
    text += line("Events from {timestamp(end)} on are left out.")
  }

  text
}

// RFC 3339 in UTC, with a fraction of a second only if there is one.
pub fn timestamp(moment: Moment) -> Text { time.format(moment).replace(".000Z", "Z") }

// For example, "originally guided, mixed, saw both designs".
pub fn summarize(experiment: Experiment, outcome: Outcome) -> Text {
  saw: Text = if outcome.saw_both() {
    "saw both designs"
  } else if outcome.periods.first() is some(period) {
    "saw only {experiment.design_name(period.design())}"
  } else if outcome.has_downloaded {
    "downloaded a setting but saw neither design"
  } else {
    "saw neither design"
  }

  original = outcome.original() else return "never assigned, {saw}"
  standing = outcome.standing() else panic("an assigned customer has a standing")
  "originally {experiment.design_name(original)}, {standing.name}, {saw}"
}

pub fn explain(experiment: Experiment, outcome: Outcome, crossover: Crossover) -> Text {
  sighting = outcome.periods[crossover.period].first
  device = sighting.device
  design = experiment.design_name(sighting.design)
  other = experiment.design_name(sighting.design.other())
  source = source_of(sighting)

  match crossover.cause {
    :new_assignment(assigned) =>
      "was assigned {design} at {timestamp(assigned)}, and {device} used {source}"
    :other_device(previous) =>
      "moved from {previous}, which showed {other}, to {device}, which used {source}"
    :caught_up => "{device} caught up with the assignment, using {source}"
    :not_assigned => "had no assignment, and {device} used {source}"
    :held_back(downloaded) => "{device} downloaded {other} at {timestamp(downloaded)}, but {obstacle(experiment.takes_effect)}"
    :no_setting => "was assigned {other}, but {device} had no setting in effect"
    :old_setting(assigned) =>
      "was assigned {other} at {timestamp(assigned)}, but {device} still used {source}"
    :wrong_download =>
      "was assigned {other}, but {device} used {source}, which didn't match the assignment then"
  }
}

fn source_of(sighting: Sighting) -> Text {
  setting = sighting.cache.in_effect else return "its built-in design"
  "its download of {timestamp(setting.downloaded)}"
}

fn obstacle(rule: Rule) -> Str {
  match rule {
    :next_launch => "hadn't been launched since"
    :until_first_view => "keeps the first downloaded design that it showed"
    :immediately => panic("this rule holds no download back")
  }
}

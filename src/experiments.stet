// What the product team says about each experiment, and the JSON file that they say it in.
import json { Json }
import time
import ./times { is_in_leap_second }

pub type Design = control | trial

pub fn Design.other(self) -> Design {
  if self is :control { :trial } else { :control }
}

// When a setting that a device has downloaded starts to decide what it shows.
pub table Rule     | description: Str {
  immediately      | "as soon as it's downloaded"
  next_launch      | "at the first launch after it's downloaded"
  until_first_view | "as soon as it's downloaded, until the device has shown a downloaded design"
}

// What a device shows while it has no setting in effect.
pub type Fallback = control | neither

pub type Name = Text
  where not it.is_empty(), "can't be empty", it == it.trim(), "can't begin or end with a space"

pub data Experiment {
  name: Name,
  control: Name,
  trial: Name,
  takes_effect: Rule,
  screens: Names,
  actions: Names,
  without_setting: Fallback = :control,
  ends: Moment? = none,
} where control != trial, "the two designs need different names"

pub type Names = List<Name> where it.size > 0, "needs at least one name"

pub Experiment is Json

pub fn Experiment.design_name(self, design: Design) -> Str {
  match design {
    :control => @control
    :trial => @trial
  }
}

pub fn Experiment.design_named(self, name: Str) -> Design? {
  claim result == Design.all.first_where(design => @design_name(design) == name)

  if name == @control { :control } else if name == @trial { :trial } else { none }
}

pub fn Experiment.has_screen(self, screen: Str) -> Bool { @screens.any(name => name[..] == screen) }

pub fn Experiment.has_action(self, action: Str) -> Bool { @actions.any(name => name[..] == action) }

// Each action once, in the order that they're first named, which a Set keeps.
pub fn Experiment.distinct_actions(self) -> List<Name> { Set.of(@actions).keys() }

pub fn Experiment.has_ended(self, at: Moment) -> Bool { @ends is some(end) and end <= at }

pub data InvalidExperiments { reason: Text }

// Unknown fields are refused, since a misspelled "ends" would quietly change the results.
pub fn parse(text: Str) -> List<Experiment> {
  // Whatever the file holds, it's either read or refused.
  claim never panics

  experiments = json.decode_strict<List<Experiment>>(text) catch e { fail invalid_json(e) }
  if written_ends(text).first_where(end => is_in_leap_second(end)) is some(end) {
    fail InvalidExperiments {
      reason: "the end \"{end}\" is in a leap second, which isn't supported",
    }
  }

  if experiments.is_empty() {
    fail InvalidExperiments { reason: "there are no experiments" }
  }

  var names = Set<Text>()
  for experiment in experiments {
    if names.has(experiment.name) {
      fail InvalidExperiments { reason: "two experiments are named \"{experiment.name}\"" }
    }

    names.add(experiment.name)
  }

  experiments
}

data WrittenEnd is Json { ends: Text? = none }

// The experiments' ends as they're written, since a Moment doesn't show that it was a leap second.
fn written_ends(text: Str) -> List<Text> {
  written = json.decode<List<WrittenEnd>>(text) catch e { fail invalid_json(e) }
  written.filter_map(each => each.ends)
}

fn invalid_json(error: json.Error) -> InvalidExperiments {
  InvalidExperiments { reason: "{error}" }
}

// Checks the cells of one row of a log, and turns them into an event.
import csv
import time
import ./events { Event, What }
import ./experiments { Design, Experiment }
import ./times { is_in_leap_second }

pub const columns: List<Text> = ["time", "customer", "device", "event", "name", "design"]

pub data Row { time: Text, customer: Text, device: Text, event: Text, name: Text, design: Text }

pub Row is csv.Csv

type Kind = assign | download | launch | view | action

pub data InvalidRow { reason: Text }

// Returns none only if the row is about an experiment that isn't among `experiments`.
pub fn read_event(experiments: [Experiment], row: Row) -> Event? {
  claim if succeeds {
    (result is none)
      == ((row.event == "assign" or row.event == "download")
        and every experiment in experiments { experiment.name != row.name })
  }

  claim if succeeds and result is some(event) {
    time.parse(row.time) == event.time
      and read_what(experiments, row) returns some(what)
      and what == event.what
  }

  at = time.parse(row.time) else fail InvalidRow {
    reason: "the time \"{row.time}\" isn't like 2027-01-04T09:30:00Z or 2027-01-04T10:30:00+01:00",
  }

  if is_in_leap_second(row.time) {
    fail InvalidRow { reason: "the time \"{row.time}\" is in a leap second, which isn't supported" }
  }

  _ = required(row.customer, "customer")
  Event { time: at, what: try read_what(experiments, row) }
}

fn read_what(experiments: [Experiment], row: Row) -> What? {
  kind = Kind.from_name(row.event) else fail InvalidRow {
    reason: "the event \"{row.event}\" isn't assign, download, launch, view or action",
  }

  // A view's design is worked out by the replay, so one that's given would be silently overruled.
  if kind is :launch | :view | :action and not row.design.is_empty() {
    fail InvalidRow { reason: "only an assign or a download can have a design" }
  }

  match kind {
    :assign => {
      design = required(row.design, "design")
      experiment = try find_experiment(experiments, row)
      :assign(experiment.name, read_design(experiment, design))
    }
    :download => {
      device = required(row.device, "device")
      experiment = try find_experiment(experiments, row)
      if row.design.is_empty() { return :download(device, experiment.name, none) }
      :download(device, experiment.name, read_design(experiment, row.design))
    }
    :launch => :launch(required(row.device, "device"))
    :view => :view(required(row.device, "device"), required(row.name, "name"))
    :action => :action(required(row.name, "name"))
  }
}

fn find_experiment(experiments: [Experiment], row: Row) -> read Experiment? {
  from experiments

  name = required(row.name, "name")
  experiments.first_where(experiment => experiment.name == name)
}

fn read_design(experiment: Experiment, name: Str) -> Design {
  experiment.design_named(name) else fail InvalidRow {
    reason: "the design \"{name}\" isn't {experiment.control} or {experiment.trial}",
  }
}

fn required(cell: Str, column: Str) -> Str {
  from cell

  if cell.is_empty() { fail InvalidRow { reason: "the {column} is missing" } }
  cell
}

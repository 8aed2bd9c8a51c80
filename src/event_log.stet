// Reads CSV files of events, whose rows may be in any order.
import csv
import time
import ./events { Customer, Event, What }
import ./experiments { Design, Experiment }
import ./invalid_line { InvalidLine }
import ./times { is_in_leap_second }

const columns: List<Text> = ["time", "customer", "device", "event", "name", "design"]

data Row { time: Text, customer: Text, device: Text, event: Text, name: Text, design: Text }

Row is csv.Csv

type Kind = assign | download | launch | view | action

data InvalidRow { reason: Text }

pub data Entry { customer: Text, event: Event }

pub spec fn events_of(entries: [Entry], customer: Text) -> [Event] {
  entries.filter(entry => entry.customer == customer).map(entry => entry.event)
}

pub spec fn actions_of(entries: [Entry]) -> [Entry] {
  entries.filter(entry => entry.event.what is :action(_))
}

pub type EventLog {
  by_customer: Map<Text, List<Event>> = Map(),
  pub readonly viewed_screens: Set<Text> = Set(),
  pub readonly taken_actions: Set<Text> = Set(),
  pub readonly assigned_experiments: Set<Text> = Set(),
  pub readonly downloaded_experiments: Set<Text> = Set(),
  pub readonly has_launch: Bool = false,
  // How many rows were left out, for each experiment that the experiments file doesn't have.
  pub readonly unknown_experiments: Map<Text, Int> = Map(),
  // Where each row that has a cell of several lines begins, in the file that was added last.
  pub readonly multiline_rows: List<Int> = [],
  // The action rows of the file that was added last, and those of the files before it.
  latest_actions: List<Entry> = [],
  earlier_actions: Set<Entry> = Set(),
  // Every event that's been read so far, from all the files.
  pub readonly entries: ProofOnly<List<Entry>> = proof_only([]),
}
  claim every id: Text { (@by_customer.get(id) else []) == events_of(@entries, id) }
  // An action has been taken if any row names it, whoever's and whenever.
  claim every name: Text {
    @taken_actions.has(name) == @entries.any(entry => entry.event.what == :action(name))
  }
  // The same goes for an experiment's assignments and downloads, and for launches.
  claim every name: Text {
    @assigned_experiments.has(name)
      == @entries.any(entry => entry.event.what is :assign(experiment, _) and experiment == name)
  }
  claim every name: Text {
    @downloaded_experiments.has(name) == @entries.any(
      entry => entry.event.what is :download(_, experiment, _) and experiment == name
    )
  }
  claim @has_launch == @entries.any(entry => entry.event.what is :launch(_))
  // Every action that's been read is kept for finding repeats, and nothing else is.
  claim every entry: Entry {
    (@earlier_actions.has(entry) or @latest_actions.has(entry)) == actions_of(@entries).has(entry)
  }

pub fn EventLog.new() -> EventLog {
  claim result.entries.size == 0

  EventLog {}
}

// Rows that became events, and rows that were left out with a warning.
pub spec fn EventLog.rows_accounted_for(self) -> Int {
  @entries.size + @unknown_experiments.values().sum()
}

// The rows of a CSV file, below its header.
pub spec fn row_count(text: [u8]) -> Int { csv.table_of(csv.without_bom(text, true), ',').size - 1 }

spec fn rows_with_breaks(text: [u8]) -> Int {
  csv.table_of(text, ',').count(row => row.any(cell => cell.has('\n')))
}

pub fn EventLog.add_file(edit self, experiments: [Experiment], text: Str) {
  // A later file adds to the earlier ones, and takes nothing away.
  claim (old @entries).is_prefix_of(@entries)

  // No row is skipped or read twice.
  claim if succeeds {
    @rows_accounted_for() == (old self).rows_accounted_for() + row_count(text)
  }

  // The repeats are this file's action rows whose customer, name and instant are in an earlier
  // file.
  claim if succeeds {
    @repeats()
      == actions_of(@entries[(old @entries).size..]).count(action => (old @entries).has(action))
  }

  // Each row that has a line break in a cell is noted once, and the header is a row too.
  claim if succeeds {
    @multiline_rows.size == rows_with_breaks(csv.without_bom(text, true))
  }

  @earlier_actions.extend(@latest_actions)
  @latest_actions.clear()
  @multiline_rows.clear()

  var reader = csv.named_reader(text, ',') catch e { fail invalid_csv(e) }
  if is_multiline(reader.names) { @multiline_rows.push(reader.line) }
  reader.rename_columns(name => name.trim().lower_ascii()) catch e { fail invalid_csv(e) }
  if columns.first_where(column => not reader.names.has(column)) is some(missing) {
    fail InvalidLine { line: reader.line, reason: "there's no column named \"{missing}\"" }
  }

  while reader.next() catch e { fail invalid_csv(e) } {
    invariant @rows_accounted_for() + csv.table_of(reader.remaining(), ',').size
      == (old self).rows_accounted_for() + row_count(text)
    invariant @multiline_rows.size + rows_with_breaks(reader.remaining())
      == rows_with_breaks(csv.without_bom(text, true))
    invariant (old @entries).is_prefix_of(@entries)
    invariant @latest_actions == actions_of(@entries[(old @entries).size..])
    invariant every entry: Entry {
      @earlier_actions.has(entry) == actions_of(old @entries).has(entry)
    }

    if is_multiline(reader.row) { @multiline_rows.push(reader.line) }
    row = reader.decode<Row>(csv.RecordOptions { trim_cells: true }) catch e {
      fail InvalidLine { line: e.line, reason: "{e.message}" }
    }

    @add_row(experiments, row) catch e { fail InvalidLine { line: reader.line, reason: e.reason } }
  }

  proof count_same(
    @latest_actions,
    action => @earlier_actions.has(action),
    action => (old @entries).has(action),
  )
}

// How many action rows of the file that was added last are also in a file before it.
pub fn EventLog.repeats(self) -> Int {
  @latest_actions.count(action => @earlier_actions.has(action))
}

// Returns the customers in order of their ids.
pub fn EventLog.into_customers(take self) -> List<Customer> {
  // An id is one customer, however many files it's in, and they have each of its events once.
  claim every i in 0..result.size, j in i + 1..result.size { result[i].id < result[j].id }
  claim every entry in old @entries {
    any customer in result { customer.id == entry.customer }
  }

  claim every customer in result {
    is_permutation(customer.events, events_of(old @entries, customer.id))
  }

  prove every entry in @entries { @by_customer.has(entry.customer) }

  var customers = List<Customer>()
  for id, events in take @by_customer { customers.push(Customer.new(id, events)) }
  customers.sort_by(customer => customer.id[..])
  customers
}

fn is_multiline(cells: [Text]) -> Bool { cells.any(cell => cell.has('\n')) }

fn invalid_csv(error: csv.ParseError) -> InvalidLine {
  InvalidLine { line: error.line, reason: "{error.kind.message()}" }
}

fn EventLog.add_row(edit self, experiments: [Experiment], row: Row) {
  claim if succeeds and read_what(experiments, row) returns some(what) {
    time.parse(row.time) is some(at)
      and @entries
        == old @entries + [Entry { customer: row.customer, event: Event { time: at, what } }]
  } else {
    @entries == old @entries
  }

  claim if succeeds { @rows_accounted_for() == (old self).rows_accounted_for() + 1 }
  claim @latest_actions == old @latest_actions + actions_of(@entries[(old @entries).size..])

  at = time.parse(row.time) else fail InvalidRow {
    reason: "the time \"{row.time}\" isn't like 2027-01-04T09:30:00Z or 2027-01-04T10:30:00+01:00",
  }

  if is_in_leap_second(row.time) {
    fail InvalidRow { reason: "the time \"{row.time}\" is in a leap second, which isn't supported" }
  }

  customer = required(row.customer, "customer")

  if read_what(experiments, row) is some(what) {
    event = Event { time: at, what }
    match what {
      :assign(experiment, _) => @assigned_experiments.add(experiment)
      :download(_, experiment, _) => @downloaded_experiments.add(experiment)
      :launch(_) => @has_launch = true
      :view(_, screen) => @viewed_screens.add(screen)
      :action(name) => {
        @taken_actions.add(name)
        @latest_actions.push(Entry { customer, event })
      }
    }

    @entries = proof_only(@entries + [Entry { customer, event }])
    @by_customer.get_or_insert(customer, []).push(event)
  } else {
    @unknown_experiments.get_or_insert(row.name, 0) += 1
  }
}

// Returns none only if the row is about an experiment that isn't among `experiments`.
fn read_what(experiments: [Experiment], row: Row) -> What? {
  claim if succeeds {
    (result is none)
      == ((row.event == "assign" or row.event == "download")
        and every experiment in experiments { experiment.name != row.name })
  }

  kind = Kind.from_name(row.event) else fail InvalidRow {
    reason: "the event \"{row.event}\" isn't assign, download, launch, view or action",
  }

  // A view's design is worked out by the replay, so one that's given would be silently overruled.
  if kind is :launch | :view | :action and not row.design.is_empty() {
    fail InvalidRow { reason: "only an assign or a download can have a design" }
  }

  match kind {
    :assign => {
      design = required(row.design, "design")
      experiment = try find_experiment(experiments, row)
      :assign(experiment.name, read_design(experiment, design))
    }
    :download => {
      device = required(row.device, "device")
      experiment = try find_experiment(experiments, row)
      if row.design.is_empty() { return :download(device, experiment.name, none) }
      :download(device, experiment.name, read_design(experiment, row.design))
    }
    :launch => :launch(required(row.device, "device"))
    :view => :view(required(row.device, "device"), required(row.name, "name"))
    :action => :action(required(row.name, "name"))
  }
}

fn find_experiment(experiments: [Experiment], row: Row) -> read Experiment? {
  from experiments

  name = required(row.name, "name")
  experiments.first_where(experiment => experiment.name == name)
}

fn read_design(experiment: Experiment, name: Str) -> Design {
  experiment.design_named(name) else fail InvalidRow {
    reason: "the design \"{name}\" isn't {experiment.control} or {experiment.trial}",
  }
}

fn required(cell: Str, column: Str) -> Str {
  from cell

  if cell.is_empty() { fail InvalidRow { reason: "the {column} is missing" } }
  cell
}

// Reads CSV files of events, whose rows may be in any order.
import csv
import ./coverage { Coverage }
import ./events { Customer, Entry, Event }
import ./experiments { Experiment }
import ./invalid_line { InvalidLine }
import ./log_rows { Row, columns, read_event }

pub spec fn events_of(entries: [Entry], customer: Text) -> [Event] {
  entries.filter(entry => entry.customer == customer).map(entry => entry.event)
}

pub spec fn actions_of(entries: [Entry]) -> [Entry] {
  entries.filter(entry => entry.event.what is :action(_))
}

pub type EventLog {
  by_customer: Map<Text, List<Event>> = Map(),
  pub readonly coverage: Coverage = Coverage.new(),
  // Where each row that has a cell of several lines begins, in the file that was added last.
  pub readonly multiline_rows: List<Int> = [],
  // The action rows of the file that was added last, and those of the files before it.
  latest_actions: List<Entry> = [],
  earlier_actions: Set<Entry> = Set(),
  // Every event that's been read so far, from all the files.
  pub readonly entries: ProofOnly<List<Entry>> = proof_only([]),
}
  claim every id: Text { (@by_customer.get(id) else []) == events_of(@entries, id) }
  claim @coverage.is_exact_for(@entries)
  // Every action that's been read is kept for finding repeats, and nothing else is.
  claim every entry: Entry {
    (@earlier_actions.has(entry) or @latest_actions.has(entry)) == actions_of(@entries).has(entry)
  }

pub fn EventLog.new() -> EventLog {
  claim result.entries.size == 0

  EventLog {}
}

// Rows that became events, and rows that were left out with a warning.
pub spec fn EventLog.rows_accounted_for(self) -> Int {
  @entries.size + @coverage.unknown_experiments.values().sum()
}

// The rows of a CSV file, below its header.
pub spec fn row_count(text: [u8]) -> Int { csv.table_of(csv.without_bom(text, true), ',').size - 1 }

spec fn rows_with_breaks(text: [u8]) -> Int {
  csv.table_of(text, ',').count(row => row.any(cell => cell.has('\n')))
}

pub fn EventLog.add_file(edit self, experiments: [Experiment], text: Str) {
  // A later file adds to the earlier ones, and takes nothing away.
  claim (old @entries).is_prefix_of(@entries)

  // No row is skipped or read twice.
  claim if succeeds {
    @rows_accounted_for() == (old self).rows_accounted_for() + row_count(text)
  }

  // The repeats are this file's action rows whose customer, name and instant are in an earlier
  // file.
  claim if succeeds {
    @repeats()
      == actions_of(@entries[(old @entries).size..]).count(action => (old @entries).has(action))
  }

  // Each row that has a line break in a cell is noted once, and the header is a row too.
  claim if succeeds {
    @multiline_rows.size == rows_with_breaks(csv.without_bom(text, true))
  }

  @earlier_actions.extend(@latest_actions)
  @latest_actions.clear()
  @multiline_rows.clear()

  var reader = csv.named_reader(text, ',') catch e { fail invalid_csv(e) }
  if is_multiline(reader.names) { @multiline_rows.push(reader.line) }
  reader.rename_columns(name => name.trim().lower_ascii()) catch e { fail invalid_csv(e) }
  if columns.first_where(column => not reader.names.has(column)) is some(missing) {
    fail InvalidLine { line: reader.line, reason: "there's no column named \"{missing}\"" }
  }

  while reader.next() catch e { fail invalid_csv(e) } {
    invariant @rows_accounted_for() + csv.table_of(reader.remaining(), ',').size
      == (old self).rows_accounted_for() + row_count(text)
    invariant @multiline_rows.size + rows_with_breaks(reader.remaining())
      == rows_with_breaks(csv.without_bom(text, true))
    invariant (old @entries).is_prefix_of(@entries)
    invariant @latest_actions == actions_of(@entries[(old @entries).size..])
    invariant every entry: Entry {
      @earlier_actions.has(entry) == actions_of(old @entries).has(entry)
    }

    if is_multiline(reader.row) { @multiline_rows.push(reader.line) }
    row = reader.decode<Row>(csv.RecordOptions { trim_cells: true }) catch e {
      fail InvalidLine { line: e.line, reason: "{e.message}" }
    }

    @add_row(experiments, row) catch e { fail InvalidLine { line: reader.line, reason: e.reason } }
  }

  proof count_same(
    @latest_actions,
    action => @earlier_actions.has(action),
    action => (old @entries).has(action),
  )
}

// How many action rows of the file that was added last are also in a file before it.
pub fn EventLog.repeats(self) -> Int {
  @latest_actions.count(action => @earlier_actions.has(action))
}

// Returns the customers in order of their ids.
pub fn EventLog.into_customers(take self) -> List<Customer> {
  // An id is one customer, however many files it's in, and they have each of its events once.
  claim every i in 0..result.size, j in i + 1..result.size { result[i].id < result[j].id }
  claim every entry in old @entries {
    any customer in result { customer.id == entry.customer }
  }

  claim every customer in result {
    is_permutation(customer.events, events_of(old @entries, customer.id))
  }

  prove every entry in @entries { @by_customer.has(entry.customer) }

  var customers = List<Customer>()
  for id, events in take @by_customer { customers.push(Customer.new(id, events)) }
  customers.sort_by(customer => customer.id[..])
  customers
}

fn is_multiline(cells: [Text]) -> Bool { cells.any(cell => cell.has('\n')) }

fn invalid_csv(error: csv.ParseError) -> InvalidLine {
  InvalidLine { line: error.line, reason: "{error.kind.message()}" }
}

fn EventLog.add_row(edit self, experiments: [Experiment], row: Row) {
  claim if succeeds and read_event(experiments, row) returns some(event) {
    @entries == old @entries + [Entry { customer: row.customer, event }]
  } else {
    @entries == old @entries
  }

  claim if succeeds { @rows_accounted_for() == (old self).rows_accounted_for() + 1 }
  claim @latest_actions == old @latest_actions + actions_of(@entries[(old @entries).size..])

  customer = row.customer
  if read_event(experiments, row) is some(event) {
    @coverage.add(event.what)
    if event.what is :action(_) { @latest_actions.push(Entry { customer, event }) }
    @entries = proof_only(@entries + [Entry { customer, event }])
    @by_customer.get_or_insert(customer, []).push(event)
  } else {
    @coverage.add_unknown(row.name)
  }
}

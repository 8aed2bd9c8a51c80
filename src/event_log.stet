// Reads CSV files of events, whose rows may be in any order, and gathers each customer's events.
import csv
import ./coverage { Coverage }
import ./events { Customer, Entry, Event }
import ./experiments { Experiment }
import ./invalid_line { InvalidLine }
import ./log_rows { Row, columns, read_event }
import ./repeats { RepeatFinder }

// All that the logs hold. The customers are in order of their ids, and the files as they were
// added.
pub data Logs { customers: List<Customer>, coverage: Coverage, files: List<FileSummary> }

pub data FileSummary {
  name: Text,
  // How many of its action rows are also in a file before it.
  repeats: Int,
  // The line where each row that has a cell of several lines begins.
  multiline_rows: List<Int>,
}

pub spec fn events_of(entries: [Entry], customer: Text) -> [Event] {
  entries.filter(entry => entry.customer == customer).map(entry => entry.event)
}

pub spec fn actions_of(entries: [Entry]) -> [Entry] {
  entries.filter(entry => entry.event.what is :action(_))
}

// The logs while they're being read.
pub type EventLog {
  by_customer: Map<Text, List<Event>> = Map(),
  coverage: Coverage = Coverage.new(),
  repeats: RepeatFinder = RepeatFinder.new(),
  pub readonly files: List<FileSummary> = [],
  // Every event that's been read so far, from all the files.
  pub readonly entries: ProofOnly<List<Entry>> = proof_only([]),
}
  claim every id: Text { (@by_customer.get(id) else []) == events_of(@entries, id) }
  claim @coverage.is_exact_for(@entries)
  // Every action that's been read is kept for finding repeats, and nothing else is.
  claim every entry: Entry {
    (@repeats.in_earlier_files.has(entry) or @repeats.in_this_file.has(entry))
      == actions_of(@entries).has(entry)
  }

pub fn EventLog.new() -> EventLog {
  claim result.entries.size == 0 and result.files.is_empty()

  EventLog {}
}

// Rows that became events, and rows that were left out with a warning.
pub spec fn EventLog.rows_accounted_for(self) -> Int {
  @entries.size + @coverage.unknown_experiments.values().sum()
}

// The rows of a CSV file, below its header.
pub spec fn row_count(text: [u8]) -> Int { csv.table_of(csv.without_bom(text, true), ',').size - 1 }

spec fn rows_with_breaks(text: [u8]) -> Int {
  csv.table_of(text, ',').count(row => row.any(cell => cell.has('\n')))
}

pub fn EventLog.add_file(edit self, experiments: [Experiment], name: Str, text: Str) {
  // A later file adds to the earlier ones, and takes nothing away.
  claim (old @entries).is_prefix_of(@entries)
  claim if succeeds {
    @files.last() is some(file) and file.name == name and @files == old @files + [file]
  }

  // No row is skipped or read twice.
  claim if succeeds {
    @rows_accounted_for() == (old self).rows_accounted_for() + row_count(text)
  }

  // The repeats are this file's action rows whose customer, name and instant are in an earlier
  // file.
  claim if succeeds {
    @files.last()?.repeats
      == actions_of(@entries[(old @entries).size..]).count(action => (old @entries).has(action))
  }

  // Each row that has a line break in a cell is noted once, and the header is a row too.
  claim if succeeds {
    @files.last()?.multiline_rows.size == rows_with_breaks(csv.without_bom(text, true))
  }

  @repeats.start_file()
  var multiline_rows = List<Int>()
  var reader = csv.named_reader(text, ',') catch e { fail invalid_csv(e) }
  if is_multiline(reader.names) { multiline_rows.push(reader.line) }
  reader.rename_columns(column => column.trim().lower_ascii()) catch e { fail invalid_csv(e) }
  if columns.first_where(column => not reader.names.has(column)) is some(missing) {
    fail InvalidLine { line: reader.line, reason: "there's no column named \"{missing}\"" }
  }

  while reader.next() catch e { fail invalid_csv(e) } {
    invariant @rows_accounted_for() + csv.table_of(reader.remaining(), ',').size
      == (old self).rows_accounted_for() + row_count(text)
    invariant multiline_rows.size + rows_with_breaks(reader.remaining())
      == rows_with_breaks(csv.without_bom(text, true))
    invariant (old @entries).is_prefix_of(@entries)
    invariant @repeats.in_this_file == actions_of(@entries[(old @entries).size..])
    invariant every entry: Entry {
      @repeats.in_earlier_files.has(entry) == actions_of(old @entries).has(entry)
    }

    if is_multiline(reader.row) { multiline_rows.push(reader.line) }
    row = reader.decode<Row>(csv.RecordOptions { trim_cells: true }) catch e {
      fail InvalidLine { line: e.line, reason: "{e.message}" }
    }

    @add_row(experiments, row) catch e { fail InvalidLine { line: reader.line, reason: e.reason } }
  }

  proof count_same(
    @repeats.in_this_file,
    action => @repeats.in_earlier_files.has(action),
    action => (old @entries).has(action),
  )
  @files.push(FileSummary { name, repeats: @repeats.count(), multiline_rows })
}

pub fn EventLog.finish(take self) -> Logs {
  // An id is one customer, however many files it's in, and they have each of its events once.
  claim every i in 0..result.customers.size, j in i + 1..result.customers.size {
    result.customers[i].id < result.customers[j].id
  }

  claim every entry in old @entries {
    any customer in result.customers { customer.id == entry.customer }
  }

  claim every customer in result.customers {
    is_permutation(customer.events, events_of(old @entries, customer.id))
  }

  // The warnings are given just what was gathered.
  claim result.coverage == old @coverage and result.files == old @files

  prove every entry in @entries { @by_customer.has(entry.customer) }

  var customers = List<Customer>()
  for id, events in take @by_customer { customers.push(Customer.new(id, events)) }
  customers.sort_by(customer => customer.id[..])
  Logs { customers, coverage: take @coverage, files: take @files }
}

fn is_multiline(cells: [Text]) -> Bool { cells.any(cell => cell.has('\n')) }

fn invalid_csv(error: csv.ParseError) -> InvalidLine {
  InvalidLine { line: error.line, reason: "{error.kind.message()}" }
}

fn EventLog.add_row(edit self, experiments: [Experiment], row: Row) {
  claim if succeeds and read_event(experiments, row) returns some(event) {
    @entries == old @entries + [Entry { customer: row.customer, event }]
  } else {
    @entries == old @entries
  }

  claim if succeeds { @rows_accounted_for() == (old self).rows_accounted_for() + 1 }
  claim @repeats.in_this_file
    == old @repeats.in_this_file + actions_of(@entries[(old @entries).size..])

  customer = row.customer
  if read_event(experiments, row) is some(event) {
    @coverage.add(event.what)
    if event.what is :action(_) { @repeats.add(Entry { customer, event }) }
    @entries = proof_only(@entries + [Entry { customer, event }])
    @by_customer.get_or_insert(customer, []).push(event)
  } else {
    @coverage.add_unknown(row.name)
  }
}

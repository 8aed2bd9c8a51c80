// A slow model that keeps no state: for each view and action, it searches back through the rows.
// The model uses none of the program's code. It's compared with the export here, and with what
// people read in model_text.tests.
import json
import random
import ./event_log { read_files }
import ./events { Customer }
import ./experiments { Experiment, Fallback, Rule }
import ./export { export }
import ./outcomes { Outcome, rebuild }
import ./samples { form, header, second }

pub data Row { at: Int, customer: Str, device: Str, event: Str, name: Str, design: Str }

const tie_order = ["assign", "launch", "download", "action", "view"]

// There are few seconds, customers and devices, so that rows often tie and affect each other. Cy
// has the fewest rows, and so is often unexposed or unassigned.
fn random_row(edit rng: random.Rng) -> Row {
  event = pick(edit rng, ["assign", "launch", "download", "download", "action", "view", "view"])
  name = match event {
    "assign" | "download" => pick(edit rng, ["form", "form", "form", "logo"])
    "view" => pick(edit rng, ["pay", "review", "pay", "home"])
    "action" => pick(edit rng, ["send", "cancel", "sign_out"])
    else => ""
  }

  design = match event {
    "assign" => pick(edit rng, ["old", "new"])
    "download" => pick(edit rng, ["", "", "old", "new"])
    else => ""
  }

  at = rng.below(25)
  customer = pick(edit rng, ["ann", "ann", "ann", "ann", "ann", "ann", "bob", "bob", "cy"])
  Row { at, customer, device: pick(edit rng, ["phone", "tablet"]), event, name, design }
}

fn pick(edit rng: random.Rng, choices: [Str]) -> Str {
  from choices

  choices[rng.below(choices.size)]
}

// One customer's rows, in order. Functions take and return positions in it.
pub data Model { rows: List<Row>, rule: Rule, fallback: Fallback }

pub fn Model.last_before(self, end: Int, matches: fn(Int) -> Bool) -> Int? {
  for i in reverse 0..end {
    if matches(i) { return i }
  }

  none
}

// The designs are "old", "new", or "" for none.
pub fn Model.assigned(self, at: Int) -> Str {
  @rows[..at].last_where(row => row.event == "assign" and row.name == "form")?.design else ""
}

pub fn Model.fetched(self, at: Int) -> Str {
  row = @rows[at]
  if row.event != "download" or row.name != "form" { return "" }
  if row.design == "" { @assigned(at) } else { row.design }
}

pub fn Model.last_download(self, at: Int) -> Int? {
  @last_before(at, i => @rows[i].device == @rows[at].device and @fetched(i) != "")
}

fn Model.is_view(self, at: Int) -> Bool { @rows[at].event == "view" and @rows[at].name != "home" }

pub fn Model.download_in_effect(self, view: Int) -> Int? {
  device = @rows[view].device
  match @rule {
    :immediately => @last_download(view)
    :next_launch => @last_download(
      try @last_before(view, i => @rows[i].event == "launch" and @rows[i].device == device)
    )
    :until_first_view => {
      for i in 0..=view {
        if @is_view(i) and @rows[i].device == device and @last_download(i) is some(first) {
          return first
        }
      }

      none
    }
  }
}

// What was on the screen, whether or not the view counts.
fn Model.on_screen(self, at: Int) -> Str {
  if not @is_view(at) { return "" }
  if @download_in_effect(at) is some(download) { return @fetched(download) }
  if @fallback is :control { "old" } else { "" }
}

pub fn Model.shown(self, at: Int) -> Str {
  if @fallback is :neither or @on_screen(at) != "old" { return @on_screen(at) }
  saw_trial = @last_before(at, i => @on_screen(i) == "new") is not none
  if @assigned(at) != "" or saw_trial { "old" } else { "" }
}

pub fn Model.last_sighting(self, at: Int) -> Int? { @last_before(at, i => @shown(i) != "") }

pub fn Model.last_seen(self, at: Int) -> Str { @shown(@last_sighting(at) else return "") }

// Whether what a cause tells the reader really happened.
fn Model.bears_out(self, cause: Str, view: Int) -> Bool {
  assigned = @assigned(view)
  matches = @shown(view) == assigned
  differs = assigned != "" and not matches
  setting = @download_in_effect(view)
  previous = @last_sighting(view)
  match cause {
    "new_assignment" => matches
      and @last_before(
        view,
        i => @assigned(i) != assigned and (@assigned(i) != "" or @shown(i) != ""),
      ) is not none
    "other_device" => matches and previous is some(i) and @rows[i].device != @rows[view].device
    "caught_up" => matches and previous is some(i) and @rows[i].device == @rows[view].device
    "not_assigned" => assigned == ""
    "held_back" => differs and @last_download(view) is some(i) and @fetched(i) == assigned
    "no_setting" => differs and setting is none
    "old_setting" =>
      differs and setting is some(i) and (@assigned(i) == "" or @fetched(i) == @assigned(i))
    "wrong_download" =>
      differs and setting is some(i) and @assigned(i) != "" and @fetched(i) != @assigned(i)
    else => false
  }
}

pub fn Model.original(self) -> Str {
  @rows.first_where(row => row.event == "assign" and row.name == "form")?.design else ""
}

pub fn Model.sightings(self) -> List<Int> { @positions(i => @shown(i) != "") }

pub fn Model.group(self) -> Str {
  if @original() == "" { return "" }
  if @sightings().is_empty() { return "unexposed" }
  if @sightings().any(i => @shown(i) != @original()) { "mixed" } else { "clean" }
}

pub fn Model.positions(self, matches: fn(Int) -> Bool) -> List<Int> {
  List.filled_by(@rows.size, i => Int(i)).filter(matches)
}

pub fn Model.saw_both(self) -> Bool {
  ["old", "new"].all(design => @sightings().any(i => @shown(i) == design))
}

pub fn Model.has_downloaded(self) -> Bool { not @positions(i => @fetched(i) != "").is_empty() }

// The assignments that changed something.
pub fn Model.assignments(self) -> List<Int> { @positions(i => @assigned(i + 1) != @assigned(i)) }

pub fn Model.period_starts(self) -> List<Int> {
  @sightings().filter(i => @shown(i) != @last_seen(i))
}

pub fn Model.crossovers(self) -> List<Int> {
  @period_starts()
    .filter(i => @last_seen(i) != "" or (@original() != "" and @shown(i) != @original()))
}

// Where several causes are borne out, this is the one that's given.
pub fn Model.cause(self, view: Int) -> Str {
  if @assigned(view) != @shown(view) {
    return ["not_assigned", "held_back", "no_setting", "old_setting", "wrong_download"].first_where(
      cause => @bears_out(cause, view)
    ) else panic("no cause fits")
  }

  previous_start = @period_starts().last_where(i => i < view) else return "new_assignment"
  if @assigned(previous_start) != @assigned(view) { return "new_assignment" }
  if @bears_out("caught_up", view) { "caught_up" } else { "other_device" }
}

pub fn Model.actions(self) -> List<Int> {
  @positions(i => @rows[i].event == "action" and @rows[i].name != "sign_out")
}

pub fn Model.placement(self, action: Int) -> Str {
  if @last_seen(action) != "" { return "during" }
  if @assigned(action) != "" { "before_exposure" } else { "before_assignment" }
}

pub data Terms { rule: Rule, fallback: Fallback, has_end: Bool }

// A random log, and the terms of the experiment that it's replayed under.
pub data Sample { rows: List<Row>, terms: Terms }

pub fn Sample.new(seed: u64, size: u8, terms: Terms) -> Sample {
  var rng = random.new(seed), rows = List<Row>()
  for _ in 0..Int(size) % 20 + rng.below(60) { rows.push(random_row(edit rng)) }
  Sample { rows, terms }
}

pub fn Sample.experiment(self) -> Experiment {
  Experiment {
    ..form(@terms.rule),
    without_setting: @terms.fallback,
    ends: if @terms.has_end { second(20) } else { none },
  }
}

// The model only follows the form, so this is how to ask it about the logo.
pub fn Sample.with_experiments_swapped(self) -> Sample {
  from self

  rows = @rows.map(row => match row.name {
    "form" => Row { ..row, name: "logo" }
    "logo" => Row { ..row, name: "form" }
    else => row
  })

  Sample { rows, terms: @terms }
}

// The log as it would be if the team had filtered it by hand.
pub fn Sample.without(self, listed: [Str]) -> Sample {
  from self

  Sample { rows: @rows.filter(row => not listed.has(row.customer)), terms: @terms }
}

// The log as CSV files, most of which have rows for the same customers.
pub fn Sample.files(self) -> List<Text> {
  lines = @rows.map(
    row => "{second(row.at)},{row.customer},{row.device},{row.event},{row.name},{row.design}\n"
  )
  lines.chunks(15).map(chunk => header + chunk.join(""))
}

// What the program makes of the log.
pub fn Sample.customers(self) -> List<Customer> {
  read_files(@files(), [Experiment { ..form(), name: "logo" }, @experiment()]).customers
}

pub fn Sample.outcomes(self) -> List<Outcome> { rebuild(@experiment(), @customers()) }

pub fn Sample.model(self, customer: Str) -> Model {
  from self

  rows = @rows
    .filter(row => row.customer == customer and (not @terms.has_end or row.at < 20))
    .sorted_by(row => (row.at, tie_order.find(row.event) else panic("that isn't an event")))
  Model { rows, rule: @terms.rule, fallback: @terms.fallback }
}

// The customers who belong in the results.
pub fn Sample.models(self) -> List<Model> {
  ["ann", "bob", "cy"]
    .map(id => @model(id))
    .filter(model => model.original() != "" or not model.sightings().is_empty())
}

fn cells(node: json.Node, names: [Str]) -> Text {
  names.map(name => node.at(name).opt_text() else "").join(" ")
}

fn expect_same(model: Model, terms: Terms, exported: json.Node) {
  expect cells(exported, ["original", "group"]) == "{model.original()} {model.group()}"
  expect exported.at("saw_both").bool() == model.saw_both()

  expect exported.at("assignments").items().map(each => cells(each, ["time", "design"]))
    == model.assignments().map(i => "{second(model.rows[i].at)} {model.rows[i].design}")

  starts = model.period_starts()
  periods = exported.at("periods").items().list()
  expect periods.map(period => cells(period, ["start", "design"]))
    == starts.map(i => "{second(model.rows[i].at)} {model.shown(i)}")
  for n, start in starts {
    next = starts.get(n + 1)
    end = next.map(i => model.rows[i].at) else if terms.has_end { 20 } else { none }
    expect cells(periods[n], ["end"]) == (end.map(at => "{second(at)}") else "")
    expect periods[n].at("views").int()
      == model.sightings().count(i => start <= i < (next else model.rows.size))
  }

  changes = model.crossovers()
  crossovers = exported.at("crossovers").items().list()
  expect crossovers.map(crossover => cells(crossover, ["time", "device", "design"]))
    == changes.map(i => "{second(model.rows[i].at)} {model.rows[i].device} {model.shown(i)}")
  for n, view in changes {
    expect model.bears_out(crossovers[n].at("cause").text(), view)
    expect crossovers[n].at("cause").text() == model.cause(view)
  }

  expect exported.at("actions")
      .items()
      .map(action => cells(action, ["time", "name", "placement", "design"]))
    == model.actions().map(i => {
      "{second(model.rows[i].at)} {model.rows[i].name} {model.placement(i)} {model.last_seen(i)}"
    })

  expect exported.at("actions").items().map(action => action.at("period").opt_int() else -1)
    == model.actions().map(action => starts.count(start => start < action) - 1)
}

test "the export matches a slow model" (seed: u64, size: u8, terms: Terms) {
  sample = Sample.new(seed, size, terms)
  exported = json.parse(export(sample.experiment(), sample.outcomes()))
  models = sample.models()

  customers = exported.at("customers").items().list()
  expect customers.map(each => cells(each, ["customer"]))
    == models.map(model => Text(model.rows[0].customer))
  for n, model in models { expect_same(model, terms, customers[n]) }

  for n, design in ["old", "new"] {
    totals = exported.at("totals").item(n)
    assigned = models.filter(model => model.original() == design)
    expect totals.at("assigned").int() == assigned.size
    for group in ["clean", "mixed", "unexposed"] {
      expect totals.at(group).int() == assigned.count(model => model.group() == group)
    }
  }
}

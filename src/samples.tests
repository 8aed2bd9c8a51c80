// The inputs that the tests share: an experiment, customers who follow a script, and random logs.
import random
import ./event_log { EventLog, Logs }
import ./events { Customer, Event, What }
import ./experiments { Design, Experiment, Fallback, Rule }
import ./outcomes { Outcome, rebuild }

pub const header = "time,customer,device,event,name,design\n"

pub fn form(takes_effect: Rule = :immediately) -> Experiment {
  Experiment {
    name: "form",
    control: "old",
    trial: "new",
    takes_effect,
    screens: ["pay", "review"],
    actions: ["send", "cancel"],
  }
}

pub fn second(count: Int) -> Moment { Moment.from_seconds(count) }

// Reads steps such as "assign new, download phone, launch phone, view phone, send", which happen
// at seconds 1, 2, 3 and so on. A step that begins with "+" has the same time as the one before.
pub fn customer(script: Str, id: Str = "ann") -> Customer {
  var events = List<Event>(), now = 0
  for step in script.split(',') {
    if not step.trim().starts_with("+") { now += 1 }
    what: What = match step.trim().trim_prefix("+").words().list() {
      ["assign", name] => :assign("form", design(name))
      ["download", device] => :download(device, "form", none)
      ["download", device, name] => :download(device, "form", design(name))
      ["launch", device] => :launch(device)
      ["view", device] => :view(device, "pay")
      ["view", device, screen] => :view(device, screen)
      [action] => :action(action)
      else => panic("that isn't a step")
    }

    events.push(Event { time: second(now), what })
  }

  Customer.new(id, events)
}

fn design(name: Str) -> Design { form().design_named(name) else panic("that isn't a design") }

pub fn read_files(files: [Text], described: [Experiment] = [form()]) -> Logs {
  var log = EventLog.new()
  for n, file in files { log.add_file(described, "{n}.csv", file) }
  log.finish()
}

// One row of a random log. Its time is in seconds.
pub data SampleRow { at: Int, customer: Str, device: Str, event: Str, name: Str, design: Str }

pub data Terms { rule: Rule, fallback: Fallback, has_end: Bool }

// A random log, and the terms of the experiment that it's replayed under.
pub data Sample { rows: List<SampleRow>, terms: Terms }

pub fn Sample.new(seed: u64, size: u8, terms: Terms) -> Sample {
  var rng = random.new(seed), rows = List<SampleRow>()
  for _ in 0..Int(size) % 20 + rng.below(60) { rows.push(random_row(edit rng)) }
  Sample { rows, terms }
}

// There are few seconds, customers and devices, so that rows often tie and affect each other. Cy
// has the fewest rows, and so is often unexposed or unassigned.
fn random_row(edit rng: random.Rng) -> SampleRow {
  event = pick(edit rng, ["assign", "launch", "download", "download", "action", "view", "view"])
  name = match event {
    "assign" | "download" => pick(edit rng, ["form", "form", "form", "logo"])
    "view" => pick(edit rng, ["pay", "review", "pay", "home"])
    "action" => pick(edit rng, ["send", "cancel", "sign_out"])
    else => ""
  }

  design = match event {
    "assign" => pick(edit rng, ["old", "new"])
    "download" => pick(edit rng, ["", "", "old", "new"])
    else => ""
  }

  at = rng.below(25)
  customer = pick(edit rng, ["ann", "ann", "ann", "ann", "ann", "ann", "bob", "bob", "cy"])
  SampleRow { at, customer, device: pick(edit rng, ["phone", "tablet"]), event, name, design }
}

fn pick(edit rng: random.Rng, choices: [Str]) -> Str {
  from choices

  choices[rng.below(choices.size)]
}

pub fn Sample.experiment(self) -> Experiment {
  Experiment {
    ..form(@terms.rule),
    without_setting: @terms.fallback,
    ends: if @terms.has_end { second(20) } else { none },
  }
}

// The model only follows the form, so this is how to ask it about the logo.
pub fn Sample.with_experiments_swapped(self) -> Sample {
  from self

  rows = @rows.map(row => match row.name {
    "form" => SampleRow { ..row, name: "logo" }
    "logo" => SampleRow { ..row, name: "form" }
    else => row
  })

  Sample { rows, terms: @terms }
}

// The log as it would be if the team had filtered it by hand.
pub fn Sample.without(self, listed: [Str]) -> Sample {
  from self

  Sample { rows: @rows.filter(row => not listed.has(row.customer)), terms: @terms }
}

// The log as CSV files, most of which have rows for the same customers.
pub fn Sample.files(self) -> List<Text> {
  lines = @rows.map(
    row => "{second(row.at)},{row.customer},{row.device},{row.event},{row.name},{row.design}\n"
  )
  lines.chunks(15).map(chunk => header + chunk.join(""))
}

// What the program makes of the log.
pub fn Sample.customers(self) -> List<Customer> {
  read_files(@files(), [Experiment { ..form(), name: "logo" }, @experiment()]).customers
}

pub fn Sample.outcomes(self) -> List<Outcome> { rebuild(@experiment(), @customers()) }

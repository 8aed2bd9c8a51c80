// Writes out what people read from the slow model, and compares it with the program's, byte for
// byte.
import unicode
import ./model { Model, models_of }
import ./outcomes { Outcome }
import ./report { report }
import ./samples { Sample, Terms }
import ./timeline { timeline }

const designs = ["old", "new"]
const groups = ["clean", "mixed", "unexposed"]

fn when(model: Model, row: Int?) -> Text {
  at = row else panic("the model has no such row")
  "1970-01-01T00:00:{model.rows[at].at.zero_pad(2)}Z"
}

pub fn heading(terms: Terms) -> Text {
  rule = match terms.rule {
    :immediately => "as soon as it's downloaded"
    :next_launch => "at the first launch after it's downloaded"
    :until_first_view =>
      "as soon as it's downloaded, until the device has shown a downloaded design"
  }

  end = if terms.has_end { "Events from 1970-01-01T00:00:20Z on are left out.\n" } else { "" }
  "== form: old (control) or new (trial)\nA setting takes effect {rule}.\n{end}"
}

fn summary(model: Model) -> Text {
  saw: Text = if model.saw_both() {
    "saw both designs"
  } else if model.sightings().last() is some(view) {
    "saw only {model.shown(view)}"
  } else if model.has_downloaded() {
    "downloaded a setting but saw neither design"
  } else {
    "saw neither design"
  }

  if model.original() == "" { return "never assigned, {saw}" }
  "originally {model.original()}, {model.group()}, {saw}"
}

pub fn explanation(model: Model, view: Int) -> Text {
  device = model.rows[view].device
  assigned = model.assigned(view)
  assignment = model.assignments().last_where(i => i < view)
  source: Text = if model.download_in_effect(view) is some(download) {
    "its download of {when(model, download)}"
  } else {
    "its built-in design"
  }

  match model.cause(view) {
    "new_assignment" =>
      "was assigned {assigned} at {when(model, assignment)}, and {device} used {source}"
    "other_device" => {
      previous = model.rows[model.last_sighting(view) else panic("nothing was seen")].device
      "moved from {previous}, which showed {model.last_seen(view)}, to {device}, which used {source}"
    }
    "caught_up" => "{device} caught up with the assignment, using {source}"
    "not_assigned" => "had no assignment, and {device} used {source}"
    "held_back" => {
      obstacle = if model.rule is :next_launch {
        "hadn't been launched since"
      } else {
        "keeps the first downloaded design that it showed"
      }

      "{device} downloaded {assigned} at {when(model, model.last_download(view))}, but {obstacle}"
    }
    "no_setting" => "was assigned {assigned}, but {device} had no setting in effect"
    "old_setting" =>
      "was assigned {assigned} at {when(model, assignment)}, but {device} still used {source}"
    else =>
      "was assigned {assigned}, but {device} used {source}, which didn't match the assignment then"
  }
}

fn totals_row(label: Str, models: [Model]) -> List<Text> {
  var row: List<Text> = [label, "{models.size}"]
  for group in groups { row.push("{models.count(model => model.group() == group)}") }
  row
}

fn totals(assigned: [Model]) -> Text {
  var rows: List<List<Text>> = [["Originally", "Assigned", "Clean", "Mixed", "Unexposed"]]
  for design in designs {
    rows.push(totals_row(design, assigned.filter(model => model.original() == design)))
  }

  rows.push(totals_row("Total", assigned))
  both = assigned.count(model => model.saw_both())
  only_other = assigned.count(model => model.group() == "mixed" and not model.saw_both())
  downloaded = assigned.count(model => model.sightings().is_empty() and model.has_downloaded())
  reassigned = assigned.count(model => model.assignments().size > 1)
  unicode.format_table(rows, [:left, :right, :right, :right, :right])
    + "\nMixed: {both} saw both designs, and {only_other} saw only the other one.\n"
    + "Unexposed: {downloaded} had downloaded a setting.\n"
    + "Reassigned: {reassigned}, counted under their original design.\n"
}

// Returns the column that each of the customer's actions with this name is counted in.
fn columns(model: Model, name: Str) -> List<Text> {
  model.actions().filter(i => model.rows[i].name == name).map(i => {
    Text(if model.placement(i) == "during" { model.last_seen(i) } else { model.placement(i) })
  })
}

fn action_table(models: [Model], name: Str) -> Text {
  var rows: List<List<Text>> = [
    ["Originally", "Group", "Before assignment", "Before either", "Under old", "Under new"],
  ]
  for design in designs {
    for group in groups {
      counted = models
        .filter(model => model.original() == design and model.group() == group)
        .flat_map(model => columns(model, name))
      var row: List<Text> = [design, group]
      for column in ["before_assignment", "before_exposure", "old", "new"] {
        row.push("{counted.count(each => each == column)}")
      }

      rows.push(row)
    }
  }

  "Actions: {name}\n" + unicode.format_table(rows, [:left, :left, :right, :right, :right, :right])
}

fn crossover_lines(model: Model) -> List<Text> {
  model.crossovers().map(i => "{when(model, i)} saw {model.shown(i)}: {explanation(model, i)}")
}

fn early_actions(model: Model) -> List<Int> {
  model.actions().filter(i => model.placement(i) == "before_exposure")
}

fn early_lines(model: Model) -> List<Text> {
  var lines = early_actions(model).map(i => "{when(model, i)} {model.rows[i].name}")
  if model.sightings().first() is some(view) {
    lines.push("{when(model, view)} first saw {model.shown(view)}")
  }

  lines
}

fn listing(title: Str, models: [Model], details: fn(Model) -> List<Text>) -> Text {
  var text = "{title}: {models.size}\n"
  for model in models {
    text += "  {model.rows[0].customer}: {summary(model)}\n"
    for detail in details(model) { text += "    {detail}\n" }
  }

  text
}

pub fn expected_report(sample: Sample) -> Text {
  models = models_of(sample)
  mixed = models.filter(model => model.group() == "mixed")
  early = models.filter(model => not early_actions(model).is_empty())
  unassigned = models.filter(model => model.original() == "")
  [
    heading(sample.terms),
    totals(models.filter(model => model.original() != "")),
    action_table(models, "send"),
    action_table(models, "cancel"),
    listing("Mixed customers", mixed, crossover_lines),
    listing("Acted before seeing either design", early, early_lines),
    listing(
      "Saw a design but were never assigned, so are in no total",
      unassigned,
      crossover_lines,
    ),
  ].join("\n")
}

fn action_lines(model: Model, actions: [Int]) -> Text {
  actions.map(i => "  {when(model, i)} {model.rows[i].name}\n").join("")
}

// `next` is the view that begins the next period, if there is one.
fn period_lines(model: Model, terms: Terms, start: Int, next: Int?) -> Text {
  until: Text = if next is not none {
    "to {when(model, next)}"
  } else if terms.has_end {
    "to 1970-01-01T00:00:20Z"
  } else {
    "on"
  }

  end = next else model.rows.size
  views = model.sightings().filter(i => start <= i < end)
  last = views[views.size - 1]
  var text = "\nExposed to {model.shown(start)} from {when(model, start)} {until}\n"
  text += if views.size == 1 {
    "  1 view, on {model.rows[start].device}\n"
  } else {
    "  {views.size} views, the first on {model.rows[start].device} "
      + "and the last on {model.rows[last].device} at {when(model, last)}\n"
  }

  if model.crossovers().has(start) { text += "  Crossover: {explanation(model, start)}\n" }
  text + action_lines(model, model.actions().filter(i => start < i < end))
}

pub fn expected_timeline(sample: Sample, customer: Str) -> Text {
  model = Model.new(sample, customer)
  var text = "{heading(sample.terms)}\n{customer}: {summary(model)}\n"
  for i in model.assignments() {
    text += "  {when(model, i)} assigned {model.rows[i].design}\n"
  }

  for (placement, title) in [
    ("before_assignment", "Before any assignment"),
    ("before_exposure", "Before seeing either design"),
  ] {
    actions = model.actions().filter(i => model.placement(i) == placement)
    if not actions.is_empty() { text += "\n{title}\n{action_lines(model, actions)}" }
  }

  starts = model.period_starts()
  for n, start in starts {
    text += period_lines(model, sample.terms, start, starts.get(n + 1))
  }

  text
}

test "the report matches a slow model" (seed: u64, size: u8, terms: Terms) {
  sample = Sample.new(seed, size, terms)
  expect report(sample.experiment(), sample.outcomes()) == expected_report(sample)
}

test "each customer's timeline matches a slow model" (seed: u64, size: u8, terms: Terms) {
  sample = Sample.new(seed, size, terms)
  for customer in sample.customers() {
    expect timeline(sample.experiment(), Outcome.new(sample.experiment(), customer))
      == expected_timeline(sample, customer.id)
  }
}

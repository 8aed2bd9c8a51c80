// Works out what --compare prints from the slow model, and compares it with the program's, byte for
// byte. Its figures are floats, where the program's are exact.
import unicode
import ./comparison_counts { Days }
import ./comparison_report { comparison_report }
import ./events { Customer, Event }
import ./model { Model, models_of }
import ./model_text { heading }
import ./outcomes { rebuild }
import ./samples { Sample, Terms, second }

// A sample's log spans 25 seconds. Here each stands for six hours, so that time limits run out, and
// often at the very instant of an action.
const ticks_per_day = 4

fn stretched(at: Moment) -> Moment { second(at.seconds() * 86_400 / ticks_per_day) }

const causes = [
  "new_assignment", "caught_up", "other_device", "held_back", "no_setting", "old_setting",
  "wrong_download", "not_assigned",
]

fn members(models: [Model], design: Str, among: Str) -> List<Model> {
  from models

  models.filter(
    model => model.original() == design and match among {
      "assigned" => true
      "exposed" => model.group() != "unexposed"
      else => model.group() == "clean"
    }
  )
}

fn acted(model: Model, among: Str, name: Str, within: Days?) -> Bool {
  assigned = model.rows[model.assignments()[0]].at
  start = if among == "assigned" {
    assigned
  } else {
    max(assigned, model.rows[model.sightings()[0]].at)
  }

  model.actions().any(
    i => model.rows[i].name == name
      and model.assigned(i) != ""
      and (among == "assigned" or model.last_seen(i) != "")
      and (within.map(days => model.rows[i].at < start + days * ticks_per_day) else true)
  )
}

data Side { customers: F64, acted: F64 }

fn Side.new(customers: Int, count: Int) -> Side {
  Side { customers: F64(customers), acted: F64(count) }
}

fn Side.rate(self) -> F64 { @acted / @customers }

fn bounds(control: Side, trial: Side, z: F64) -> (F64, F64) {
  (m, n) = (control.customers + 2.0, trial.customers + 2.0)
  (p, q) = ((control.acted + 1.0) / m, (trial.acted + 1.0) / n)
  margin = z * (p * (1.0 - p) / m + q * (1.0 - q) / n).sqrt()
  (max(q - p - margin, -1.0), min(q - p + margin, 1.0))
}

// The nudge makes up for a float that falls just short of an exact half.
fn digits(share: F64) -> Text { ((share.abs() * 1000.0 + 1e-9).round() / 10.0).to_fixed(1) }

fn points(share: F64) -> Text {
  if digits(share) == "0.0" { return "0.0" }
  if share < 0.0 { "-{digits(share)}" } else { "+{digits(share)}" }
}

fn action_table(models: [Model], name: Str, within: Days?) -> Text {
  var rows: List<List<Text>> = [
    ["Among", "old", "Acted", "Rate", "new", "Acted", "Rate", "Difference", "95% interval"],
  ]
  for among in ["assigned", "exposed", "clean"] {
    var row: List<Text> = [among], sides = List<Side>()
    for design in ["old", "new"] {
      group = members(models, design, among)
      side = Side.new(group.size, group.count(model => acted(model, among, name, within)))
      rate: Text = if group.is_empty() { "-" } else { "{digits(side.rate())}%" }
      row.append(["{side.customers}", "{side.acted}", rate])
      sides.push(side)
    }

    if sides.any(side => side.customers == 0.0) {
      row.append(["-", "-"])
    } else {
      (low, high) = bounds(sides[0], sides[1], 1.96)
      row.append([points(sides[1].rate() - sides[0].rate()), "{points(low)} to {points(high)}"])
    }

    rows.push(row)
  }

  "\nCustomers who took {name}\n" + format(rows)
}

fn format(rows: [List<Text>]) -> Text {
  unicode.format_table(rows, List.filled_by(rows[0].size, i => if i == 0 {
    unicode.Align.left
  } else {
    :right
  }))
}

fn uneven(models: [Model]) -> Text {
  var text = ""
  for among in ["exposed", "clean"] {
    sides = ["old", "new"].map(
      design => Side.new(
        members(models, design, "assigned").size,
        members(models, design, among).size,
      )
    )
    (low, high) = bounds(sides[0], sides[1], 3.29)
    if sides.all(side => side.customers > 0.0) and (low > 0.0 or high < 0.0) {
      text += "Uneven: {digits(sides[0].rate())}% of old are {among}, but {digits(sides[1].rate())}% of "
        + "new, so that comparison may mislead.\n"
    }
  }

  if text == "" { "" } else { "\n{text}" }
}

fn why_mixed(models: [Model]) -> Text {
  var rows: List<List<Text>> = [["First crossover", "old", "new"]]
  mixed = models.filter(model => model.group() == "mixed")
  for cause in causes {
    group = mixed.filter(model => model.cause(model.crossovers()[0]) == cause)
    counts = ["old", "new"].map(design => group.count(model => model.original() == design))
    if not group.is_empty() { rows.push([cause, "{counts[0]}", "{counts[1]}"]) }
  }

  if mixed.is_empty() { "" } else { "\nWhy customers were mixed\n{format(rows)}" }
}

type Limit = Int where 1 <= it <= 6

// A sample has three customers, so this pools several, and has the first one's many times over to
// make the groups uneven.
test "the comparison matches a slow model" (seed: u64, size: u8, terms: Terms, limit: Limit?) {
  within: Days? = limit
  var models = List<Model>(), customers = List<Customer>()
  samples = List.filled_by(size % 8, n => Sample.new(seed +% u64(n), size, terms))
  for n, sample in samples {
    for _ in 0..if n == 0 { 1 + size % 15 } else { 1 } {
      models.append(models_of(sample))
      for customer in sample.customers() {
        events = customer.events.map(event => Event { ..event, time: stretched(event.time) })
        customers.push(Customer.new(customer.id, events))
      }
    }
  }

  var experiment = Sample { rows: [], terms }.experiment()
  experiment.ends = experiment.ends.map(stretched)

  var expected = heading(terms).replace("1970-01-01T00:00:20Z", "1970-01-06T00:00:00Z")
  if within is some(days) {
    expected += "Actions count for {days} {if days == 1 { "day" } else { "days" }} from each customer's start.\n"
  }

  for name in ["send", "cancel"] { expected += action_table(models, name, within) }
  expect comparison_report(experiment, rebuild(experiment, customers), within)
    == expected + uneven(models) + why_mixed(models)
}

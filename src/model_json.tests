// Compares the JSON with the slow model, field by field.
import json
import ./json_report { json_report }
import ./model { Model, models_of }
import ./model_text { explanation }
import ./samples { Sample, Terms, second }

fn cells(node: json.Node, names: [Str]) -> Text {
  names.map(name => node.at(name).opt_text() else "").join(" ")
}

fn expect_same(model: Model, terms: Terms, printed: json.Node) {
  expect cells(printed, ["original", "group"]) == "{model.original()} {model.group()}"
  expect printed.at("saw_both").bool() == model.saw_both()

  expect printed.at("assignments").items().map(each => cells(each, ["time", "design"]))
    == model.assignments().map(i => "{second(model.rows[i].at)} {model.rows[i].design}")

  starts = model.period_starts()
  periods = printed.at("periods").items().list()
  expect periods.map(period => cells(period, ["start", "design"]))
    == starts.map(i => "{second(model.rows[i].at)} {model.shown(i)}")
  for n, start in starts {
    next = starts.get(n + 1)
    end = next.map(i => model.rows[i].at) else if terms.has_end { 20 } else { none }
    expect cells(periods[n], ["end"]) == (end.map(at => "{second(at)}") else "")
    expect periods[n].at("views").int()
      == model.sightings().count(i => start <= i < (next else model.rows.size))
  }

  changes = model.crossovers()
  crossovers = printed.at("crossovers").items().list()
  expect crossovers.map(crossover => cells(crossover, ["time", "device", "design"]))
    == changes.map(i => "{second(model.rows[i].at)} {model.rows[i].device} {model.shown(i)}")
  for n, view in changes {
    expect model.bears_out(crossovers[n].at("cause").text(), view)
    expect crossovers[n].at("cause").text() == model.cause(view)
  }

  expect printed.at("actions")
      .items()
      .map(action => cells(action, ["time", "name", "placement", "design"]))
    == model.actions().map(i => {
      "{second(model.rows[i].at)} {model.rows[i].name} {model.placement(i)} {model.last_seen(i)}"
    })

  expect printed.at("actions").items().map(action => action.at("period").opt_int() else -1)
    == model.actions().map(action => starts.count(start => start < action) - 1)
}

test "the JSON matches a slow model" (seed: u64, size: u8, terms: Terms) {
  sample = Sample.new(seed, size, terms)
  printed = json.parse(json_report(sample.experiment(), sample.outcomes()))
  models = models_of(sample)

  customers = printed.at("customers").items().list()
  expect customers.map(each => cells(each, ["customer"]))
    == models.map(model => Text(model.rows[0].customer))
  for n, model in models { expect_same(model, terms, customers[n]) }

  for n, design in ["old", "new"] {
    totals = printed.at("totals").item(n)
    assigned = models.filter(model => model.original() == design)
    expect totals.at("assigned").int() == assigned.size
    for group in ["clean", "mixed", "unexposed"] {
      expect totals.at(group).int() == assigned.count(model => model.group() == group)
    }
  }
}

test "the JSON explains each crossover as a slow model does" (seed: u64, size: u8, terms: Terms) {
  sample = Sample.new(seed, size, terms)
  printed = json.parse(json_report(sample.experiment(), sample.outcomes()))
  for n, model in models_of(sample) {
    expect printed.at("customers")
        .item(n)
        .at("crossovers")
        .items()
        .map(each => Text(each.at("explanation").text()))
      == model.crossovers().map(i => explanation(model, i))
  }
}

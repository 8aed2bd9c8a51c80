// Times as they're written, around a midnight that had a leap second.
import json
import ./experiments
import ./outcomes { Outcome }
import ./samples { form, header, read_files }

// The seconds are in the order that they happened.
table Second | utc: Str              | paris: Str {
  before     | "2016-12-31T23:59:59" | "2017-01-01T00:59:59"
  leap       | "2016-12-31T23:59:60" | "2017-01-01T00:59:60"
  after      | "2017-01-01T00:00:00" | "2017-01-01T01:00:00"
}

type Micros = Int where 0 <= it <= 999_999

data Written { second: Second, micros: Micros, is_utc: Bool }

fn Written.text(self) -> Text {
  fraction = @micros.zero_pad(6)
  if @is_utc { "{@second.utc}.{fraction}Z" } else { "{@second.paris}.{fraction}+01:00" }
}

fn Written.is_before(self, other: Written) -> Bool {
  (Int(@second), @micros) < (Int(other.second), other.micros)
}

// Returns none if the input is refused.
fn outcome(view: Written, action: Written, end: Written) -> Outcome? {
  file = json.encode([form()]).replace(`"name"`, `"ends":` + json.quote(end.text()) + `,"name"`)
  described = experiments.parse(file) catch _ { return none }
  rows = "2016-01-01T00:00:00Z,ann,,assign,form,old\n"
    + "{view.text()},ann,phone,view,pay,\n{action.text()},ann,,action,send,\n"
  logs = read_files([header + rows], described) catch _ { return none }
  Outcome.new(described[0], logs.customers[0])
}

test "a view, an action and an end that are accepted keep the order that they happened in" (
  view: Written,
  action: Written,
  end: Written,
) {
  found = outcome(view, action, end) else {
    expect [view, action, end].any(written => written.second is :leap)
    return
  }

  expect found.saw(:control) == view.is_before(end)
  expect found.actions.map(each => each.placement is :during(_))
    == if action.is_before(end) { [view.is_before(action)] } else { [] }
}

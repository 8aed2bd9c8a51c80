import time
import ./events { Customer, Event }
import ./outcomes { rebuild }
import ./samples { customer, form }

// The comparisons in which this customer counts as having sent, under either design.
fn acted_in(script: Str) -> List<Comparison> {
  outcomes = rebuild(form(), [customer(script)])
  Comparison.all.filter(
    comparison => Design.all.any(
      design => count_acted(outcomes, design, comparison, "send", none).part > 0
    )
  )
}

test "customers are compared under their original design, and act once" {
  outcomes = rebuild(form(), [
    customer("assign new, download phone, view phone, send, send"),
    customer("assign new, download phone, view phone, cancel"),
    customer("assign new, assign old, view phone, send"),
    customer("assign new, send"),
    customer("assign old, view phone"),
    customer("download phone new, view phone, send"),
  ])
  expect count_acted(outcomes, :trial, :assigned, "send", none) == Share { part: 3, whole: 4 }
  expect count_acted(outcomes, :trial, :exposed, "send", none) == Share { part: 2, whole: 3 }
  expect count_acted(outcomes, :trial, :clean, "send", none) == Share { part: 1, whole: 2 }
  expect count_acted(outcomes, :control, each(Comparison.all), "send", none)
    == Share { part: 0, whole: 1 }
}

test "an action counts from the instant of the first assignment" {
  expect acted_in("send, assign old, view phone") == []
  expect acted_in("assign old, +send") == [:assigned]
  expect acted_in("assign old, send, assign new") == [:assigned]
}

test "an action before the assignment doesn't count, even if it's credited" {
  expect acted_in("download phone new, view phone, send, assign new") == []
  expect acted_in("download phone new, view phone, assign new, +send")
    == [:assigned, :exposed, :clean]
}

test "among the exposed, an action has to be credited to a design, either one" {
  expect acted_in("assign old, send, view phone") == [:assigned]
  expect acted_in("assign old, view phone, +send") == [:assigned]
  expect acted_in("assign old, send, view phone, send") == [:assigned, :exposed, :clean]
  expect acted_in("assign new, view phone, send") == [:assigned, :exposed]
}

// Whether someone who was assigned the control, saw it and sent at these times counts as acting.
fn counts(
  comparison: Comparison,
  within: Days?,
  assigned: Moment,
  saw: Moment,
  sent: Moment,
) -> Bool {
  events: List<Event> = [
    Event { time: assigned, what: :assign("form", :control) },
    Event { time: saw, what: :view("phone", "pay") },
    Event { time: sent, what: :action("send") },
  ]
  outcomes = rebuild(form(), [Customer.new("ann", events)])
  acted = count_acted(outcomes, :control, comparison, "send", within)
  expect acted.whole == 1
  acted.part == 1
}

test "the time limit runs from the assignment, or among the exposed from the first exposure" {
  (days, limit) = each((1, 24h), (7, 168h), (365, 8760h))
  assigned = Moment.epoch()
  saw = assigned + 2h
  comparison = each(Comparison.all)
  end = if comparison is :assigned { assigned + limit } else { saw + limit }
  expect counts(comparison, days, assigned, saw, end - 1us)
  expect not counts(comparison, days, assigned, saw, end)
}

test "the time limit works at the earliest and latest times that a log can have" {
  earliest = try time.parse("0000-01-01T00:00:00Z")
  latest = try time.parse("9999-12-31T23:59:59.999999Z")
  comparison = each(Comparison.all)
  expect counts(comparison, none, earliest, earliest, latest)
  expect not counts(comparison, 365, earliest, earliest, latest)
  expect counts(comparison, 365, latest - 1us, latest - 1us, latest)
}

import ./outcomes { rebuild }
import ./samples { customer, form }

// The comparisons in which this customer counts as having sent, under either design.
fn acted_in(script: Str) -> List<Comparison> {
  outcomes = rebuild(form(), [customer(script)])
  Comparison.all.filter(
    comparison => Design.all.any(
      design => count_acted(outcomes, design, comparison, "send").part > 0
    )
  )
}

test "customers are compared under their original design, and act once" {
  outcomes = rebuild(form(), [
    customer("assign new, download phone, view phone, send, send"),
    customer("assign new, download phone, view phone, cancel"),
    customer("assign new, assign old, view phone, send"),
    customer("assign new, send"),
    customer("assign old, view phone"),
    customer("download phone new, view phone, send"),
  ])
  expect count_acted(outcomes, :trial, :assigned, "send") == Share { part: 3, whole: 4 }
  expect count_acted(outcomes, :trial, :exposed, "send") == Share { part: 2, whole: 3 }
  expect count_acted(outcomes, :trial, :clean, "send") == Share { part: 1, whole: 2 }
  expect count_acted(outcomes, :control, each(Comparison.all), "send")
    == Share { part: 0, whole: 1 }
}

test "an action counts from the instant of the first assignment" {
  expect acted_in("send, assign old, view phone") == []
  expect acted_in("assign old, +send") == [:assigned]
  expect acted_in("assign old, send, assign new") == [:assigned]
}

test "an action before the assignment doesn't count, even if it's credited" {
  expect acted_in("download phone new, view phone, send, assign new") == []
  expect acted_in("download phone new, view phone, assign new, +send")
    == [:assigned, :exposed, :clean]
}

test "among the exposed, an action has to be credited to a design, either one" {
  expect acted_in("assign old, send, view phone") == [:assigned]
  expect acted_in("assign old, view phone, +send") == [:assigned]
  expect acted_in("assign old, send, view phone, send") == [:assigned, :exposed, :clean]
  expect acted_in("assign new, view phone, send") == [:assigned, :exposed]
}

import time
import ./samples { customer, form, second }

fn outcome(script: Str) -> Outcome { Outcome.new(form(), customer(script)) }

fn placements(script: Str) -> List<Placement> {
  outcome(script).actions.map(action => action.placement)
}

test "a customer is clean if they saw their own design and no other" {
  expect outcome("assign new, download phone, view phone, view phone").standing() == :clean
  expect outcome("assign old, view phone").standing() == :clean
}

test "a reassignment that's never seen leaves a customer clean" {
  expect outcome("assign new, download phone, assign old, view phone").standing() == :clean
}

test "a customer who only downloaded and acted is unexposed" {
  expect outcome("assign new, download phone, launch phone, send").standing() == :unexposed
}

test "a customer is mixed if they saw the other design, with or without their own" {
  both = outcome("assign new, download phone, view phone, view tablet")
  expect both.standing() == :mixed and both.saw_both()

  moved = outcome("assign old, assign new, download phone, view phone")
  expect moved.standing() == :mixed and not moved.saw_both() and moved.original() == :control
}

test "each action is placed in the period that it happened in" {
  expect placements(
    "send, assign new, send, download phone, send, view phone, cancel, view tablet, send"
  ) == [:before_assignment, :before_exposure, :before_exposure, :during(0), :during(1)]
}

test "an action at the instant of a view isn't credited to it" {
  expect placements("assign old, +view phone, +send") == [:before_exposure]
  expect placements("assign new, download phone, view phone, view tablet, +send") == [:during(0)]
}

test "other actions, and those after the end, are left out" {
  expect placements("assign old, view phone, sign_out") == []

  ended = Experiment { ..form(), ends: second(4) }
  expect Outcome.new(ended, customer("assign old, view phone, send, send")).actions.size == 1
}

test "a customer with no assignment is kept only if they saw a design" {
  outcomes = rebuild(form(), [
    customer("view phone, send", "ann"),
    customer("download phone new, view phone, download phone old, view phone", "bob"),
    customer("assign old", "cy"),
  ])
  expect outcomes.map(each => each.customer) == ["bob", "cy"]
  expect outcomes[0].standing() is none and outcomes[0].saw_both()
}

test "the earliest and latest times that a log can have keep their order" {
  earliest = try time.parse("0000-01-01T00:00:00Z")
  latest = try time.parse("9999-12-31T23:59:59.999999Z")
  events: List<Event> = [
    Event { time: latest, what: :action("send") },
    Event { time: latest - 1us, what: :view("phone", "pay") },
    Event { time: earliest, what: :action("send") },
    Event { time: earliest, what: :assign("form", :control) },
  ]
  expect Outcome.new(form(), Customer.new("ann", events)).actions == [
    Action { time: earliest, name: "send", placement: :before_exposure },
    Action { time: latest, name: "send", placement: :during(0) },
  ]
}

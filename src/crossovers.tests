import ./experiments { Rule }
import ./outcomes { Outcome }
import ./samples { customer, form, second }

fn causes(script: Str, rule: Rule = :immediately) -> List<Cause> {
  outcome = Outcome.new(form(rule), customer(script))
  find_crossovers(outcome.original(), outcome.periods).map(crossover => crossover.cause)
}

test "a clean customer has no crossovers" {
  expect causes("assign new, download phone, view phone, download tablet, view tablet") == []
}

test "a reassignment reaches a device, with or without an earlier view" {
  expect causes("assign old, view phone, assign new, view phone, download phone, view phone")
    == [:new_assignment(second(3))]
  expect causes("assign old, assign new, download phone, view phone")
    == [:new_assignment(second(2))]
}

test "a device has no setting, and then gets one" {
  expect causes("assign new, view phone, download phone, view phone") == [:no_setting, :caught_up]
}

test "a download waits for a launch" {
  expect causes("assign new, download phone, view phone, launch phone, view phone", :next_launch)
    == [:held_back(second(2)), :caught_up]
}

test "a tablet keeps an old setting after the phone has moved on" {
  script =
    "assign old, download tablet, assign new, download phone, view phone, view tablet, view phone"
  expect causes(script)
    == [:new_assignment(second(3)), :old_setting(second(3)), :other_device("tablet")]
}

test "a device stays on the first design that it showed" {
  script = "assign old, download tablet, view tablet, assign new, download phone, view phone, "
    + "download tablet, launch tablet, view tablet"
  expect causes(script, :until_first_view) == [:new_assignment(second(4)), :held_back(second(7))]
}

test "a device is sent the wrong design" {
  expect causes("assign old, download phone new, view phone") == [:wrong_download]
}

test "a device keeps a setting from before the customer's first assignment" {
  expect causes("download phone old, launch phone, assign new, view phone", each(Rule.all))
    == [:old_setting(second(3))]
}

test "designs are seen before there's an assignment" {
  expect causes("download phone new, view phone, assign old, view tablet")
    == [:not_assigned, :new_assignment(second(3))]
  expect causes("download phone new, view phone, download phone old, view phone") == [:not_assigned]
}

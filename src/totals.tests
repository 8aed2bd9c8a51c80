import ./outcomes { rebuild }
import ./samples { customer, form }

fn sample() -> List<Outcome> {
  rebuild(form(), [
    customer("send, assign new, send, download phone, view phone, send, send, cancel"),
    customer("assign new, download phone, view tablet, send, view phone, send, send"),
    customer("assign new, assign old, view phone"),
    customer("assign new, download phone, send"),
    customer("assign old, view phone, send"),
    customer("download phone new, view phone, send"),
  ])
}

test "customers are counted under their original assignment" {
  trial = Totals.new(sample(), :trial)
  control = Totals.new(sample(), :control)
  expect trial == Totals { assigned: 4, clean: 1, mixed: 2, unexposed: 1 }
  expect control == Totals { assigned: 1, clean: 1 }
  expect control.plus(trial) == Totals { assigned: 5, clean: 2, mixed: 2, unexposed: 1 }
  expect Totals.new([], :trial) == Totals {}
}

test "actions are counted by group, and by the design last seen" {
  expect count_actions(sample(), :trial, :clean, "send")
    == ActionCounts { before_assignment: 1, before_exposure: 1, trial: 2 }
  expect count_actions(sample(), :trial, :clean, "cancel") == ActionCounts { trial: 1 }
  expect count_actions(sample(), :trial, :mixed, "send") == ActionCounts { control: 1, trial: 2 }
  expect count_actions(sample(), :trial, :unexposed, "send") == ActionCounts { before_exposure: 1 }
  expect count_actions(sample(), :control, :clean, "send") == ActionCounts { control: 1 }
}

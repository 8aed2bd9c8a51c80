import ./crossovers { find_crossovers }
import ./samples { customer, form }

fn summary(script: Str) -> Text { summarize(form(), Outcome.new(form(), customer(script))) }

// Explains the last crossover, with times shortened to their seconds.
fn last_reason(script: Str, rule: Rule = :immediately) -> Text {
  outcome = Outcome.new(form(rule), customer(script))
  crossovers = find_crossovers(outcome.original(), outcome.periods)
  explain(form(rule), outcome, crossovers[crossovers.size - 1]).replace("1970-01-01T00:00", "")
}

test "a summary has the original assignment, the group and what was seen" {
  expect summary("assign old, view phone") == "originally old, clean, saw only old"
  expect summary("assign new, view phone") == "originally new, mixed, saw only old"
  expect summary("assign new, view phone, download phone, view phone")
    == "originally new, mixed, saw both designs"
  expect summary("assign new") == "originally new, unexposed, saw neither design"
  expect summary("assign new, download phone")
    == "originally new, unexposed, downloaded a setting but saw neither design"
  expect summary("download phone new, view phone") == "never assigned, saw only new"
}

test "each cause is put into words, with its evidence" {
  expect last_reason("assign old, assign new, download phone, view phone")
    == "was assigned new at :02Z, and phone used its download of :03Z"
  expect last_reason("assign old, download phone new, view phone, view tablet")
    == "moved from phone, which showed new, to tablet, which used its built-in design"
  expect last_reason("assign new, view phone, download phone, view phone")
    == "phone caught up with the assignment, using its download of :03Z"
  expect last_reason("download phone new, view phone, assign old")
    == "had no assignment, and phone used its download of :01Z"
  expect last_reason("assign new, download phone, view phone", :next_launch)
    == "phone downloaded new at :02Z, but hadn't been launched since"
  expect last_reason(
    "assign new, download phone old, view phone, download phone",
    :until_first_view,
  )
    == "was assigned new, but phone used its download of :02Z, which didn't match the assignment then"
  expect last_reason("assign new, view phone")
    == "was assigned new, but phone had no setting in effect"

  moved = "assign new, download phone, view phone, assign old, view tablet"
  expect last_reason("{moved}, view phone")
    == "was assigned old at :04Z, but phone still used its download of :02Z"
  expect last_reason("{moved}, download phone, view phone", :until_first_view)
    == "phone downloaded old at :06Z, but keeps the first downloaded design that it showed"
}

test "a time keeps its fraction of a second" {
  expect timestamp(Moment.epoch() + 250ms) == "1970-01-01T00:00:00.250Z"
  expect timestamp(Moment.epoch() + 1us) == "1970-01-01T00:00:00.000001Z"
}

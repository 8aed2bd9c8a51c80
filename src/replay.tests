import ./experiments { Rule }
import ./samples { customer, form, second }

fn seen(script: Str, experiment: Experiment = form()) -> Text {
  replay(experiment, customer(script)).sightings
    .map(sighting => "{experiment.design_name(sighting.design)}@{sighting.time.seconds()}")
    .join(" ")
}

test "a download isn't a sighting, and nor is a view of another screen" {
  script = "assign new, download phone, launch phone, view phone home, send"
  expect seen(script, form(each(Rule.all))) == ""
  expect replay(form(), customer(script)).has_downloaded
}

test "a phone keeps its old setting until it downloads again" {
  expect seen(
    "assign old, download phone, assign new, view phone, download phone, view phone review"
  ) == "old@4 new@6"
}

test "each device has its own settings and launches" {
  script = "assign new, download phone, download tablet, launch tablet, view phone, view tablet"
  expect seen(script, form(:next_launch)) == "old@5 new@6"
}

test "another device's events leave a device's settings alone" {
  others = "download tablet old, launch tablet, view tablet, download tablet old"
  script = "assign new, +download phone new, launch phone, {others}, view phone"
  expect seen(script, form(each(Rule.all))) == "old@5 new@7"

  // The tablet's view doesn't stop the phone from taking a later setting.
  expect seen(
    "assign new, +download phone old, {others}, download phone new, view phone",
    form(:until_first_view),
  ) == "old@4 new@7"
}

test "a download waits for the launch after the one that fetched it" {
  script = "assign new, download phone, +launch phone, view phone, launch phone, +view phone"
  expect seen(script, form(:next_launch)) == "old@3 new@4"
}

test "before the assignment, the control is ordinary use, whether it's built in or downloaded" {
  expect seen("download phone, view phone, assign new, view phone") == "old@4"
  expect seen("download phone old, view phone, assign new") == ""
  expect seen("download phone old, view phone, view tablet, view phone") == ""
}

test "a view of the control at the instant of the assignment counts" {
  expect seen("download phone old, view {each("phone", "tablet")}, +assign new") == "old@2"
}

test "once a customer has seen the trial, the control counts too" {
  expect seen("view tablet, download phone new, view phone, view tablet") == "new@3 old@4"
  expect seen("download tablet old, view tablet, download phone new, view phone, view tablet")
    == "new@4 old@5"
}

test "downloading the trial doesn't make the control count" {
  expect seen("download phone new, download tablet old, view phone home, view tablet") == ""
}

test "the order read decides whether the control counts, at the first sight of the trial" {
  downloads = "download phone new, download tablet old"
  expect seen("{downloads}, view phone, +view tablet") == "new@3 old@3"
  expect seen("{downloads}, view tablet, +view phone") == "new@3"
}

test "a view that doesn't count still fixes the device's design" {
  script = "download phone old, view phone, assign new, download phone, view phone"
  expect seen(script, form(:until_first_view)) == "old@5"
}

test "where the control isn't the everyday app, a downloaded one counts before the assignment" {
  experiment = Experiment { ..form(), without_setting: :neither }
  expect seen("download phone old, view phone, view tablet, assign new", experiment) == "old@2"
}

test "an experiment can show neither design without a setting" {
  experiment = Experiment { ..form(), without_setting: :neither }
  expect seen("assign new, view phone, download phone, view phone", experiment) == "new@4"
}

test "other experiments' assignments and downloads change nothing" {
  script = "assign new, download phone new, view phone"
  expect replay(Experiment { ..form(), name: "logo" }, customer(script)) == History {}
}

test "nothing counts once the experiment has ended" {
  experiment = Experiment { ..form(), ends: second(3) }
  expect seen("assign new, view phone, view phone", experiment) == "old@2"
  expect replay(experiment, customer("send, send, assign new")) == History {}
}

test "a repeated assignment isn't a reassignment" {
  expect replay(form(), customer("assign new, assign new, assign old")).assignments == [
    Assignment { time: second(1), design: :trial },
    Assignment { time: second(3), design: :control },
  ]
}

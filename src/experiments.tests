import time

const form = """
  \{"name": "form", "control": "old", "trial": "new", "takes_effect": "next_launch",
    "screens": ["pay"], "actions": ["send"]}
  """

fn with_field(field: Str) -> Text { "[{form.replace(`"screens"`, field + `, "screens"`)}]" }

fn refusal(text: Str) -> Text {
  _ = parse(text) catch e { return e.reason }
  "accepted"
}

test "an experiment shows the control without a setting, and has no end, unless it says so" {
  expect parse("[{form}]") == [
    Experiment {
      name: "form",
      control: "old",
      trial: "new",
      takes_effect: :next_launch,
      screens: ["pay"],
      actions: ["send"],
      without_setting: :control,
      ends: none,
    },
  ]
  expect parse(with_field(`"without_setting": "neither"`))[0].without_setting == :neither
}

test "an experiment is over from the instant that it ends" {
  experiment = parse(with_field(`"ends": "2027-01-02T01:00:00+01:00"`))[0]
  end = try time.parse("2027-01-02T00:00:00Z")
  expect experiment.has_ended(end) and not experiment.has_ended(end - 1us)
}

test "a byte-order mark is skipped" { expect parse("\u{feff}[{form}]").size == 1 }

test "mistakes are refused" {
  expect refusal("[]") == "there are no experiments"
  expect refusal("[{form}, {form}]") == `two experiments are named "form"`
  expect refusal("[{form.replace("new", "old")}]").contains("need different names")
  expect refusal("[{form.replace(`"pay"`, "")}]").contains("needs at least one name")
  expect refusal("[{form.replace("pay", "")}]").contains("can't be empty")
  expect refusal("[{form.replace("pay", "pay ")}]").contains("can't begin or end with a space")
  expect refusal("[{form.replace("next_launch", "soon")}]").contains("takes_effect")
  expect refusal(with_field(`"end": "2027-01-02T00:00:00Z"`)).contains("end")
}

test "an experiment can't end in a leap second" {
  expect refusal(with_field(`"ends": "2016-12-31T23:59:60.5Z"`))
    == `the end "2016-12-31T23:59:60.5Z" is in a leap second, which isn't supported`
  expect refusal(with_field(`"ends": "+002016-12-31T23:59:60Z"`)).contains("leap second")
  expect refusal(with_field(`"ends": "2016-12-31T23:59:59.60Z"`)) == "accepted"
}

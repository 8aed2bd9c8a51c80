// The command's main outputs, and how it fails. Other subjects are in main_views.tests,
// main_compare.tests, main_exclude.tests and main_warnings.tests, and helpers in command.tests.
import json
import time
import server/scenarios { run_command, start_command, write_file }
import ./command {
  example, example_events, example_experiments, example_log_without, example_report, printed,
  refused, with_tool, write_experiments, write_sample,
}
import ./model { Sample, Terms }
import ./model_text { expected_report, expected_timeline }
import ./samples { header, second }

// The report, --customer and --json

test "the example's report" with scenarios {
  with_tool(() => {
    expect run_command("e.json log.csv") == printed(example_report)
  })
}

fn backwards(log: Str) -> Text {
  header + log.lines()[1..].reversed().map(row => "{row}\n").join("")
}

test "the rows can be in any order, and in several files" with scenarios {
  with_tool(() => {
    write_file("views.csv", backwards(example_log_without([
      "assign", "download", "launch", "action",
    ])))
    write_file("rest.csv", backwards(example_log_without(["view"])))
    expect run_command("e.json views.csv rest.csv") == printed(example_report)
  })
}

test "each experiment has its own section, even if nobody is in it" with scenarios {
  with_tool(() => {
    logo = Experiment {
      ..example(),
      name: "logo",
      control: "red",
      trial: "blue",
      takes_effect: :immediately,
      ends: time.parse("2027-02-01T00:00:00Z"),
    }

    write_experiments([logo, example()])
    output = run_command("x.json log.csv").stdout
    expect output.starts_with("== logo: red (control) or blue (trial)\n")
    expect output.contains("Events from 2027-02-01T00:00:00Z on are left out.\n")
    expect output.contains("Total              0      0      0          0\n")
    expect output.ends_with(example_report)
  })
}

test "--customer shows one customer's periods" with scenarios {
  with_tool(() => {
    output = run_command("e.json log.csv --customer bob").stdout
    expect output.contains("Exposed to classic from 2027-01-04T09:01:00Z to 2027-01-05T09:01:00Z\n")
    expect output.contains("bob: originally guided") and not output.contains("ann:")
    expect run_command("e.json log.csv --customer zed")
      == refused(1, `the logs have no customer "zed"`)
  })
}

test "--json prints a line for each experiment" with scenarios {
  with_tool(() => {
    [only] = run_command("e.json log.csv --json").stdout.lines() else panic("expected one line")
    expect json.parse(only).at("customers").item(3).at("group").text() == "unexposed"
    expect run_command("e.json log.csv --json --customer bob").exit_code == 2
  })
}

test "the command prints what a slow model does, for each of two experiments" (
  seed: u64,
  size: u8,
  terms: Terms,
) with scenarios {
  sample = Sample.new(seed, size, terms)
  with_tool(() => {
    command = write_sample(sample)
    for_logo = sample.with_experiments_swapped()
    expect run_command(command).stdout
      == expected_report(for_logo).replace("== form", "== logo") + "\n" + expected_report(sample)
    expect run_command("{command} --json").stdout
      == export(for_logo.experiment(), for_logo.outcomes()).replace(`"form"`, `"logo"`)
        + export(sample.experiment(), sample.outcomes())

    if sample.rows.first()?.customer is some(id) {
      expect run_command("{command} --customer {id}").stdout
        == expected_timeline(for_logo, id).replace("== form", "== logo")
          + "\n"
          + expected_timeline(sample, id)
    }
  })
}

// Printing safely

test "a name can't forge a line or send codes to the terminal" with scenarios {
  with_tool(() => {
    name = "\"x\n\u{1b}[2Jy\""
    write_file(
      "odd.csv",
      header
        + "2027-01-04T08:00:00Z,{name},,assign,transfer-form,guided\n"
        + "2027-01-04T09:00:00Z,{name},{name},view,transfer,\n",
    )
    output = run_command("e.json odd.csv").stdout
    expect output.contains("  x\u{fffd}\u{fffd}[2Jy: originally guided")
      and not output.contains("\u{1b}")
  })
}

test "odd names are made safe wherever they're printed" with scenarios {
  with_tool(() => {
    odd = "\u{1b}\n\u{1b}x"
    experiment = Experiment {
      name: odd,
      control: "old{odd}",
      trial: "new{odd}",
      takes_effect: :immediately,
      screens: ["pay"],
      actions: [odd],
    }

    write_experiments([experiment])
    name = "\"{odd}\""
    rows = [
      ",action,{name},",
      ",assign,{name},\"new{odd}\"",
      ",action,{name},",
      "{name},view,pay,",
      "{name},download,{name},",
      "{name},view,pay,",
      "{name},view,pay,",
      ",action,{name},",
    ]
    var log = Text(header)
    for n, row in rows { log += "{second(n)},{name},{row}\n" }
    write_file("odd.csv", log + log.trim_prefix(header).replace("Z,{name}", "Z,ann"))

    output = run_command("x.json odd.csv {each("", "--customer ann")}").stdout
    expect output.contains("ann: originally new\u{fffd}\u{fffd}\u{fffd}x, mixed, saw both designs")
    expect not output.contains("\u{1b}")

    compared = run_command("x.json odd.csv --compare").stdout
    expect compared.contains("Customers who took \u{fffd}\u{fffd}\u{fffd}x\n")
    expect compared.contains("First crossover") and not compared.contains("\u{1b}")
  })
}

test "a reader that goes away ends the tool with 141" with scenarios {
  with_tool(() => {
    process = start_command("e.json log.csv")
    process.close_output()
    expect process.wait_for_exit(1m) == 141
  })
}

// Input that is refused

test "bad input prints no report" with scenarios {
  with_tool(() => {
    write_file("bad.csv", "{header}2027-01-04T08:00:00Z,fay,,assign,transfer-form,bold\n")
    write_file("none.json", "[]")
    expect run_command("e.json log.csv bad.csv")
      == refused(1, `bad.csv:2: the design "bold" isn't classic or guided`)
    expect run_command("none.json log.csv") == refused(1, "none.json: there are no experiments")
    expect run_command("e.json x") == refused(2, `"x": no such file or folder`)
    expect run_command("e.json").exit_code == 2
    expect run_command("--help").stdout.contains("usage")
  })
}

test "an experiments file with more than one byte order mark is refused" with scenarios {
  with_tool(() => {
    write_file("x.json", "\u{feff}".repeat(each(2, 3)) + example_experiments.utf8_lossy())
    expect run_command("x.json log.csv")
      == refused(1, "x.json: must be JSON, but starts with a byte order mark (U+FEFF)")
  })
}

// What an editor or a script might leave around a file.
table Litter | characters: Str {
  mark       | "\u{feff}"
  space      | " "
  line_break | "\r\n"
  null_byte  | "\u{0}"
}

// The claim on `experiments.parse` covers reading the file. This goes on to use it.
test "an experiments file is either used or refused with a message" (
  before: List<Litter>,
  after: Litter?,
  ends: Moment?,
  design: Text,
  terms: Terms,
) with scenarios {
  experiment = Experiment {
    ..example(),
    takes_effect: terms.rule,
    without_setting: terms.fallback,
    ends,
  }

  text = before.first_items(3).map(each => each.characters).join("")
    + json.encode([experiment]).replace(`"classic"`, json.encode("old{design}"))
    + (after?.characters else "")
  with_tool(() => {
    write_file("x.json", text)
    write_file("x.csv", example_events.replace("classic", "guided"))
    for option in ["", "--json", "--compare --within 365", "--customer ann"] {
      run = run_command("x.json x.csv {option}")
      if run.exit_code == 0 {
        expect run.stdout.contains("transfer-form")
      } else {
        expect run.exit_code == 1 and run.stdout == ""
        expect run.stderr.starts_with("exposure: x.json: ")
      }
    }
  })
}

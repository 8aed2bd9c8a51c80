// These tests run the real main on a simulated machine.
import json
import time
import server/scenarios { run_command, start_command, write_file }
import ./command {
  example, example_events, example_experiments, example_log_without, example_report, printed,
  refused, with_tool, write_experiments, write_sample,
}
import ./model { Sample, Terms }
import ./model_text { expected_report, expected_timeline }
import ./samples { header, second }

test "the example's report" with scenarios {
  with_tool(() => {
    expect run_command("e.json log.csv") == printed(example_report)
  })
}

fn backwards(log: Str) -> Text {
  header + log.lines()[1..].reversed().map(row => "{row}\n").join("")
}

test "the rows can be in any order, and in several files" with scenarios {
  with_tool(() => {
    write_file("views.csv", backwards(example_log_without([
      "assign", "download", "launch", "action",
    ])))
    write_file("rest.csv", backwards(example_log_without(["view"])))
    expect run_command("e.json views.csv rest.csv") == printed(example_report)
  })
}

test "the command prints what a slow model does, for each of two experiments" (
  seed: u64,
  size: u8,
  terms: Terms,
) with scenarios {
  sample = Sample.new(seed, size, terms)
  with_tool(() => {
    command = write_sample(sample)
    for_logo = sample.with_experiments_swapped()
    expect run_command(command).stdout
      == expected_report(for_logo).replace("== form", "== logo") + "\n" + expected_report(sample)
    expect run_command("{command} --json").stdout
      == export(for_logo.experiment(), for_logo.outcomes()).replace(`"form"`, `"logo"`)
        + export(sample.experiment(), sample.outcomes())

    if sample.rows.first()?.customer is some(id) {
      expect run_command("{command} --customer {id}").stdout
        == expected_timeline(for_logo, id).replace("== form", "== logo")
          + "\n"
          + expected_timeline(sample, id)
    }
  })
}

test "someone who saw both designs with no assignment is listed, outside the totals"
    with scenarios {
  with_tool(() => {
    write_file(
      "more.csv",
      header + """
        2027-01-04T09:00:00Z,fay,phone,download,transfer-form,guided
        2027-01-04T09:00:00Z,fay,tablet,download,transfer-form,classic
        2027-01-04T10:00:00Z,fay,phone,launch,,
        2027-01-04T10:00:00Z,fay,tablet,launch,,
        2027-01-04T11:00:00Z,fay,phone,view,transfer,
        2027-01-04T12:00:00Z,fay,tablet,view,transfer,
        """,
    )
    entry = "no total: 1\n  fay: never assigned, saw both designs\n    2027-01-04T12:00:00Z saw "
      + "classic: had no assignment, and tablet used its download of 2027-01-04T09:00:00Z\n"
    expect run_command("e.json log.csv more.csv")
      == printed(example_report.utf8_lossy().replace("no total: 0\n", entry))
  })
}

test "each experiment has its own section, even if nobody is in it" with scenarios {
  with_tool(() => {
    logo = Experiment {
      ..example(),
      name: "logo",
      control: "red",
      trial: "blue",
      takes_effect: :immediately,
      ends: time.parse("2027-02-01T00:00:00Z"),
    }

    write_experiments([logo, example()])
    output = run_command("x.json log.csv").stdout
    expect output.starts_with("== logo: red (control) or blue (trial)\n")
    expect output.contains("Events from 2027-02-01T00:00:00Z on are left out.\n")
    expect output.contains("Total              0      0      0          0\n")
    expect output.ends_with(example_report)
  })
}

test "a name can't forge a line or send codes to the terminal" with scenarios {
  with_tool(() => {
    name = "\"x\n\u{1b}[2Jy\""
    write_file(
      "odd.csv",
      header
        + "2027-01-04T08:00:00Z,{name},,assign,transfer-form,guided\n"
        + "2027-01-04T09:00:00Z,{name},{name},view,transfer,\n",
    )
    output = run_command("e.json odd.csv").stdout
    expect output.contains("  x\u{fffd}\u{fffd}[2Jy: originally guided")
      and not output.contains("\u{1b}")
  })
}

test "odd names are made safe wherever they're printed" with scenarios {
  with_tool(() => {
    odd = "\u{1b}\n\u{1b}x"
    experiment = Experiment {
      name: odd,
      control: "old{odd}",
      trial: "new{odd}",
      takes_effect: :immediately,
      screens: ["pay"],
      actions: [odd],
    }

    write_experiments([experiment])
    name = "\"{odd}\""
    rows = [
      ",action,{name},",
      ",assign,{name},\"new{odd}\"",
      ",action,{name},",
      "{name},view,pay,",
      "{name},download,{name},",
      "{name},view,pay,",
      "{name},view,pay,",
      ",action,{name},",
    ]
    var log = Text(header)
    for n, row in rows { log += "{second(n)},{name},{row}\n" }
    write_file("odd.csv", log + log.trim_prefix(header).replace("Z,{name}", "Z,ann"))

    output = run_command("x.json odd.csv {each("", "--customer ann")}").stdout
    expect output.contains("ann: originally new\u{fffd}\u{fffd}\u{fffd}x, mixed, saw both designs")
    expect not output.contains("\u{1b}")

    compared = run_command("x.json odd.csv --compare").stdout
    expect compared.contains("Customers who took \u{fffd}\u{fffd}\u{fffd}x\n")
    expect compared.contains("First crossover") and not compared.contains("\u{1b}")
  })
}

test "--customer shows one customer's periods" with scenarios {
  with_tool(() => {
    output = run_command("e.json log.csv --customer bob").stdout
    expect output.contains("Exposed to classic from 2027-01-04T09:01:00Z to 2027-01-05T09:01:00Z\n")
    expect output.contains("bob: originally guided") and not output.contains("ann:")
    expect run_command("e.json log.csv --customer zed")
      == refused(1, `the logs have no customer "zed"`)
  })
}

test "--json prints a line for each experiment" with scenarios {
  with_tool(() => {
    [only] = run_command("e.json log.csv --json").stdout.lines() else panic("expected one line")
    expect json.parse(only).at("customers").item(3).at("group").text() == "unexposed"
    expect run_command("e.json log.csv --json --customer bob").exit_code == 2
  })
}

test "bad input prints no report" with scenarios {
  with_tool(() => {
    write_file("bad.csv", "{header}2027-01-04T08:00:00Z,fay,,assign,transfer-form,bold\n")
    write_file("none.json", "[]")
    expect run_command("e.json log.csv bad.csv")
      == refused(1, `bad.csv:2: the design "bold" isn't classic or guided`)
    expect run_command("none.json log.csv") == refused(1, "none.json: there are no experiments")
    expect run_command("e.json x") == refused(2, `"x": no such file or folder`)
    expect run_command("e.json").exit_code == 2
    expect run_command("--help").stdout.contains("usage")
  })
}

test "a reader that goes away ends the tool with 141" with scenarios {
  with_tool(() => {
    process = start_command("e.json log.csv")
    process.close_output()
    expect process.wait_for_exit(1m) == 141
  })
}

test "a control that's viewed before the assignment exposes nobody" with scenarios {
  with_tool(() => {
    write_experiments([Experiment { ..example(), takes_effect: :immediately }])
    write_file(
      "x.csv",
      header + """
        2027-01-04T08:00:00Z,ann,phone,download,transfer-form,classic
        2027-01-04T08:01:00Z,ann,phone,view,transfer,
        2027-01-04T08:02:00Z,ann,phone,action,transfer_sent,
        2027-01-04T09:00:00Z,ann,,assign,transfer-form,guided
        2027-01-04T10:00:00Z,ann,phone,download,transfer-form,guided
        2027-01-04T10:01:00Z,ann,phone,view,transfer,
        2027-01-04T10:02:00Z,ann,phone,action,transfer_sent,
        2027-01-04T08:00:00Z,bob,phone,download,transfer-form,classic
        2027-01-04T08:01:00Z,bob,phone,view,transfer,
        2027-01-04T08:00:00Z,cy,phone,download,transfer-form,classic
        2027-01-04T08:01:00Z,cy,phone,view,transfer,
        2027-01-04T09:00:00Z,cy,,assign,transfer-form,classic
        2027-01-04T10:02:00Z,cy,phone,action,transfer_sent,
        """,
    )
    report = """
      == transfer-form: classic (control) or guided (trial)
      A setting takes effect as soon as it's downloaded.

      Originally  Assigned  Clean  Mixed  Unexposed
      classic            1      0      0          1
      guided             1      1      0          0
      Total              2      1      0          1

      Mixed: 0 saw both designs, and 0 saw only the other one.
      Unexposed: 1 had downloaded a setting.
      Reassigned: 0, counted under their original design.

      Actions: transfer_sent
      Originally  Group      Before assignment  Before either  Under classic  Under guided
      classic     clean                      0              0              0             0
      classic     mixed                      0              0              0             0
      classic     unexposed                  0              1              0             0
      guided      clean                      1              0              0             1
      guided      mixed                      0              0              0             0
      guided      unexposed                  0              0              0             0

      Mixed customers: 0

      Acted before seeing either design: 1
        cy: originally classic, unexposed, downloaded a setting but saw neither design
          2027-01-04T10:02:00Z transfer_sent

      Saw a design but were never assigned, so are in no total: 0

      """
    expect run_command("x.json x.csv") == printed(report)
  })
}

test "a view that doesn't count can hold back the trial" with scenarios {
  with_tool(() => {
    write_experiments([Experiment { ..example(), takes_effect: :until_first_view }])
    write_file(
      "x.csv",
      header + """
        2027-01-04T08:00:00Z,ann,phone,download,transfer-form,classic
        2027-01-04T08:01:00Z,ann,phone,view,transfer,
        2027-01-04T09:00:00Z,ann,,assign,transfer-form,guided
        2027-01-04T10:00:00Z,ann,phone,download,transfer-form,guided
        2027-01-04T10:01:00Z,ann,phone,view,transfer,
        2027-01-04T10:02:00Z,ann,phone,action,transfer_sent,
        """,
    )
    report = """
      == transfer-form: classic (control) or guided (trial)
      A setting takes effect as soon as it's downloaded, until the device has shown a downloaded design.

      ann: originally guided, mixed, saw only classic
        2027-01-04T09:00:00Z assigned guided

      Exposed to classic from 2027-01-04T10:01:00Z on
        1 view, on phone
        Crossover: phone downloaded guided at 2027-01-04T10:00:00Z, but keeps the first downloaded design that it showed
        2027-01-04T10:02:00Z transfer_sent

      """
    expect run_command("x.json x.csv --customer ann") == printed(report)
  })
}

test "the control counts after the trial is seen, with no assignment" with scenarios {
  with_tool(() => {
    write_experiments([Experiment { ..example(), takes_effect: :immediately }])
    write_file(
      "x.csv",
      header + """
        2027-01-04T08:00:00Z,ann,phone,download,transfer-form,classic
        2027-01-04T08:01:00Z,ann,phone,view,transfer,
        2027-01-04T08:10:00Z,ann,tablet,download,transfer-form,guided
        2027-01-04T08:11:00Z,ann,tablet,view,transfer,
        2027-01-04T08:20:00Z,ann,phone,view,transfer,
        2027-01-04T08:21:00Z,ann,phone,action,transfer_sent,
        2027-01-04T09:00:00Z,ann,,assign,transfer-form,guided
        """,
    )
    report = `{"experiment":"transfer-form","totals":[{"design":"classic","assigned":0,"clean":0,`
      + `"mixed":0,"unexposed":0},{"design":"guided","assigned":1,"clean":0,"mixed":1,`
      + `"unexposed":0}],"customers":[{"customer":"ann","original":"guided","group":"mixed",`
      + `"saw_both":true,"assignments":[{"time":"2027-01-04T09:00:00.000Z","design":"guided"}],`
      + `"periods":[{"design":"guided","start":"2027-01-04T08:11:00.000Z",`
      + `"end":"2027-01-04T08:20:00.000Z","views":1},{"design":"classic",`
      + `"start":"2027-01-04T08:20:00.000Z","end":null,"views":1}],`
      + `"crossovers":[{"time":"2027-01-04T08:20:00.000Z","device":"phone","design":"classic",`
      + `"cause":"not_assigned","explanation":"had no assignment,`
      + ` and phone used its download of 2027-01-04T08:00:00Z"}],`
      + `"actions":[{"time":"2027-01-04T08:21:00.000Z","name":"transfer_sent",`
      + `"placement":"during","period":1,"design":"classic"}]}]}`
      + "\n"
    expect run_command("x.json x.csv --json") == printed(report)
  })
}

test "under `neither`, a downloaded control counts before the assignment" with scenarios {
  with_tool(() => {
    write_experiments([
      Experiment { ..example(), takes_effect: :immediately, without_setting: :neither },
    ])
    write_file(
      "x.csv",
      header + """
        2027-01-04T08:00:00Z,ann,phone,download,transfer-form,classic
        2027-01-04T08:01:00Z,ann,phone,view,transfer,
        2027-01-04T08:02:00Z,ann,phone,action,transfer_sent,
        2027-01-04T09:00:00Z,ann,,assign,transfer-form,guided
        2027-01-04T10:00:00Z,ann,phone,download,transfer-form,guided
        2027-01-04T10:01:00Z,ann,phone,view,transfer,
        """,
    )
    report = """
      == transfer-form: classic (control) or guided (trial)
      A setting takes effect as soon as it's downloaded.

      ann: originally guided, mixed, saw both designs
        2027-01-04T09:00:00Z assigned guided

      Exposed to classic from 2027-01-04T08:01:00Z to 2027-01-04T10:01:00Z
        1 view, on phone
        Crossover: had no assignment, and phone used its download of 2027-01-04T08:00:00Z
        2027-01-04T08:02:00Z transfer_sent

      Exposed to guided from 2027-01-04T10:01:00Z on
        1 view, on phone
        Crossover: was assigned guided at 2027-01-04T09:00:00Z, and phone used its download of 2027-01-04T10:00:00Z

      """
    expect run_command("x.json x.csv --customer ann") == printed(report)
  })
}

test "a view of a downloaded control at the instant of the assignment counts" with scenarios {
  with_tool(() => {
    write_experiments([Experiment { ..example(), takes_effect: :next_launch }])
    write_file(
      "x.csv",
      header + """
        2027-01-04T08:00:00Z,ann,phone,download,transfer-form,classic
        2027-01-04T08:30:00Z,ann,phone,launch,,
        2027-01-04T08:31:00Z,ann,phone,view,transfer,
        2027-01-04T09:00:00Z,ann,phone,view,transfer,
        2027-01-04T09:00:00Z,ann,,assign,transfer-form,guided
        2027-01-04T09:00:00Z,ann,phone,action,transfer_sent,
        """,
    )
    report = """
      == transfer-form: classic (control) or guided (trial)
      A setting takes effect at the first launch after it's downloaded.

      ann: originally guided, mixed, saw only classic
        2027-01-04T09:00:00Z assigned guided

      Before seeing either design
        2027-01-04T09:00:00Z transfer_sent

      Exposed to classic from 2027-01-04T09:00:00Z on
        1 view, on phone
        Crossover: was assigned guided at 2027-01-04T09:00:00Z, but phone still used its download of 2027-01-04T08:00:00Z

      """
    expect run_command("x.json x.csv --customer ann") == printed(report)
  })
}

test "an experiments file with more than one byte order mark is refused" with scenarios {
  with_tool(() => {
    write_file("x.json", "\u{feff}".repeat(each(2, 3)) + example_experiments.utf8_lossy())
    expect run_command("x.json log.csv")
      == refused(1, "x.json: must be JSON, but starts with a byte order mark (U+FEFF)")
  })
}

// What an editor or a script might leave around a file.
table Litter | characters: Str {
  mark       | "\u{feff}"
  space      | " "
  line_break | "\r\n"
  null_byte  | "\u{0}"
}

// The claim on `experiments.parse` covers reading the file. This goes on to use it.
test "an experiments file is either used or refused with a message" (
  before: List<Litter>,
  after: Litter?,
  ends: Moment?,
  design: Text,
  terms: Terms,
) with scenarios {
  experiment = Experiment {
    ..example(),
    takes_effect: terms.rule,
    without_setting: terms.fallback,
    ends,
  }

  text = before.first_items(3).map(each => each.characters).join("")
    + json.encode([experiment]).replace(`"classic"`, json.encode("old{design}"))
    + (after?.characters else "")
  with_tool(() => {
    write_file("x.json", text)
    write_file("x.csv", example_events.replace("classic", "guided"))
    for option in ["", "--json", "--compare --within 365", "--customer ann"] {
      run = run_command("x.json x.csv {option}")
      if run.exit_code == 0 {
        expect run.stdout.contains("transfer-form")
      } else {
        expect run.exit_code == 1 and run.stdout == ""
        expect run.stderr.starts_with("exposure: x.json: ")
      }
    }
  })
}

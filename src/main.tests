// The command's main outputs, and how it fails. Other subjects are in main_views.tests,
// main_compare.tests, main_exclude.tests and main_warnings.tests, and helpers in command.tests.
import json
import time
import server/scenarios { run_command, start_command, write_file }
import ./command {
  example, example_events, example_experiments, example_log_without, example_report, log_of_ann,
  printed, refused, small_form, with_tool, write_experiments, write_sample,
}
import ./model_text { expected_report, expected_timeline }
import ./samples { Sample, Terms, header, second }

// The report, --customer and --json

test "the example's report" with scenarios {
  with_tool(() => {
    expect run_command("e.json log.csv") == printed(example_report)
  })
}

fn backwards(log: Str) -> Text {
  header + log.lines()[1..].reversed().map(row => "{row}\n").join("")
}

test "the rows can be in any order, and in several files" with scenarios {
  with_tool(() => {
    write_file("views.csv", backwards(example_log_without([
      "assign", "download", "launch", "action",
    ])))
    write_file("rest.csv", backwards(example_log_without(["view"])))
    expect run_command("e.json views.csv rest.csv") == printed(example_report)
  })
}

test "each experiment has its own section, even if nobody is in it" with scenarios {
  with_tool(() => {
    logo = Experiment {
      ..example(),
      name: "logo",
      control: "red",
      trial: "blue",
      takes_effect: :immediately,
      ends: time.parse("2027-02-01T00:00:00Z"),
    }

    write_experiments([logo, example()])
    output = run_command("x.json log.csv").stdout
    expect output.starts_with("== logo: red (control) or blue (trial)\n")
    expect output.contains("Events from 2027-02-01T00:00:00Z on are left out.\n")
    expect output.contains("Total              0      0      0          0\n")
    expect output.ends_with(example_report)
  })
}

test "an action that's named twice gets two tables in the report" with scenarios {
  with_tool(() => {
    write_experiments([Experiment { ..small_form(), actions: ["send", "send"] }])
    write_file(
      "log.csv",
      log_of_ann + """
        2027-01-04T09:00:00Z,fay,phone,download,form,new
        2027-01-04T10:00:00Z,fay,phone,view,pay,
        2027-01-04T10:30:00Z,fay,tablet,view,pay,
        2027-01-04T11:00:00Z,fay,,action,send,
        """,
    )
    output = """
      == form: old (control) or new (trial)
      A setting takes effect as soon as it's downloaded.

      Originally  Assigned  Clean  Mixed  Unexposed
      old                0      0      0          0
      new                1      1      0          0
      Total              1      1      0          0

      Mixed: 0 saw both designs, and 0 saw only the other one.
      Unexposed: 0 had downloaded a setting.
      Reassigned: 0, counted under their original design.

      Actions: send
      Originally  Group      Before assignment  Before either  Under old  Under new
      old         clean                      0              0          0          0
      old         mixed                      0              0          0          0
      old         unexposed                  0              0          0          0
      new         clean                      0              0          0          1
      new         mixed                      0              0          0          0
      new         unexposed                  0              0          0          0

      Actions: send
      Originally  Group      Before assignment  Before either  Under old  Under new
      old         clean                      0              0          0          0
      old         mixed                      0              0          0          0
      old         unexposed                  0              0          0          0
      new         clean                      0              0          0          1
      new         mixed                      0              0          0          0
      new         unexposed                  0              0          0          0

      Mixed customers: 0

      Acted before seeing either design: 0

      Saw a design but were never assigned, so are in no total: 1
        fay: never assigned, saw both designs
          2027-01-04T10:30:00Z saw old: had no assignment, and tablet used its built-in design

      """
    expect run_command("x.json log.csv") == printed(output)
  })
}

test "--customer shows one customer's periods" with scenarios {
  with_tool(() => {
    output = run_command("e.json log.csv --customer bob").stdout
    expect output.contains("Exposed to classic from 2027-01-04T09:01:00Z to 2027-01-05T09:01:00Z\n")
    expect output.contains("bob: originally guided") and not output.contains("ann:")
    expect run_command("e.json log.csv --customer zed")
      == refused(1, `the logs have no customer "zed"`)
  })
}

test "the last --customer is shown, from a log that a spreadsheet saved" with scenarios {
  with_tool(() => {
    write_experiments([small_form()])
    log = """
      Event,Name,Design,Region,Device,Customer,Time
      view,pay,,EU,tablet, bob ,2027-01-04T13:00:00Z
      view,pay,,EU,phone, bob ,2027-01-04T12:01:00Z
      download,form,,EU,phone, bob ,2027-01-04T12:00:00Z
      view,pay,,EU,phone, bob ,2027-01-04T11:00:00Z
      action,send,,EU,, bob ,2027-01-04T10:00:00.000001Z
      view,pay,,EU,tablet, bob ,2027-01-04T11:00:00+01:00
      view,pay,,EU,phone, bob ,2027-01-04T09:01:00.25Z
      download,form,new,EU,phone, bob ,2027-01-04T09:00:00Z
      assign,form,old,EU,, bob ,2027-01-04T08:00:00Z
      action,send,,EU,, ann ,2027-01-04T11:00:00Z
      view,pay,,EU,phone, ann ,2027-01-04T10:00:00Z
      download,form,,EU,phone, ann ,2027-01-04T09:00:00Z
      assign,form,new,EU,, ann ,2027-01-04T08:00:00Z

      """
    write_file("log.csv", "\u{feff}" + log.replace("\n", "\r\n"))
    output = """
      == form: old (control) or new (trial)
      A setting takes effect as soon as it's downloaded.

      bob: originally old, mixed, saw both designs
        2027-01-04T08:00:00Z assigned old

      Exposed to new from 2027-01-04T09:01:00.250Z to 2027-01-04T10:00:00Z
        1 view, on phone
        Crossover: was assigned old, but phone used its download of 2027-01-04T09:00:00Z, which didn't match the assignment then

      Exposed to old from 2027-01-04T10:00:00Z to 2027-01-04T11:00:00Z
        1 view, on tablet
        Crossover: moved from phone, which showed new, to tablet, which used its built-in design
        2027-01-04T10:00:00.000001Z send

      Exposed to new from 2027-01-04T11:00:00Z to 2027-01-04T12:01:00Z
        1 view, on phone
        Crossover: was assigned old, but phone used its download of 2027-01-04T09:00:00Z, which didn't match the assignment then

      Exposed to old from 2027-01-04T12:01:00Z on
        2 views, the first on phone and the last on tablet at 2027-01-04T13:00:00Z
        Crossover: phone caught up with the assignment, using its download of 2027-01-04T12:00:00Z

      """
    expect run_command("x.json log.csv --customer ann --customer bob") == printed(output)
  })
}

test "--customer doesn't know someone whose only rows are for an unknown experiment"
    with scenarios {
  with_tool(() => {
    write_experiments([small_form()])
    write_file("log.csv", log_of_ann + "2027-01-04T08:00:00Z,zed,,assign,logo,red\n")
    run = run_command("x.json log.csv --customer zed")
    expect run.exit_code == 1 and run.stdout == ""
    expect run.stderr.lines() == [
      `exposure: left out 1 row for "logo", which isn't in the experiments file`,
      `exposure: the logs have no customer "zed"`,
    ]
  })
}

test "--json prints a line for each experiment" with scenarios {
  with_tool(() => {
    [only] = run_command("e.json log.csv --json").stdout.lines() else panic("expected one line")
    expect json.parse(only).at("customers").item(3).at("group").text() == "unexposed"
    expect run_command("e.json log.csv --json --customer bob").exit_code == 2
  })
}

test "--json gives an end that's past the year 9999 a sign and six digits" with scenarios {
  with_tool(() => {
    write_file(
      "x.json",
      json.encode([small_form()]).replace(`"name"`, `"ends":"9999-12-31T23:59:59-08:00","name"`),
    )
    write_file("log.csv", log_of_ann)
    output = `{"experiment":"form","totals":[{"design":"old","assigned":0,"clean":0,"mixed":0,`
      + `"unexposed":0},{"design":"new","assigned":1,"clean":1,"mixed":0,"unexposed":0}],`
      + `"customers":[{"customer":"ann","original":"new","group":"clean","saw_both":false,`
      + `"assignments":[{"time":"2027-01-04T08:00:00.000Z","design":"new"}],`
      + `"periods":[{"design":"new","start":"2027-01-04T10:00:00.000Z",`
      + `"end":"+010000-01-01T07:59:59.000Z","views":1}],"crossovers":[],`
      + `"actions":[{"time":"2027-01-04T11:00:00.000Z","name":"send","placement":"during",`
      + `"period":0,"design":"new"}]}]}`
      + "\n"
    expect run_command("x.json log.csv --json") == printed(output)
  })
}

test "the command prints what a slow model does, for each of two experiments" (
  seed: u64,
  size: u8,
  terms: Terms,
) with scenarios {
  sample = Sample.new(seed, size, terms)
  with_tool(() => {
    command = write_sample(sample)
    for_logo = sample.with_experiments_swapped()
    expect run_command(command).stdout
      == expected_report(for_logo).replace("== form", "== logo") + "\n" + expected_report(sample)
    expect run_command("{command} --json").stdout
      == json_report(for_logo.experiment(), for_logo.outcomes()).replace(`"form"`, `"logo"`)
        + json_report(sample.experiment(), sample.outcomes())

    if sample.rows.first()?.customer is some(id) {
      expect run_command("{command} --customer {id}").stdout
        == expected_timeline(for_logo, id).replace("== form", "== logo")
          + "\n"
          + expected_timeline(sample, id)
    }
  })
}

// Printing safely

test "a name can't forge a line or send codes to the terminal" with scenarios {
  with_tool(() => {
    name = "\"x\n\u{1b}[2Jy\""
    write_file(
      "odd.csv",
      header
        + "2027-01-04T08:00:00Z,{name},,assign,transfer-form,guided\n"
        + "2027-01-04T09:00:00Z,{name},{name},view,transfer,\n",
    )
    output = run_command("e.json odd.csv").stdout
    expect output.contains("  x\u{fffd}\u{fffd}[2Jy: originally guided")
      and not output.contains("\u{1b}")
  })
}

test "odd names are made safe wherever they're printed" with scenarios {
  with_tool(() => {
    odd = "\u{1b}\n\u{1b}x"
    experiment = Experiment {
      name: odd,
      control: "old{odd}",
      trial: "new{odd}",
      takes_effect: :immediately,
      screens: ["pay"],
      actions: [odd],
    }

    write_experiments([experiment])
    name = "\"{odd}\""
    rows = [
      ",action,{name},",
      ",assign,{name},\"new{odd}\"",
      ",action,{name},",
      "{name},view,pay,",
      "{name},download,{name},",
      "{name},view,pay,",
      "{name},view,pay,",
      ",action,{name},",
    ]
    var log = Text(header)
    for n, row in rows { log += "{second(n)},{name},{row}\n" }
    write_file("odd.csv", log + log.trim_prefix(header).replace("Z,{name}", "Z,ann"))

    output = run_command("x.json odd.csv {each("", "--customer ann")}").stdout
    expect output.contains("ann: originally new\u{fffd}\u{fffd}\u{fffd}x, mixed, saw both designs")
    expect not output.contains("\u{1b}")

    compared = run_command("x.json odd.csv --compare").stdout
    expect compared.contains("Customers who took \u{fffd}\u{fffd}\u{fffd}x\n")
    expect compared.contains("First crossover") and not compared.contains("\u{1b}")
  })
}

test "a reader that goes away ends the tool with 141" with scenarios {
  with_tool(() => {
    process = start_command("e.json log.csv")
    process.close_output()
    expect process.wait_for_exit(1m) == 141
  })
}

// Input that is refused

test "bad input prints no report" with scenarios {
  with_tool(() => {
    write_file("bad.csv", "{header}2027-01-04T08:00:00Z,fay,,assign,transfer-form,bold\n")
    write_file("none.json", "[]")
    expect run_command("e.json log.csv bad.csv")
      == refused(1, `bad.csv:2: the design "bold" isn't classic or guided`)
    expect run_command("none.json log.csv") == refused(1, "none.json: there are no experiments")
    expect run_command("e.json x") == refused(2, `"x": no such file or folder`)
    expect run_command("e.json").exit_code == 2
    expect run_command("--help").stdout.contains("usage")
  })
}

test "a refused row's line allows for a cell of several lines above it" with scenarios {
  with_tool(() => {
    write_experiments([small_form()])
    write_file("a.csv", log_of_ann)
    write_file(
      "b.csv",
      header + """
        2016-12-31T23:59:59Z,bob,"old
        phone",launch,,
        2016-12-31T23:59:60Z,bob,,action,send,
        """,
    )
    expect run_command("x.json a.csv b.csv") == refused(
      1,
      `b.csv:4: the time "2016-12-31T23:59:60Z" is in a leap second, which isn't supported`,
    )
  })
}

test "an experiments file with more than one byte order mark is refused" with scenarios {
  with_tool(() => {
    write_file("x.json", "\u{feff}".repeat(each(2, 3)) + example_experiments.utf8_lossy())
    expect run_command("x.json log.csv")
      == refused(1, "x.json: must be JSON, but starts with a byte order mark (U+FEFF)")
  })
}

// What an editor or a script might leave around a file.
table Litter | characters: Str {
  mark       | "\u{feff}"
  space      | " "
  line_break | "\r\n"
  null_byte  | "\u{0}"
}

// The claim on `experiments.parse` covers reading the file. This goes on to use it.
test "an experiments file is either used or refused with a message" (
  before: List<Litter>,
  after: Litter?,
  ends: Moment?,
  design: Text,
  terms: Terms,
) with scenarios {
  experiment = Experiment {
    ..example(),
    takes_effect: terms.rule,
    without_setting: terms.fallback,
    ends,
  }

  text = before.first_items(3).map(each => each.characters).join("")
    + json.encode([experiment]).replace(`"classic"`, json.encode("old{design}"))
    + (after?.characters else "")
  with_tool(() => {
    write_file("x.json", text)
    write_file("x.csv", example_events.replace("classic", "guided"))
    for option in ["", "--json", "--compare --within 365", "--customer ann"] {
      run = run_command("x.json x.csv {option}")
      if run.exit_code == 0 {
        expect run.stdout.contains("transfer-form")
      } else {
        expect run.exit_code == 1 and run.stdout == ""
        expect run.stderr.starts_with("exposure: x.json: ")
      }
    }
  })
}

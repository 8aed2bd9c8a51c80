// The command's warnings about the logs, in the order that it gives them. The one about accounts
// that a list left out is in main_exclude.tests.
import time
import server/scenarios { CommandResult, run_command, write_file }
import ./command {
  example, example_events, example_lines, example_log_without, example_report, log_of_ann, printed,
  refused, small_form, with_tool, write_experiments, write_sample,
}
import ./experiments { Experiment }
import ./model_warnings { early_downloads_in, missing_events }
import ./samples { Sample, SampleRow, Terms, header, second }

// Runs the sample with every kind of output, and with all of its customers listed.
fn expect_warnings(sample: Sample, topic: Str, expected: Str) {
  command = write_sample(sample)
  write_file("staff.txt", "ann\nbob\ncy\n")
  for option in ["", "--json", "--compare", "--customer ann", "--exclude staff.txt"] {
    run = run_command("{command} {option}")
    expect run.stderr.lines().filter(line => line.contains(topic)) == expected.lines()

    is_unknown = option == "--customer ann" and not sample.rows.any(row => row.customer == "ann")
    expect run.exit_code == if is_unknown { 1 } else { 0 }
  }
}

fn missing_export(event: Str, experiment: Str = "transfer-form") -> Text {
  "exposure: the logs have no {event} row for \"{experiment}\", so an export may be missing\n"
}

fn slow_clocks(downloads: Str, experiment: Str = "transfer-form") -> Text {
  "exposure: \"{experiment}\" has {downloads} at most 60 seconds before the customer's first "
    + "assignment. A slow clock may have lost a setting, so log each download's design\n"
}

fn stray_quote(place: Str, rows: Str) -> Text {
  "exposure: {place}: a stray quote may be hiding rows. The log has {rows} with a cell of several "
    + "lines, starting here\n"
}

// Names that may be misspelled

test "rows for an unknown experiment are left out with a warning" with scenarios {
  with_tool(() => {
    write_file("more.csv", "{header}2027-01-04T08:00:00Z,fay,,assign,transfer-from,guided\n")
    expect run_command("e.json log.csv more.csv") == CommandResult {
      ..printed(example_report),
      stderr: "exposure: left out 1 row for \"transfer-from\", which isn't in the experiments file\n",
    }
  })
}

test "a screen that nobody viewed gets a warning" with scenarios {
  with_tool(() => {
    write_experiments([Experiment { ..example(), screens: ["transfer", "reveiw"] }])
    expect run_command("x.json log.csv") == CommandResult {
      ..printed(example_report),
      stderr: "exposure: the logs have no view of \"reveiw\", a screen of \"transfer-form\"\n",
    }
  })
}

test "an unviewed screen that's named twice gets two warnings" with scenarios {
  with_tool(() => {
    write_experiments([Experiment { ..example(), screens: ["home", "transfer", "home"] }])
    warning = "exposure: the logs have no view of \"home\", a screen of \"transfer-form\"\n"
    expect run_command("x.json log.csv")
      == CommandResult { ..printed(example_report), stderr: warning.repeat(2) }
  })
}

test "an action that nobody took gets a warning" with scenarios {
  with_tool(() => {
    typo = Experiment { ..example(), takes_effect: :immediately, actions: ["transfer-sent"] }
    write_experiments([typo])
    write_file(
      "x.csv",
      header + """
        2027-01-04T09:00:00Z,ann,,assign,transfer-form,classic
        2027-01-04T10:01:00Z,ann,phone,view,transfer,
        2027-01-04T10:02:00Z,ann,phone,action,transfer_sent,
        """,
    )
    report = """
      == transfer-form: classic (control) or guided (trial)
      A setting takes effect as soon as it's downloaded.

      Originally  Assigned  Clean  Mixed  Unexposed
      classic            1      1      0          0
      guided             0      0      0          0
      Total              1      1      0          0

      Mixed: 0 saw both designs, and 0 saw only the other one.
      Unexposed: 0 had downloaded a setting.
      Reassigned: 0, counted under their original design.

      Actions: transfer-sent
      Originally  Group      Before assignment  Before either  Under classic  Under guided
      classic     clean                      0              0              0             0
      classic     mixed                      0              0              0             0
      classic     unexposed                  0              0              0             0
      guided      clean                      0              0              0             0
      guided      mixed                      0              0              0             0
      guided      unexposed                  0              0              0             0

      Mixed customers: 0

      Acted before seeing either design: 0

      Saw a design but were never assigned, so are in no total: 0

      """
    expect run_command("x.json x.csv") == CommandResult {
      ..printed(report),
      stderr: "exposure: the logs have no action \"transfer-sent\", an action of \"transfer-form\"\n"
        + missing_export("download"),
    }
  })
}

test "each experiment warns once of an action, after the warnings about screens" with scenarios {
  with_tool(() => {
    form = Experiment { ..example(), actions: ["transfer", "transfer_sent", "transfer", "undo"] }
    logo = Experiment { ..example(), name: "logo", screens: ["home"], actions: ["undo"] }
    write_experiments([form, logo])
    run = run_command("x.json log.csv {each("", "--json", "--customer ann", "--compare")}")
    expect run.exit_code == 0
    expect run.stderr.lines() == [
      `exposure: the logs have no view of "home", a screen of "logo"`,
      `exposure: the logs have no action "transfer", an action of "transfer-form"`,
      `exposure: the logs have no action "undo", an action of "transfer-form"`,
      `exposure: the logs have no action "undo", an action of "logo"`,
      `exposure: the logs have no assign row for "logo", so an export may be missing`,
      `exposure: the logs have no download row for "logo", so an export may be missing`,
    ]
  })
}

test "an action gets no warning if an outsider took it, even after the end" with scenarios {
  with_tool(() => {
    write_experiments([Experiment { ..example(), actions: ["undo"], ends: second(1) }])
    write_file("more.csv", "{header}{second(2)},zed,,action,undo,\n")
    run = run_command("x.json {each("log.csv more.csv", "more.csv log.csv")}")
    expect run.exit_code == 0 and run.stderr == ""
  })
}

// Missing exports

test "a forgotten export of launches or downloads gets a warning" with scenarios {
  with_tool(() => {
    (event, cause) = each(("launch", "held_back "), ("download", "no_setting"))
    write_file("x.csv", example_log_without([event]))
    output = """
      == transfer-form: classic (control) or guided (trial)
      A setting takes effect at the first launch after it's downloaded.

      Customers who took transfer_sent
      Among     classic  Acted   Rate  guided  Acted    Rate  Difference    95% interval
      assigned        2      1  50.0%       3      3  100.0%       +50.0  -30.3 to +90.3
      exposed         2      1  50.0%       2      2  100.0%       +50.0  -39.8 to +89.8
      clean           2      1  50.0%       0      0       -           -               -

      Why customers were mixed
      First crossover  classic  guided
      {cause}             0       2

      """
    expect run_command("e.json x.csv --compare")
      == CommandResult { ..printed(output), stderr: missing_export(event) }
  })
}

// The rows of one event, which may have been exported for one experiment alone.
table Export     | event: Str | experiment: Str? {
  assigns        | "assign"   | none
  form_assigns   | "assign"   | "form"
  downloads      | "download" | none
  logo_downloads | "download" | "logo"
  launches       | "launch"   | none
  views          | "view"     | none
  actions        | "action"   | none
}

fn Sample.forgetting(self, forgotten: [Export]) -> Sample {
  from self

  rows = @rows.filter(
    row => not forgotten.any(
      each => each.event == row.event and (each.experiment else row.name) == row.name
    )
  )
  Sample { rows, terms: @terms }
}

test "a forgotten export never changes the results without a new warning" (
  seed: u64,
  size: u8,
  terms: Terms,
) with scenarios {
  sample = Sample.new(seed, size, terms)
  with_tool(() => {
    whole = run_command("{write_sample(sample)} --json")
    for forgotten in Export.all {
      damaged = run_command("{write_sample(sample.forgetting([forgotten]))} --json")
      expect damaged.stdout == whole.stdout
        or damaged.stderr.lines()
          .any(line => line.contains("the logs have no") and not whole.stderr.contains(line))
    }
  })
}

test "each experiment warns of exactly the rows that it lacks" (
  seed: u64,
  size: u8,
  terms: Terms,
  forgotten: List<Export>,
) with scenarios {
  sample = Sample.new(seed, size, terms).forgetting(forgotten)
  var expected = ""
  for name in ["logo", "form"] {
    for event in missing_events(sample, name) { expected += missing_export(event, name) }
  }

  with_tool(() => expect_warnings(sample, "an export may be missing", expected))
}

// Slow clocks

test "a download that a slow clock loses gets a warning, and the result stays" with scenarios {
  with_tool(() => {
    write_file("x.csv", example_events.replace("09:00:00Z,ann", "07:59:59Z,ann"))
    output = """
      == transfer-form: classic (control) or guided (trial)
      A setting takes effect at the first launch after it's downloaded.

      ann: originally guided, mixed, saw only classic
        2027-01-04T08:00:00Z assigned guided

      Exposed to classic from 2027-01-04T12:01:00Z on
        1 view, on phone
        Crossover: was assigned guided, but phone had no setting in effect
        2027-01-04T12:02:00Z transfer_sent

      """
    expect run_command("e.json x.csv --customer ann")
      == CommandResult { ..printed(output), stderr: slow_clocks("1 blank download") }
  })
}

test "a slow clock gets a warning even if the assignment is at the experiment's end"
    with scenarios {
  with_tool(() => {
    write_experiments([Experiment { ..small_form(), ends: time.parse("2027-01-04T12:00:00Z") }])
    write_file(
      "log.csv",
      log_of_ann + """
        2027-01-04T11:59:00Z,bob,phone,download,form,
        2027-01-04T12:00:00Z,bob,,assign,form,new
        """,
    )
    output = """
      == form: old (control) or new (trial)
      A setting takes effect as soon as it's downloaded.
      Events from 2027-01-04T12:00:00Z on are left out.

      bob: never assigned, saw neither design

      """
    expect run_command("x.json log.csv --customer bob")
      == CommandResult { ..printed(output), stderr: slow_clocks("1 blank download", "form") }
  })
}

// Rows are spread out, so that gaps of 0, 59, 60 and 61 seconds all come up, and many are after the
// experiment's end.
test "each experiment warns of exactly the downloads that a slow clock may have lost" (
  seed: u64,
  size: u8,
  terms: Terms,
) with scenarios {
  drawn = Sample.new(seed, size, terms)
  rows = drawn.rows.map(row => SampleRow { ..row, at: row.at / 4 * 30 + row.at % 2 })
  sample = Sample { rows, terms }

  var expected = ""
  for name in ["logo", "form"] {
    count = early_downloads_in(sample, name)
    if count == 1 { expected += slow_clocks("1 blank download", name) }
    if count > 1 { expected += slow_clocks("{count} blank downloads", name) }
  }

  with_tool(() => expect_warnings(sample, "slow clock", expected))
}

// Stray quotes

// Adds a column to the example's log, which is blank but for the notes on the given lines.
fn log_with_notes(notes: [(Int, Str)]) -> Text {
  var log = ""
  for index, row in example_lines() {
    note = notes.last_where(((line, _)) => line == index + 1)?.1 else ""
    log += "{row},{note}\n"
  }

  log
}

test "two stray quotes get a warning, and the rows between them are still one cell" with scenarios {
  with_tool(() => {
    write_file("log.csv", log_with_notes([(1, "note"), (10, `"cut off`), (13, `screen 6"`)]))
    output = """
      == transfer-form: classic (control) or guided (trial)
      A setting takes effect at the first launch after it's downloaded.

      bob: originally guided, mixed, saw only classic
        2027-01-04T08:00:00Z assigned guided

      Exposed to classic from 2027-01-04T09:01:00Z on
        1 view, on phone
        Crossover: phone downloaded guided at 2027-01-04T09:00:02Z, but hadn't been launched since
        2027-01-05T09:03:00Z transfer_sent

      """
    expect run_command("e.json log.csv --customer bob")
      == CommandResult { ..printed(output), stderr: stray_quote("log.csv:10", "1 row") }
  })
}

// How many of the lines below it a note's quotes take in.
type Reach = Int where 0 <= it <= 3

// Writes the example's log with quoted notes, from the header down, and the rows that they leave
// visible. Returns the warning that the log should get.
fn write_quoted_log(name: Str, reaches: [Reach], ending: Str) -> Text {
  rows = example_lines()
  var notes = List<(Int, Str)>(), visible = List<Text>(), starts = List<Int>(), line = 1
  for reach in reaches {
    if line + reach > rows.size { break }

    visible.push(rows[line - 1])
    if reach == 0 {
      notes.push((line, `"6"" screen, cracked"`))
    } else {
      notes.extend([(line, `"cut off`), (line + reach, `screen 6"`)])
      starts.push(line)
    }

    line += reach + 1
  }

  write_file(name, log_with_notes(notes).replace("\n", ending))
  write_file("visible-{name}", (visible + rows[line - 1..]).join("\n"))
  first = starts.first() else return ""
  stray_quote("{name}:{first}", if starts.size == 1 { "1 row" } else { "{starts.size} rows" })
}

test "each log warns of exactly the rows whose quotes could hide others" (
  in_a: List<Reach>,
  in_b: List<Reach>,
) with scenarios {
  with_tool(() => {
    expected = write_quoted_log("a.csv", in_a, "\n") + write_quoted_log("b.csv", in_b, "\r\n")
    write_file("staff.txt", "ann\nbob\ncy\ndee\neli\n")
    for option in ["", "--json", "--compare", "--customer ann", "--exclude staff.txt"] {
      run = run_command("e.json a.csv log.csv b.csv {option}")
      expect run.stderr.lines().filter(line => line.contains("stray quote")) == expected.lines()
      expect run.exit_code == 0
      expect run.stdout == run_command("e.json visible-a.csv log.csv visible-b.csv {option}").stdout
    }
  })
}

// Logs that overlap

test "an action that's in two logs counts twice, with a warning" with scenarios {
  with_tool(() => {
    write_experiments([Experiment { ..example(), takes_effect: :immediately }])
    write_file(
      "monday.csv",
      header + """
        2027-01-04T09:00:00Z,ann,,assign,transfer-form,classic
        2027-01-04T10:01:00Z,ann,phone,view,transfer,
        2027-01-04T10:02:00Z,ann,phone,action,transfer_sent,
        """,
    )
    write_file(
      "tuesday.csv",
      header + """
        2027-01-04T11:02:00+01:00,ann,,action,transfer_sent,
        2027-01-04T10:30:00Z,ann,phone,action,transfer_sent,
        """,
    )
    report = """
      == transfer-form: classic (control) or guided (trial)
      A setting takes effect as soon as it's downloaded.

      ann: originally classic, clean, saw only classic
        2027-01-04T09:00:00Z assigned classic

      Exposed to classic from 2027-01-04T10:01:00Z on
        1 view, on phone
        2027-01-04T10:02:00Z transfer_sent
        2027-01-04T10:02:00Z transfer_sent
        2027-01-04T10:30:00Z transfer_sent

      """
    expect run_command("x.json monday.csv tuesday.csv --customer ann") == CommandResult {
      ..printed(report),
      stderr: missing_export("download")
        + "exposure: tuesday.csv repeats 1 action from earlier files, and each repeat is counted\n",
    }
  })
}

test "each log warns of its repeats, after any misspellings, and no result changes" with scenarios {
  with_tool(() => {
    typos = Experiment {
      ..example(),
      screens: ["transfer", "home"],
      actions: ["transfer_sent", "undo"],
    }

    write_experiments([typos])
    sent = "2027-01-04T12:02:00Z,ann,,action,transfer_sent,\n"
    unknown = "2027-01-04T08:00:00Z,fay,,assign,logo,red\n"
    write_file("b.csv", header + sent.repeat(1200))
    write_file("a.csv", header + unknown + sent.repeat(2))
    write_file("all.csv", example_events.utf8_lossy() + sent.repeat(1204))

    option = each("", "--json", "--customer ann", "--compare")
    run = run_command("x.json log.csv b.csv a.csv a.csv {option}")
    expect run.exit_code == 0 and run.stdout == run_command("x.json all.csv {option}").stdout
    expect run.stderr.lines() == [
      `exposure: left out 2 rows for "logo", which isn't in the experiments file`,
      `exposure: the logs have no view of "home", a screen of "transfer-form"`,
      `exposure: the logs have no action "undo", an action of "transfer-form"`,
      "exposure: b.csv repeats 1,200 actions from earlier files, and each repeat is counted",
      "exposure: a.csv repeats 2 actions from earlier files, and each repeat is counted",
      "exposure: a.csv repeats 2 actions from earlier files, and each repeat is counted",
    ]
  })
}

// Several warnings together

test "the warnings about the logs go by listed accounts' rows too" with scenarios {
  with_tool(() => {
    wider = Experiment { ..example(), screens: ["transfer", "home"], actions: ["undo"] }
    write_experiments([wider])
    write_file(
      "qa.csv",
      header + """
        2027-01-04T08:00:00Z,qa1,,assign,logo,red
        2027-01-04T09:00:00Z,qa1,phone,view,home,
        2027-01-04T10:00:00Z,qa1,,action,undo,
        """,
    )
    write_file("staff.txt", "qa1\nbob\n")
    expect run_command("x.json log.csv qa.csv qa.csv --exclude staff.txt").stderr.lines() == [
      `exposure: left out 2 rows for "logo", which isn't in the experiments file`,
      "exposure: qa.csv repeats 1 action from earlier files, and each repeat is counted",
      `exposure: left out 1 listed account that saw both designs of "transfer-form": "bob"`,
    ]
  })
}

test "the warnings about damage come in order, and a refused run gives none" with scenarios {
  with_tool(() => {
    write_file(
      "x.csv",
      header + """
        2027-01-04T07:59:00Z,ann,"old
        phone",download,transfer-form,
        2027-01-04T08:00:00Z,ann,,assign,transfer-form,guided
        2027-01-04T09:00:00Z,ann,,action,transfer_sent,
        """,
    )
    expect run_command("e.json x.csv x.csv").stderr
      == "exposure: the logs have no view of \"transfer\", a screen of \"transfer-form\"\n"
        + missing_export("launch")
        + slow_clocks("2 blank downloads")
        + stray_quote("x.csv:2", "1 row").repeat(2)
        + "exposure: x.csv repeats 1 action from earlier files, and each repeat is counted\n"

    write_file("bad.csv", "")
    expect run_command("e.json x.csv bad.csv")
      == refused(1, `bad.csv:1: there's no column named "time"`)
  })
}

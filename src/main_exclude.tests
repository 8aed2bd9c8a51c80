// The command with --exclude.
import server/scenarios { CommandResult, run_command, write_file }
import ./command {
  example, example_lines, example_log_without, log_of_ann, printed, refused, small_form, with_tool,
  write_experiments, write_sample,
}
import ./experiments { Experiment }
import ./model { Model }
import ./model_text { expected_report }
import ./samples { Sample, Terms, header }

fn short_form() -> Experiment { Experiment { ..example(), name: "form", actions: ["sent"] } }

// Ann is clean under the control, and qa1 under the trial.
const ann_and_tester = """
  2027-01-04T08:00:00Z,ann,,assign,form,classic
  2027-01-04T11:00:00Z,ann,phone,view,transfer,
  2027-01-04T12:00:00Z,ann,phone,action,sent,
  2027-01-04T08:00:00Z,qa1,,assign,form,guided
  2027-01-04T09:00:00Z,qa1,phone,download,form,guided
  2027-01-04T10:00:00Z,qa1,phone,launch,,
  2027-01-04T11:00:00Z,qa1,phone,view,transfer,
  2027-01-04T12:00:00Z,qa1,phone,action,sent,
  """

// Who is left out

test "listed accounts are in no total, table or list, and a shared device changes nothing"
    with scenarios {
  with_tool(() => {
    write_experiments([short_form()])
    write_file(
      "log.csv",
      header + """
        2027-01-04T08:00:00Z,ann,,assign,form,guided
        2027-01-04T09:00:00Z,ann,phone,download,form,guided
        2027-01-04T10:00:00Z,ann,phone,launch,,
        2027-01-04T11:00:00Z,ann,phone,view,transfer,
        2027-01-04T12:00:00Z,ann,phone,action,sent,
        2027-01-04T08:00:00Z,bob,,assign,form,guided
        2027-01-04T13:00:00Z,bob,shared,view,transfer,
        2027-01-04T14:00:00Z,bob,shared,action,sent,
        2027-01-04T08:00:00Z,cy,,assign,form,classic
        2027-01-04T11:00:00Z,cy,phone,view,transfer,
        2027-01-04T12:00:00Z,cy,phone,action,sent,
        2027-01-04T08:00:00Z,qa1,,assign,form,guided
        2027-01-04T09:00:00Z,qa1,shared,download,form,guided
        2027-01-04T10:00:00Z,qa1,shared,launch,,
        2027-01-04T11:00:00Z,qa1,shared,view,transfer,
        2027-01-04T12:00:00Z,qa1,shared,action,sent,
        2027-01-04T08:00:00Z,qa2,,assign,form,guided
        2027-01-04T09:00:00Z,qa2,phone,download,form,guided
        2027-01-04T10:00:00Z,qa2,phone,action,sent,
        2027-01-04T09:00:00Z,qa3,phone,download,form,guided
        2027-01-04T10:00:00Z,qa3,phone,launch,,
        2027-01-04T11:00:00Z,qa3,phone,view,transfer,
        """,
    )
    write_file("staff.txt", "qa1\nqa2\nqa3\n")
    output = """
      == form: classic (control) or guided (trial)
      A setting takes effect at the first launch after it's downloaded.

      Originally  Assigned  Clean  Mixed  Unexposed
      classic            1      1      0          0
      guided             2      1      1          0
      Total              3      2      1          0

      Mixed: 0 saw both designs, and 1 saw only the other one.
      Unexposed: 0 had downloaded a setting.
      Reassigned: 0, counted under their original design.

      Actions: sent
      Originally  Group      Before assignment  Before either  Under classic  Under guided
      classic     clean                      0              0              1             0
      classic     mixed                      0              0              0             0
      classic     unexposed                  0              0              0             0
      guided      clean                      0              0              0             1
      guided      mixed                      0              0              1             0
      guided      unexposed                  0              0              0             0

      Mixed customers: 1
        bob: originally guided, mixed, saw only classic
          2027-01-04T13:00:00Z saw classic: was assigned guided, but shared had no setting in effect

      Acted before seeing either design: 0

      Saw a design but were never assigned, so are in no total: 0

      """
    expect run_command("x.json log.csv --exclude staff.txt") == printed(output)
  })
}

test "listed accounts are left out of every experiment's comparison" with scenarios {
  with_tool(() => {
    logo = Experiment {
      name: "logo",
      control: "blue",
      trial: "green",
      takes_effect: :immediately,
      screens: ["home"],
      actions: ["sent"],
    }

    write_experiments([short_form(), logo])
    write_file(
      "a.csv",
      header + """
        2027-01-04T08:00:00Z,ann,,assign,form,classic
        2027-01-04T11:00:00Z,ann,phone,view,transfer,
        2027-01-04T12:00:00Z,ann,phone,action,sent,
        2027-01-04T08:00:00Z,bob,,assign,form,classic
        2027-01-04T11:00:00Z,bob,phone,view,transfer,
        2027-01-04T08:00:00Z,cy,,assign,form,guided
        2027-01-04T09:00:00Z,cy,phone,download,form,guided
        2027-01-04T10:00:00Z,cy,phone,launch,,
        2027-01-04T11:00:00Z,cy,phone,view,transfer,
        2027-01-04T12:00:00Z,cy,phone,action,sent,
        2027-01-04T08:00:00Z,dee,,assign,form,guided
        2027-01-04T09:00:00Z,dee,phone,download,form,guided
        2027-01-04T10:00:00Z,dee,phone,launch,,
        2027-01-04T11:00:00Z,dee,phone,view,transfer,
        2027-01-04T08:00:00Z,qa1,,assign,form,guided
        2027-01-04T09:00:00Z,qa1,phone,download,form,guided
        2027-01-04T10:00:00Z,qa1,phone,launch,,
        2027-01-04T11:00:00Z,qa1,phone,view,transfer,
        2027-01-04T12:00:00Z,qa1,phone,action,sent,
        2027-01-04T08:00:00Z,qa2,,assign,form,guided
        2027-01-04T09:00:00Z,qa2,phone,download,form,guided
        """,
    )
    write_file(
      "b.csv",
      header + """
        2027-01-04T10:00:00Z,qa2,phone,launch,,
        2027-01-04T11:00:00Z,qa2,phone,view,transfer,
        2027-01-04T12:00:00Z,qa2,phone,action,sent,
        2027-01-04T08:00:00Z,qa1,,assign,logo,green
        2027-01-04T09:00:00Z,qa1,phone,download,logo,green
        2027-01-04T10:00:00Z,qa1,phone,view,home,
        2027-01-04T08:00:00Z,ann,,assign,logo,blue
        2027-01-04T10:00:00Z,ann,phone,view,home,
        """,
    )
    write_file("staff.txt", "qa1\nqa2\n")
    output = """
      == form: classic (control) or guided (trial)
      A setting takes effect at the first launch after it's downloaded.
      Actions count for 7 days from each customer's start.

      Customers who took sent
      Among     classic  Acted   Rate  guided  Acted   Rate  Difference    95% interval
      assigned        2      1  50.0%       2      1  50.0%         0.0  -69.3 to +69.3
      exposed         2      1  50.0%       2      1  50.0%         0.0  -69.3 to +69.3
      clean           2      1  50.0%       2      1  50.0%         0.0  -69.3 to +69.3

      == logo: blue (control) or green (trial)
      A setting takes effect as soon as it's downloaded.
      Actions count for 7 days from each customer's start.

      Customers who took sent
      Among     blue  Acted    Rate  green  Acted  Rate  Difference  95% interval
      assigned     1      1  100.0%      0      0     -           -             -
      exposed      1      1  100.0%      0      0     -           -             -
      clean        1      1  100.0%      0      0     -           -             -

      """
    expect run_command("x.json a.csv b.csv --exclude staff.txt --compare --within 7")
      == printed(output)
  })
}

test "a listed id has to match whole, and in the same case" with scenarios {
  with_tool(() => {
    write_experiments([short_form()])
    write_file(
      "log.csv",
      header + """
        2027-01-04T08:00:00Z,qa1,,assign,form,guided
        2027-01-04T09:00:00Z,qa1,phone,download,form,guided
        2027-01-04T10:00:00Z,qa1,phone,launch,,
        2027-01-04T11:00:00Z,qa1,phone,view,transfer,
        2027-01-04T12:00:00Z,qa1,phone,action,sent,
        2027-01-04T08:00:00Z,qa10,,assign,form,classic
        2027-01-04T11:00:00Z,qa10,phone,view,transfer,
        2027-01-04T08:00:00Z,QA1,,assign,form,classic
        2027-01-04T11:00:00Z,QA1,phone,view,transfer,
        2027-01-04T08:00:00Z,test user,,assign,form,classic
        2027-01-04T11:00:00Z,test user,phone,view,transfer,
        2027-01-04T12:00:00Z,test user,phone,action,sent,
        2027-01-04T08:00:00Z,qa2,,assign,form,guided
        2027-01-04T09:00:00Z,qa2,phone,download,form,guided
        2027-01-04T10:00:00Z,qa2,phone,action,sent,
        """,
    )
    write_file("staff.txt", "\u{feff}qa1\r\n\r\n \ttest user\t \r\nnobody\r\ntest user\r\nqa2")
    output = `{"experiment":"form","totals":[{"design":"classic","assigned":2,"clean":2,"mixed":0,`
      + `"unexposed":0},{"design":"guided","assigned":0,"clean":0,"mixed":0,"unexposed":0}],`
      + `"customers":[{"customer":"QA1","original":"classic","group":"clean","saw_both":false,`
      + `"assignments":[{"time":"2027-01-04T08:00:00.000Z","design":"classic"}],`
      + `"periods":[{"design":"classic","start":"2027-01-04T11:00:00.000Z","end":null,`
      + `"views":1}],"crossovers":[],"actions":[]},{"customer":"qa10","original":"classic",`
      + `"group":"clean","saw_both":false,"assignments":[{"time":"2027-01-04T08:00:00.000Z",`
      + `"design":"classic"}],"periods":[{"design":"classic",`
      + `"start":"2027-01-04T11:00:00.000Z","end":null,"views":1}],"crossovers":[],`
      + `"actions":[]}]}`
      + "\n"
    expect run_command("x.json log.csv --exclude staff.txt --json") == printed(output)
  })
}

test "an id with a zero-width space is accepted, and matches nobody" with scenarios {
  with_tool(() => {
    write_experiments([small_form()])
    write_file(
      "log.csv",
      log_of_ann + """
        2027-01-04T08:00:00Z,qa1,,assign,form,old
        2027-01-04T08:00:00Z,qa2,,assign,form,new
        2027-01-04T08:30:00Z,qa2,phone,view,pay,
        2027-01-04T09:00:00Z,qa2,phone,download,form,
        2027-01-04T10:00:00Z,qa2,phone,view,pay,
        """,
    )
    write_file("staff.txt", "qa1\nann\u{200b}\n")
    write_file("tests.txt", "qa2\n")
    output = `{"experiment":"form","totals":[{"design":"old","assigned":0,"clean":0,"mixed":0,`
      + `"unexposed":0},{"design":"new","assigned":1,"clean":1,"mixed":0,"unexposed":0}],`
      + `"customers":[{"customer":"ann","original":"new","group":"clean","saw_both":false,`
      + `"assignments":[{"time":"2027-01-04T08:00:00.000Z","design":"new"}],`
      + `"periods":[{"design":"new","start":"2027-01-04T10:00:00.000Z","end":null,"views":1}],`
      + `"crossovers":[],"actions":[{"time":"2027-01-04T11:00:00.000Z","name":"send",`
      + `"placement":"during","period":0,"design":"new"}]}]}`
      + "\n"
    expect run_command("x.json log.csv --exclude staff.txt --exclude tests.txt --json")
      == CommandResult {
        ..printed(output),
        stderr: "exposure: left out 1 listed account that saw both designs of \"form\": \"qa2\"\n",
      }
  })
}

test "an empty list excludes nobody" with scenarios {
  with_tool(() => {
    write_experiments([short_form()])
    write_file("log.csv", header + ann_and_tester)
    write_file("staff.txt", "")
    output = """
      == form: classic (control) or guided (trial)
      A setting takes effect at the first launch after it's downloaded.

      Customers who took sent
      Among     classic  Acted    Rate  guided  Acted    Rate  Difference    95% interval
      assigned        1      1  100.0%       1      1  100.0%         0.0  -75.4 to +75.4
      exposed         1      1  100.0%       1      1  100.0%         0.0  -75.4 to +75.4
      clean           1      1  100.0%       1      1  100.0%         0.0  -75.4 to +75.4

      """
    expect run_command("x.json log.csv --exclude staff.txt --compare") == printed(output)
  })
}

test "everyone can be listed" with scenarios {
  with_tool(() => {
    write_experiments([short_form()])
    write_file("log.csv", header + ann_and_tester)
    write_file("staff.txt", "ann\nqa1\n")
    output = `{"experiment":"form","totals":[{"design":"classic","assigned":0,"clean":0,"mixed":0,`
      + `"unexposed":0},{"design":"guided","assigned":0,"clean":0,"mixed":0,"unexposed":0}],`
      + `"customers":[]}`
      + "\n"
    expect run_command("x.json log.csv --exclude staff.txt --json") == printed(output)
  })
}

test "--exclude can be given twice, and both lists count" with scenarios {
  with_tool(() => {
    write_file("staff.txt", "\u{feff}ann")
    write_file("tests.txt", "\u{feff}bob")
    write_file("both.txt", "ann\nbob\n")
    run = run_command("e.json log.csv --exclude staff.txt --exclude tests.txt")
    expect run == run_command("e.json log.csv --exclude both.txt")
    expect run.stdout.contains("\nTotal              3 ")
  })
}

test "a listed account that saw both designs is left out, but not quietly" with scenarios {
  with_tool(() => {
    // Fay was never assigned, and saw the trial and then the control.
    write_file(
      "more.csv",
      header + """
        2027-01-04T09:00:00Z,fay,phone,download,transfer-form,guided
        2027-01-04T10:00:00Z,fay,phone,launch,,
        2027-01-04T11:00:00Z,fay,phone,view,transfer,
        2027-01-04T12:00:00Z,fay,tablet,view,transfer,
        """,
    )
    write_file("staff.txt", "fay\nbob\nann\n")
    write_file("others.csv", example_log_without(["ann", "bob"]))

    option = each("", "--json", "--compare")
    expect run_command("e.json log.csv more.csv --exclude staff.txt {option}") == CommandResult {
      stdout: run_command("e.json others.csv {option}").stdout,
      stderr: `exposure: left out 2 listed accounts that saw both designs of "transfer-form": `
        + "\"bob\", \"fay\"\n",
    }

    expect run_command("e.json log.csv --exclude staff.txt --customer bob")
      == run_command("e.json log.csv --customer bob")
  })
}

// A sample's customers all use the same two devices.
test "--exclude gives what filtering the logs by hand does, and names whoever saw both" (
  seed: u64,
  size: u8,
  terms: Terms,
  is_listed: [Bool; 3],
) with scenarios {
  sample = Sample.new(seed, size, terms)
  var listed = List<Str>()
  for n, id in ["ann", "bob", "cy"] {
    if is_listed[n] { listed.push(id) }
  }

  others = sample.without(listed)
  with_tool(() => {
    by_hand = write_sample(others)
    as_json = run_command("{by_hand} --json").stdout
    compared = run_command("{by_hand} --compare").stdout

    unfiltered = write_sample(sample)
    var warnings = run_command(unfiltered).stderr
    for (name, rows) in [("logo", sample.with_experiments_swapped()), ("form", sample)] {
      ids = listed.filter(id => Model.new(rows, id).saw_both()).map(id => "\"{id}\"")
      if ids.is_empty() { continue }

      noun = if ids.size == 1 { "account" } else { "accounts" }
      warnings += "exposure: left out {ids.size} listed {noun} that saw both designs of "
        + "\"{name}\": {ids.join(", ")}\n"
    }

    write_file("staff.txt", listed.reversed().join("\n"))
    command = "{unfiltered} --exclude staff.txt"
    report = expected_report(others.with_experiments_swapped()).replace("== form", "== logo")
      + "\n"
      + expected_report(others)
    for (option, stdout) in [("", report), ("--json", as_json), ("--compare", compared)] {
      expect run_command("{command} {option}") == CommandResult { stdout, stderr: warnings }
    }

    expect run_command("{command} --customer ann") == run_command("{unfiltered} --customer ann")
  })
}

// Where a listed account is treated like any other

test "--customer shows a listed account" with scenarios {
  with_tool(() => {
    write_experiments([short_form()])
    write_file("log.csv", header + ann_and_tester)
    write_file("staff.txt", "qa1\n")
    output = """
      == form: classic (control) or guided (trial)
      A setting takes effect at the first launch after it's downloaded.

      qa1: originally guided, clean, saw only guided
        2027-01-04T08:00:00Z assigned guided

      Exposed to guided from 2027-01-04T11:00:00Z on
        1 view, on phone
        2027-01-04T12:00:00Z sent

      """
    expect run_command("x.json log.csv --exclude staff.txt --customer qa1") == printed(output)
  })
}

test "a listed account's invalid row stops the run" with scenarios {
  with_tool(() => {
    write_experiments([short_form()])
    write_file(
      "log.csv",
      header + """
        2027-01-04T08:00:00Z,ann,,assign,form,classic
        2027-01-04T11:00:00Z,ann,phone,view,transfer,
        2027-01-04T12:00:00Z,ann,phone,action,sent,
        yesterday,qa1,phone,launch,,
        """,
    )
    write_file("staff.txt", "qa1\n")
    expect run_command("x.json log.csv --exclude staff.txt") == refused(
      1,
      `log.csv:5: the time "yesterday" isn't like 2027-01-04T09:30:00Z or 2027-01-04T10:30:00+01:00`,
    )
  })
}

// Lists that are refused

test "a list that can't be read as UTF-8 exits with 2" with scenarios {
  with_tool(() => {
    write_experiments([short_form()])
    write_file(
      "log.csv",
      header + """
        2027-01-04T08:00:00Z,ann,,assign,form,classic
        2027-01-04T11:00:00Z,ann,phone,view,transfer,
        2027-01-04T12:00:00Z,ann,phone,action,sent,
        """,
    )
    command = "x.json log.csv --exclude staff.txt {each("", "--customer ann")}"
    expect run_command(command) == refused(2, `"staff.txt": no such file or folder`)

    latin_1: [u8] = ['z', 'o', 0xeb]
    write_file("staff.txt", latin_1)
    expect run_command(command) == refused(2, `"staff.txt": it isn't UTF-8 text`)
  })
}

test "a malformed list is refused, with the line of its first bad id" with scenarios {
  with_tool(() => {
    (list, problem) = each(
      ("\u{feff}ann\r\n\u{feff}bob\r\n", "2: the id contains a byte order mark"),
      ("test user\n\nann\rbob\r", "3: the id contains a control character"),
      ("a\u{0}n\u{0}n\u{0}\n\u{0}b\u{0}o\u{0}b\u{0}", "1: the id contains a control character"),
      ("\"ann\"\n\"bob\"\n", "1: the id contains a double quote"),
      ("ann,\nbob,\n", "1: the id contains a comma"),
      ("ann\nbob\u{a0}\n", "2: the id contains a no-break space"),
    )
    write_file("tests.txt", "cy\n")
    write_file("staff.txt", list)
    option = each("", "--json", "--compare", "--customer ann")
    expect run_command("e.json log.csv --exclude tests.txt --exclude staff.txt {option}")
      == refused(1, "staff.txt:{problem}")
  })
}

test "a log that's taken for a forgotten list is refused" with scenarios {
  with_tool(() => {
    rows = example_lines()
    write_file("jan.csv", rows[..14].join("\n"))
    write_file("feb.csv", header + rows[14..].join("\n"))
    expect run_command("e.json --exclude jan.csv feb.csv")
      == refused(1, "jan.csv:1: the id contains a comma")
  })
}

// A line of a list, as an editor, a spreadsheet or `cat` might leave it.
data SavedLine { account: Account, wrapping: Wrapping, ending: Ending }

type Account = ann | bob | cy | dee

table Wrapping | before: Str | after: Str {
  plain        | ""          | ""
  padded       | " \t"       | "\t "
  marked       | "\u{feff}"  | ""
  quoted       | "\""        | "\""
  in_a_row     | ""          | ","
  in_a_column  | ""          | "\tstaff"
  pasted       | ""          | "\u{a0}"
}

table Ending | characters: Str {
  unix       | "\n"
  windows    | "\r\n"
  old_mac    | "\r"
  doubled_cr | "\r\r\n"
  mainframe  | "\u{85}"
  null_byte  | "\u{0}"
}

test "however a list was saved, it's refused or leaves out exactly its accounts" (
  lines: List<SavedLine>,
  is_utf16: Bool,
) with scenarios {
  text = lines
    .map(
      line => line.wrapping.before
        + line.account.name
        + line.wrapping.after
        + line.ending.characters
    )
    .join("")
  is_well_formed = not is_utf16
    and lines.all(line => line.wrapping is :plain | :padded and line.ending is :unix | :windows)
  with_tool(() => {
    write_file(
      "staff.txt",
      if is_utf16 { text.char_list().map(c => "{c}\u{0}").join("") } else { text },
    )
    write_file("others.csv", example_log_without(lines.map(line => line.account.name)))

    run = run_command("e.json log.csv --exclude staff.txt")
    if run.exit_code == 0 {
      expect run.stdout == run_command("e.json others.csv").stdout
    } else {
      expect not is_well_formed
      expect run.exit_code == 1 and run.stdout == "" and run.stderr.contains(" staff.txt:")
    }
  })
}

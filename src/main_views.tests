// Which views the command counts, before and without an assignment.
import server/scenarios { run_command, write_file }
import ./command { example, example_report, printed, with_tool, write_experiments }
import ./experiments { Experiment }
import ./samples { header }

test "a control that's viewed before the assignment exposes nobody" with scenarios {
  with_tool(() => {
    write_experiments([Experiment { ..example(), takes_effect: :immediately }])
    write_file(
      "x.csv",
      header + """
        2027-01-04T08:00:00Z,ann,phone,download,transfer-form,classic
        2027-01-04T08:01:00Z,ann,phone,view,transfer,
        2027-01-04T08:02:00Z,ann,phone,action,transfer_sent,
        2027-01-04T09:00:00Z,ann,,assign,transfer-form,guided
        2027-01-04T10:00:00Z,ann,phone,download,transfer-form,guided
        2027-01-04T10:01:00Z,ann,phone,view,transfer,
        2027-01-04T10:02:00Z,ann,phone,action,transfer_sent,
        2027-01-04T08:00:00Z,bob,phone,download,transfer-form,classic
        2027-01-04T08:01:00Z,bob,phone,view,transfer,
        2027-01-04T08:00:00Z,cy,phone,download,transfer-form,classic
        2027-01-04T08:01:00Z,cy,phone,view,transfer,
        2027-01-04T09:00:00Z,cy,,assign,transfer-form,classic
        2027-01-04T10:02:00Z,cy,phone,action,transfer_sent,
        """,
    )
    report = """
      == transfer-form: classic (control) or guided (trial)
      A setting takes effect as soon as it's downloaded.

      Originally  Assigned  Clean  Mixed  Unexposed
      classic            1      0      0          1
      guided             1      1      0          0
      Total              2      1      0          1

      Mixed: 0 saw both designs, and 0 saw only the other one.
      Unexposed: 1 had downloaded a setting.
      Reassigned: 0, counted under their original design.

      Actions: transfer_sent
      Originally  Group      Before assignment  Before either  Under classic  Under guided
      classic     clean                      0              0              0             0
      classic     mixed                      0              0              0             0
      classic     unexposed                  0              1              0             0
      guided      clean                      1              0              0             1
      guided      mixed                      0              0              0             0
      guided      unexposed                  0              0              0             0

      Mixed customers: 0

      Acted before seeing either design: 1
        cy: originally classic, unexposed, downloaded a setting but saw neither design
          2027-01-04T10:02:00Z transfer_sent

      Saw a design but were never assigned, so are in no total: 0

      """
    expect run_command("x.json x.csv") == printed(report)
  })
}

test "a view that doesn't count can hold back the trial" with scenarios {
  with_tool(() => {
    write_experiments([Experiment { ..example(), takes_effect: :until_first_view }])
    write_file(
      "x.csv",
      header + """
        2027-01-04T08:00:00Z,ann,phone,download,transfer-form,classic
        2027-01-04T08:01:00Z,ann,phone,view,transfer,
        2027-01-04T09:00:00Z,ann,,assign,transfer-form,guided
        2027-01-04T10:00:00Z,ann,phone,download,transfer-form,guided
        2027-01-04T10:01:00Z,ann,phone,view,transfer,
        2027-01-04T10:02:00Z,ann,phone,action,transfer_sent,
        """,
    )
    report = """
      == transfer-form: classic (control) or guided (trial)
      A setting takes effect as soon as it's downloaded, until the device has shown a downloaded design.

      ann: originally guided, mixed, saw only classic
        2027-01-04T09:00:00Z assigned guided

      Exposed to classic from 2027-01-04T10:01:00Z on
        1 view, on phone
        Crossover: phone downloaded guided at 2027-01-04T10:00:00Z, but keeps the first downloaded design that it showed
        2027-01-04T10:02:00Z transfer_sent

      """
    expect run_command("x.json x.csv --customer ann") == printed(report)
  })
}

test "a view of a downloaded control at the instant of the assignment counts" with scenarios {
  with_tool(() => {
    write_experiments([Experiment { ..example(), takes_effect: :next_launch }])
    write_file(
      "x.csv",
      header + """
        2027-01-04T08:00:00Z,ann,phone,download,transfer-form,classic
        2027-01-04T08:30:00Z,ann,phone,launch,,
        2027-01-04T08:31:00Z,ann,phone,view,transfer,
        2027-01-04T09:00:00Z,ann,phone,view,transfer,
        2027-01-04T09:00:00Z,ann,,assign,transfer-form,guided
        2027-01-04T09:00:00Z,ann,phone,action,transfer_sent,
        """,
    )
    report = """
      == transfer-form: classic (control) or guided (trial)
      A setting takes effect at the first launch after it's downloaded.

      ann: originally guided, mixed, saw only classic
        2027-01-04T09:00:00Z assigned guided

      Before seeing either design
        2027-01-04T09:00:00Z transfer_sent

      Exposed to classic from 2027-01-04T09:00:00Z on
        1 view, on phone
        Crossover: was assigned guided at 2027-01-04T09:00:00Z, but phone still used its download of 2027-01-04T08:00:00Z

      """
    expect run_command("x.json x.csv --customer ann") == printed(report)
  })
}

test "under `neither`, a downloaded control counts before the assignment" with scenarios {
  with_tool(() => {
    write_experiments([
      Experiment { ..example(), takes_effect: :immediately, without_setting: :neither },
    ])
    write_file(
      "x.csv",
      header + """
        2027-01-04T08:00:00Z,ann,phone,download,transfer-form,classic
        2027-01-04T08:01:00Z,ann,phone,view,transfer,
        2027-01-04T08:02:00Z,ann,phone,action,transfer_sent,
        2027-01-04T09:00:00Z,ann,,assign,transfer-form,guided
        2027-01-04T10:00:00Z,ann,phone,download,transfer-form,guided
        2027-01-04T10:01:00Z,ann,phone,view,transfer,
        """,
    )
    report = """
      == transfer-form: classic (control) or guided (trial)
      A setting takes effect as soon as it's downloaded.

      ann: originally guided, mixed, saw both designs
        2027-01-04T09:00:00Z assigned guided

      Exposed to classic from 2027-01-04T08:01:00Z to 2027-01-04T10:01:00Z
        1 view, on phone
        Crossover: had no assignment, and phone used its download of 2027-01-04T08:00:00Z
        2027-01-04T08:02:00Z transfer_sent

      Exposed to guided from 2027-01-04T10:01:00Z on
        1 view, on phone
        Crossover: was assigned guided at 2027-01-04T09:00:00Z, and phone used its download of 2027-01-04T10:00:00Z

      """
    expect run_command("x.json x.csv --customer ann") == printed(report)
  })
}

test "the control counts after the trial is seen, with no assignment" with scenarios {
  with_tool(() => {
    write_experiments([Experiment { ..example(), takes_effect: :immediately }])
    write_file(
      "x.csv",
      header + """
        2027-01-04T08:00:00Z,ann,phone,download,transfer-form,classic
        2027-01-04T08:01:00Z,ann,phone,view,transfer,
        2027-01-04T08:10:00Z,ann,tablet,download,transfer-form,guided
        2027-01-04T08:11:00Z,ann,tablet,view,transfer,
        2027-01-04T08:20:00Z,ann,phone,view,transfer,
        2027-01-04T08:21:00Z,ann,phone,action,transfer_sent,
        2027-01-04T09:00:00Z,ann,,assign,transfer-form,guided
        """,
    )
    report = `{"experiment":"transfer-form","totals":[{"design":"classic","assigned":0,"clean":0,`
      + `"mixed":0,"unexposed":0},{"design":"guided","assigned":1,"clean":0,"mixed":1,`
      + `"unexposed":0}],"customers":[{"customer":"ann","original":"guided","group":"mixed",`
      + `"saw_both":true,"assignments":[{"time":"2027-01-04T09:00:00.000Z","design":"guided"}],`
      + `"periods":[{"design":"guided","start":"2027-01-04T08:11:00.000Z",`
      + `"end":"2027-01-04T08:20:00.000Z","views":1},{"design":"classic",`
      + `"start":"2027-01-04T08:20:00.000Z","end":null,"views":1}],`
      + `"crossovers":[{"time":"2027-01-04T08:20:00.000Z","device":"phone","design":"classic",`
      + `"cause":"not_assigned","explanation":"had no assignment,`
      + ` and phone used its download of 2027-01-04T08:00:00Z"}],`
      + `"actions":[{"time":"2027-01-04T08:21:00.000Z","name":"transfer_sent",`
      + `"placement":"during","period":1,"design":"classic"}]}]}`
      + "\n"
    expect run_command("x.json x.csv --json") == printed(report)
  })
}

test "someone who saw both designs with no assignment is listed, outside the totals"
    with scenarios {
  with_tool(() => {
    write_file(
      "more.csv",
      header + """
        2027-01-04T09:00:00Z,fay,phone,download,transfer-form,guided
        2027-01-04T09:00:00Z,fay,tablet,download,transfer-form,classic
        2027-01-04T10:00:00Z,fay,phone,launch,,
        2027-01-04T10:00:00Z,fay,tablet,launch,,
        2027-01-04T11:00:00Z,fay,phone,view,transfer,
        2027-01-04T12:00:00Z,fay,tablet,view,transfer,
        """,
    )
    entry = "no total: 1\n  fay: never assigned, saw both designs\n    2027-01-04T12:00:00Z saw "
      + "classic: had no assignment, and tablet used its download of 2027-01-04T09:00:00Z\n"
    expect run_command("e.json log.csv more.csv")
      == printed(example_report.utf8_lossy().replace("no total: 0\n", entry))
  })
}

// The command with --compare and --within.
import time
import server/scenarios { CommandResult, run_command, write_file }
import ./command { example, log_of_ann, printed, small_form, with_tool, write_experiments }
import ./experiments { Experiment }
import ./samples { header }

// The options

fn expect_wrong_option(options: Str, message: Str) {
  run = run_command("e.json log.csv {options}")
  expect run.exit_code == 2 and run.stdout == "" and run.stderr.contains(message)
}

test "--compare can't be used with --customer or --json" with scenarios {
  with_tool(() => {
    expect_wrong_option(
      "--compare {each("--json", "--customer ann")}",
      "--compare can't be used with --customer or --json",
    )
  })
}

test "--within needs --compare, and a whole number from 1 to 365" with scenarios {
  with_tool(() => {
    expect_wrong_option("--within 7", "--within needs --compare")
    expect_wrong_option("--within 7 --json", "--within needs --compare")
    for days in ["0", "366", "-1", "1.5", "7d", "", "99999999999999999999"] {
      expect_wrong_option("--compare --within {days}", "--within")
    }

    expect run_command("e.json log.csv --compare --within 365").stdout
      .contains("\nActions count for 365 days from each customer's start.\n")
  })
}

// The tables

const example_comparison: [u8] = embed "../example/comparison.txt"

test "the example's comparison" with scenarios {
  with_tool(() => {
    expect run_command("e.json log.csv --compare") == printed(example_comparison)
  })
}

test "--compare has one table for each action, with dashes for an empty side" with scenarios {
  with_tool(() => {
    form = Experiment {
      ..example(),
      takes_effect: :immediately,
      actions: ["transfer_sent", "called_support", "transfer_sent"],
    }

    logo = Experiment {
      name: "logo",
      control: "blue",
      trial: "green",
      takes_effect: :immediately,
      without_setting: :neither,
      screens: ["home"],
      actions: ["transfer_sent"],
    }

    write_experiments([form, logo])
    write_file(
      "x.csv",
      header + """
        2027-01-04T09:00:00Z,ann,,assign,transfer-form,classic
        2027-01-04T10:00:00Z,ann,phone,view,transfer,
        2027-01-04T09:00:00Z,bob,,assign,transfer-form,guided
        2027-01-04T09:30:00Z,bob,phone,download,transfer-form,
        2027-01-04T10:01:00Z,bob,phone,action,transfer_sent,
        2027-01-04T09:00:00Z,bob,,assign,logo,green
        2027-01-04T09:30:00Z,bob,phone,download,logo,
        2027-01-04T09:31:00Z,bob,phone,view,home,
        """,
    )
    report = """
      == transfer-form: classic (control) or guided (trial)
      A setting takes effect as soon as it's downloaded.

      Customers who took transfer_sent
      Among     classic  Acted  Rate  guided  Acted    Rate  Difference     95% interval
      assigned        1      0  0.0%       1      1  100.0%      +100.0  -42.1 to +100.0
      exposed         1      0  0.0%       0      0       -           -                -
      clean           1      0  0.0%       0      0       -           -                -

      Customers who took called_support
      Among     classic  Acted  Rate  guided  Acted  Rate  Difference    95% interval
      assigned        1      0  0.0%       1      0  0.0%         0.0  -75.4 to +75.4
      exposed         1      0  0.0%       0      0     -           -               -
      clean           1      0  0.0%       0      0     -           -               -

      == logo: blue (control) or green (trial)
      A setting takes effect as soon as it's downloaded.

      Customers who took transfer_sent
      Among     blue  Acted  Rate  green  Acted    Rate  Difference  95% interval
      assigned     0      0     -      1      1  100.0%           -             -
      exposed      0      0     -      1      1  100.0%           -             -
      clean        0      0     -      1      1  100.0%           -             -

      """
    expect run_command("x.json x.csv --compare") == CommandResult {
      ..printed(report),
      stderr: "exposure: the logs have no action \"called_support\", an action of \"transfer-form\"\n",
    }
  })
}

test "--compare counts a customer once, and only by an action that counts" with scenarios {
  with_tool(() => {
    write_experiments([Experiment { ..example(), takes_effect: :immediately }])
    write_file(
      "x.csv",
      header + """
        2027-01-04T08:00:00Z,ann,phone,action,transfer_sent,
        2027-01-04T09:00:00Z,ann,,assign,transfer-form,classic
        2027-01-04T10:00:00Z,ann,phone,view,transfer,
        2027-01-04T09:00:00Z,bob,,assign,transfer-form,classic
        2027-01-04T09:00:00Z,bob,phone,action,transfer_sent,
        2027-01-04T09:00:00Z,cy,,assign,transfer-form,classic
        2027-01-04T10:00:00Z,cy,phone,view,transfer,
        2027-01-04T10:00:00Z,cy,phone,action,transfer_sent,
        2027-01-04T09:00:00Z,dee,,assign,transfer-form,classic
        2027-01-04T10:00:00Z,dee,phone,view,transfer,
        2027-01-04T10:01:00Z,dee,phone,action,transfer_sent,
        2027-01-04T10:02:00Z,dee,phone,action,transfer_sent,
        2027-01-05T10:02:00Z,dee,phone,action,transfer_sent,
        2027-01-04T09:00:00Z,eli,,assign,transfer-form,classic
        2027-01-04T10:00:00Z,eli,,assign,transfer-form,guided
        2027-01-04T11:00:00Z,eli,phone,download,transfer-form,
        2027-01-04T11:01:00Z,eli,phone,view,transfer,
        2027-01-04T11:02:00Z,eli,phone,action,transfer_sent,
        2027-01-04T09:00:00Z,fay,,assign,transfer-form,guided
        2027-01-04T10:00:00Z,fay,phone,view,transfer,
        2027-01-04T10:01:00Z,fay,phone,action,transfer_sent,
        2027-01-04T11:00:00Z,fay,phone,download,transfer-form,
        2027-01-04T11:01:00Z,fay,phone,view,transfer,
        2027-01-04T08:00:00Z,gus,phone,download,transfer-form,guided
        2027-01-04T08:01:00Z,gus,phone,view,transfer,
        2027-01-04T08:02:00Z,gus,phone,action,transfer_sent,
        2027-01-04T09:00:00Z,gus,,assign,transfer-form,guided
        2027-01-04T09:00:00Z,hal,,assign,transfer-form,guided
        2027-01-04T10:00:00Z,hal,phone,download,transfer-form,
        2027-01-04T10:01:00Z,hal,phone,view,transfer,
        2027-01-04T10:02:00Z,hal,phone,action,transfer_sent,
        2027-01-04T08:00:00Z,ivy,phone,download,transfer-form,guided
        2027-01-04T08:01:00Z,ivy,phone,view,transfer,
        2027-01-04T10:02:00Z,ivy,phone,action,transfer_sent,
        2027-01-04T08:00:00Z,jo,phone,download,transfer-form,guided
        2027-01-04T08:01:00Z,jo,phone,view,transfer,
        2027-01-04T09:00:00Z,jo,,assign,transfer-form,classic
        """,
    )
    report = """
      == transfer-form: classic (control) or guided (trial)
      A setting takes effect as soon as it's downloaded.

      Customers who took transfer_sent
      Among     classic  Acted   Rate  guided  Acted   Rate  Difference    95% interval
      assigned        6      4  66.7%       3      2  66.7%         0.0  -57.0 to +52.0
      exposed         5      2  40.0%       3      2  66.7%       +26.7  -39.3 to +73.6
      clean           3      1  33.3%       2      1  50.0%       +16.7  -55.2 to +75.2

      Why customers were mixed
      First crossover  classic  guided
      new_assignment         1       0
      no_setting             0       1
      not_assigned           1       0

      """
    expect run_command("x.json x.csv --compare") == printed(report)
  })
}

// Uneven groups

// Each of these customers has the same rows, which are given as "09:00,,assign,form,old".
fn group_rows(prefix: Str, first: Int, last: Int, rows: [Str]) -> Text {
  var text = ""
  for number in first..=last {
    for row in rows {
      (clock, some(rest)) = row.cut(',') else panic("that isn't a row")
      text += "2027-01-04T{clock}:00Z,{prefix}{number.zero_pad(2)},{rest}\n"
    }
  }

  text
}

test "--compare warns of uneven groups" with scenarios {
  with_tool(() => {
    write_file(
      "x.csv",
      header
        + group_rows("c", 0, 15, [
          "09:00,,assign,transfer-form,classic", "10:00,phone,view,transfer,",
        ])
        + group_rows("c", 0, 0, ["10:01,phone,action,transfer_sent,"])
        + group_rows("g", 0, 15, ["09:00,,assign,transfer-form,guided"])
        + group_rows("g", 0, 4, ["09:30,phone,download,transfer-form,"])
        + group_rows("g", 0, 1, ["09:40,phone,launch,,"])
        + group_rows("g", 0, 5, ["10:00,phone,view,transfer,"]),
    )
    report = """
      == transfer-form: classic (control) or guided (trial)
      A setting takes effect at the first launch after it's downloaded.

      Customers who took transfer_sent
      Among     classic  Acted  Rate  guided  Acted  Rate  Difference    95% interval
      assigned       16      1  6.3%      16      0  0.0%        -6.3  -23.5 to +12.4
      exposed        16      1  6.3%       6      0  0.0%        -6.3  -25.7 to +28.5
      clean          16      1  6.3%       2      0  0.0%        -6.3  -31.0 to +58.7

      Uneven: 100.0% of classic are exposed, but 37.5% of guided, so that comparison may mislead.
      Uneven: 100.0% of classic are clean, but 12.5% of guided, so that comparison may mislead.

      Why customers were mixed
      First crossover  classic  guided
      held_back              0       3
      no_setting             0       1

      """
    expect run_command("e.json x.csv --compare") == printed(report)
  })
}

// The time limit

test "--within counts actions for a time from each customer's start" with scenarios {
  with_tool(() => {
    ends = time.parse("2027-01-09T00:00:00Z")
    write_experiments([Experiment { ..example(), takes_effect: :immediately, ends }])
    write_file(
      "x.csv",
      header + """
        2027-01-04T09:00:00Z,ann,,assign,transfer-form,classic
        2027-01-04T09:00:00Z,ann,phone,view,transfer,
        2027-01-05T08:59:59.999999Z,ann,phone,action,transfer_sent,
        2027-01-04T09:00:00Z,bob,,assign,transfer-form,classic
        2027-01-04T09:00:00Z,bob,phone,view,transfer,
        2027-01-05T09:00:00Z,bob,phone,action,transfer_sent,
        2027-01-04T09:00:00Z,cy,,assign,transfer-form,classic
        2027-01-06T10:00:00Z,cy,phone,view,transfer,
        2027-01-07T09:59:00Z,cy,phone,action,transfer_sent,
        2027-01-04T09:00:00Z,dee,,assign,transfer-form,classic
        2027-01-04T10:00:00Z,dee,phone,view,transfer,
        2027-01-06T09:00:00Z,dee,,assign,transfer-form,guided
        2027-01-06T10:00:00Z,dee,phone,download,transfer-form,
        2027-01-06T10:01:00Z,dee,phone,view,transfer,
        2027-01-06T10:02:00Z,dee,phone,action,transfer_sent,
        2027-01-04T08:00:00Z,eli,phone,download,transfer-form,guided
        2027-01-04T08:01:00Z,eli,phone,view,transfer,
        2027-01-06T09:00:00Z,eli,,assign,transfer-form,guided
        2027-01-07T08:00:00Z,eli,phone,action,transfer_sent,
        2027-01-08T23:00:00Z,fay,,assign,transfer-form,guided
        2027-01-08T23:01:00Z,fay,phone,download,transfer-form,
        2027-01-08T23:02:00Z,fay,phone,view,transfer,
        2027-01-09T00:00:00Z,fay,phone,action,transfer_sent,
        2027-01-04T09:00:00Z,gus,,assign,transfer-form,guided
        2027-01-04T12:00:00Z,gus,phone,action,transfer_sent,
        2027-01-05T10:00:00Z,gus,phone,download,transfer-form,
        2027-01-05T10:01:00Z,gus,phone,view,transfer,
        2027-01-06T10:01:00Z,gus,phone,action,transfer_sent,
        2027-01-04T09:00:00Z,hal,,assign,transfer-form,guided
        2027-01-04T10:00:00Z,hal,phone,download,transfer-form,
        2027-01-04T12:00:00Z,hal,phone,action,transfer_sent,
        """,
    )
    report = """
      == transfer-form: classic (control) or guided (trial)
      A setting takes effect as soon as it's downloaded.
      Events from 2027-01-09T00:00:00Z on are left out.
      Actions count for 1 day from each customer's start.

      Customers who took transfer_sent
      Among     classic  Acted   Rate  guided  Acted   Rate  Difference    95% interval
      assigned        4      1  25.0%       4      3  75.0%       +50.0  -20.0 to +86.7
      exposed         4      2  50.0%       3      1  33.3%       -16.7  -68.7 to +48.7
      clean           3      2  66.7%       3      1  33.3%       -33.3  -80.7 to +40.7

      Why customers were mixed
      First crossover  classic  guided
      new_assignment         1       0

      """
    expect run_command("x.json x.csv --compare --within 1") == printed(report)
  })
}

test "--within can be several days, and a small gap isn't called uneven" with scenarios {
  with_tool(() => {
    write_experiments([Experiment { ..example(), takes_effect: :immediately }])
    write_file(
      "x.csv",
      header
        + group_rows("c", 0, 11, [
          "09:00,,assign,transfer-form,classic", "10:00,phone,view,transfer,",
        ])
        + group_rows("c", 0, 5, ["10:01,phone,action,transfer_sent,"])
        + group_rows("g", 0, 11, ["09:00,,assign,transfer-form,guided"])
        + group_rows("g", 0, 2, ["09:30,phone,download,transfer-form,"])
        + group_rows("g", 3, 3, ["09:30,phone,download,transfer-form,classic"])
        + group_rows("g", 0, 6, ["10:00,phone,view,transfer,"])
        + group_rows("g", 0, 5, ["10:01,phone,action,transfer_sent,"]),
    )
    report = """
      == transfer-form: classic (control) or guided (trial)
      A setting takes effect as soon as it's downloaded.
      Actions count for 7 days from each customer's start.

      Customers who took transfer_sent
      Among     classic  Acted   Rate  guided  Acted    Rate  Difference    95% interval
      assigned       12      6  50.0%      12      6   50.0%         0.0  -37.0 to +37.0
      exposed        12      6  50.0%       7      6   85.7%       +35.7  -10.0 to +65.5
      clean          12      6  50.0%       3      3  100.0%       +50.0  -13.8 to +73.8

      Uneven: 100.0% of classic are clean, but 25.0% of guided, so that comparison may mislead.

      Why customers were mixed
      First crossover  classic  guided
      no_setting             0       3
      wrong_download         0       1

      """
    expect run_command("x.json x.csv --compare --within 7") == printed(report)
  })
}

test "the last --within is used" with scenarios {
  with_tool(() => {
    write_experiments([small_form()])
    write_file(
      "log.csv",
      header + """
        2027-01-04T08:00:00Z,ann,,assign,form,new
        2027-01-04T09:00:00Z,ann,phone,download,form,
        2027-01-04T10:00:00Z,ann,phone,view,pay,
        2027-01-05T20:00:00Z,ann,,action,send,
        2027-01-04T08:00:00Z,bob,,assign,form,old
        2027-01-04T10:00:00Z,bob,phone,view,pay,
        2027-01-06T09:00:00Z,bob,,action,send,
        """,
    )
    output = """
      == form: old (control) or new (trial)
      A setting takes effect as soon as it's downloaded.
      Actions count for 2 days from each customer's start.

      Customers who took send
      Among     old  Acted    Rate  new  Acted    Rate  Difference     95% interval
      assigned    1      0    0.0%    1      1  100.0%      +100.0  -42.1 to +100.0
      exposed     1      1  100.0%    1      1  100.0%         0.0   -75.4 to +75.4
      clean       1      1  100.0%    1      1  100.0%         0.0   -75.4 to +75.4

      """
    expect run_command("x.json log.csv --compare --within 1 --within 2") == printed(output)
  })
}

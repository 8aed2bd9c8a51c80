# Which Version They Really Saw

`exposure` is a command that tells a product team which design each customer really saw in an app
experiment. Being assigned to a design isn't the same as seeing it, because phones keep old settings
and people use several devices. So it replays the logs of assignments, downloads, launches and screen
views, and credits each action to the design that the customer had last seen.

Each experiment has two designs, a control and a trial. Under each original assignment, the report
counts three groups of customers:

- **Clean** customers saw their originally assigned design, and no other.
- **Mixed** customers saw the other design, whether or not they saw their own too.
- **Unexposed** customers saw neither.

It also explains every crossover from one design to the other, and lists everyone who acted after
their assignment but before seeing either design.

## Running it
Build it, and give it [an experiments file](#the-experiments-file) and one or more
[event logs](#the-event-logs). From this folder, these commands run the example:

    stet build
    tmp/main example/experiments.json example/events.csv

That prints [example/report.txt](example/report.txt), which includes these totals:

    Originally  Assigned  Clean  Mixed  Unexposed
    classic            2      1      1          0
    guided             3      1      1          1
    Total              5      2      2          1

These options give other results from the same files:

    tmp/main example/experiments.json example/events.csv --customer bob
    tmp/main example/experiments.json example/events.csv --json
    tmp/main example/experiments.json example/events.csv --compare
    tmp/main example/experiments.json example/events.csv --compare --within 7
    tmp/main example/experiments.json example/events.csv --exclude example/staff.txt

`--customer` shows one person's exposure periods, with their actions inside them. `--json` prints a
line for each experiment, with its totals and every customer's periods, crossovers and actions.
`--compare` prints [a comparison of the designs](#comparing-the-designs) in place of the report. No
two of those three can be used together. `--exclude`
[leaves out staff and test accounts](#leaving-out-staff-and-test-accounts), and can go with any.

It exits with 1 for invalid input or an unknown `--customer`, 2 for a wrong option or a file that
can't be read as UTF-8, 3 if output was lost, and 141 if its reader closed the pipe.

## What's proved, and what's tested
These rules are proved for any run that finishes. They're about how the results are worked out, and
not how they're printed. "Saw" means [a view that counts](#which-views-count), before the
experiment's end.

- **No row is lost.** Each row of an accepted log becomes one event of its customer's, in time order,
  or is counted as left out because its experiment is unknown.
- **Customers saw just what the experiment's rules say that their devices showed.** A download alone
  exposes nobody, and one device never changes another's settings.
- **The totals add up.** Each assigned customer is counted once under their first assignment, as
  clean, mixed or unexposed, unless `--exclude` lists them.
- **Nobody who saw both designs is dropped.** They're in the results, where they're mixed if they
  were assigned, or else they're among the names for the warning about listed accounts.
- **No action is credited to a later exposure.** For each customer in the results, each of the
  experiment's actions is there once, and goes to the design that was last seen before it, if any.
- **Every crossover is found,** and its cause fits the customer's assignment and settings then.
- **The comparisons have the same customers as the totals.** Each counts once if they acted as
  [described below](#comparing-the-designs), and the causes add up to the mixed customers.
- **An accepted list leaves out exactly the accounts on its lines,** and changes nobody else's
  results.
- **Several warnings go by exact facts.** Those are the warnings about actions that nobody took,
  missing exports, slow clocks, stray quotes and repeats.
- **Reading the experiments file never crashes,** whatever it holds.

Everything else is only tested. That includes:

- what's read from the options, the experiments file and a row's cells, which of those are refused,
  and which characters a list trims or refuses;
- that the command uses every file and option that it's given, and that `--customer` ignores the lists;
- the order of events of one kind at one instant, which cause is given where several fit, and details
  such as a period's end and number of views, the device last used, and who was reassigned and when;
- the rates, the differences and their intervals, and whether groups are uneven;
- all that's printed, including the report's lists, every warning, line numbers and the exit codes;
- that a whole run never crashes. Indexes and sums that aren't proved safe are checked as it runs.

The tests compare every kind of output with a slow, separate model on random logs. They also try
randomly damaged files, and run a million events through the built program. `stet prove` checks the
proofs, `stet test --scripts` runs the tests, and `stet prove --list-claims` prints each proved rule
in full.

## Comparing the designs
`--compare` asks whether more customers act under the trial. It prints a table for each action, as
in [example/comparison.txt](example/comparison.txt):

    Customers who took transfer_sent
    Among     classic  Acted    Rate  guided  Acted    Rate  Difference    95% interval
    assigned        2      1   50.0%       3      3  100.0%       +50.0  -30.3 to +90.3
    exposed         2      1   50.0%       2      2  100.0%       +50.0  -39.8 to +89.8
    clean           1      1  100.0%       1      1  100.0%         0.0  -75.4 to +75.4

Customers are under their original design. They acted if they took the action at least once, at or
after their first assignment. In `exposed` and `clean`, that action must also be credited to a
design, either one.

| Among | Who is in it | What it tells you |
|-|-|-|
| `assigned` | Everyone assigned | What assigning the trial changed, whether or not it reached them |
| `exposed` | The clean and the mixed | How those who got as far as the screens behaved, whichever design they saw |
| `clean` | Those who saw only their own design | How each design did with those whom it reached as intended |

The difference is the trial's rate less the control's, in percentage points, with Agresti and Caffo's
95% interval. If the interval includes zero, as these do, the logs don't show that either design does
better. A side with no customers has `-` for its rate, and so do the difference and the interval.

**Decide by `assigned`.** If customers were assigned at random, its two sides differ only by chance
and by the design that they were assigned. Who becomes exposed, or stays clean, depends on what
customers and their phones did afterwards. For example, a phone with no setting shows the control.
That leaves a control customer clean but makes a trial customer mixed, so the trial's clean group
leans toward people who open the app often, and they may act more under any design. The gap in
`assigned` is diluted by those whom the trial never reached, so use the other two rows to understand
it, but not to overrule it.

Two more sections follow, if they have anything to say:

- **Uneven** lines say that `exposed` or `clean` holds a larger share of one design's assigned
  customers than of the other's, by more than chance explains. They use the same interval, with 3.29
  in place of 1.96. Groups of even size can still hold different kinds of people.
- **Why customers were mixed** counts each mixed customer once, by the
  [cause](#why-a-customer-crossed-over) of their first crossover.

Given weeks, most customers act under either design. With `--within DAYS`, a whole number from 1 to
365, an action must also come less than DAYS times 24 hours after the customer's start. In
`assigned`, that's their first assignment. In the other two, it's the later of that and their first
exposure. A reassignment or a crossover doesn't restart it. Nobody is left out because `ends` or the
end of the logs cut their time short, so rates run low until everyone has had the full time.

## Leaving out staff and test accounts
Accounts that were told to try the trial can make it look like a winner. `--exclude FILE` leaves them
out of every experiment: the report's totals, `Assigned` included, its tables and lists, the
comparisons and the JSON. Everyone else's results stay the same, even if they share a device with a
listed account. A saved report or JSON file doesn't say that a list was used.

The file is UTF-8, with one id on each line and no header, as in
[example/staff.txt](example/staff.txt):

    bob
    test user

- An id has to match the logs' `customer` whole, and in the same case.
- Spaces and tabs around an id, blank lines, Windows line endings and a leading byte order mark are
  ignored. An empty file excludes nobody.
- An id that's listed twice, or isn't in the logs, is no error and gets no warning, so one list can
  serve for every export. That also means that a misspelled id goes unnoticed.
- To use several lists, give `--exclude` once for each.
- There's no quoting, and there are no comments.

A list is refused if an id contains a comma, a double quote, a control character, a byte order mark
or a no-break space, so such ids can't be listed. That catches lists that were joined together or
saved in another form, and a log that's in a list's place. The run exits with 1, prints no results,
and says where the first such id is:

    exposure: staff.txt:2: the id contains a byte order mark

A listed account's rows are still checked, so an invalid one stops the run, and the warnings still go
by all of the rows. `--customer` shows a listed account as it does any other, so a tester can check
their own phone. Nobody who saw both designs is dropped quietly, so a listed account that did is
named on standard error:

    exposure: left out 1 listed account that saw both designs of "transfer-form": "bob"

## The experiments file
This file is a JSON list, as in [example/experiments.json](example/experiments.json).

| Field | Meaning |
|-|-|
| `name` | The experiment's name in the logs |
| `control`, `trial` | The names of its two designs |
| `screens` | The screens that show the design |
| `actions` | The actions to place and count |
| `takes_effect` | When a downloaded setting applies: `immediately`, at the device's `next_launch`, or `until_first_view`, which is immediately until the device has shown a downloaded design, and never after |
| `without_setting` | Optional. What a device shows with no setting in effect: `control` (the default) or `neither` |
| `ends` | Optional. Events from this time on are left out |

## The event logs
Each log is a CSV file with the columns `time`, `customer`, `device`, `event`, `name` and `design`.
Rows can be in any order, but a customer's events of one kind at the same time are taken in the
order that they're read. Times are RFC 3339, such as `2027-01-04T10:30:00+01:00`. A leap second,
such as `23:59:60Z`, is refused here and in `ends`.

| `event` | `device` | `name` | `design` |
|-|-|-|-|
| `assign` | not used | the experiment | required |
| `download` | required | the experiment | what was downloaded, or blank for the assignment at that time |
| `launch` | required | not used | blank |
| `view` | required | the screen | blank |
| `action` | not used | the action | blank |

Log fractions of a second if you can. Logs in whole seconds can put a view on the wrong side of a
download: one that came just before it, in the same second, is taken to have come after it, and so
may be given the wrong design.

## Which views count
A view of the trial always counts as seeing it. A view of the control counts only once the customer
is assigned, or has seen the trial on any device. Before then it's ordinary use of the app, whether
the control was downloaded or built in. But if an experiment's `without_setting` is `neither`, every
view of a downloaded design counts. An exposure period begins at the first view that counts, and
another at each change of design.

[NOTES.md](NOTES.md) says how ties and other unclear cases are decided.

## Warnings
These go to standard error, and change neither the output nor the exit code. Those about the logs
come with every kind of output, `--customer` included, and go by all of the rows, even listed
accounts' and those from `ends` on. There's one for:

- each experiment that the logs have but the experiments file doesn't, whose rows are left out;
- each of an experiment's screens that nobody viewed, and each of its actions that nobody took,
  since the name may be misspelled;
- each of these that an experiment lacks, since an export may have been forgotten: an `assign` row of
  its own, a `download` row of its own and, under `next_launch`, any `launch` row;
- each experiment with blank downloads that came before their customer's first assignment by 60
  seconds or less, with their number. One at the assignment's instant isn't counted. Such a download
  does nothing, so a phone whose clock is slightly slow can make a clean customer look mixed. To
  avoid that, log each download's design;
- each log that has a cell of several lines, with the number of such rows and the line where the
  first begins. That's valid CSV, and is read as one cell, but two stray quotes make such a cell of
  all the rows between them;
- each log that repeats actions from the logs before it on the command line, with the same customer,
  name and instant. Rows have no ids, so the repeats are still counted. If your exports overlap, trim
  them and run it again;
- each experiment in which accounts that `--exclude` left out saw both designs. It names them all.

Some damage still goes unnoticed: a misspelled id in a list, an export that's only partly missing,
and a phone's clock that's more than a minute slow.

## Why a customer crossed over
A crossover is a view of a different design from the one last seen, or a first view of the design
that wasn't originally assigned. In the JSON, each has one of these causes.

| Cause | Meaning |
|-|-|
| `new_assignment` | The assignment changed, and this device has the new design |
| `caught_up` | The same device now shows the assigned design |
| `other_device` | The customer moved to a device that shows the assigned design |
| `held_back` | The device has downloaded the assigned design, but the experiment's rule hasn't applied it |
| `no_setting` | The device has no setting in effect, so it shows the control |
| `old_setting` | The device's setting is from before the customer's current assignment, even if that's their first |
| `wrong_download` | The device was sent one design while the customer was assigned the other |
| `not_assigned` | The customer had no assignment at the time |

## Time and memory
The logs are held in memory, and replayed once for each experiment. A million events take about a
second with one experiment, and 6 seconds with 50. With one experiment they need up to 500 MB, or
about 800 MB with `--json`.

Memory also grows with the output, which is built whole before it's printed. Experiments that share
an action each report it, so the output can be far larger than the logs. With 50 such experiments,
250,000 rows took 1,124 MB with `--json`, which is about twice the size of the output.

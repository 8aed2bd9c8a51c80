# Which Version They Really Saw

Being assigned to a design isn't the same as seeing it: phones keep old settings, and people use
several devices. `exposure` replays assignments, downloads, launches and screen views to find what
each customer saw, and places their actions in those exposure periods. Under each original
assignment, it counts customers who are:

- **clean:** they saw their originally assigned design, and no other;
- **mixed:** they saw the other design, whether or not they saw their own too;
- **unexposed:** they saw neither.

A view of the control counts as seeing it only once the customer is assigned, or has seen the trial
on any device. Before then it's ordinary use of the app, whether the control was downloaded or built
in. But if an experiment's `without_setting` is `neither`, every view of a downloaded design counts.

It explains every crossover, and lists everyone who acted after their assignment but before seeing
either design.

## Running it
Build it with `stet build`, which writes tmp/main. Then:

    tmp/main example/experiments.json example/events.csv
    tmp/main example/experiments.json example/events.csv --customer bob
    tmp/main example/experiments.json example/events.csv --json
    tmp/main example/experiments.json example/events.csv --compare
    tmp/main example/experiments.json example/events.csv --compare --within 7
    tmp/main example/experiments.json example/events.csv --exclude example/staff.txt

The first prints [example/report.txt](example/report.txt), which includes:

    Originally  Assigned  Clean  Mixed  Unexposed
    classic            2      1      1          0
    guided             3      1      1          1
    Total              5      2      2          1

`--customer` shows one person's exposure periods, with their actions inside them. `--json` prints a
line for each experiment, with its totals and every customer's periods, crossovers and actions.
`--compare` prints [a comparison of the designs](#comparing-the-designs) in place of the report. No
two of those three can be used together. `--exclude`
[leaves out staff and test accounts](#leaving-out-staff-and-test-accounts), and can go with any.

It exits with 1 for invalid input or an unknown `--customer`, 2 for a wrong option or a file that
can't be read as UTF-8, 3 if output was lost, and 141 if its reader closed the pipe. Logs are held
in memory, and replayed once for each experiment. A million events take about a second with one
experiment, and 6 seconds with 50. They need up to 500 MB, or about 800 MB with `--json`.

## Comparing the designs
`--compare` asks whether more customers act under the trial. It prints a table for each action, as
in [example/comparison.txt](example/comparison.txt):

    Customers who took transfer_sent
    Among     classic  Acted    Rate  guided  Acted    Rate  Difference    95% interval
    assigned        2      1   50.0%       3      3  100.0%       +50.0  -30.3 to +90.3
    exposed         2      1   50.0%       2      2  100.0%       +50.0  -39.8 to +89.8
    clean           1      1  100.0%       1      1  100.0%         0.0  -75.4 to +75.4

Customers are under their original design. They acted if they took the action at least once, at or
after their first assignment. In `exposed` and `clean`, that action must also be credited to a
design, either one.

| Among | Who is in it | What it tells you |
|-|-|-|
| `assigned` | Everyone assigned | What assigning the trial changed, whether or not it reached them |
| `exposed` | The clean and the mixed | How those who got as far as the screens behaved, whichever design they saw |
| `clean` | Those who saw only their own design | How each design did with those whom it reached as intended |

The difference is the trial's rate less the control's, in percentage points, with Agresti and Caffo's
95% interval. If the interval includes zero, as these do, the logs don't show that either design does
better. A side with no customers has `-` for its rate, and so do the difference and the interval.

**Decide by `assigned`.** If customers were assigned at random, its two sides differ only by chance
and by the design that they were assigned. Who becomes exposed, or stays clean, depends on what
customers and their phones did afterwards. For example, a phone with no setting shows the control.
That leaves a control customer clean but makes a trial customer mixed, so the trial's clean group
leans toward people who open the app often, and they may act more under any design. The gap in
`assigned` is diluted by those whom the trial never reached, so use the other two rows to understand
it, but not to overrule it.

Two more sections follow, if they have anything to say:

- **Uneven** lines say that `exposed` or `clean` holds a larger share of one design's assigned
  customers than of the other's, by more than chance explains. They use the same interval, with 3.29
  in place of 1.96. Groups of even size can still hold different kinds of people.
- **Why customers were mixed** counts each mixed customer once, by the
  [cause](#why-a-customer-crossed-over) of their first crossover.

Given weeks, most customers act under either design. With `--within DAYS`, a whole number from 1 to
365, an action must also come less than DAYS times 24 hours after the customer's start. In
`assigned`, that's their first assignment. In the other two, it's the later of that and their first
exposure. A reassignment or a crossover doesn't restart it. Nobody is left out because `ends` or the
end of the logs cut their time short, so rates run low until everyone has had the full time.

## Leaving out staff and test accounts
Accounts that were told to try the trial can make it look like a winner. `--exclude FILE` leaves them
out of every experiment: the report's totals, `Assigned` included, its tables and lists, the
comparisons and the JSON. Everyone else's results stay the same, even if they share a device with a
listed account. A saved report or JSON file doesn't say that a list was used, so keep the list with it.

The file is UTF-8, with one id on each line and no header, as in
[example/staff.txt](example/staff.txt):

    bob
    test user

- An id has to match the logs' `customer` whole, and in the same case.
- Spaces and tabs around an id, blank lines, Windows line endings and a leading byte order mark are
  ignored. An empty file excludes nobody.
- An id that's listed twice, or isn't in the logs, is no error and gets no warning, so one list can
  serve for every export. That also means that a misspelled id goes unnoticed.
- To use several lists, give `--exclude` once for each.
- There's no quoting, and there are no comments.

A list is refused if an id contains a comma, a double quote, a control character, a byte order mark
or a no-break space, so such ids can't be listed. That catches lists that were joined together or
saved in another form, and a log that's in a list's place. The run exits with 1, prints no results,
and says where the first such id is:

    exposure: staff.txt:2: the id contains a byte order mark

A listed account's rows are still checked, so an invalid one stops the run, and the warnings still go
by all of the rows. `--customer` shows a listed account as it does any other, so a tester can check
their own phone. Nobody who saw both designs is dropped quietly, so a listed account that did is
named on standard error:

    exposure: left out 1 listed account that saw both designs of "transfer-form": "bob"

## The experiments file
A JSON list, as in [example/experiments.json](example/experiments.json).

| Field | Meaning |
|-|-|
| `name` | The experiment's name in the logs |
| `control`, `trial` | The names of its two designs |
| `screens` | The screens that show the design |
| `actions` | The actions to place and count |
| `takes_effect` | When a downloaded setting applies: `immediately`, at the device's `next_launch`, or `until_first_view`, which is immediately until the device has shown a downloaded design, and never after |
| `without_setting` | Optional. What a device shows with no setting in effect: `control` (the default) or `neither` |
| `ends` | Optional. Events from this time on are left out |

## The event logs
One or more CSV files, with the columns `time`, `customer`, `device`, `event`, `name` and `design`.
Rows can be in any order, but a customer's events of one kind at the same time are taken in the
order that they're read. Times are RFC 3339, such as `2027-01-04T10:30:00+01:00`. A leap second,
such as `23:59:60Z`, is refused here and in `ends`.

| `event` | `device` | `name` | `design` |
|-|-|-|-|
| `assign` | not used | the experiment | required |
| `download` | required | the experiment | what was downloaded, or blank for the assignment at that time |
| `launch` | required | not used | blank |
| `view` | required | the screen | blank |
| `action` | not used | the action | blank |

Log fractions of a second if you can. Logs in whole seconds can put a view on the wrong side of a
download: one that came just before it, in the same second, is taken to have come after it, and so
may be given the wrong design.

[NOTES.md](NOTES.md) says how ties and other unclear cases are decided.

## Warnings
These go to standard error, and change neither the output nor the exit code. Those about the logs
come with every kind of output, `--customer` included, and go by all of the rows, even listed
accounts' and those from `ends` on. There's one for:

- each experiment that the logs have but the experiments file doesn't, whose rows are left out;
- each of an experiment's screens that nobody viewed, and each of its actions that nobody took,
  since the name may be misspelled;
- each of these that an experiment lacks, since an export may have been forgotten: an `assign` row of
  its own, a `download` row of its own and, under `next_launch`, any `launch` row;
- each experiment with blank downloads that came before their customer's first assignment by 60
  seconds or less, with their number. One at the assignment's instant isn't counted. Such a download
  does nothing, so a phone whose clock is slightly slow can make a clean customer look mixed. To
  avoid that, log each download's design;
- each log that has a cell of several lines, with the number of such rows and the line where the
  first begins. That's valid CSV, and is read as one cell, but two stray quotes make such a cell of
  all the rows between them;
- each log that repeats actions from the logs before it on the command line, with the same customer,
  name and instant. Rows have no ids, so the repeats are still counted. If your exports overlap, trim
  them and run it again;
- each experiment in which accounts that `--exclude` left out saw both designs. It names them all.

Some damage still goes unnoticed: a misspelled id in a list, an export that's only partly missing,
and a phone's clock that's more than a minute slow.

## Why a customer crossed over
A crossover is a view of a different design from the one last seen, or a first view of the design
that wasn't originally assigned. In the JSON, each has one of these causes.

| Cause | Meaning |
|-|-|
| `new_assignment` | The assignment changed, and this device has the new design |
| `caught_up` | The same device now shows the assigned design |
| `other_device` | The customer moved to a device that shows the assigned design |
| `held_back` | The device has downloaded the assigned design, but the experiment's rule hasn't applied it |
| `no_setting` | The device has no setting in effect, so it shows the control |
| `old_setting` | The device's setting is from before the customer's current assignment, even if that's their first |
| `wrong_download` | The device was sent one design while the customer was assigned the other |
| `not_assigned` | The customer had no assignment at the time |

## What's proved, and what's tested
The rules below are proved for any run that finishes. They cover how the results are worked out, and
not how they're printed. In them, "saw" means a view that counts, as the top of this page describes,
and an experiment has only the events from before its `ends`.

**Reading the experiments file**
- Reading it never panics, whatever it holds: it's either accepted or refused. That an accepted one
  can then be used without a crash is only tested.

**Reading the logs**
- Each row of an accepted file becomes one event, except that an assignment or a download for an
  unknown experiment is counted as left out. A later file never removes an earlier one's events.
- An id is one customer, however many files it's in. They have each of their events once, in time
  order. Different kinds of event at one instant go in the order that NOTES.md gives.
- The warning that nobody took an action goes by an exact list of the actions in the logs.
- The warning about repeats goes by an exact count of the file's action rows that have the same
  customer, name and instant as one in an earlier file. Those rows still become events.
- The warnings about missing exports go by an exact record of which experiments have an assignment
  or a download, and of whether anyone has a launch.
- The warning about slow clocks goes by an exact count of the experiment's blank downloads that came
  before their customer's first assignment by 60 seconds or less.
- The warning about stray quotes goes by an exact count of the file's rows that have a cell of several
  lines. The line that it gives is only tested.

**What a customer saw**
- Exactly the views that count are found, each with the design that the experiment's rules say it
  showed. [src/rules.stet](src/rules.stet) states those rules, separately from the code that applies
  them.
- No view of the trial is missed, and nor is any view of a design after the customer was assigned or
  saw the trial. Where the experiment says `neither`, no view of a downloaded design is missed.
- Where devices fall back on the control, a view of it never counts until the customer has been
  assigned or has seen the trial.
- One device's downloads, launches and views never change another's settings.
- An exposure period begins at the first view that counts and at each change of design, and nowhere
  else. So downloads alone expose nobody.

**The results**
- They have everyone who was assigned or saw a design, once each, apart from the accounts that
  `--exclude` lists. They have nobody else.
- A customer in them is marked as seeing both designs if they did, and only then. If they were also
  assigned, they're mixed.
- Each customer's original assignment is their first. Clean, mixed and unexposed customers are
  counted under it, and add up to those assigned.
- For each customer in them, each of the experiment's actions is there once, at its own time.
- An action is credited to the design last seen strictly before it, and never to a later exposure.
  With no exposure yet, it's "before assignment" only if the customer hadn't been assigned. An
  action's table counts it once, in the right column, if the customer was ever assigned.
- Every period after a customer's first has one crossover, and so does a first period of the design
  that they weren't originally assigned. There are no others.
- A crossover's cause fits the customer's assignment, and their settings on that device, at that
  view. A download is blamed only if the customer was assigned the other design when it was made.

**The comparisons**
- Each side of a comparison has as many customers as the report's totals give it, whatever they did
  and whatever the time limit. "Uneven" lines go by the same numbers.
- `Acted` counts a customer once if they have an action that counts, as
  [Comparing the designs](#comparing-the-designs) describes, and counts nobody else. No action counts
  from before the first assignment, or after the time limit. Among the exposed and the clean, none
  counts unless a design was seen before it.
- The causes add up to each design's mixed customers, each counted by their first crossover.

**Leaving out accounts**
- An accepted list gives exactly the ids on its lines, and a list is refused just when an id has a
  character that isn't allowed. Which characters those are, which are trimmed, and the line that a
  refusal gives are only tested.
- Once an id has been read from a list, that account is left out of the results that the report, the
  comparisons and the JSON are made from.
- Everyone else keeps the group, periods, crossovers and actions that they'd have with no list,
  whoever shares their devices.
- Anyone who saw both designs is either in the results or among the names for the warning.

**Only tested**
- What's read from the options, the experiments file and a row's cells, and which experiments files
  and logs are refused.
- That the command uses every log, list and experiment that it's given, and the limit from
  `--within`, and that `--customer` ignores the lists.
- That events of one kind at one instant stay in the order that they were read.
- Which cause is given where several fit, the time of a reassignment, and which device the customer
  last used, which decides between `caught_up` and `other_device`.
- A period's end, its number of views and its last view, and who was reassigned or had downloaded a
  setting.
- The rates, differences and intervals, whether groups are uneven, and the causes' names and order.
- All that's printed, including the report's lists and its lines below the totals, every warning and
  the exit codes.

On random logs in several files, the tests compare the report, the comparison, each customer's
timeline and the JSON with a slow, separate model. They check `--exclude` against filtering those
logs by hand, try randomly damaged lists, logs and experiments files, and run a million events
through the built program. Nothing proves that a whole run can't crash: indexes and sums that aren't
proved safe are checked as it runs.

# Which Version They Really Saw

Being assigned to a design isn't the same as seeing it: phones keep old settings, and people use
several devices. `exposure` replays assignments, downloads, launches and screen views to find what
each customer saw, and places their actions in those exposure periods. Under each original
assignment, it counts customers who are:

- **clean:** they saw their originally assigned design, and no other;
- **mixed:** they saw the other design, whether or not they saw their own too;
- **unexposed:** they saw neither.

It explains every crossover, and lists everyone who acted before seeing either design.

## Running it
Build it with `stet build`, which writes tmp/main. Then:

    tmp/main example/experiments.json example/events.csv
    tmp/main example/experiments.json example/events.csv --customer bob
    tmp/main example/experiments.json example/events.csv --json

The first prints [example/report.txt](example/report.txt), which includes:

    Originally  Assigned  Clean  Mixed  Unexposed
    classic            2      1      1          0
    guided             3      1      1          1
    Total              5      2      2          1

`--customer` shows one person's exposure periods, with their actions inside them. `--json` prints a
line for each experiment, with its totals and every customer's periods, crossovers and actions.

It exits with 1 for invalid input or an unknown `--customer`, 2 for a wrong option or a file that
can't be read as UTF-8, and 3 if output was lost. Logs are held in memory: a million events take
under a second, and 250 to 400 MB.

## The experiments file
A JSON list, as in [example/experiments.json](example/experiments.json).

| Field | Meaning |
|-|-|
| `name` | The experiment's name in the logs |
| `control`, `trial` | The names of its two designs |
| `screens` | The screens that show the design |
| `actions` | The actions to place and count |
| `takes_effect` | When a downloaded setting applies: `immediately`, at the device's `next_launch`, or `until_first_view`, which is immediately until the device has shown a downloaded design, and never after |
| `without_setting` | Optional. What a device shows with no setting in effect: `control` (the default) or `neither` |
| `ends` | Optional. Events from this time on are left out |

## The event logs
One or more CSV files, with the columns `time`, `customer`, `device`, `event`, `name` and `design`.
Rows can be in any order. Times are RFC 3339, such as `2027-01-04T10:30:00+01:00`.

| `event` | `device` | `name` | `design` |
|-|-|-|-|
| `assign` | not used | the experiment | required |
| `download` | required | the experiment | what was downloaded, or blank for the assignment at that time |
| `launch` | required | not used | blank |
| `view` | required | the screen | blank |
| `action` | not used | the action | blank |

[NOTES.md](NOTES.md) says how ties and other unclear cases are decided.

## Why a customer crossed over
A crossover is a view of a different design from the one last seen, or a first view of the design
that wasn't originally assigned. In the JSON, each has one of these causes.

| Cause | Meaning |
|-|-|
| `new_assignment` | The assignment changed, and this device has the new design |
| `caught_up` | The same device now shows the assigned design |
| `other_device` | The customer moved to a device that shows the assigned design |
| `held_back` | The device has downloaded the assigned design, but the experiment's rule hasn't applied it |
| `no_setting` | The device has no setting in effect, so it shows the control |
| `old_setting` | The device's setting is from before a reassignment |
| `wrong_download` | The device was sent a design that wasn't the customer's assignment |
| `not_assigned` | The customer had no assignment at the time |

## What's proved, and what's tested
These are proved of the events once they've been read, for any run that finishes:

- Every exposure period begins at a view of one of the experiment's screens, so downloads alone
  expose nobody.
- An action is credited to the last period that began strictly before it, and never to a later one.
- Each customer's original assignment is their first. Clean, mixed and unexposed customers are
  counted under it, and add up to those assigned.
- Where devices fall back on the control, the replay misses no view by an assigned customer. Anyone
  whom the replay finds to have seen both designs stays in the results, and is mixed if assigned.
- Every period after a customer's first has a crossover, and so does a first period of the design
  that they weren't originally assigned.
- Each download, launch and view changes a device's settings as the experiment's rule says.

The rest is only tested: reading the files, giving each event to the right device and so which design
a view showed, picking out and counting actions, whether a crossover's cause is the right one, and
all that's printed. The tests compare the JSON with a slow, separate model on random logs, and run a
million events through the built program.

# Notes

## Open questions about the spec
- **Should a list be refused for other invisible characters?** "A no-break space" is taken to mean
  U+00A0. An id with a narrow no-break space (U+202F) or a zero-width space (U+200B) is accepted, and
  like a misspelled one it matches nobody. Refusing it would also stop such an id from being listed.

## Rules that must always hold
1. Downloading a setting never counts as seeing it.
2. An action is never credited to a later exposure.
3. Clean, mixed and unexposed customers add up to those assigned.
4. Someone who saw both designs is never quietly dropped. They're in the results or, if `--exclude`
   lists them, named in a warning.
5. A customer stays in the totals of the design that they were first assigned, unless `--exclude`
   lists them.
6. A device shows a new setting only when the experiment's rule says that it takes effect.
7. Every crossover is explained, and no explanation is false.
8. One device's events never change another's settings.
9. For each customer in the results, each of the experiment's actions is there once, at its own time.
10. A customer whose rows are in several files is one customer.
11. Where devices fall back on the control, nobody becomes exposed or mixed by a view of the control
    from before both their assignment and their first sight of the trial.
12. No view of the trial is ever missed, and nor is any view of a design after the customer was
    assigned or saw the trial, while the experiment runs.
13. A warning never changes a result.
14. Each comparison has exactly the customers that the report's totals give it, under their original
    design, whatever they did and whatever the time limit.
15. The causes add up to each design's mixed customers.
16. Nobody counts as acting twice, or by an action from before their first assignment, or, among the
    exposed and the clean, by one that's credited to no design.
17. An account that `--exclude` lists adds to no total, action table or comparison.
18. Everyone who isn't listed keeps exactly their group, periods, crossovers and actions, even if they
    share a device with a listed account.
19. A list is either refused, or leaves out exactly the accounts on its lines.
20. A warning about a damaged log appears exactly when its rule says, whatever the kind of output.
21. An experiments file is either used or refused with a message, and never crashes the program.

## Other rules

### Views
- A device with no setting in effect shows the control, unless the experiment says `neither`.
- Where devices fall back on the control, a view of it counts only once the customer is assigned, or
  has seen the trial on any device. Before then it's ordinary use of the app, whether that control
  was downloaded or built in. A view at the instant of the assignment counts.
- A view of the trial always counts. Under `neither`, so does every view of a downloaded control.
- A view that doesn't count begins no period, is in no period's number of views, and takes no
  action's credit. Someone who has only such views and is never assigned is outside the experiment.
- Under `until_first_view`, a view of a downloaded control fixes that device's design even if the
  view doesn't count.

### Settings
- A download with a blank design does nothing if the customer isn't assigned yet.
- Settings never expire. A reinstalled app should have a new device id in the logs.
- Two customers who share a device each have their own settings, and only their own launches apply
  them. So the report can say that a device "hadn't been launched since", though another customer
  launched it.

### Groups
- A customer who saw only the design that they weren't assigned is mixed. The report tells them apart
  from those who saw both.
- After a reassignment, the first assignment counts. A customer who is moved, and then sees only the
  new design, is mixed under their original one.
- Repeating a customer's current assignment changes nothing.
- A customer who saw a design but was never assigned is listed separately, and is in no total.

### Actions
- An action belongs to the design last seen on any device, however long ago. Its own `device` is
  ignored.
- An action before both the assignment and any exposure is counted as "before assignment", and is in
  the JSON. It doesn't put anyone in the list of those who acted before seeing either design.
- The actions of someone who was never assigned are in no table. If the customer saw a design, their
  actions are in the JSON. If not, only `--customer` shows them.

### Comparing the designs
- An action at the instant of the first assignment counts. One at the instant of the first exposure
  is credited to no design, so it counts only in `assigned`. One at the instant that the time limit
  runs out doesn't count.
- An action before the first assignment never counts, even if it's credited to a design.
- With a time limit, someone who first saw a design late can have acted in `exposed` but not in
  `assigned`, since they start later there.
- An action that's listed twice gets one table, where it's first listed.
- Figures are worked out exactly, and rounded only to print: to one decimal, with halves away from
  zero. So a difference can be 0.1 away from that of the two printed rates, and in very large groups
  an "Uneven" line can give two shares that print alike.
- Differences and interval ends have a sign, unless they round to `0.0`. Numbers of customers have
  commas, as in the report.
- An "Uneven" line names the control first, whichever share is larger. An interval that ends exactly
  at zero doesn't leave it out.
- The time limit changes neither the "Uneven" lines nor the causes.

### Leaving out accounts
- A line of a list ends only at LF or CR LF. Any other CR is a control character, even at the end of
  the file, and so is a tab inside an id.
- The control characters are U+0000 to U+001F and U+007F to U+009F.
- If an id has several characters that aren't allowed, the refusal names the first.
- If `--exclude` is given more than once, the accounts in all of its files are left out.
- The lists are read after the experiments file and before the logs, also with `--customer`. So one
  that can't be read exits with 2, and a malformed one is refused, even if a log is invalid too.

### Ties
- Events with the same time go in this order: assignments, launches, downloads, actions and views.
  So an action isn't credited to a view at the same instant, and a download waits for the launch
  after the one that fetched it. Under `immediately`, a view that came just before a download with
  the same written time is taken to show the downloaded design.
- Times are only compared to the microsecond, in ties and in finding repeats.
- The order of rows and files decides a tie between events of one kind, with no warning. With two
  different assignments at one instant, the first one read is the original. With views of both
  designs at one instant, later actions go to the last one read. Before an assignment, the order also
  decides whether a view of the control at the instant of the first view of the trial counts, and so
  whether the customer saw both.

### Input and output
- A row that's in two overlapping logs counts twice, since rows have no ids and two real actions can
  look the same. A log that's given twice doubles its views and actions.
- Names and ids are case-sensitive. Spaces and tabs around a cell, and extra columns, are ignored.
  But a space outside a cell's quotes is refused, and so are two columns with one name.
- The experiments file may begin with one byte order mark. A second is refused.
- One invalid row stops the run, with its file and line, and no report is printed.
- Customers are listed in the byte order of their ids, and times are printed in UTC.

### Warnings
They go to standard error in this order, also with `--json` and `--compare`. `--customer` gets all
but the last, since it leaves nobody out. Listed accounts' rows count toward all of them, and rows
from `ends` on toward all but the last.
- Rows for an experiment that isn't in the experiments file are left out, with a warning.
- An experiment's screen that nobody viewed gets a warning.
- An experiment's action that no action row names, whoever's and whenever, gets one warning, even if
  the experiment lists it twice. If two experiments have it, each gets one.
- Each experiment gets a warning for each kind of row that it lacks: `assign`, `download` and then
  `launch`. A blank download is a `download` row even if it does nothing, and anyone's launch will do.
- Each experiment that has early blank downloads gets one warning. It counts rows, and not customers,
  and goes by the first assignment in that experiment, even if that's from `ends` on.
- Each file that has a cell of several lines gets one warning, in the order given. The header counts
  as a row, and so does a row for an unknown experiment. A CR alone doesn't begin a new line.
- Each file that has repeats gets one warning with their number, in the order given. An action row is
  a repeat if an earlier file has one with the same customer, name and instant, whatever the device
  and whether or not an experiment names it. Equal rows within one file don't make each other
  repeats, and a file that's given twice is two files.
- Each experiment in which listed accounts saw both designs gets one warning, which names them all,
  whether or not they were assigned.

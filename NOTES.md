# Notes

There are no open questions about the spec.

## Rules that must always hold
1. Downloading a setting never counts as seeing it.
2. An action is never credited to a later exposure.
3. Clean, mixed and unexposed customers add up to those assigned.
4. Someone who saw both designs is never quietly dropped. They're in the results or, if `--exclude`
   lists them, named in a warning.
5. A customer stays in the totals of the design that they were first assigned, unless `--exclude`
   lists them. So one who is reassigned, and then sees only the new design, is mixed.
6. A device shows a new setting only when the experiment's rule says that it takes effect, and one
   device's events never change another's settings.
7. While an experiment runs, every view of a design counts, with one exception. Where devices fall
   back on the control, a view of it never counts until the customer is assigned or has seen the
   trial.
8. Every crossover is explained, and no explanation is false.
9. For each customer in the results, each of the experiment's actions is there once, at its own time.
10. A customer whose rows are in several files is one customer.
11. Each comparison has exactly the customers that the report's totals give it, under their original
    design, whatever they did, and the causes add up to each design's mixed customers. The time limit
    changes neither those numbers nor the "Uneven" lines.
12. Nobody counts as acting twice, or by an action from before their first assignment, or, among the
    exposed and the clean, by one that's credited to no design.
13. A list of accounts is either refused, or leaves exactly the accounts on its lines out of every
    total, action table and comparison. Everyone else keeps exactly their group, periods, crossovers
    and actions, even if they share a device with a listed account.
14. A warning never changes a result. One about a damaged log appears exactly when its rule says,
    whatever the kind of output.
15. An experiments file is either used or refused with a message, and never crashes the program.

## Other rules
These add to what SPEC.md and README.md say.

### Settings and views
- A download with a blank design does nothing if the customer isn't assigned yet.
- Settings never expire. A reinstalled app should have a new device id in the logs.
- Two customers who share a device each have their own settings, and only their own launches apply
  them. So the report can say that a device "hadn't been launched since", though another customer
  launched it.
- A view that doesn't count begins no period, is in no period's number of views, and takes no
  action's credit. But under `until_first_view`, one of a downloaded control still fixes that device's
  design.

### Groups
- The report tells apart the mixed customers who saw both designs and those who saw only the other.
- Repeating a customer's current assignment changes nothing.
- A customer who was never assigned is in no total, and their actions are in no table. If they had a
  view that counts, the report lists them separately and the JSON has them, with their actions. If
  not, only `--customer` shows them.

### Actions
- An action belongs to the design last seen on any device, however long ago.
- An action before both the assignment and any exposure is counted as "before assignment", and is in
  the JSON. It doesn't put anyone in the list of those who acted before seeing either design.
- An action that an experiment names twice gets two tables in the report. `--compare` gives it one,
  where it's first named.

### Comparing the designs
- With a time limit, someone who first saw a design late can have acted in `exposed` but not in
  `assigned`, since they start later there.
- Figures are worked out exactly, and rounded only to print: to one decimal, with halves away from
  zero. So a difference can be 0.1 away from that of the two printed rates, and in very large groups
  an "Uneven" line can give two shares that print alike.
- Differences and interval ends have a sign, unless they round to `0.0`.
- An "Uneven" line names the control first, whichever share is larger. An interval that ends exactly
  at zero doesn't leave it out.

### Lists of accounts
- A line of a list ends only at LF or CR LF. Any other CR is a control character, even at the end of
  the file, and so is a tab inside an id.
- The control characters are U+0000 to U+001F and U+007F to U+009F. A no-break space is U+00A0 alone.
  Other invisible characters, such as U+200B and U+202F, are part of the id.
- If an id has several characters that aren't allowed, the refusal names the first.
- The lists are read after the experiments file and before the logs, also with `--customer`. So a
  fault in a list is the one that's reported, even if a log is invalid too.

### Ties
- Events with the same time go in this order: assignments, launches, downloads, actions and views.
  So a view at the instant of the assignment counts, an action isn't credited to a view at the same
  instant, and a download waits for the launch after the one that fetched it.
- Times are only compared to the microsecond, in ties and in finding repeats.
- The order of rows and files decides a tie between events of one kind, with no warning. With two
  different assignments at one instant, the first one read is the original. With views of both
  designs at one instant, later actions go to the last one read. Before an assignment, the order also
  decides whether a view of the control at the instant of the first view of the trial counts, and so
  whether the customer saw both.

### Input and output
- Any row that's in two overlapping logs counts twice, so a log that's given twice doubles its views
  and actions.
- Names and ids are case-sensitive. Spaces and tabs around a cell, and extra columns, are ignored.
  But a space outside a cell's quotes is refused, and so are two columns with one name.
- The experiments file may begin with one byte order mark. A second is refused.
- One invalid row stops the run, with its file and line, and no results or warnings are printed.
- Of two `--customer` or `--within` options, the last is used.
- `--customer` says that the logs have no such customer if their only rows are for an unknown
  experiment.
- Customers are listed in the byte order of their ids, numbers in the report and the comparison have
  commas, and times are printed in UTC. An `ends` past the year 9999 in UTC is written in the JSON as
  `+010000-…`.

### Warnings
- They come in the order that README.md lists them, and those about files in the order given.
- An unviewed screen that an experiment names twice gets two warnings, but an action that nobody took
  gets one from each experiment that names it.
- Missing rows are reported for each experiment as `assign`, `download` and then `launch`. A blank
  download is a `download` row even if it does nothing.
- The warning about slow clocks counts rows, and not customers. It goes by the first assignment in
  that experiment.
- For cells of several lines, the header counts as a row, and so does a row for an unknown
  experiment. A CR alone doesn't begin a new line.
- An action is a repeat whatever its device, and whether or not an experiment names it. Equal rows
  within one file don't make each other repeats, and a file that's given twice is two files.
- Listed accounts that saw both designs are named whether or not they were assigned, going only by
  the events before `ends`. `--customer` leaves nobody out, so it doesn't give this warning.

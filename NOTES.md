# Notes

## Open questions about the spec
- **What is a customer who saw only the design that they weren't assigned?** The spec has three
  groups, and this customer fits none exactly. Calling them clean would spoil the comparison, so
  they're mixed. The report tells them apart from those who saw both.
- **Which assignment counts after a reassignment?** The first. A customer who is moved, and then
  sees only the new design, is mixed under their original one.
- **What does a device show before it has a setting?** The control, unless the experiment says
  "neither". Such a view counts only once the customer is assigned or has seen a downloaded design,
  since before then it's ordinary use of the app. A view of a downloaded design always counts.
- **Should a view of a downloaded control count before the assignment?** It does. So if your server
  sends the control to customers who aren't assigned yet, anyone who views it and is later assigned
  the trial is mixed. With the same views and no such download, they can be clean. The alternative
  is to treat both as ordinary use.
- **What happened first, when two events have the same time?** Assignments, then launches, downloads,
  actions and views. So an action isn't credited to a view at the same instant, and a download waits
  for the launch after the one that fetched it. Logs in whole seconds will have more such ties, and times
  are only compared to the microsecond. Under `immediately`, a view that came just before a download
  in the same second is taken to show the downloaded design. The alternative is to flag such
  customers as uncertain.
- **Should the order of rows or files decide a tie between events of one kind?** It does. With two
  different assignments at one instant, the first one read is the original. With views of both
  designs at one instant, later actions go to the last one read. Before an assignment, the order also
  decides whether a built-in view at that instant counts, and so whether the customer saw both. The
  alternative is to warn of such ties, or refuse them.
- **Should a row that's in two overlapping logs count twice?** It does, without a warning, since rows
  have no ids and two real actions can look the same. A log that's given twice doubles its views and
  actions.
- **Do two customers who share a device share its settings?** No. Each has their own, and only their
  own launches apply them. So the report can say that a device "hadn't been launched since", though
  another customer launched it.
- **Which design does an action belong to, if its own device last showed another?** The one last seen
  on any device, however long ago: exposure belongs to the customer, and doesn't expire. The
  alternative is to go by the action's `device`, which is ignored.
- **Has someone who acted before their assignment "acted before seeing either"?** They aren't in that
  list, since it would fill with ordinary use of the app. An action before both the assignment and
  any exposure is counted as "before assignment", and is in the JSON.
- **Do the actions of someone who was never assigned count?** They're in no table. If the customer
  saw a design, their actions are in the JSON. If not, they're outside the experiment, and only
  `--customer` shows them.
- **Should an action that nobody took get a warning, as a screen does?** It gets none. A misspelled
  action has a table of zeros, and puts nobody in the list of those who acted early.

## Rules that must always hold
1. Downloading a setting never counts as seeing it.
2. An action is never credited to a later exposure.
3. Clean, mixed and unexposed customers add up to those assigned.
4. Someone who saw both designs is never quietly dropped.
5. A customer stays in the totals of the design that they were first assigned.
6. A device shows a new setting only when the experiment's rule says that it takes effect.
7. Every crossover is explained, and no explanation is false.
8. One device's events never change another's settings.
9. For each customer in the results, each of the experiment's actions is there once, at its own time.
10. A customer whose rows are in several files is one customer.

## Other rules
- A customer who saw a design but was never assigned is listed separately, and is in no total.
- A download with a blank design does nothing if the customer isn't assigned yet.
- Settings never expire. A reinstalled app should have a new device id in the logs.
- Repeating a customer's current assignment changes nothing.
- Names and ids are case-sensitive. Spaces and tabs around a cell, and extra columns, are ignored.
  But a space outside a cell's quotes is refused, and so are two columns with one name.
- One invalid row stops the run, with its file and line, and no report is printed.
- Rows for an experiment that isn't in the experiments file are left out, with a warning on standard
  error. An experiment's screen that nobody viewed gets a warning too.
- Customers are listed in the byte order of their ids, and times are printed in UTC.

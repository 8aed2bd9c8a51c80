# Notes

## Open questions about the spec
- **What is a customer who saw only the design that they weren't assigned?** The spec has three
  groups, and this customer fits none exactly. Calling them clean would spoil the comparison, so
  they're mixed. The report tells them apart from those who saw both.
- **Which assignment counts after a reassignment?** The first. A customer who is moved, and then
  sees only the new design, is mixed under their original one.
- **What does a device show before it has a setting?** The control, unless the experiment says
  "neither". Such a view counts only once the customer is assigned or has seen a downloaded design,
  since before then it's ordinary use of the app. A view of a downloaded design always counts.
- **What happened first, when two events have the same time?** Assignments, then launches, downloads,
  actions and views. So an action isn't credited to a view at the same instant, and a download waits
  for the launch after the one that fetched it. Logs in whole seconds will have more such ties.
- **Do two customers who share a device share its settings?** No. Each has their own, and only their
  own launches apply them.
- **Do the actions of someone who was never assigned count?** They're in no table. If the customer
  saw a design, their actions are in the JSON. If not, they're outside the experiment, and only
  `--customer` shows them.

## Rules that must always hold
1. Downloading a setting never counts as seeing it.
2. An action is never credited to a later exposure.
3. Clean, mixed and unexposed customers add up to those assigned.
4. Someone who saw both designs is never quietly dropped.
5. A customer stays in the totals of the design that they were first assigned.
6. A device shows a new setting only when the experiment's rule says that it takes effect.
7. Every crossover is explained.
8. One device's events never change another's settings.
9. For each customer in the results, each of the experiment's actions is there once, at its own time.
10. A customer whose rows are in several files is one customer.

## Other rules
- An exposure period belongs to the customer, and not to a device. It doesn't expire, so an action is
  credited to the design last seen on any device, however long ago.
- An action before both the assignment and any exposure is counted as "before assignment". It doesn't
  put the customer in the list of those who acted before seeing either design.
- A customer who saw a design but was never assigned is listed separately, and is in no total.
- A download with a blank design does nothing if the customer isn't assigned yet.
- Settings never expire. A reinstalled app should have a new device id in the logs.
- Events of one kind at the same time keep the order in which they were read. Times are compared to
  the microsecond.
- Repeating a customer's current assignment changes nothing. Other repeated rows each count, so a log
  that's given twice doubles its views and actions.
- Names and ids are case-sensitive. Spaces around a cell, and extra columns, are ignored.
- One invalid row stops the run, with its file and line, and no report is printed.
- Rows for an experiment that isn't in the experiments file are left out, with a warning on standard
  error. An experiment's screen that nobody viewed gets a warning too.
- Customers are listed in the byte order of their ids, and times are printed in UTC.

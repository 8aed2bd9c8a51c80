# Notes

## Open questions about the spec
- **What is a customer who saw only the design that they weren't assigned?** The spec has three
  groups, and this customer fits none exactly. Calling them clean would spoil the comparison, so
  they're mixed. The report tells them apart from those who saw both.
- **Which assignment counts after a reassignment?** The first. A customer who is moved, and then
  sees only the new design, is mixed under their original one.
- **What does a device show before it has a setting?** The control, unless the experiment says
  "neither". Such a view counts only once the customer is assigned or has seen a downloaded design,
  since before then it's ordinary use of the app. A view of a downloaded design always counts.
- **What happened first, when two events have the same time?** Assignments, then launches, downloads,
  actions and views. So an action isn't credited to a view at the same instant, and a download waits
  for the launch after the one that fetched it. Logs in whole seconds will have more such ties.
- **Do two customers who share a device share its settings?** No. Each has their own, and only their
  own launches apply them.

## Rules that must always hold
1. Downloading a setting never counts as seeing it.
2. An action is never credited to a later exposure.
3. Clean, mixed and unexposed customers add up to those assigned.
4. Someone who saw both designs is never quietly dropped.
5. A customer stays in the totals of the design that they were first assigned.
6. A device shows a new setting only when the experiment's rule says that it takes effect.
7. Every crossover is explained.

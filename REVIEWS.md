# Reviews

## 2027-01-09, of 0504b0b
**No bug was found.** No run gave a wrong answer, lost data or panicked. README.md's figures for
memory are too low, though, and there are some gaps for the owner to decide on.

### What was tried, on the built program
- 1,500 random logs against a new model, written from README.md and NOTES.md. They had two
  experiments, two files, all three rules, `neither`, `ends`, many ties, mixed time zones, shared
  devices, `--within` and `--exclude`. The totals, groups, periods, actions' credit, rates,
  intervals, "Uneven" lines and the accounts named in the warning all agreed.
- Crossovers' explanations by hand, with ties, a shared device, and an assignment that changes back.
- Lists that are empty, name everyone, aren't UTF-8, have odd line endings, or come through a link
  or a pipe. Logs that are empty, cut short, joined, given twice or oddly quoted. Odd times and
  options, a full disk, and the program's output as its input.
- A million events as one customer, a million customers, 2,000 files and 50 experiments. The slowest
  was `--compare` with 200 actions and a million customers, at 46 seconds. With 20 actions it took 6.

### For the owner to decide
Worst first. The examples use the files in example/, where `Assigned` totals 5.

1. **Fifty experiments can take over five times the memory that README.md gives.** It says that a
   million events need up to 500 MB, or about 800 MB with `--json`. Take 50 experiments that all
   count `transfer_sent`, each with its own screen, and 4,000 customers who each have an assignment,
   a download and a view in every experiment, and then 100 of those actions. That's a million rows,
   or 45 MB. `--json` took 4,451 MB, and printed 2.2 GB. With the views removed, the plain report
   took 1,663 MB. Both finished, but might not on a small machine. Should the program need less, or
   README.md say more?
2. **A list in a slightly wrong form leaves staff in the results, with no warning.** This follows
   the ticket and NOTES.md, but it brings back the false winner that the option is there to prevent.
   Each of these lists of ann and bob should leave 3 assigned, and exits with 0:
   - Two Windows lists joined by `cat`, each with a byte order mark, leave 4. The second one's first
     id is missed. So is the last id of a Windows list that has lost its final LF, and an id with a
     no-break space after it.
   - Lines that end in CR alone or CR CR LF leave all 5, though a log like that is refused. So do
     ids in quotes or with a comma after them, and UTF-16 with no byte order mark.

   Should such a list be refused, or the run say how many accounts it left out?
3. **A forgotten list swallows a log.** `experiments.json --exclude jan.csv feb.csv`, as a script
   with an empty variable would give, reads jan.csv as the list. It reports on feb.csv alone, and
   exits with 0. Saying how many accounts were left out would help here too.
4. **A listed account that saw both designs is named only on standard error.** With bob listed and
   standard error closed or on a full disk, the run exits with 0, and nothing shows that he was left
   out. Nor does a saved report or JSON file ever say that a list was used. This bears on the open
   question in NOTES.md.
5. Smaller things:
   - An action that's listed twice in an experiment gets one table in `--compare`, but two in the
     report.
   - `--customer` says "the logs have no customer" of someone whose only rows are for an experiment
     that isn't in the experiments file.
   - A second `--customer` or `--within` is accepted with no warning, and only one is used.

The gaps that the owner has already accepted behave as NOTES.md says: ties, overlapping logs, and
another customer's launch of a shared device.

# Reviews

## 2027-01-09, of 0504b0b
**No bug was found.** No run gave a wrong answer, lost data or panicked. README.md's figures for
memory are too low, though, and there are some gaps for the owner to decide on.

### What was tried, on the built program
- 1,500 random logs against a new model, written from README.md and NOTES.md. They had two
  experiments, two files, all three rules, `neither`, `ends`, many ties, mixed time zones, shared
  devices, `--within` and `--exclude`. The totals, groups, periods, actions' credit, rates,
  intervals, "Uneven" lines and the accounts named in the warning all agreed.
- Crossovers' explanations by hand, with ties, a shared device, and an assignment that changes back.
- Lists that are empty, name everyone, aren't UTF-8, have odd line endings, or come through a link
  or a pipe. Logs that are empty, cut short, joined, given twice or oddly quoted. Odd times and
  options, a full disk, and the program's output as its input.
- A million events as one customer, a million customers, 2,000 files and 50 experiments. The slowest
  was `--compare` with 200 actions and a million customers, at 46 seconds. With 20 actions it took 6.

### For the owner to decide
Worst first. The examples use the files in example/, where `Assigned` totals 5.

1. **Fifty experiments can take over five times the memory that README.md gives.** It says that a
   million events need up to 500 MB, or about 800 MB with `--json`. Take 50 experiments that all
   count `transfer_sent`, each with its own screen, and 4,000 customers who each have an assignment,
   a download and a view in every experiment, and then 100 of those actions. That's a million rows,
   or 45 MB. `--json` took 4,451 MB, and printed 2.2 GB. With the views removed, the plain report
   took 1,663 MB. Both finished, but might not on a small machine. Should the program need less, or
   README.md say more?
2. **A list in a slightly wrong form leaves staff in the results, with no warning.** This follows
   the ticket and NOTES.md, but it brings back the false winner that the option is there to prevent.
   Each of these lists of ann and bob should leave 3 assigned, and exits with 0:
   - Two Windows lists joined by `cat`, each with a byte order mark, leave 4. The second one's first
     id is missed. So is the last id of a Windows list that has lost its final LF, and an id with a
     no-break space after it.
   - Lines that end in CR alone or CR CR LF leave all 5, though a log like that is refused. So do
     ids in quotes or with a comma after them, and UTF-16 with no byte order mark.

   Should such a list be refused, or the run say how many accounts it left out?
3. **A forgotten list swallows a log.** `experiments.json --exclude jan.csv feb.csv`, as a script
   with an empty variable would give, reads jan.csv as the list. It reports on feb.csv alone, and
   exits with 0. Saying how many accounts were left out would help here too.
4. **A listed account that saw both designs is named only on standard error.** With bob listed and
   standard error closed or on a full disk, the run exits with 0, and nothing shows that he was left
   out. Nor does a saved report or JSON file ever say that a list was used. This bears on the open
   question in NOTES.md.
5. Smaller things:
   - An action that's listed twice in an experiment gets one table in `--compare`, but two in the
     report.
   - `--customer` says "the logs have no customer" of someone whose only rows are for an experiment
     that isn't in the experiments file.
   - A second `--customer` or `--within` is accepted with no warning, and only one is used.

The gaps that the owner has already accepted behave as NOTES.md says: ties, overlapping logs, and
another customer's launch of a shared device.

## 2027-01-09, of 7b3f5b3
A second review of the same code, which looked where the first didn't. **It found one small bug,** a
panic on a rare experiments file, and no wrong answer. The first review's questions are still open.

### The bug
1. **An experiments file that begins with two byte order marks causes a panic.** A script makes such
   a file if it reads one that has a mark as plain UTF-8, and saves it with a mark, as Python's
   `utf-8-sig` does.

       { printf '\357\273\277\357\273\277'; cat example/experiments.json; } > twice.json
       tmp/main twice.json example/events.csv

   - **The right answer** is the usual report, as with one mark, or a message that names the file
     and exit code 1, as with three. README.md gives 1 for invalid input, and has no code 101.
   - **The program** printed `stopped: Panic at src/experiments.stet:94 "the experiments were just
     read"` and a stack trace, and exited with 101. It did the same with `--json` and `--compare`.

### What was tried, on the built program
- About 70 odd experiments files: wrong types, repeated and misspelled fields, deep nesting, and
  many ways to write `ends`.
- 1,000 random logs of 30 customers each, with many ties, against a new model of what's printed. All
  14,768 explanations of crossovers were true of the rows, and covered all eight causes. The report's
  three lists, its lines below the totals, the table of causes and 5,000 `--customer` timelines agreed.
- About 30 odd logs: extra and repeated columns, cells of several lines, the line numbers in errors,
  and ids such as `null` and `007`. Control characters and wide letters in names and ids.
- Readers that stall for up to 40 seconds, and non-blocking pipes. No output or warning was lost.
- A 4.4 GB log, 20,000 columns, 500,000 devices, a million events at one instant, a million unknown
  experiments, and 500 real ones. That last was the slowest, at 10 seconds.

### For the owner to decide
Worst first. Each changes the files in example/, and exits with 0 and no warning.

1. **Logs that lack a whole kind of row give a believable, wrong report.** This happens if each kind
   is exported to its own file, and one is forgotten. With no `launch` rows, or no `download` rows,
   nobody is found to have seen guided: ann becomes mixed, and cy, who saw both, becomes clean.
   Missing views and actions get a warning. Should an experiment with no assignments, no downloads,
   or no launches under `next_launch` get one too?
2. **A phone's clock that's slightly slow can lose a download.** Move ann's blank download to
   07:59:59, a second before her assignment. It does nothing, as NOTES.md says, so she goes from clean
   to "mixed, saw only classic", and her action is credited to classic. If customers are assigned
   when their phone first asks for its settings, this could be common. Should the run say how many
   downloads it ignored, or README.md advise logging each download's design?
3. **Two stray quotes in an ignored column hide the rows between them.** Add a column `note`, with
   `"cut off` on line 10 and `screen 6"` on line 13. That's valid CSV for one long cell, so lines 11
   to 13 are never seen, and bob, who saw both designs, "saw only classic". It takes an exporter that
   doesn't escape quotes, and one stray quote alone is refused. Should a cell of several lines get a
   warning?
4. A smaller thing: an `ends` of `9999-12-31T23:59:59-08:00`, meant as "never", is written in the JSON
   as `+010000-01-01T07:59:59.000Z`, which isn't RFC 3339. The results aren't affected.

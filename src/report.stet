// The report on one experiment, for people to read.
import unicode
import ./crossovers { find_crossovers }
import ./experiments { Design, Experiment }
import ./outcomes { Outcome, Standing }
import ./totals { Totals, count_actions }
import ./wording { explain, heading, line, summarize, timestamp }

pub fn report(experiment: Experiment, outcomes: [Outcome]) -> Text {
  var sections: List<Text> = [heading(experiment), totals_section(experiment, outcomes)]

  // Unlike in --compare, an action that's named twice gets two tables.
  for name in experiment.actions { sections.push(action_section(experiment, outcomes, name)) }
  sections.push(customer_list("Mixed customers", outcomes, outcome => {
    if outcome.standing() == :mixed { crossover_entry(experiment, outcome) } else { none }
  }))

  sections.push(
    customer_list(
      "Acted before seeing either design",
      outcomes,
      outcome => early_entry(experiment, outcome),
    )
  )
  sections.push(
    customer_list("Saw a design but were never assigned, so are in no total", outcomes, outcome => {
      if outcome.standing() is none { crossover_entry(experiment, outcome) } else { none }
    })
  )

  sections.join("\n")
}

fn totals_section(experiment: Experiment, outcomes: [Outcome]) -> Text {
  control = Totals.new(outcomes, :control)
  trial = Totals.new(outcomes, :trial)
  both = control.plus(trial)
  rows: List<List<Text>> = [
    ["Originally", "Assigned", "Clean", "Mixed", "Unexposed"],
    totals_row(experiment.control, control),
    totals_row(experiment.trial, trial),
    totals_row("Total", both),
  ]

  saw_both = outcomes.count(outcome => outcome.standing() == :mixed and outcome.saw_both())
  downloaded =
    outcomes.count(outcome => outcome.standing() == :unexposed and outcome.has_downloaded)
  reassigned = outcomes.count(outcome => outcome.assignments.size > 1)
  unicode.format_table(rows, [:left, :right, :right, :right, :right])
    + "\n"
    + line(
      "Mixed: {saw_both.with_commas()} saw both designs, and {(both.mixed - saw_both).with_commas()} saw only the other one."
    )
    + line("Unexposed: {downloaded.with_commas()} had downloaded a setting.")
    + line("Reassigned: {reassigned.with_commas()}, counted under their original design.")
}

fn totals_row(label: Str, totals: Totals) -> List<Text> {
  row([label], [totals.assigned, totals.clean, totals.mixed, totals.unexposed])
}

fn row(labels: List<Text>, counts: [Int]) -> List<Text> {
  labels + counts.map(count => count.with_commas())
}

fn action_section(experiment: Experiment, outcomes: [Outcome], name: Str) -> Text {
  var rows: List<List<Text>> = [
    [
      "Originally",
      "Group",
      "Before assignment",
      "Before either",
      "Under {experiment.control}",
      "Under {experiment.trial}",
    ],
  ]
  for design in Design.all {
    for standing in Standing.all {
      counts = count_actions(outcomes, design, standing, name)
      rows.push(
        row(
          [experiment.design_name(design), standing.name],
          [counts.before_assignment, counts.before_exposure, counts.control, counts.trial],
        )
      )
    }
  }

  line("Actions: {name}")
    + unicode.format_table(rows, [:left, :left, :right, :right, :right, :right])
}

// Lists every customer who has an entry. The list is never cut short.
fn customer_list(title: Str, outcomes: [Outcome], entry: fn(Outcome) -> Text?) -> Text {
  entries = outcomes.filter_map(entry)
  line("{title}: {entries.size.with_commas()}") + entries.join("")
}

fn crossover_entry(experiment: Experiment, outcome: Outcome) -> Text {
  var text = line("  {outcome.customer}: {summarize(experiment, outcome)}")
  for crossover in find_crossovers(outcome.original(), outcome.periods) {
    period = outcome.periods[crossover.period]
    design = experiment.design_name(period.design())
    text += line(
      "    {timestamp(period.start())} saw {design}: {explain(experiment, outcome, crossover)}"
    )
  }

  text
}

fn early_entry(experiment: Experiment, outcome: Outcome) -> Text? {
  early = outcome.actions.filter(action => action.placement is :before_exposure)
  if early.is_empty() { return none }

  var text = line("  {outcome.customer}: {summarize(experiment, outcome)}")
  for action in early { text += line("    {timestamp(action.time)} {action.name}") }
  if outcome.periods.first() is some(period) {
    text += line(
      "    {timestamp(period.start())} first saw {experiment.design_name(period.design())}"
    )
  }

  text
}

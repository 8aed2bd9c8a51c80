// What --compare prints for one experiment.
import unicode
import ./comparison_counts { Comparison, Days, count_acted, count_causes, count_included }
import ./experiments { Experiment }
import ./outcomes { Outcome }
import ./shares { Share, Tenths, difference, interval }
import ./wording { heading, line }

// The intervals' margins, in hundredths of a standard error.
const z_for_95_percent = 196
const z_for_uneven = 329

pub fn comparison_report(experiment: Experiment, outcomes: [Outcome], within: Days?) -> Text {
  var sections: List<Text> = [heading(experiment) + time_limit_line(within)]
  for name in experiment.distinct_actions() {
    sections.push(action_section(experiment, outcomes, name, within))
  }

  sections.push(
    uneven_line(experiment, outcomes, :exposed) + uneven_line(experiment, outcomes, :clean)
  )
  sections.push(causes_section(experiment, outcomes))
  sections.filter(section => not section.is_empty()).join("\n")
}

fn time_limit_line(within: Days?) -> Text {
  days = within else return ""
  line("Actions count for {days.with_noun("day")} from each customer's start.")
}

fn action_section(experiment: Experiment, outcomes: [Outcome], name: Str, within: Days?) -> Text {
  var rows: List<List<Text>> = [
    [
      "Among",
      experiment.control,
      "Acted",
      "Rate",
      experiment.trial,
      "Acted",
      "Rate",
      "Difference",
      "95% interval",
    ],
  ]
  for comparison in Comparison.all {
    control = count_acted(outcomes, :control, comparison, name, within)
    trial = count_acted(outcomes, :trial, comparison, name, within)
    label: List<Text> = [comparison.name]
    rows.push(label + side_cells(control) + side_cells(trial) + difference_cells(control, trial))
  }

  line("Customers who took {name}") + unicode.format_table(rows, [
    :left,
    :right,
    :right,
    :right,
    :right,
    :right,
    :right,
    :right,
    :right,
  ])
}

fn side_cells(acted: Share) -> List<Text> {
  [acted.whole.with_commas(), acted.part.with_commas(), percentage(acted)]
}

fn difference_cells(control: Share, trial: Share) -> List<Text> {
  points = difference(control, trial) else return ["-", "-"]
  (low, high) =
    interval(control, trial, z_for_95_percent)?.ends() else panic("both sides have customers")
  [signed(points), "{signed(low)} to {signed(high)}"]
}

fn uneven_line(experiment: Experiment, outcomes: [Outcome], comparison: Comparison) -> Text {
  control = count_included(outcomes, :control, comparison)
  trial = count_included(outcomes, :trial, comparison)
  gap = interval(control, trial, z_for_uneven) else return ""
  if not gap.leaves_out_zero() { return "" }

  line(
    "Uneven: {percentage(control)} of {experiment.control} are {comparison.name}, "
      + "but {percentage(trial)} of {experiment.trial}, so that comparison may mislead."
  )
}

fn causes_section(experiment: Experiment, outcomes: [Outcome]) -> Text {
  counts = count_causes(outcomes)
  if counts.is_empty() { return "" }

  var rows: List<List<Text>> = [["First crossover", experiment.control, experiment.trial]]
  for count in counts {
    rows.push([count.cause.name, count.control.with_commas(), count.trial.with_commas()])
  }

  line("Why customers were mixed") + unicode.format_table(rows, [:left, :right, :right])
}

fn percentage(share: Share) -> Text {
  rate = share.rate() else return "-"
  "{unsigned(rate)}%"
}

fn signed(tenths: Tenths) -> Text {
  sign = if tenths > 0 { "+" } else if tenths < 0 { "-" } else { "" }
  "{sign}{unsigned(tenths)}"
}

fn unsigned(tenths: Tenths) -> Text { "{tenths.abs() / 10}.{tenths.abs() % 10}" }

// One customer's exposure periods in one experiment, with their actions inside them.
import ./crossovers { find_crossovers }
import ./experiments { Experiment }
import ./outcomes { Action, Outcome, Placement }
import ./periods { Period, period_end }
import ./wording { explain, heading, line, summarize, timestamp }

pub fn timeline(experiment: Experiment, outcome: Outcome) -> Text {
  var text =
    heading(experiment) + "\n" + line("{outcome.customer}: {summarize(experiment, outcome)}")
  for assignment in outcome.assignments {
    text += line(
      "  {timestamp(assignment.time)} assigned {experiment.design_name(assignment.design)}"
    )
  }

  actions = outcome.actions.group_by(action => action.placement)
  if actions.get(:before_assignment) is some(early) {
    text += "\nBefore any assignment\n" + action_lines(early)
  }

  if actions.get(:before_exposure) is some(early) {
    text += "\nBefore seeing either design\n" + action_lines(early)
  }

  crossovers =
    Map.of(find_crossovers(outcome.original(), outcome.periods), each => (each.period, each))
  for index, period in outcome.periods {
    text += "\n"
      + period_lines(experiment, period, period_end(outcome.periods, index, experiment.ends))
    if crossovers.get(index) is some(crossover) {
      text += line("  Crossover: {explain(experiment, outcome, crossover)}")
    }

    if actions.get(:during(index)) is some(during) { text += action_lines(during) }
  }

  text
}

fn period_lines(experiment: Experiment, period: Period, end: Moment?) -> Text {
  until: Text = if end is some(time) { "to {timestamp(time)}" } else { "on" }
  views = if period.views == 1 {
    "1 view, on {period.first.device}"
  } else {
    "{period.views.with_commas()} views, the first on {period.first.device} "
      + "and the last on {period.last.device} at {timestamp(period.last.time)}"
  }

  line(
    "Exposed to {experiment.design_name(period.design())} from {timestamp(period.start())} {until}"
  ) + line("  {views}")
}

fn action_lines(actions: [Action]) -> Text {
  actions.map(action => line("  {timestamp(action.time)} {action.name}")).join("")
}

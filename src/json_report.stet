// The results as JSON, with every customer's periods and actions, for further analysis.
import json { Json }
import ./crossovers { find_crossovers }
import ./experiments { Design, Experiment }
import ./outcomes { Action, Outcome, Standing }
import ./periods { period_end }
import ./totals { Totals }
import ./wording { explain }

data ExperimentRecord {
  experiment: Text,
  totals: List<TotalsRecord>,
  customers: List<CustomerRecord>,
}

data TotalsRecord { design: Text, assigned: Int, clean: Int, mixed: Int, unexposed: Int }

data CustomerRecord {
  customer: Text,
  original: Text?,
  group: Standing?,
  saw_both: Bool,
  assignments: List<AssignmentRecord>,
  periods: List<PeriodRecord>,
  crossovers: List<CrossoverRecord>,
  actions: List<ActionRecord>,
}

data AssignmentRecord { time: Moment, design: Text }

data PeriodRecord { design: Text, start: Moment, end: Moment?, views: Int }

data CrossoverRecord { time: Moment, device: Text, design: Text, cause: Text, explanation: Text }

data ActionRecord { time: Moment, name: Text, placement: Text, period: Int?, design: Text? }

ExperimentRecord is Json { writes_null = true }
CustomerRecord is Json { writes_null = true }
PeriodRecord is Json { writes_null = true }
ActionRecord is Json { writes_null = true }

// Returns one line of JSON.
pub fn json_report(experiment: Experiment, outcomes: [Outcome]) -> Text {
  record = ExperimentRecord {
    experiment: experiment.name,
    totals: Design.all.map(design => totals_record(experiment, outcomes, design)),
    customers: outcomes.map(outcome => customer_record(experiment, outcome)),
  }

  json.encode(record) + "\n"
}

fn totals_record(experiment: Experiment, outcomes: [Outcome], design: Design) -> TotalsRecord {
  totals = Totals.new(outcomes, design)
  TotalsRecord {
    design: experiment.design_name(design),
    assigned: totals.assigned,
    clean: totals.clean,
    mixed: totals.mixed,
    unexposed: totals.unexposed,
  }
}

fn customer_record(experiment: Experiment, outcome: Outcome) -> CustomerRecord {
  assignments = outcome.assignments.map(assignment => AssignmentRecord {
    time: assignment.time,
    design: experiment.design_name(assignment.design),
  })

  periods = List.filled_by(outcome.periods.size, index => PeriodRecord {
    design: experiment.design_name(outcome.periods[index].design()),
    start: outcome.periods[index].start(),
    end: period_end(outcome.periods, index, experiment.ends),
    views: outcome.periods[index].views,
  })

  crossovers = find_crossovers(outcome.original(), outcome.periods).map(crossover => {
    sighting = outcome.periods[crossover.period].first
    CrossoverRecord {
      time: sighting.time,
      device: sighting.device,
      design: experiment.design_name(sighting.design),
      cause: crossover.cause.code().name,
      explanation: explain(experiment, outcome, crossover),
    }
  })

  CustomerRecord {
    customer: outcome.customer,
    original: assignments.first()?.design,
    group: outcome.standing(),
    saw_both: outcome.saw_both(),
    assignments,
    periods,
    crossovers,
    actions: outcome.actions.map(action => action_record(experiment, outcome, action)),
  }
}

fn action_record(experiment: Experiment, outcome: Outcome, action: Action) -> ActionRecord {
  (placement, period): (Str, Int?) = match action.placement {
    :before_assignment => ("before_assignment", none)
    :before_exposure => ("before_exposure", none)
    :during(index) => ("during", index)
  }

  ActionRecord {
    time: action.time,
    name: action.name,
    placement,
    period,
    design: period.map(index => Text(experiment.design_name(outcome.periods[index].design()))),
  }
}

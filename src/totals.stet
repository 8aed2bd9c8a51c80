// Counts customers and actions under each customer's original assignment.
import ./experiments { Design }
import ./outcomes { Outcome, Placement, Standing }

pub type Totals {
  pub readonly assigned: Int = 0,
  pub readonly clean: Int = 0,
  pub readonly mixed: Int = 0,
  pub readonly unexposed: Int = 0,
}
  claim @clean + @mixed + @unexposed == @assigned

pub spec fn group_size(outcomes: [Outcome], original: Design, standing: Standing) -> Int {
  outcomes.count(outcome => outcome.original() == original and outcome.standing() == standing)
}

pub fn Totals.new(outcomes: [Outcome], original: Design) -> Totals {
  claim result.assigned == outcomes.count(outcome => outcome.original() == original)
  claim result.clean == group_size(outcomes, original, :clean)
  claim result.mixed == group_size(outcomes, original, :mixed)
  claim result.unexposed == group_size(outcomes, original, :unexposed)

  var assigned = 0, clean = 0, mixed = 0, unexposed = 0
  for outcome in outcomes {
    if outcome.original() != original { continue }

    assigned += 1
    match outcome.standing() else panic("an assigned customer has a standing") {
      :clean => clean += 1
      :mixed => mixed += 1
      :unexposed => unexposed += 1
    }
  }

  Totals { assigned, clean, mixed, unexposed }
}

pub fn Totals.plus(self, other: Totals) -> Totals {
  claim result.clean == @clean + other.clean
    and result.mixed == @mixed + other.mixed
    and result.unexposed == @unexposed + other.unexposed

  Totals {
    assigned: @assigned + other.assigned,
    clean: @clean + other.clean,
    mixed: @mixed + other.mixed,
    unexposed: @unexposed + other.unexposed,
  }
}

// How often one group took one action, by what the customer had last seen.
pub data ActionCounts {
  before_assignment: Int = 0,
  before_exposure: Int = 0,
  control: Int = 0,
  trial: Int = 0,
}

pub spec fn times_placed(outcome: Outcome, name: Str, placement: Placement) -> Int {
  outcome.actions.count(action => action.name == name and action.placement == placement)
}

pub spec fn times_under(outcome: Outcome, name: Str, design: Design) -> Int {
  outcome.actions.count(
    action => action.name == name and action.placement.design(outcome.periods) == design
  )
}

pub fn count_actions(
  outcomes: [Outcome],
  original: Design,
  standing: Standing,
  name: Str,
) -> ActionCounts {
  spec group = outcomes.filter(each => each.original() == original and each.standing() == standing)
  claim result.before_assignment == group.sum(each => times_placed(each, name, :before_assignment))
  claim result.before_exposure == group.sum(each => times_placed(each, name, :before_exposure))
  claim result.control == group.sum(each => times_under(each, name, :control))
  claim result.trial == group.sum(each => times_under(each, name, :trial))

  // Each action is in exactly one column.
  claim result.before_assignment + result.before_exposure + result.control + result.trial
    == group.sum(each => each.actions.count(action => action.name == name))

  var counts = ActionCounts {}
  for outcome in outcomes {
    if outcome.original() != original or outcome.standing() != standing { continue }

    spec before = counts
    for at, action in outcome.actions {
      invariant counts.control
        == before.control + outcome.actions[..at].count(
          each => each.name == name and each.placement.design(outcome.periods) == :control
        )
      invariant counts.trial
        == before.trial + outcome.actions[..at].count(
          each => each.name == name and each.placement.design(outcome.periods) == :trial
        )

      if action.name != name { continue }

      match action.placement {
        :before_assignment => counts.before_assignment += 1
        :before_exposure => counts.before_exposure += 1
        :during(index) => match outcome.periods[index].design() {
          :control => counts.control += 1
          :trial => counts.trial += 1
        }
      }
    }
  }

  counts
}

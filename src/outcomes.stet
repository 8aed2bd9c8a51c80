// What one customer saw and did in one experiment, and which group that puts them in.
import ./events { Customer, Event }
import ./experiments { Design, Experiment }
import ./periods { Period, join_sightings, period_before, start_in_order }
import ./replay { Assignment, as_seen, comes_from, replay }
import ./rules { is_view_in }

pub type Standing = clean | mixed | unexposed

pub type Placement = before_assignment | before_exposure | during(period: Size)

// The design that an action is credited to.
pub spec fn Placement.design(self, periods: [Period]) -> Design? {
  :during(index) = self else return none
  periods.get(index)?.design()
}

pub data Action { time: Moment, name: Text, placement: Placement }

pub type Outcome {
  pub readonly customer: Text,
  pub readonly assignments: List<Assignment>,
  pub readonly periods: List<Period>,
  pub readonly actions: List<Action>,
  pub readonly has_downloaded: Bool,
}
  // An action is never credited to a later exposure.
  claim every action in @actions {
    if action.placement is :during(index) {
      index < @periods.size and @periods[index].start() < action.time
    }
  }
  // Nor is it left out of, or put before, the last exposure that had begun.
  claim every action in @actions, i in 0..@periods.size {
    if @periods[i].start() < action.time { action.placement is :during(index) and i <= index }
  }

pub fn Outcome.new(experiment: Experiment, customer: Customer) -> Outcome {
  // Every exposure begins with a view, so a customer who only downloaded has none. This and the
  // claim about ordinary use don't go by `rules.all_seen`, so they're a check on it.
  claim every period in result.periods {
    any event in customer.events {
      is_view_in(experiment, event) and comes_from(period.first, event)
    }
  }

  // A period begins at each view that changed the design, and at no other.
  claim result.periods.map(period => as_seen(period.first))
    == rules.changes(rules.all_seen(experiment, customer.events))

  // Nobody is exposed, or mixed, by ordinary use of the app. No period begins before both their
  // assignment and their first sight of the trial.
  claim if experiment.without_setting is :control {
    every period in result.periods {
      (any event in customer.events {
        rules.is_assignment_in(experiment, event) and event.time <= period.start()
      })
        or any other in result.periods {
          other.design() is :trial and other.start() <= period.start()
        }
    }
  }

  claim result.customer == customer.id

  // Their original assignment is their first, and the totals go by its design.
  claim if customer.events.first_where(event => rules.is_assignment_in(experiment, event))
      is some(first) {
    first.what is :assign(_, design)
      and result.assignments.first() == Assignment { time: first.time, design }
      and result.original() == design
  } else {
    result.assignments.is_empty() and result.original() is none
  }

  // They count as having seen just the designs that their views showed.
  claim every design: Design {
    result.saw(design) == rules.saw(experiment, customer.events, design)
  }

  // Nobody is said to have seen both unless they did. This is the check on `saw_both` itself, which
  // the claim above doesn't mention.
  claim result.saw_both()
    == (rules.saw(experiment, customer.events, :control)
      and rules.saw(experiment, customer.events, :trial))

  // Each of the experiment's actions is there once, at its own time, and there are no others.
  claim result.actions.map(action => Event { time: action.time, what: :action(action.name) })
    == customer.events.filter(event => rules.is_action_in(experiment, event))

  // It's credited to the design that was last seen before it, and to none if nothing had been.
  claim every action in result.actions {
    action.placement.design(result.periods)
      == rules.last_seen_before(experiment, customer.events, action.time)
  }

  // One that comes before any exposure is "before assignment" only if it really was.
  claim every action in result.actions {
    if action.placement is not :during(_) {
      (action.placement is :before_exposure) == customer.events.any(
        event => rules.is_assignment_in(experiment, event) and event.time <= action.time
      )
    }
  }

  history = replay(experiment, customer)
  periods = join_sightings(history.sightings)
  prove every time: Moment {
    periods.last_where(period => period.start() < time)?.design()
      == rules.last_seen_before(experiment, customer.events, time)
  }

  var actions = List<Action>()
  for event in customer.events {
    // Each action so far is credited to the design last seen, since the periods agree with the
    // views.
    invariant every action in actions {
      action.placement.design(periods)
        == rules.last_seen_before(experiment, customer.events, action.time)
    }

    :action(name) = event.what else continue
    if experiment.has_action(name) and not experiment.has_ended(event.time) {
      placement = place(event.time, history.assignments.first(), periods)
      actions.push(Action { time: event.time, name, placement })
    }
  }

  Outcome {
    customer: customer.id,
    assignments: history.assignments,
    periods,
    actions,
    has_downloaded: history.has_downloaded,
  }
}

fn place(time: Moment, original: Assignment?, periods: [Period]) -> Placement {
  proved require start_in_order(periods)

  claim if result is :during(index) { index < periods.size and periods[index].start() < time }
  claim every i, period in periods {
    if period.start() < time { result is :during(index) and i <= index }
  }

  claim result.design(periods) == periods.last_where(period => period.start() < time)?.design()

  if period_before(periods, time) is some(index) { return :during(index) }
  if original is some(assignment) and assignment.time <= time {
    :before_exposure
  } else {
    :before_assignment
  }
}

pub fn Outcome.original(self) -> Design? { @assignments.first()?.design }

pub fn Outcome.saw(self, design: Design) -> Bool {
  @periods.any(period => period.design() == design)
}

pub fn Outcome.saw_both(self) -> Bool { @saw(:control) and @saw(:trial) }

// Returns none for a customer who was never assigned.
pub fn Outcome.standing(self) -> Standing? {
  claim (result is none) == @assignments.is_empty()
  claim if @original() is some(original) {
    (result == :unexposed) == @periods.is_empty()
      and (result == :mixed) == any period in @periods { period.design() != original }
  }

  // Someone who saw both designs never passes for clean or unexposed.
  claim if @saw_both() and not @assignments.is_empty() { result == :mixed }

  original = try @original()
  if @periods.is_empty() { return :unexposed }
  if @periods.all(period => period.design() == original) { :clean } else { :mixed }
}

// Returns an outcome for each customer who was assigned, or who saw a design without being
// assigned.
pub fn rebuild(experiment: Experiment, customers: [Customer]) -> List<Outcome> {
  claim every customer in customers {
    if takes_part(Outcome.new(experiment, customer)) {
      result.has(Outcome.new(experiment, customer))
    }
  }

  // Someone who saw both designs is never dropped, and never passes for clean or unexposed.
  claim every customer in customers {
    if rules.saw(experiment, customer.events, :control)
        and rules.saw(experiment, customer.events, :trial) {
      any outcome in result {
        outcome.customer == customer.id
          and outcome.saw_both()
          and (outcome.standing() == :mixed or not rules.is_assigned(experiment, customer.events))
      }
    }
  }

  // The results have those customers once each, and nobody else.
  claim result.map(outcome => outcome.customer)
    == customers
      .filter(customer => rules.takes_part(experiment, customer.events))
      .map(customer => customer.id)

  customers.filter_map(customer => participant(experiment, customer))
}

fn participant(experiment: Experiment, customer: Customer) -> Outcome? {
  claim (result is not none) == rules.takes_part(experiment, customer.events)
  claim if result is some(outcome) { outcome.customer == customer.id }

  outcome = Outcome.new(experiment, customer)
  if takes_part(outcome) { outcome } else { none }
}

fn takes_part(outcome: Outcome) -> Bool {
  claim if outcome.saw(:control) or outcome.saw(:trial) or outcome.original() is not none { result }

  not outcome.assignments.is_empty() or not outcome.periods.is_empty()
}

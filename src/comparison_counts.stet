// Who is in each comparison of the two designs, which of them acted, and why some were mixed.
import ./crossovers { CauseCode, find_crossovers }
import ./events { Customer, Event }
import ./experiments { Design, Experiment }
import ./outcomes { Action, Outcome, Standing }
import ./rules
import ./shares { Share }
import ./totals { Totals }

pub type Comparison = assigned | exposed | clean

// How long after a customer's start their actions count.
pub type Days = Int where 1 <= it <= 365

table includes(comparison: Comparison, standing: Standing) -> Bool {
  :assigned | _                => true
  :exposed  | :clean or :mixed => true
  :clean    | :clean           => true
  _         | _                => false
}

fn is_member(outcome: Outcome, original: Design, comparison: Comparison) -> Bool {
  outcome.original() == original
    and outcome.standing() is some(standing)
    and includes(comparison, standing)
}

// How many customers the report's totals give one design's side of a comparison.
pub spec fn size_in(totals: Totals, comparison: Comparison) -> Int {
  match comparison {
    :assigned => totals.assigned
    :exposed => totals.clean + totals.mixed
    :clean => totals.clean
  }
}

fn count_members(outcomes: [Outcome], original: Design, comparison: Comparison) -> Size {
  claim result == size_in(Totals.new(outcomes, original), comparison)

  outcomes.count(outcome => is_member(outcome, original, comparison))
}

fn has_acted(outcome: Outcome, comparison: Comparison, name: Str, within: Days?) -> Bool {
  outcome.actions.any(
    action => action.name == name and does_count(outcome, comparison, within, action)
  )
}

fn does_count(outcome: Outcome, comparison: Comparison, within: Days?, action: Action) -> Bool {
  assigned = outcome.assignments.first()?.time else return false
  if action.time < assigned { return false }
  if comparison is :assigned { return is_in_time(action.time - assigned, within) }
  if action.placement is not :during(_) { return false }
  is_in_time(action.time - max(assigned, outcome.periods[0].start()), within)
}

fn is_in_time(elapsed: Duration, within: Days?) -> Bool {
  days = within else return true
  elapsed < 24h * days
}

// Whether an action at this time counts, going by the customer's events and not by their outcome.
pub spec fn counts_at(
  experiment: Experiment,
  events: [Event],
  comparison: Comparison,
  within: Days?,
  time: Moment,
) -> Bool {
  assigned =
    events.first_where(event => rules.is_assignment_in(experiment, event))?.time else return false
  exposed = rules.all_seen(experiment, events).first()?.time else assigned
  began = if comparison is :assigned or exposed < assigned { assigned } else { exposed }
  assigned <= time
    and (comparison is :assigned or rules.last_seen_before(experiment, events, time) is not none)
    and if within is some(days) { (time - began).micros() < days * 86_400_000_000 } else { true }
}

pub proof fn acting_follows_the_events(
  experiment: Experiment,
  customer: Customer,
  outcome: Outcome,
  comparison: Comparison,
  name: Str,
  within: Days?,
) {
  require outcome == Outcome.new(experiment, customer)

  spec acted = has_acted(outcome, comparison, name, within)
  claim acted == any event in customer.events {
    rules.is_action_in(experiment, event)
      and event.what is :action(taken)
      and taken == name
      and counts_at(experiment, customer.events, comparison, within, event.time)
  }

  // Nobody acts before they're assigned, or among the exposed before they've seen a design.
  claim if acted {
    any action in customer.events {
      action.what is :action(taken)
        and taken == name
        and (any event in customer.events {
          rules.is_assignment_in(experiment, event) and event.time <= action.time
        })
        and (comparison is :assigned
          or any seen in rules.all_seen(experiment, customer.events) { seen.time < action.time })
    }
  }

  first_view_is_a_change(rules.all_seen(experiment, customer.events))
  prove every action in outcome.actions {
    does_count(outcome, comparison, within, action)
      == counts_at(experiment, customer.events, comparison, within, action.time)
  }
}

proof fn first_view_is_a_change(views: [rules.Seen]) {
  claim rules.changes(views).first() == views.first()

  if views.size > 0 { first_view_is_a_change(views[..views.size - 1]) }
}

// One design's side of a comparison, and how many of its customers took the action.
pub fn count_acted(
  outcomes: [Outcome],
  original: Design,
  comparison: Comparison,
  name: Str,
  within: Days?,
) -> Share {
  // Neither what they did nor the time limit decides who is compared.
  claim result.whole == size_in(Totals.new(outcomes, original), comparison)

  // Each of them who acted counts once, and nobody else does.
  claim result.part == outcomes.count(
    outcome => outcome.original() == original
      and (comparison is not :exposed or outcome.standing() != :unexposed)
      and (comparison is not :clean or outcome.standing() == :clean)
      and has_acted(outcome, comparison, name, within)
  )

  Share {
    part: outcomes.count(
      outcome => is_member(outcome, original, comparison)
        and has_acted(outcome, comparison, name, within)
    ),
    whole: count_members(outcomes, original, comparison),
  }
}

// How many of the design's assigned customers are in the comparison.
pub fn count_included(outcomes: [Outcome], original: Design, comparison: Comparison) -> Share {
  spec totals = Totals.new(outcomes, original)
  claim result.part == size_in(totals, comparison) and result.whole == totals.assigned

  Share {
    part: count_members(outcomes, original, comparison),
    whole: count_members(outcomes, original, :assigned),
  }
}

// How many of each design's mixed customers first crossed over for this cause.
pub data CauseCount { cause: CauseCode, control: Int, trial: Int }

pub spec fn mixed_by(outcomes: [Outcome], original: Design, cause: CauseCode) -> Int {
  outcomes.count(
    outcome => outcome.original() == original
      and outcome.standing() == :mixed
      and find_crossovers(original, outcome.periods).first()?.cause.code() == cause
  )
}

// Leaves out a cause that nobody has.
pub fn count_causes(outcomes: [Outcome]) -> List<CauseCount> {
  claim result.sum(count => count.control) == Totals.new(outcomes, :control).mixed
  claim result.sum(count => count.trial) == Totals.new(outcomes, :trial).mixed
  claim every count in result {
    count.control == mixed_by(outcomes, :control, count.cause)
      and count.trial == mixed_by(outcomes, :trial, count.cause)
  }

  control = first_causes(outcomes, :control)
  trial = first_causes(outcomes, :trial)
  counts = CauseCode.all.map(cause => CauseCount {
    cause,
    control: control.count(each => each == cause),
    trial: trial.count(each => each == cause),
  })

  proof causes_add_up(control)
  proof causes_add_up(trial)
  prove counts.sum(count => count.control) == control.size
  prove counts.sum(count => count.trial) == trial.size
  counts.filter(count => count.control > 0 or count.trial > 0)
}

proof fn causes_add_up(causes: [CauseCode]) {
  claim CauseCode.all.sum(cause => causes.count(each => each == cause)) == causes.size

  if causes.size > 0 { causes_add_up(causes[..causes.size - 1]) }
}

// Returns one cause for each of the design's mixed customers.
fn first_causes(outcomes: [Outcome], original: Design) -> List<CauseCode> {
  claim result.size == Totals.new(outcomes, original).mixed
  claim every cause: CauseCode {
    result.count(each => each == cause) == mixed_by(outcomes, original, cause)
  }

  var causes = List<CauseCode>()
  for outcome in outcomes {
    if outcome.original() != original or outcome.standing() != :mixed { continue }

    crossovers = find_crossovers(original, outcome.periods)
    first = crossovers.first() else panic("a mixed customer has a crossover")
    causes.push(first.cause.code())
  }

  causes
}

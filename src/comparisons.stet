// Who is in each comparison of the two designs, which of them acted, and why some were mixed.
import ./crossovers { CauseCode, find_crossovers }
import ./experiments { Design }
import ./outcomes { Outcome, Standing }
import ./shares { Share }

pub type Comparison = assigned | exposed | clean

// How long after a customer's start their actions count.
pub type Days = Int where 1 <= it <= 365

table includes(comparison: Comparison, standing: Standing) -> Bool {
  :assigned | _                => true
  :exposed  | :clean or :mixed => true
  :clean    | :clean           => true
  _         | _                => false
}

fn is_member(outcome: Outcome, original: Design, comparison: Comparison) -> Bool {
  outcome.original() == original
    and outcome.standing() is some(standing)
    and includes(comparison, standing)
}

fn count_members(outcomes: [Outcome], original: Design, comparison: Comparison) -> Size {
  outcomes.count(outcome => is_member(outcome, original, comparison))
}

// When the customer's time limit begins. Returns none if they have no assignment, or if the
// comparison needs an exposure and they have none.
fn start(outcome: Outcome, comparison: Comparison) -> Moment? {
  assigned = try outcome.assignments.first()?.time
  if comparison is :assigned { return assigned }
  max(assigned, try outcome.periods.first()?.start())
}

fn has_acted(outcome: Outcome, comparison: Comparison, name: Str, within: Days?) -> Bool {
  since = start(outcome, comparison) else return false
  outcome.actions.any(
    action => action.name == name
      and since <= action.time
      and (comparison is :assigned or action.placement is :during(_))
      and is_in_time(action.time - since, within)
  )
}

fn is_in_time(elapsed: Duration, within: Days?) -> Bool {
  days = within else return true
  elapsed < 24h * days
}

// One design's side of a comparison, and how many of its customers took the action.
pub fn count_acted(
  outcomes: [Outcome],
  original: Design,
  comparison: Comparison,
  name: Str,
  within: Days?,
) -> Share {
  Share {
    part: outcomes.count(
      outcome => is_member(outcome, original, comparison)
        and has_acted(outcome, comparison, name, within)
    ),
    whole: count_members(outcomes, original, comparison),
  }
}

// How many of the design's assigned customers are in the comparison.
pub fn count_included(outcomes: [Outcome], original: Design, comparison: Comparison) -> Share {
  Share {
    part: count_members(outcomes, original, comparison),
    whole: count_members(outcomes, original, :assigned),
  }
}

// How many of each design's mixed customers first crossed over for this cause.
pub data CauseCount { cause: CauseCode, control: Int, trial: Int }

// Leaves out a cause that nobody has.
pub fn count_causes(outcomes: [Outcome]) -> List<CauseCount> {
  control = first_causes(outcomes, :control)
  trial = first_causes(outcomes, :trial)
  CauseCode.all
    .map(cause => CauseCount {
      cause,
      control: control.count(each => each == cause),
      trial: trial.count(each => each == cause),
    })
    .filter(count => count.control > 0 or count.trial > 0)
}

// Returns one cause for each of the design's mixed customers.
fn first_causes(outcomes: [Outcome], original: Design) -> List<CauseCode> {
  var causes = List<CauseCode>()
  for outcome in outcomes {
    if outcome.original() != original or outcome.standing() != :mixed { continue }

    crossovers = find_crossovers(original, outcome.periods)
    first = crossovers.first() else panic("a mixed customer has a crossover")
    causes.push(first.cause.code())
  }

  causes
}

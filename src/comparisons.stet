// Who is in each comparison of the two designs, and which of them acted.
import ./experiments { Design }
import ./outcomes { Outcome, Standing }
import ./shares { Share }

pub type Comparison = assigned | exposed | clean

table includes(comparison: Comparison, standing: Standing) -> Bool {
  :assigned | _                => true
  :exposed  | :clean or :mixed => true
  :clean    | :clean           => true
  _         | _                => false
}

fn is_member(outcome: Outcome, original: Design, comparison: Comparison) -> Bool {
  outcome.original() == original
    and outcome.standing() is some(standing)
    and includes(comparison, standing)
}

fn has_acted(outcome: Outcome, comparison: Comparison, name: Str) -> Bool {
  assignment = outcome.assignments.first() else return false
  outcome.actions.any(
    action => action.name == name
      and assignment.time <= action.time
      and (comparison is :assigned or action.placement is :during(_))
  )
}

// One design's side of a comparison, and how many of its customers took the action.
pub fn count_acted(
  outcomes: [Outcome],
  original: Design,
  comparison: Comparison,
  name: Str,
) -> Share {
  Share {
    part: outcomes.count(
      outcome => is_member(outcome, original, comparison) and has_acted(outcome, comparison, name)
    ),
    whole: outcomes.count(outcome => is_member(outcome, original, comparison)),
  }
}

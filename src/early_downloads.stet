// Blank downloads that a phone's slow clock may have put before the assignment that they fetched.
import ./events { Customer, Event }

pub const max_clock_lag = 60s

// Returns their number for each experiment that has any. An experiment's end makes no difference.
pub fn count_early_downloads(customers: [Customer]) -> Map<Text, Int> {
  var counts = Map<Text, Int>()
  for customer in customers {
    assigned = first_assignments(customer.events)
    for event in customer.events {
      :download(_, experiment, none) = event.what else continue
      first = assigned.get(experiment) else continue
      if event.time < first and first - event.time <= max_clock_lag { counts.increment(experiment) }
    }
  }

  counts
}

// When the customer was first assigned, in each experiment.
fn first_assignments(events: [Event]) -> Map<Text, Moment> {
  var times = Map<Text, Moment>()
  for event in events {
    if event.what is :assign(experiment, _) and not times.has(experiment) {
      times[experiment] = event.time
    }
  }

  times
}

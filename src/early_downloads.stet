// Blank downloads that a phone's slow clock may have put before the assignment that they fetched.
import ./events { Customer, Event }

pub const max_clock_lag = 60s

// Whether the event is a blank download with an assignment in the next minute, and none until then.
spec fn is_early(experiment: Text, events: [Event], event: Event) -> Bool {
  event.what is :download(_, name, none)
    and name == experiment
    and (every other in events {
      if assigns(experiment, other) { event.time < other.time }
    })
    and any other in events {
      assigns(experiment, other) and other.time - event.time <= 60s
    }
}

spec fn assigns(experiment: Text, event: Event) -> Bool {
  event.what is :assign(name, _) and name == experiment
}

spec fn total_early(experiment: Text, customers: [Customer]) -> Int {
  customers.sum(
    customer => customer.events.count(event => is_early(experiment, customer.events, event))
  )
}

// Returns their number for each experiment that has any. An experiment's end makes no difference.
pub fn count_early_downloads(customers: [Customer]) -> Map<Text, Int> {
  claim every experiment: Text {
    (result.get(experiment) else 0) == total_early(experiment, customers)
  }

  claim every _, count in result { count > 0 }

  var counts = Map<Text, Int>()
  for customer in customers { add_early_downloads(edit counts, customer) }

  counts
}

fn add_early_downloads(edit counts: Map<Text, Int>, customer: Customer) {
  claim every name: Text {
    (counts.get(name) else 0)
      == ((old counts).get(name) else 0)
        + customer.events.count(event => is_early(name, customer.events, event))
  }

  assigned = first_assignments(customer.events)
  for at, event in customer.events {
    invariant every name: Text {
      (counts.get(name) else 0)
        == ((old counts).get(name) else 0)
          + customer.events[..at].count(each => is_early(name, customer.events, each))
    }

    :download(_, experiment, none) = event.what else continue
    first = assigned.get(experiment) else continue
    if event.time < first and first - event.time <= max_clock_lag {
      counts.get_or_insert(experiment, 0) += 1
    }
  }
}

// When the customer was first assigned, in each experiment.
fn first_assignments(events: [Event]) -> Map<Str, Moment> {
  from events

  claim every experiment: Text {
    result.get(experiment) == events.first_where(event => assigns(experiment, event))?.time
  }

  var times = Map<Str, Moment>()
  for event in events {
    if event.what is :assign(experiment, _) and not times.has(experiment) {
      times[experiment] = event.time
    }
  }

  times
}

// What happened to each customer, in the order that it's replayed.
import ./experiments { Design }

pub data Event { time: Moment, what: What }

// An event, and whose it is.
pub data Entry { customer: Text, event: Event }

// A download with no design fetched whatever the customer was assigned at the time.
pub type What =
  | assign(experiment: Text, design: Design)
  | launch(device: Text)
  | download(device: Text, experiment: Text, design: Design?)
  | action(name: Text)
  | view(device: Text, screen: Text)

// Orders events that have the same time. An app fetches its settings as it starts, so that launch
// is too early to apply them. A view is last, so that it sees all that happened at its instant.
fn What.tie_rank(self) -> Int {
  match self {
    :assign(_, _) => 0
    :launch(_) => 1
    :download(_, _, _) => 2
    :action(_) => 3
    :view(_, _) => 4
  }
}

// At one instant, the order is assignments, launches, downloads, actions and views.
spec fn goes_before(a: What, b: What) -> Bool {
  match a {
    :assign(_, _) => b is not :assign(_, _)
    :launch(_) => b is :download(_, _, _) | :action(_) | :view(_, _)
    :download(_, _, _) => b is :action(_) | :view(_, _)
    :action(_) => b is :view(_, _)
    :view(_, _) => false
  }
}

pub type Customer { pub readonly id: Text, pub readonly events: List<Event> }
  claim every i in 0..@events.size, j in i..@events.size { @events[i].time <= @events[j].time }

pub fn Customer.new(take id: Text, take events: List<Event>) -> Customer {
  claim result.id == old id and is_permutation(result.events, old events)
  claim every i in 0..result.events.size, j in i..result.events.size {
    if result.events[i].time == result.events[j].time {
      not goes_before(result.events[j].what, result.events[i].what)
    }
  }

  events.sort_by(event => (event.time, event.what.tie_rank()))
  Customer { id, events }
}

// What happened to each customer, in the order that it's replayed.
import ./experiments { Design }

pub data Event { time: Moment, what: What }

// A download with no design fetched whatever the customer was assigned at the time.
pub type What =
  | assign(experiment: Text, design: Design)
  | launch(device: Text)
  | download(device: Text, experiment: Text, design: Design?)
  | action(name: Text)
  | view(device: Text, screen: Text)

// Orders events that have the same time. An app fetches its settings as it starts, so that launch
// is too early to apply them. A view is last, so that it sees all that happened at its instant.
fn What.tie_rank(self) -> Int {
  match self {
    :assign(_, _) => 0
    :launch(_) => 1
    :download(_, _, _) => 2
    :action(_) => 3
    :view(_, _) => 4
  }
}

pub type Customer { pub readonly id: Text, pub readonly events: List<Event> }
  claim every i in 0..@events.size, j in i..@events.size { @events[i].time <= @events[j].time }

pub fn Customer.new(take id: Text, take events: List<Event>) -> Customer {
  claim result.id == old id and is_permutation(result.events, old events)

  events.sort_by(event => (event.time, event.what.tie_rank()))
  Customer { id, events }
}

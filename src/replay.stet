// Replays one customer's events under one experiment, to find what each screen view showed.
import ./cache { Cache, Setting }
import ./events { Customer, Event }
import ./experiments { Design, Experiment }

pub data Assignment { time: Moment, design: Design }

// A view that showed one of the designs. It keeps the device's cache and the customer's assignment
// as they were then, which is what explains a crossover.
pub data Sighting {
  time: Moment,
  device: Text,
  design: Design,
  cache: Cache,
  assignment: Assignment?,
}

// `assignments` begins with the original one, and leaves out any that repeats the one before it.
pub data History {
  assignments: List<Assignment> = [],
  sightings: List<Sighting> = [],
  has_downloaded: Bool = false,
}

pub spec fn is_view_in(experiment: Experiment, event: Event) -> Bool {
  event.what is :view(_, screen)
    and experiment.has_screen(screen)
    and not experiment.has_ended(event.time)
}

pub spec fn is_assignment_in(experiment: Experiment, event: Event) -> Bool {
  event.what is :assign(name, _)
    and name == experiment.name
    and not experiment.has_ended(event.time)
}

pub spec fn comes_from(sighting: Sighting, event: Event) -> Bool {
  sighting.time == event.time and event.what is :view(device, _) and device == sighting.device
}

// Says that `original` is the first assignment among the events, or none if they have none.
pub spec fn is_original(experiment: Experiment, events: [Event], original: Assignment?) -> Bool {
  if events.first_where(event => is_assignment_in(experiment, event)) is some(first) {
    original is some(assignment)
      and assignment.time == first.time
      and first.what is :assign(_, design)
      and design == assignment.design
  } else {
    original is none
  }
}

pub spec fn in_time_order(sightings: [Sighting]) -> Bool {
  every i in 0..sightings.size, j in i..sightings.size { sightings[i].time <= sightings[j].time }
}

pub fn replay(experiment: Experiment, customer: Customer) -> History {
  // Only a view of one of the experiment's screens counts as seeing a design.
  claim every sighting in result.sightings {
    any event in customer.events {
      is_view_in(experiment, event) and comes_from(sighting, event)
    }
  }

  // If devices fall back on the control, no view by an assigned customer is missed.
  claim if experiment.without_setting is :control {
    every i, event in customer.events {
      if is_view_in(experiment, event)
          and customer.events[..i].any(earlier => is_assignment_in(experiment, earlier)) {
        any sighting in result.sightings { comes_from(sighting, event) }
      }
    }
  }

  claim in_time_order(result.sightings)
  claim is_original(experiment, customer.events, result.assignments.first())

  var history = History {}, caches = Map<Text, Cache>()
  for at, event in customer.events {
    invariant in_time_order(history.sightings)
    invariant every sighting in history.sightings, later in customer.events[at..] {
      sighting.time <= later.time
    }

    if experiment.has_ended(event.time) { continue }

    assignment = history.assignments.last()
    match event.what {
      :assign(name, design) => if name == experiment.name and assignment?.design != design {
        history.assignments.push(Assignment { time: event.time, design })
      }
      :download(device, name, given) => if name == experiment.name {
        // A customer who isn't assigned yet has nothing to fetch.
        design = given else assignment?.design else continue
        setting = Setting {
          design,
          downloaded: event.time,
          was_assigned: assignment?.design == design,
        }

        caches.get_or_insert(device, Cache.new()).download(experiment.takes_effect, setting)
        history.has_downloaded = true
      }
      :launch(device) => if edit caches.get(device) is some(cache) {
        cache.launch(experiment.takes_effect)
      }
      :view(device, screen) => if experiment.has_screen(screen) {
        edit cache = caches.get_or_insert(device, Cache.new())
        design = cache.view(experiment.without_setting) else continue

        // Until the experiment has reached a customer, its built-in design is just the ordinary
        // app.
        has_entered = assignment is not none or not history.sightings.is_empty()
        if cache.in_effect is none and not has_entered { continue }
        history.sightings.push(Sighting { time: event.time, device, design, cache, assignment })
      }
      :action(_) => {}
    }
  }

  history
}

// Replays one customer's events under one experiment, to find what each screen view showed.
import ./cache { Cache, Setting }
import ./events { Customer, Event }
import ./experiments { Design, Experiment }
import ./rules { Seen, is_assignment_in, is_view_in }

pub data Assignment { time: Moment, design: Design }

// A view that counts as seeing a design. It keeps the device's cache and the customer's assignment
// as they were then, which is what explains a crossover.
pub data Sighting {
  time: Moment,
  device: Text,
  design: Design,
  cache: Cache,
  assignment: Assignment?,
}

// `assignments` begins with the original one, and leaves out any that repeats the one before it.
pub data History {
  assignments: List<Assignment> = [],
  sightings: List<Sighting> = [],
  has_downloaded: Bool = false,
}

pub spec fn comes_from(sighting: Sighting, event: Event) -> Bool {
  sighting.time == event.time and event.what is :view(device, _) and device == sighting.device
}

// Says that `original` is the first assignment among the events, or none if they have none.
spec fn is_original(experiment: Experiment, events: [Event], original: Assignment?) -> Bool {
  if events.first_where(event => is_assignment_in(experiment, event)) is some(first) {
    original is some(assignment)
      and assignment.time == first.time
      and first.what is :assign(_, design)
      and design == assignment.design
  } else {
    original is none
  }
}

pub spec fn in_time_order(sightings: [Sighting]) -> Bool {
  every i in 0..sightings.size, j in i..sightings.size { sightings[i].time <= sightings[j].time }
}

pub spec fn as_seen(sighting: Sighting) -> Seen {
  Seen {
    time: sighting.time,
    device: sighting.device,
    design: sighting.design,
    assigned: sighting.assignment?.design,
    latest: sighting.cache.latest,
    in_effect: sighting.cache.in_effect,
  }
}

// Says that the cache holds what the rules give this device, after these events.
spec fn is_cache_of(experiment: Experiment, events: [Event], device: Text, cache: Cache?) -> Bool {
  cache?.latest == rules.last_download(experiment, events, device)
    and cache?.in_effect == rules.in_effect(experiment, events, device)
    and (experiment.takes_effect is not :until_first_view
      or (cache?.has_shown_setting == true)
        == (rules.first_viewed_with(experiment, events, device) is not none))
}

pub fn replay(experiment: Experiment, customer: Customer) -> History {
  // The sightings are the views that count: each once, in order, and with the design it showed.
  // Each has the assignment and the settings that there were at the time.
  claim result.sightings.map(as_seen) == rules.all_seen(experiment, customer.events)

  // Only a view of one of the experiment's screens counts as seeing a design.
  claim every sighting in result.sightings {
    any event in customer.events {
      is_view_in(experiment, event) and comes_from(sighting, event)
    }
  }

  // No view of the trial is missed, whether or not the customer is assigned. Nor is a view of a
  // downloaded control, once they're assigned or have seen the trial, or ever under `neither`.
  claim every i, event in customer.events {
    if is_view_in(experiment, event)
        and event.what is :view(device, _)
        and rules.in_effect(experiment, customer.events[..i], device) is some(setting)
        and (setting.design is :trial
          or experiment.without_setting is :neither
          or rules.is_assigned(experiment, customer.events[..i])
          or rules.saw_trial(experiment, customer.events[..i])) {
      any sighting in result.sightings {
        comes_from(sighting, event) and sighting.design == setting.design
      }
    }
  }

  // If devices fall back on the control, no view is missed once the customer is assigned or has
  // seen the trial.
  claim if experiment.without_setting is :control {
    every i, event in customer.events {
      if is_view_in(experiment, event)
          and (customer.events[..i].any(earlier => is_assignment_in(experiment, earlier))
            or rules.saw_trial(experiment, customer.events[..i])) {
        any sighting in result.sightings { comes_from(sighting, event) }
      }
    }
  }

  // Ordinary use of the app is never taken for exposure. By the time of any sighting of the
  // control, the customer had been assigned or had seen the trial.
  claim if experiment.without_setting is :control {
    every sighting in result.sightings {
      (any event in customer.events {
        is_assignment_in(experiment, event) and event.time <= sighting.time
      }) or any other in result.sightings { other.design is :trial and other.time <= sighting.time }
    }
  }

  claim in_time_order(result.sightings)
  claim is_original(experiment, customer.events, result.assignments.first())

  var history = History {}, caches = Map<Text, Cache>()
  for at, event in customer.events {
    invariant history.assignments.last()?.design
      == rules.assigned(experiment, customer.events[..at])
    invariant every device: Text {
      is_cache_of(experiment, customer.events[..at], device, caches.get(device))
    }

    invariant history.sightings.map(as_seen) == rules.all_seen(experiment, customer.events[..at])
    invariant if experiment.without_setting is :control and history.assignments.is_empty() {
      (history.sightings.size > 0) == rules.saw_trial(experiment, customer.events[..at])
    }

    invariant in_time_order(history.sightings)
    invariant every sighting in history.sightings, later in customer.events[at..] {
      sighting.time <= later.time
    }

    if experiment.has_ended(event.time) { continue }

    assignment = history.assignments.last()
    match event.what {
      :assign(name, design) => if name == experiment.name and assignment?.design != design {
        history.assignments.push(Assignment { time: event.time, design })
      }
      :download(device, name, given) => if name == experiment.name {
        // A customer who isn't assigned yet has nothing to fetch.
        design = given else assignment?.design else continue
        setting = Setting { design, downloaded: event.time, assigned: assignment?.design }
        caches.get_or_insert(device, Cache.new()).download(experiment.takes_effect, setting)
        history.has_downloaded = true
      }
      :launch(device) => if edit caches.get(device) is some(cache) {
        cache.launch(experiment.takes_effect)
      }
      :view(device, screen) => if experiment.has_screen(screen) {
        edit cache = caches.get_or_insert(device, Cache.new())
        design = cache.view(experiment.without_setting) else continue

        // Where the control is the everyday app, viewing it is ordinary use until the customer is
        // assigned or sees the trial.
        is_everyday = design is :control and experiment.without_setting is :control
        has_entered = assignment is not none or not history.sightings.is_empty()
        if is_everyday and not has_entered { continue }
        history.sightings.push(Sighting { time: event.time, device, design, cache, assignment })
      }
      :action(_) => {}
    }
  }

  history
}

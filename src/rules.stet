// What each view showed, by the experiment's rules. Only claims use these. They look back through
// one customer's events and keep no cache, so that a slip in the replay can't also be a slip here.
import ./cache { Setting }
import ./events { Event }
import ./experiments { Design, Experiment }

pub spec fn is_running(experiment: Experiment, time: Moment) -> Bool {
  if experiment.ends is some(end) { time < end } else { true }
}

pub spec fn is_view_in(experiment: Experiment, event: Event) -> Bool {
  event.what is :view(_, screen)
    and experiment.screens.any(name => name == screen)
    and is_running(experiment, event.time)
}

pub spec fn is_assignment_in(experiment: Experiment, event: Event) -> Bool {
  event.what is :assign(name, _) and name == experiment.name and is_running(experiment, event.time)
}

pub spec fn is_action_in(experiment: Experiment, event: Event) -> Bool {
  event.what is :action(action)
    and experiment.actions.any(name => name == action)
    and is_running(experiment, event.time)
}

pub spec fn is_on(device: Text, event: Event) -> Bool {
  match event.what {
    :launch(other) | :download(other, _, _) | :view(other, _) => other == device
    :assign(_, _) | :action(_) => false
  }
}

// The customer's assignment, after these events.
pub spec fn assigned(experiment: Experiment, events: [Event]) -> Design? {
  claim (result is not none) == is_assigned(experiment, events)

  last = events.last() else return none
  if is_assignment_in(experiment, last) and last.what is :assign(_, design) { return design }
  assigned(experiment, events[..events.size - 1])
}

// The last setting that the device downloaded. A blank download fetches the assignment, if any.
pub spec fn last_download(experiment: Experiment, events: [Event], device: Text) -> Setting? {
  last = events.last() else return none
  earlier = events[..events.size - 1]
  assignment = assigned(experiment, earlier)
  if is_on(device, last)
      and is_running(experiment, last.time)
      and last.what is :download(_, name, given)
      and name == experiment.name
      and (given else assignment) is some(design) {
    return Setting { design, downloaded: last.time, assigned: assignment }
  }

  last_download(experiment, earlier, device)
}

// The last setting that the device downloaded before its last launch.
pub spec fn launched_with(experiment: Experiment, events: [Event], device: Text) -> Setting? {
  last = events.last() else return none
  earlier = events[..events.size - 1]
  if is_on(device, last) and last.what is :launch(_) and is_running(experiment, last.time) {
    return last_download(experiment, earlier, device)
  }

  launched_with(experiment, earlier, device)
}

// The device's last download, as of its first view that had one.
pub spec fn first_viewed_with(experiment: Experiment, events: [Event], device: Text) -> Setting? {
  last = events.last() else return none
  earlier = events[..events.size - 1]
  if first_viewed_with(experiment, earlier, device) is some(setting) { return setting }
  if is_on(device, last) and is_view_in(experiment, last) {
    return last_download(experiment, earlier, device)
  }

  none
}

// The setting that decides what the device shows, after these events.
pub spec fn in_effect(experiment: Experiment, events: [Event], device: Text) -> Setting? {
  match experiment.takes_effect {
    :immediately => last_download(experiment, events, device)
    :next_launch => launched_with(experiment, events, device)
    :until_first_view =>
      first_viewed_with(experiment, events, device) else last_download(experiment, events, device)
  }
}

// Whether the customer has seen the trial, on any device.
pub spec fn saw_trial(experiment: Experiment, events: [Event]) -> Bool {
  last = events.last() else return false
  earlier = events[..events.size - 1]
  saw_trial(experiment, earlier)
    or (is_view_in(experiment, last)
      and last.what is :view(device, _)
      and in_effect(experiment, earlier, device)?.design == :trial)
}

// The design that `event` showed, if it's a view that counts as seeing one.
pub spec fn shown(experiment: Experiment, earlier: [Event], event: Event) -> Design? {
  :view(device, _) = event.what else return none
  if not is_view_in(experiment, event) { return none }
  downloaded = in_effect(experiment, earlier, device)?.design
  if experiment.without_setting is :neither or downloaded == :trial { return downloaded }
  has_entered = assigned(experiment, earlier) is not none or saw_trial(experiment, earlier)
  if has_entered { :control } else { none }
}

// A view, with the customer's assignment and the device's settings at the time.
pub spec data Seen {
  time: Moment,
  device: Text,
  design: Design,
  assigned: Design?,
  latest: Setting?,
  in_effect: Setting?,
}

// Each view that counts, in order.
pub spec fn all_seen(experiment: Experiment, events: [Event]) -> [Seen] {
  last = events.last() else return []
  earlier = events[..events.size - 1]
  if shown(experiment, earlier, last) is some(design) and last.what is :view(device, _) {
    seen = Seen {
      time: last.time,
      device,
      design,
      assigned: assigned(experiment, earlier),
      latest: last_download(experiment, earlier, device),
      in_effect: in_effect(experiment, earlier, device),
    }

    return all_seen(experiment, earlier) + [seen]
  }

  all_seen(experiment, earlier)
}

// The first view, and each that showed a different design from the one before it.
pub spec fn changes(views: [Seen]) -> [Seen] {
  last = views.last() else return []
  earlier = views[..views.size - 1]
  if earlier.last()?.design == last.design { changes(earlier) } else { changes(earlier) + [last] }
}

pub spec fn saw(experiment: Experiment, events: [Event], design: Design) -> Bool {
  all_seen(experiment, events).any(seen => seen.design == design)
}

pub spec fn last_seen_before(experiment: Experiment, events: [Event], time: Moment) -> Design? {
  all_seen(experiment, events).last_where(seen => seen.time < time)?.design
}

pub spec fn is_assigned(experiment: Experiment, events: [Event]) -> Bool {
  events.any(event => is_assignment_in(experiment, event))
}

// Whether the customer belongs in the results.
pub spec fn takes_part(experiment: Experiment, events: [Event]) -> Bool {
  is_assigned(experiment, events) or all_seen(experiment, events).size > 0
}

// The events that may affect a device: its own, and the assignments that its blank downloads fetch.
pub spec fn own_events(events: [Event], device: Text) -> [Event] {
  events.filter(event => is_on(device, event) or event.what is :assign(_, _))
}

// Nothing that happens on another device changes what this one has downloaded, or has in effect.
pub proof fn other_devices_are_ignored(experiment: Experiment, events: [Event], device: Text) {
  spec own = own_events(events, device)
  claim last_download(experiment, events, device) == last_download(experiment, own, device)
  claim in_effect(experiment, events, device) == in_effect(experiment, own, device)

  same_without_others(experiment, events, device)
}

proof fn same_without_others(experiment: Experiment, events: [Event], device: Text) {
  spec own = own_events(events, device)
  claim assigned(experiment, events) == assigned(experiment, own)
    and last_download(experiment, events, device) == last_download(experiment, own, device)
    and launched_with(experiment, events, device) == launched_with(experiment, own, device)
    and first_viewed_with(experiment, events, device) == first_viewed_with(experiment, own, device)

  if events.size > 0 {
    same_without_others(experiment, events[..events.size - 1], device)
  }
}

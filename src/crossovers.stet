// Finds each change in the design that a customer saw, and why it happened.
import ./experiments { Design }
import ./periods { Period }
import ./replay { Sighting }

// The first three are moves to the design that the customer is assigned at the time. The rest are
// ways for a device to show a design that they aren't.
pub type Cause =
  | new_assignment(assigned: Moment)
  | caught_up
  | other_device(previous: Text)
  | held_back(downloaded: Moment)
  | no_setting
  | old_setting(assigned: Moment)
  | wrong_download
  | not_assigned

// A cause without its details, as the JSON names it. --compare lists them in this order, which is
// also README.md's.
pub type CauseCode =
  | new_assignment
  | caught_up
  | other_device
  | held_back
  | no_setting
  | old_setting
  | wrong_download
  | not_assigned

pub fn Cause.code(self) -> CauseCode {
  match self {
    :new_assignment(_) => :new_assignment
    :caught_up => :caught_up
    :other_device(_) => :other_device
    :held_back(_) => :held_back
    :no_setting => :no_setting
    :old_setting(_) => :old_setting
    :wrong_download => :wrong_download
    :not_assigned => :not_assigned
  }
}

// `period` is the index of the exposure period that the crossover begins.
pub data Crossover { period: Size, cause: Cause }

// Says that what the cause tells the reader about the start of this period is true.
pub spec fn is_true_of(cause: Cause, periods: [Period], index: Int) -> Bool {
  view = periods.get(index)?.first else return false
  assignment = view.assignment else return cause is :not_assigned
  previous = periods.get(index - 1)
  shows_assigned = view.design == assignment.design
  match cause {
    :new_assignment(time) => shows_assigned
      and time == assignment.time
      and previous?.first.assignment?.design != assignment.design
    :other_device(device) =>
      shows_assigned and previous?.last.device == device and device != view.device
    :caught_up => shows_assigned and previous?.last.device == view.device
    :not_assigned => false
    :held_back(time) => not shows_assigned
      and view.cache.latest is some(latest)
      and latest.design == assignment.design
      and latest.downloaded == time
    :no_setting => not shows_assigned and view.cache.in_effect is none
    // The customer has been given this assignment since the download.
    :old_setting(time) => not shows_assigned
      and time == assignment.time
      and view.cache.in_effect is some(setting)
      and setting.assigned != assignment.design
    // A download is only blamed if the customer was assigned the other design when it was made.
    :wrong_download => not shows_assigned
      and view.cache.in_effect is some(setting)
      and setting.assigned == view.design.other()
  }
}

// A first period is a crossover too, if it shows the design that wasn't originally assigned.
pub fn find_crossovers(original: Design?, periods: [Period]) -> List<Crossover> {
  claim every crossover in result { crossover.period < periods.size }
  claim every i in 1..periods.size {
    any crossover in result { crossover.period == i }
  }

  claim every i, period in periods {
    if original is some(design) and period.design() != design {
      any crossover in result { crossover.period == i }
    }
  }

  // None is made up, or listed twice.
  claim every crossover in result {
    crossover.period > 0 or original == periods[0].design().other()
  }

  claim every i in 1..result.size { result[i - 1].period < result[i].period }

  // No explanation is false.
  claim every crossover in result { is_true_of(crossover.cause, periods, crossover.period) }

  var crossovers = List<Crossover>()
  for index, period in periods {
    if index > 0 or (original is some(design) and design != period.design()) {
      crossovers.push(Crossover {
        period: index,
        cause: cause_of(period.first, periods.get(index - 1)),
      })
    }
  }

  crossovers
}

fn cause_of(sighting: Sighting, previous: read Period?) -> Cause {
  assignment = sighting.assignment else return :not_assigned
  if sighting.design != assignment.design {
    if sighting.cache.latest is some(latest) and latest.design == assignment.design {
      return :held_back(latest.downloaded)
    }

    setting = sighting.cache.in_effect else return :no_setting
    if setting.assigned == assignment.design { return :wrong_download }
    return :old_setting(assignment.time)
  }

  // If the assignment was the same when the last period began, then that period was the exception.
  if previous is some(period) and period.first.assignment?.design == assignment.design {
    return if period.last.device == sighting.device {
      :caught_up
    } else {
      :other_device(period.last.device)
    }
  }

  :new_assignment(assignment.time)
}

// Joins sightings into exposure periods, and finds the period that an action belongs to.
import ./experiments { Design }
import ./replay { Sighting, as_seen, in_time_order }
import ./rules

// A run of views of one design, on any of the customer's devices. It lasts until the next begins.
pub data Period { first: Sighting, last: Sighting, views: Int }

pub fn Period.design(self) -> Design { @first.design }

pub fn Period.start(self) -> Moment { @first.time }

// The last period lasts as long as the experiment does.
pub fn period_end(periods: [Period], index: Size, experiment_end: Moment?) -> Moment? {
  periods.get(index + 1)?.start() else experiment_end
}

pub spec fn start_in_order(periods: [Period]) -> Bool {
  every i in 0..periods.size, j in i..periods.size { periods[i].start() <= periods[j].start() }
}

pub fn join_sightings(sightings: [Sighting]) -> List<Period> {
  proved require in_time_order(sightings)

  claim every period in result { sightings.has(period.first) }
  claim every sighting in sightings {
    any period in result {
      period.design() == sighting.design and period.start() <= sighting.time
    }
  }

  claim every i in 1..result.size { result[i - 1].design() != result[i].design() }
  claim start_in_order(result)

  // At any time, the latest period has the design of the latest sighting.
  claim every time: Moment {
    result.last_where(period => period.start() < time)?.design()
      == sightings.last_where(sighting => sighting.time < time)?.design
  }

  // Each change of design begins a period, even if several are at one instant.
  claim result.map(period => as_seen(period.first)) == rules.changes(sightings.map(as_seen))

  var periods = List<Period>()
  for at, sighting in sightings {
    invariant periods.last()?.design() == sightings[..at].last()?.design
    invariant every period in periods, later in sightings[at..] { period.start() <= later.time }

    if edit periods.last() is some(period) and period.design() == sighting.design {
      period.last = sighting
      period.views += 1
    } else {
      periods.push(Period { first: sighting, last: sighting, views: 1 })
    }
  }

  periods
}

// Returns the index of the last period that began strictly before `time`. When an action and a view
// have the same time, nothing shows that the view came first.
pub fn period_before(periods: [Period], time: Moment) -> Size? {
  proved require start_in_order(periods)

  claim if result is some(index) { index < periods.size and periods[index].start() < time }
  claim every i, period in periods {
    if period.start() < time { result is some(index) and i <= index }
  }

  begun = periods.partition_point(period => period.start() < time)
  if begun == 0 { none } else { begun - 1 }
}

import ./replay { replay }
import ./samples { customer, form, second }

// The phone shows the trial, and the tablet has no setting.
fn periods_of(views: Str) -> List<Period> {
  join_sightings(replay(form(), customer("assign new, +download phone, {views}")).sightings)
}

test "a period lasts until the other design is seen" {
  periods = periods_of("view phone, view phone, view tablet, view laptop, view tablet, view phone")
  expect periods.map(period => (period.design(), period.start(), period.last.time, period.views))
    == [
      (:trial, second(2), second(3), 2),
      (:control, second(4), second(6), 3),
      (:trial, second(7), second(7), 1),
    ]
}

test "a time belongs to the last period that began before it" {
  periods = periods_of("view phone, view tablet")
  expect period_before(periods, second(2)) is none
  expect period_before(periods, second(2) + 1us) == 0
  expect period_before(periods, second(3)) == 0
  expect period_before(periods, second(4_000_000_000)) == 1
  expect period_before([], second(1)) is none
}

test "both designs at one instant make two periods" {
  periods = periods_of("view phone, +view tablet")
  expect periods.map(period => period.design()) == [:trial, :control]
  expect period_before(periods, second(2)) is none and period_before(periods, second(3)) == 1
}

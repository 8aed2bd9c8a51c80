import ./samples { customer, form, second }

test "actions appear inside the periods that they're credited to" {
  script = "send, assign new, cancel, view tablet, download phone, view laptop, send, view phone, "
    + "+cancel, send, assign old"
  expect timeline(form(), Outcome.new(form(), customer(script))).replace("1970-01-01T00:00", "")
    == """
      == form: old (control) or new (trial)
      A setting takes effect as soon as it's downloaded.

      ann: originally new, mixed, saw both designs
        :02Z assigned new
        :10Z assigned old

      Before any assignment
        :01Z send

      Before seeing either design
        :03Z cancel

      Exposed to old from :04Z to :08Z
        2 views, the first on tablet and the last on laptop at :06Z
        Crossover: was assigned new, but tablet had no setting in effect
        :07Z send
        :08Z cancel

      Exposed to new from :08Z on
        1 view, on phone
        Crossover: moved from laptop, which showed old, to phone, which used its download of :05Z
        :09Z send

      """
}

test "the last period ends with the experiment" {
  experiment = Experiment { ..form(), ends: second(9) }
  expect timeline(experiment, Outcome.new(experiment, customer("assign old, view phone")))
    .contains("Exposed to old from 1970-01-01T00:00:02Z to 1970-01-01T00:00:09Z\n")
}

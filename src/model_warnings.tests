// The warnings about damaged logs, worked out slowly from a sample's rows. They go by all of the
// rows, so these look at neither the experiment's end nor a list of accounts.
import ./samples { Sample }

// The events that an experiment needs and has no row of.
pub fn missing_events(sample: Sample, experiment: Str) -> List<Text> {
  var missing = List<Text>()
  for event in ["assign", "download"] {
    if not sample.rows.any(row => row.event == event and row.name == experiment) {
      missing.push(event)
    }
  }

  if sample.terms.rule is :next_launch and not sample.rows.any(row => row.event == "launch") {
    missing.push("launch")
  }

  missing
}

// The blank downloads that have an assignment in the next minute, and none until then.
pub fn early_downloads_in(sample: Sample, experiment: Str) -> Int {
  rows = sample.rows.filter(row => row.name == experiment)
  rows.count(download => {
    assignments = rows.filter(row => row.event == "assign" and row.customer == download.customer)
    download.event == "download"
      and download.design == ""
      and assignments.all(row => row.at > download.at)
      and assignments.any(row => row.at <= download.at + 60)
  })
}

// What the tests of the whole command share. Those are in main.tests and the main_*.tests files,
// and run the real main on a simulated machine.
import json
import server/scenarios { CommandResult, write_file }
import ./experiments { Experiment }
import ./main
import ./samples { Sample, form, header }

pub const example_experiments: [u8] = embed "../example/experiments.json"
pub const example_events: [u8] = embed "../example/events.csv"
pub const example_report: [u8] = embed "../example/report.txt"

// The machine starts with the example's experiments in e.json, and its log in log.csv.
pub fn with_tool(scene: fn()) {
  files = [("e.json", example_experiments), ("log.csv", example_events)]
  scenarios.run(main.main, autostart: false, files: files, scene)
}

pub fn printed(text: [u8]) -> CommandResult { CommandResult { stdout: text.utf8_lossy() } }

pub fn refused(exit_code: u8, message: Str) -> CommandResult {
  CommandResult { exit_code, stderr: "exposure: {message}\n" }
}

pub fn example() -> Experiment { experiments.parse(example_experiments.utf8_lossy())[0] }

// The lines of the example's log, beginning with its header.
pub fn example_lines() -> List<Text> { example_events.utf8_lossy().lines().map(line => Text(line)) }

// The example's log, filtered by hand to leave out the rows of these customers or events.
pub fn example_log_without(cells: [Str]) -> Text {
  example_lines().filter(line => not cells.any(cell => line.contains(",{cell},"))).join("\n")
}

pub fn small_form() -> Experiment { Experiment { ..form(), screens: ["pay"], actions: ["send"] } }

// Under the small form, ann is clean and there are no warnings. More rows can be added to it.
pub const log_of_ann = """
  time,customer,device,event,name,design
  2027-01-04T08:00:00Z,ann,,assign,form,new
  2027-01-04T09:00:00Z,ann,phone,download,form,
  2027-01-04T10:00:00Z,ann,phone,view,pay,
  2027-01-04T11:00:00Z,ann,,action,send,

  """

// Writes x.json.
pub fn write_experiments(described: List<Experiment>) {
  write_file("x.json", json.encode(described))
}

// Writes the sample's logs and two experiments, and returns the command that reads them.
pub fn write_sample(sample: Sample) -> Text {
  // The logo comes first, and has the same screens, so it mustn't use up the form's events.
  write_experiments([Experiment { ..sample.experiment(), name: "logo" }, sample.experiment()])
  write_file("empty.csv", header)
  var command = "x.json empty.csv"
  for n, file in sample.files() {
    write_file("{n}.csv", file)
    command += " {n}.csv"
  }

  command
}

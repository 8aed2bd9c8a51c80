// A slow model that keeps no state: for each view and action, it searches back through the rows.
// It uses none of the program's logic. model_text.tests, model_json.tests and model_compare.tests
// compare each kind of output with it, and main.tests and main_exclude.tests the whole command.
import ./experiments { Fallback, Rule }
import ./samples { Sample, SampleRow }

const tie_order = ["assign", "launch", "download", "action", "view"]

// One customer's rows, in order. Functions take and return positions in it.
pub data Model { rows: List<SampleRow>, rule: Rule, fallback: Fallback }

pub fn Model.new(sample: Sample, customer: Str) -> Model {
  from sample

  rows = sample.rows
    .filter(row => row.customer == customer and (not sample.terms.has_end or row.at < 20))
    .sorted_by(row => (row.at, tie_order.find(row.event) else panic("that isn't an event")))
  Model { rows, rule: sample.terms.rule, fallback: sample.terms.fallback }
}

pub fn Model.last_before(self, end: Int, matches: fn(Int) -> Bool) -> Int? {
  for i in reverse 0..end {
    if matches(i) { return i }
  }

  none
}

// The designs are "old", "new", or "" for none.
pub fn Model.assigned(self, at: Int) -> Str {
  @rows[..at].last_where(row => row.event == "assign" and row.name == "form")?.design else ""
}

pub fn Model.fetched(self, at: Int) -> Str {
  row = @rows[at]
  if row.event != "download" or row.name != "form" { return "" }
  if row.design == "" { @assigned(at) } else { row.design }
}

pub fn Model.last_download(self, at: Int) -> Int? {
  @last_before(at, i => @rows[i].device == @rows[at].device and @fetched(i) != "")
}

fn Model.is_view(self, at: Int) -> Bool { @rows[at].event == "view" and @rows[at].name != "home" }

pub fn Model.download_in_effect(self, view: Int) -> Int? {
  device = @rows[view].device
  match @rule {
    :immediately => @last_download(view)
    :next_launch => @last_download(
      try @last_before(view, i => @rows[i].event == "launch" and @rows[i].device == device)
    )
    :until_first_view => {
      for i in 0..=view {
        if @is_view(i) and @rows[i].device == device and @last_download(i) is some(first) {
          return first
        }
      }

      none
    }
  }
}

// What was on the screen, whether or not the view counts.
fn Model.on_screen(self, at: Int) -> Str {
  if not @is_view(at) { return "" }
  if @download_in_effect(at) is some(download) { return @fetched(download) }
  if @fallback is :control { "old" } else { "" }
}

pub fn Model.shown(self, at: Int) -> Str {
  if @fallback is :neither or @on_screen(at) != "old" { return @on_screen(at) }
  saw_trial = @last_before(at, i => @on_screen(i) == "new") is not none
  if @assigned(at) != "" or saw_trial { "old" } else { "" }
}

pub fn Model.last_sighting(self, at: Int) -> Int? { @last_before(at, i => @shown(i) != "") }

pub fn Model.last_seen(self, at: Int) -> Str { @shown(@last_sighting(at) else return "") }

// Whether what a cause tells the reader really happened.
pub fn Model.bears_out(self, cause: Str, view: Int) -> Bool {
  assigned = @assigned(view)
  matches = @shown(view) == assigned
  differs = assigned != "" and not matches
  setting = @download_in_effect(view)
  previous = @last_sighting(view)
  match cause {
    "new_assignment" => matches
      and @last_before(
        view,
        i => @assigned(i) != assigned and (@assigned(i) != "" or @shown(i) != ""),
      ) is not none
    "other_device" => matches and previous is some(i) and @rows[i].device != @rows[view].device
    "caught_up" => matches and previous is some(i) and @rows[i].device == @rows[view].device
    "not_assigned" => assigned == ""
    "held_back" => differs and @last_download(view) is some(i) and @fetched(i) == assigned
    "no_setting" => differs and setting is none
    "old_setting" =>
      differs and setting is some(i) and (@assigned(i) == "" or @fetched(i) == @assigned(i))
    "wrong_download" =>
      differs and setting is some(i) and @assigned(i) != "" and @fetched(i) != @assigned(i)
    else => false
  }
}

pub fn Model.original(self) -> Str {
  @rows.first_where(row => row.event == "assign" and row.name == "form")?.design else ""
}

pub fn Model.sightings(self) -> List<Int> { @positions(i => @shown(i) != "") }

pub fn Model.group(self) -> Str {
  if @original() == "" { return "" }
  if @sightings().is_empty() { return "unexposed" }
  if @sightings().any(i => @shown(i) != @original()) { "mixed" } else { "clean" }
}

pub fn Model.positions(self, matches: fn(Int) -> Bool) -> List<Int> {
  List.filled_by(@rows.size, i => Int(i)).filter(matches)
}

pub fn Model.saw_both(self) -> Bool {
  ["old", "new"].all(design => @sightings().any(i => @shown(i) == design))
}

pub fn Model.has_downloaded(self) -> Bool { not @positions(i => @fetched(i) != "").is_empty() }

// The assignments that changed something.
pub fn Model.assignments(self) -> List<Int> { @positions(i => @assigned(i + 1) != @assigned(i)) }

pub fn Model.period_starts(self) -> List<Int> {
  @sightings().filter(i => @shown(i) != @last_seen(i))
}

pub fn Model.crossovers(self) -> List<Int> {
  @period_starts()
    .filter(i => @last_seen(i) != "" or (@original() != "" and @shown(i) != @original()))
}

// Where several causes are borne out, this is the one that's given.
pub fn Model.cause(self, view: Int) -> Str {
  if @assigned(view) != @shown(view) {
    return ["not_assigned", "held_back", "no_setting", "old_setting", "wrong_download"].first_where(
      cause => @bears_out(cause, view)
    ) else panic("no cause fits")
  }

  previous_start = @period_starts().last_where(i => i < view) else return "new_assignment"
  if @assigned(previous_start) != @assigned(view) { return "new_assignment" }
  if @bears_out("caught_up", view) { "caught_up" } else { "other_device" }
}

pub fn Model.actions(self) -> List<Int> {
  @positions(i => @rows[i].event == "action" and @rows[i].name != "sign_out")
}

pub fn Model.placement(self, action: Int) -> Str {
  if @last_seen(action) != "" { return "during" }
  if @assigned(action) != "" { "before_exposure" } else { "before_assignment" }
}

// The customers who belong in the results.
pub fn models_of(sample: Sample) -> List<Model> {
  ["ann", "bob", "cy"]
    .map(id => Model.new(sample, id))
    .filter(model => model.original() != "" or not model.sightings().is_empty())
}

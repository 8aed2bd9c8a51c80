type Step = download(Design) | launch | view

// Returns what each view showed.
fn shown(rule: Rule, steps: [Step], fallback: Fallback = :control) -> Text {
  var cache = Cache.new(), seen = List<Text>()
  for step in steps {
    match step {
      :download(design) =>
        cache.download(rule, Setting { design, downloaded: Moment.epoch(), assigned: design })
      :launch => cache.launch(rule)
      :view => seen.push(cache.view(fallback)?.name else "neither")
    }
  }

  seen.join(" ")
}

const switched_and_back: List<Step> = [
  :view,
  :download(:trial),
  :view,
  :launch,
  :view,
  :download(:control),
  :view,
  :launch,
  :view,
]

test "the same history shows different designs under each rule" {
  expect shown(:immediately, switched_and_back) == "control trial trial control control"
  expect shown(:next_launch, switched_and_back) == "control control trial trial control"
  expect shown(:until_first_view, switched_and_back) == "control trial trial trial trial"
}

test "a setting that's replaced before it's shown is never seen" {
  expect shown(each(Rule.all), [:download(:trial), :download(:control), :launch, :view])
    == "control"
}

test "a device with no setting can show neither design" {
  expect shown(each(Rule.all), [:launch, :view], :neither) == "neither"
}

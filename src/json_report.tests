import ./outcomes { rebuild }
import ./samples { customer, form, second }

test "the JSON has the totals, and each customer's periods, crossovers and actions" {
  experiment = Experiment { ..form(), ends: second(9) }
  outcomes = rebuild(experiment, [
    customer("send, assign new, cancel, view phone, download phone, view phone, send", "ann"),
    customer("download phone new, view phone", "bob"),
  ])
  expected = [
    `{"experiment":"form","totals":[`,
    `{"design":"old","assigned":0,"clean":0,"mixed":0,"unexposed":0},`,
    `{"design":"new","assigned":1,"clean":0,"mixed":1,"unexposed":0}],"customers":[`,
    `{"customer":"ann","original":"new","group":"mixed","saw_both":true,`,
    `"assignments":[{"time":":02Z","design":"new"}],"periods":[`,
    `{"design":"old","start":":04Z","end":":06Z","views":1},`,
    `{"design":"new","start":":06Z","end":":09Z","views":1}],"crossovers":[`,
    `{"time":":04Z","device":"phone","design":"old","cause":"no_setting",`,
    `"explanation":"was assigned new, but phone had no setting in effect"},`,
    `{"time":":06Z","device":"phone","design":"new","cause":"caught_up",`,
    `"explanation":"phone caught up with the assignment, using its download of :05Z"}],"actions":[`,
    `{"time":":01Z","name":"send","placement":"before_assignment","period":null,"design":null},`,
    `{"time":":03Z","name":"cancel","placement":"before_exposure","period":null,"design":null},`,
    `{"time":":07Z","name":"send","placement":"during","period":1,"design":"new"}]},`,
    `{"customer":"bob","original":null,"group":null,"saw_both":false,"assignments":[],`,
    `"periods":[{"design":"new","start":":02Z","end":":09Z","views":1}],`,
    `"crossovers":[],"actions":[]}]}`,
  ]
  expect json_report(experiment, outcomes).replace("1970-01-01T00:00", "").replace(".000", "")
    == expected.join("") + "\n"
}

// What the tests share.
import ./experiments { Experiment, Rule }

pub const header = "time,customer,device,event,name,design\n"

pub fn form(takes_effect: Rule = :immediately) -> Experiment {
  Experiment {
    name: "form",
    control: "old",
    trial: "new",
    takes_effect,
    screens: ["pay", "review"],
    actions: ["send", "cancel"],
  }
}

pub fn second(count: Int) -> Moment { Moment.from_seconds(count) }

// What the tests share.
import ./events { Customer, Event, What }
import ./experiments { Design, Experiment, Rule }

pub const header = "time,customer,device,event,name,design\n"

pub fn form(takes_effect: Rule = :immediately) -> Experiment {
  Experiment {
    name: "form",
    control: "old",
    trial: "new",
    takes_effect,
    screens: ["pay", "review"],
    actions: ["send", "cancel"],
  }
}

pub fn second(count: Int) -> Moment { Moment.from_seconds(count) }

// Reads steps such as "assign new, download phone, launch phone, view phone, send", which happen
// at seconds 1, 2, 3 and so on. A step that begins with "+" has the same time as the one before.
pub fn customer(script: Str, id: Str = "ann") -> Customer {
  var events = List<Event>(), now = 0
  for step in script.split(',') {
    if not step.trim().starts_with("+") { now += 1 }
    what: What = match step.trim().trim_prefix("+").words().list() {
      ["assign", name] => :assign("form", design(name))
      ["download", device] => :download(device, "form", none)
      ["download", device, name] => :download(device, "form", design(name))
      ["launch", device] => :launch(device)
      ["view", device] => :view(device, "pay")
      ["view", device, screen] => :view(device, screen)
      [action] => :action(action)
      else => panic("that isn't a step")
    }

    events.push(Event { time: second(now), what })
  }

  Customer.new(id, events)
}

fn design(name: Str) -> Design { form().design_named(name) else panic("that isn't a design") }

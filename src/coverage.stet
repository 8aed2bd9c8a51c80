// Which names and kinds of row the logs have between them, whoever's and whenever.
import ./events { Entry, What }

pub type Coverage {
  pub readonly viewed_screens: Set<Text> = Set(),
  pub readonly taken_actions: Set<Text> = Set(),
  pub readonly assigned_experiments: Set<Text> = Set(),
  pub readonly downloaded_experiments: Set<Text> = Set(),
  pub readonly has_launch: Bool = false,
  // How many rows were left out, for each experiment that the experiments file doesn't have.
  pub readonly unknown_experiments: Map<Text, Int> = Map(),
}

// Says that an action has been taken just when one of the entries names it. The same goes for an
// experiment's assignments and downloads, and for launches.
pub spec fn Coverage.is_exact_for(self, entries: [Entry]) -> Bool {
  (every name: Text {
    @taken_actions.has(name) == entries.any(entry => entry.event.what == :action(name))
  })
    and (every name: Text {
      @assigned_experiments.has(name)
        == entries.any(entry => entry.event.what is :assign(experiment, _) and experiment == name)
    })
    and (every name: Text {
      @downloaded_experiments.has(name) == entries.any(
        entry => entry.event.what is :download(_, experiment, _) and experiment == name
      )
    })
    and @has_launch == entries.any(entry => entry.event.what is :launch(_))
}

pub fn Coverage.new() -> Coverage { Coverage {} }

pub fn Coverage.add(edit self, what: What) {
  match what {
    :assign(experiment, _) => @assigned_experiments.add(experiment)
    :download(_, experiment, _) => @downloaded_experiments.add(experiment)
    :launch(_) => @has_launch = true
    :view(_, screen) => @viewed_screens.add(screen)
    :action(name) => @taken_actions.add(name)
  }
}

pub fn Coverage.add_unknown(edit self, experiment: Str) {
  @unknown_experiments.get_or_insert(experiment, 0) += 1
}

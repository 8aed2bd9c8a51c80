// One device's settings for one experiment, and the rules for when a change takes effect.
import ./experiments { Design, Fallback, Rule }

// `assigned` is the customer's assignment when it was downloaded, if they had one.
pub data Setting { design: Design, downloaded: Moment, assigned: Design? }

pub type Cache {
  pub readonly latest: Setting? = none,
  pub readonly in_effect: Setting? = none,
  pub readonly has_shown_setting: Bool = false,
}

pub fn Cache.new() -> Cache { Cache {} }

pub fn Cache.download(edit self, rule: Rule, setting: Setting) {
  claim @latest == setting and @has_shown_setting == old @has_shown_setting
  claim if rule is :immediately { @in_effect == setting }
  claim if rule is :next_launch { @in_effect == old @in_effect }
  claim if rule is :until_first_view {
    if @has_shown_setting { @in_effect == old @in_effect } else { @in_effect == setting }
  }

  @latest = setting
  applies_now = match rule {
    :immediately => true
    :next_launch => false
    :until_first_view => not @has_shown_setting
  }

  if applies_now { @in_effect = setting }
}

pub fn Cache.launch(edit self, rule: Rule) {
  claim @latest == old @latest and @has_shown_setting == old @has_shown_setting
  claim @in_effect == if rule is :next_launch { @latest } else { old @in_effect }

  if rule is :next_launch { @in_effect = @latest }
}

// Returns the design that a view of the experiment's screen shows, or none if it shows neither.
pub fn Cache.view(edit self, fallback: Fallback) -> Design? {
  claim @latest == old @latest and @in_effect == old @in_effect
  claim @has_shown_setting == (old @has_shown_setting or @in_effect is not none)
  claim if @in_effect is some(setting) { result == setting.design }
  claim if @in_effect is none {
    if fallback is :control { result == :control } else { result is none }
  }

  if @in_effect is some(setting) {
    @has_shown_setting = true
    return setting.design
  }

  match fallback {
    :control => :control
    :neither => none
  }
}

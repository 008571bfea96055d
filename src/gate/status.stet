// Decides the state in which a report lists each terminal. report.stet has the words for them.
part of gate

pub type Status =
  | downloading
  | ready
  | waiting(Reason)
  | failed(Failure)  // One that returned with no try left has no cause, and is `waiting(:failed)`.
  | offline(is_updated: Bool)

// For a terminal that's online, this is what it would be told if it repeated its last check-in.
pub fn Gate.status_of(self, id: Str) -> Status {
  // No other is shown as ready or up to date, or is judged by what it last said of itself.
  claim @is_online(id)
    or result is :offline(_) | :failed(_)
    or result is :waiting(:no_update | :installing | :observing | :awaiting_sales | :failed)

  terminal = @fleet.terminals[id]
  decision: Decision = if terminal.fresh_reading(@plan, @now.uptime) is not none {
    @decide(id)
  } else if @reason_that_outlasts_silence(id, terminal) is some(reason) {
    :wait(reason)
  } else {
    // An update that kills terminals mustn't be lost among ordinary outages.
    return :offline(is_updated: @plan.updates.get(terminal.model)?.version == terminal.version)
  }

  match decision {
    :download if @slots.holders.has(id) => :downloading
    :download | :install => :ready
    :wait(:failed) if @failure_of(id, terminal) is some(failure) => :failed(failure)
    :wait(reason) => :waiting(reason)
  }
}

// Silence is expected of a terminal that may be installing, and says less than that one is being
// observed or has failed.
fn Gate.reason_that_outlasts_silence(self, id: Str, terminal: Terminal) -> Reason? {
  reason: Reason = if @rollouts.get(terminal.model) is some(rollout) {
    try why_update_is_not_due(id, terminal, rollout)
  } else {
    :no_update
  }

  is_about_trial = reason is :observing | :awaiting_sales | :failed
  if is_about_trial or terminal.is_installing(@now.uptime) { reason } else { none }
}

fn Gate.failure_of(self, id: Str, terminal: Terminal) -> Failure? {
  rollout = try @rollouts.get(terminal.model)
  if rollout.trials.get(id)?.stage is some(:failed(failure)) { failure } else { none }
}

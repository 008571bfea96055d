// Progress reports for the operator, which say why each remaining terminal is waiting. The gate
// decides each terminal's status, and all of the words are here.
import printf
import time
import ./gate { Gate, Status }
import ./reason { Reason }
import ./rollout { Rollout }
import ./trial { Failure }

const max_examples = 3

// The terminals of one model that have the same status.
type Group { count: Size = 0, examples: List<Text> = [] }

pub fn progress(gate: Gate) -> Text {
  var groups_by_model = Map<Text, Map<Status, Group>>()
  for model, _ in gate.rollouts { groups_by_model[model] = Map() }
  for id, terminal in gate.fleet.terminals {
    if terminal.is_forgotten { continue }
    edit groups = groups_by_model.get_or_insert(terminal.model, Map())
    edit group = groups.get_or_insert(gate.status_of(id), Group {})
    group.count += 1
    if group.examples.size < max_examples { group.examples.push(id) }
  }

  slots = "{gate.slots.holders.size} of {gate.plan.download_slots} download slots in use"
  var lines: List<Text> = ["Progress at {time.format(gate.now.wall)}, with {slots}"]
  for model, groups in groups_by_model {
    lines.push(
      if gate.rollouts.get(model) is some(rollout) { headline(model, rollout) } else { "{model}:" }
    )
    for entry in groups.entry_list().sorted_by(entry => -entry.value.count) {
      lines.push(group_line(entry.key, entry.value))
    }
  }

  // Names come from the terminals, which mustn't be able to add lines of their own.
  lines.map(line => printf.replace_control_chars(line)).join("\n")
}

fn headline(model: Str, rollout: Rollout) -> Text {
  wave = rollout.wave()
  number = rollout.wave_index() + 1
  halted = if rollout.is_halted() { "HALTED in " } else { "" }
  limit = if wave.size is some(size) { " of {size}" } else { "" }
  goal = if rollout.update.waves.get(number) is some(next) {
    " ({next.after_passed} to grow)"
  } else {
    ""
  }

  "{model} to {rollout.update.version}: {halted}wave {number} of {rollout.update.waves.size}, "
    + "{rollout.trials.size}{limit} told to install, {rollout.passed} passed{goal}, "
    + "{rollout.failed} failed ({wave.max_failures} allowed)"
}

fn group_line(status: Status, group: Group) -> Text {
  more = if group.count > group.examples.size { ", …" } else { "" }
  "  {group.count} {describe(status)} ({group.examples.join(", ")}{more})"
}

fn describe(status: Status) -> Text {
  match status {
    :downloading => "downloading: it has a download slot"
    :ready => "ready: it can go ahead at its next check-in"
    :waiting(reason) => "{reason.name}: {explain_reason(reason)}"
    :failed(failure) => "failed: {explain_failure(failure)}"
    :offline(is_updated: true) => "offline: it's on the new version, but hasn't checked in lately"
    :offline(is_updated: false) => "offline: it hasn't checked in lately"
  }
}

table explain_reason(reason: Reason) -> Str {
  :retired               => "the plan lists it as retired"
  :no_update             => "the plan has no update for its model"
  :failed                => "the update failed on it"
  :installing            => "it was told to install, and isn't back yet"
  :observing             => "it's updated, and has to stay healthy for the observation period"
  :awaiting_sales        => "it's updated, and has yet to make and send enough sales"
  :up_to_date            => "it's on the new version"
  :halted                => "too many terminals of its model have failed"
  :unknown_shop          => "its shop isn't in the plan"
  :unhealthy             => "it's unhealthy, so its update would show nothing"
  :wave_full             => "this wave is full"
  :not_selling           => "it hasn't been seen to sell, so its update would show nothing"
  :low_battery           => "its battery is too low"
  :download_timed_out    => "its last download took too long, so others go first"
  :no_download_slot      => "every download slot is taken"
  :unsent_sales          => "it has unsent sales"
  :outside_quiet_hours   => "the install wouldn't fit in its shop's quiet hours"
  :last_working_terminal => "it's the last one working in a shop that's open or about to open"
  :neighbor_not_back     => "it's the last one working, and another in its shop isn't back from an update"
}

table explain_failure(failure: Failure) -> Str {
  :silent        => "it went silent after it was told to install"
  :unhealthy     => "it was unhealthy after it was told to install"
  :not_installed => "it stayed on its old version through both tries"
  :reverted      => "it left the new version"
}

// Each rollout's wave, and whether it's halted. A change in these is worth a report at once.
pub fn milestones(gate: Gate) -> List<(Size, Bool)> {
  gate.rollouts.map((_, rollout) => (rollout.wave_index(), rollout.is_halted()))
}

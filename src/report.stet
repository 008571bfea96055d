// Progress reports for the operator, which say why each remaining terminal is waiting.
import printf
import time
import ./fleet { Terminal }
import ./gate { Gate }
import ./reason { Reason }
import ./rollout { Rollout }

const max_examples = 3

// The terminals of one model that are in the same state.
type Group { count: Size = 0, examples: List<Text> = [] }

pub fn progress(gate: Gate) -> Text {
  var groups_by_model = Map<Text, Map<Text, Group>>()
  for model, _ in gate.rollouts { groups_by_model[model] = Map() }
  for id, terminal in gate.fleet.terminals {
    if terminal.is_forgotten { continue }
    state = state_of(gate, id, terminal)
    edit group = groups_by_model.get_or_insert(terminal.model, Map()).get_or_insert(state, Group {})
    group.count += 1
    if group.examples.size < max_examples { group.examples.push(id) }
  }

  slots = "{gate.slots.holders.size} of {gate.plan.download_slots} download slots in use"
  var lines: List<Text> = ["Progress at {time.format(gate.now.wall)}, with {slots}"]
  for model, groups in groups_by_model {
    lines.push(
      if gate.rollouts.get(model) is some(rollout) { headline(model, rollout) } else { "{model}:" }
    )
    for entry in groups.entry_list().sorted_by(entry => -entry.value.count) {
      lines.push(group_line(entry.key, entry.value))
    }
  }

  // Names come from the terminals, which mustn't be able to add lines of their own.
  lines.map(line => printf.replace_control_chars(line)).join("\n")
}

fn state_of(gate: Gate, id: Str, terminal: Terminal) -> Text {
  if gate.rollouts.get(terminal.model) is some(rollout)
      and rollout.trials.get(id)?.stage is some(:failed(failure)) {
    return "failed: {failure.explanation}"
  }

  decision = gate.decide(id)
  if terminal.fresh_reading(gate.plan, gate.now.uptime) is none
      and decision is not :wait(:failed | :observing | :awaiting_sales)
      and not terminal.is_installing(gate.now.uptime) {
    return offline_state(gate, terminal)
  }

  match decision {
    :download if gate.slots.holders.has(id) => "downloading: it has a download slot"
    :download | :install => "ready: it can go ahead at its next check-in"
    :wait(reason) => "{reason.name}: {reason.explanation}"
  }
}

// An update that kills terminals mustn't be lost among ordinary outages.
fn offline_state(gate: Gate, terminal: Terminal) -> Text {
  if gate.plan.updates.get(terminal.model)?.version == terminal.version {
    "offline: it's on the new version, but hasn't checked in lately"
  } else {
    "offline: {Reason.offline.explanation}"
  }
}

fn headline(model: Str, rollout: Rollout) -> Text {
  wave = rollout.wave()
  number = rollout.wave_index() + 1
  halted = if rollout.is_halted() { "HALTED in " } else { "" }
  limit = if wave.size is some(size) { " of {size}" } else { "" }
  goal = if rollout.update.waves.get(number) is some(next) {
    " ({next.after_passed} to grow)"
  } else {
    ""
  }

  "{model} to {rollout.update.version}: {halted}wave {number} of {rollout.update.waves.size}, "
    + "{rollout.trials.size}{limit} told to install, {rollout.passed} passed{goal}, "
    + "{rollout.failed} failed ({wave.max_failures} allowed)"
}

fn group_line(state: Str, group: Group) -> Text {
  more = if group.count > group.examples.size { ", …" } else { "" }
  "  {group.count} {state} ({group.examples.join(", ")}{more})"
}

// Each rollout's wave, and whether it's halted. A change in these is worth a report at once.
pub fn milestones(gate: Gate) -> List<(Size, Bool)> {
  gate.rollouts.map((_, rollout) => (rollout.wave_index(), rollout.is_halted()))
}

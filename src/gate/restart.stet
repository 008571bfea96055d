// Resumes a gate from its records, under any plan, and proves what that keeps (rule 7, restarts).
// The journal that carries the records from one run to the next is only tested.
part of gate

pub fn Gate.new(plan: Plan, wall: Moment, take saved: Records = Records {}) -> Gate {
  claim identical(result.plan, plan) and result.now == Now { uptime: 0s, wall }
  claim result.keeps_to_hours()

  saved.retire(plan.retired)
  Gate.resume(plan, wall, saved)
}

fn Gate.resume(plan: Plan, wall: Moment, saved: Records) -> Gate {
  proved require every id, record in saved.terminals {
    if plan.retired.has(id) {
      record.is_forgotten and every _, trial in record.trials { trial.stage is :withdrawn(_) }
    }
  }

  claim identical(result.plan, plan) and result.now == Now { uptime: 0s, wall }
  claim result.keeps_to_hours()
  claim every id: Text {
    result.fleet.terminals.get(id)
      == saved.terminals.get(id).map(record => resume_terminal(record, plan.timing))
  }

  claim every id: Text {
    if saved.terminals.get(id) is some(record) and record.has_slot {
      result.slots.holders.get(id) == resume_slot(record, plan.timing)
    } else {
      not result.slots.holders.has(id)
    }
  }

  claim every model, _ in plan.updates { result.rollouts.has(model) }
  claim every model, rollout in result.rollouts { is_resumed_from(rollout, model, saved) }
  claim every model, _ in saved.rollouts { plan.updates.has(model) or result.left_out.has(model) }
  claim every model, results in result.left_out { is_set_aside_from(results, model, saved) }

  var fleet = Fleet.new(), slot_holders = Map<Text, Slot>()
  for id, record in saved.terminals {
    // These make the proof quicker.
    invariant every other: Text {
      if not _rest.has(other) and saved.terminals.get(other) is some(was) {
        fleet.terminals.get(other) == resume_terminal(was, plan.timing)
      } else {
        not fleet.terminals.has(other)
      }
    }

    invariant every other: Text {
      if not _rest.has(other) and saved.terminals.get(other) is some(was) and was.has_slot {
        slot_holders.get(other) == resume_slot(was, plan.timing)
      } else {
        not slot_holders.has(other)
      }
    }

    fleet.put(id, resume_terminal(record, plan.timing))
    if record.has_slot { slot_holders[id] = resume_slot(record, plan.timing) }
  }

  var rollouts = Map<Text, Rollout>()
  for model, update in plan.updates {
    rollouts[model] = resume_rollout(model, update, plan.timing, saved)
  }

  var left_out = Map<Text, LeftOut>()
  for model, record in saved.rollouts {
    if not plan.updates.has(model) {
      left_out[model] = LeftOut { record, trials: saved_trials(model, saved) }
    }
  }

  forgotten_installs = ForgottenInstalls.of(fleet)
  Gate {
    plan,
    now: Now { uptime: 0s, wall },
    fleet,
    slots: Slots.new(plan.download_slots, plan.timing.download_time, slot_holders),
    rollouts,
    left_out,
    next_hours_change: wall,
    forgotten_installs,
  }
}

fn resume_terminal(record: TerminalRecord, timing: Timing) -> Terminal {
  length = record.install_time else timing.install_time
  Terminal {
    model: record.model,
    shop: record.shop,
    version: record.version,
    given_version: record.given_version,
    earlier_versions: record.earlier_versions,
    is_forgotten: record.is_forgotten,
    install: if record.is_installing { Install { since: 0s, length } } else { none },
  }
}

fn resume_slot(record: TerminalRecord, timing: Timing) -> Slot {
  length = record.download_time else timing.download_time
  Slot { version: record.download_version, length, deadline: length }
}

// What was learned about one version says nothing of another, so that starts from the first wave.
fn resume_rollout(model: Str, update: Update, timing: Timing, saved: Records) -> Rollout {
  claim result.update == update and result.timing == timing
  claim is_resumed_from(result, model, saved)

  earlier = saved.rollouts.get(model) else return Rollout.new(update, timing)
  if earlier.version != update.version { return Rollout.new(update, timing) }

  trial_records = saved_trials(model, saved)
  var trials = Map<Text, Trial>()
  for id, record in trial_records {
    invariant every other: Text {
      if not _rest.has(other) and saved_trial(saved, model, other) is some(was) {
        trials.get(other) == Trial.restore(was.stage, was.tries, was.earlier_failure)
      } else {
        not trials.has(other)
      }
    }

    trials[id] = Trial.restore(record.stage, record.tries, record.earlier_failure)
  }

  Rollout.restore(update, timing, earlier.credit, trials)
}

// One model's trials, by terminal.
fn saved_trials(model: Str, saved: Records) -> Map<Text, TrialRecord> {
  claim every id: Text { result.get(id) == saved_trial(saved, model, id) }

  var trials = Map<Text, TrialRecord>()
  for id, terminal in saved.terminals {
    if terminal.trials.get(model) is some(record) { trials[id] = record }
  }

  trials
}

pub proof fn restart_keeps_its_promises(gate: Gate, plan: Plan, wall: Moment) {
  // A permission to install is still held, for its whole length again, even if its terminal is
  // retired. But a forgotten terminal's isn't, once it has ended. The versions that a terminal was
  // given are always kept.
  claim if Gate.new(plan, wall, gate.all_records()) returns resumed {
    every id, was in gate.fleet.terminals {
      resumed.fleet.terminals.get(id) is some(terminal)
        and terminal.shop == was.shop
        and terminal.is_forgotten == (was.is_forgotten or plan.retired.has(id))
        and terminal.given_version == was.given_version
        and terminal.earlier_versions == was.earlier_versions
        and if gate.kept_install(was) is some(install) {
          terminal.install == Install { since: resumed.now.uptime, length: install.length }
        }
    }
  }

  // So is a slot.
  claim if Gate.new(plan, wall, gate.all_records()) returns resumed {
    every id, was in gate.slots.holders {
      resumed.slots.holders.get(id) is some(slot)
        and slot.version == was.version
        and slot.length == was.length
        and slot.deadline == resumed.now.uptime + was.length
    }
  }

  // No terminal counts as working until it checks in.
  claim if Gate.new(plan, wall, gate.all_records()) returns resumed {
    every _, terminal in resumed.fleet.terminals { terminal.reading is none }
  }

  // A rollout of the same version neither gains nor loses a pass, a failure or a try, even if it
  // had been left out, and only gains the credit that it's due. Any other starts from nothing.
  claim if Gate.new(plan, wall, gate.all_records()) returns resumed {
    every model, update in plan.updates {
      resumed.rollouts.get(model) is some(rollout)
        and if gate.kept_rollout(model) is some(was) and was.version == update.version {
          has_due_credit(rollout, was.credit) and every id: Text {
            is_kept(resumed.kept_trial(model, id), gate.kept_trial(model, id), plan.retired.has(id))
          }
        } else {
          rollout.credit == 0 and rollout.trials.is_empty()
        }
    }
  }

  // Every observation starts again.
  claim if Gate.new(plan, wall, gate.all_records()) returns resumed {
    every _, rollout in resumed.rollouts {
      every _, trial in rollout.trials { trial.run is none }
    }
  }
}

// This goes from one run's records to the next's, so it holds over any number of restarts.
pub proof fn only_another_version_discards_results(saved: Records, plan: Plan, wall: Moment) {
  claim if Gate.new(plan, wall, saved) returns resumed and resumed.all_records() returns kept {
    every model, was in saved.rollouts {
      if (plan.updates.get(model)?.version else was.version) == was.version {
        kept.rollouts.get(model) is some(record)
          and record.version == was.version
          and (if resumed.rollouts.get(model) is some(rollout) {
            record.credit == rollout.credit and has_due_credit(rollout, was.credit)
          } else {
            record.credit == was.credit
          })
          and every id: Text {
            is_kept(
              saved_trial(kept, model, id),
              saved_trial(saved, model, id),
              plan.retired.has(id),
            )
          }
      }
    }
  }
}

// All of its standing passes count at once, unless it's still halted in the wave that it was in.
spec fn has_due_credit(rollout: Rollout, saved_credit: Int) -> Bool {
  if halts(rollout.update, saved_credit, rollout.failed) {
    rollout.credit == saved_credit
  } else {
    rollout.credit == max(saved_credit, rollout.passed)
  }
}

spec fn is_kept(trial: TrialRecord?, was: TrialRecord?, is_retired: Bool) -> Bool {
  if is_retired { is_withdrawn_from(trial, was) } else { trial == was }
}

spec fn saved_trial(saved: Records, model: Str, id: Str) -> TrialRecord? {
  record = saved.terminals.get(id) else return none
  record.trials.get(model)
}

spec fn is_resumed_from(rollout: Rollout, model: Str, saved: Records) -> Bool {
  if saved.rollouts.get(model) is some(earlier) and earlier.version == rollout.update.version {
    has_due_credit(rollout, earlier.credit) and every id: Text {
      if saved_trial(saved, model, id) is some(record) {
        rollout.trials.get(id) is some(trial)
          and trial.stage == record.stage
          and trial.tries == record.tries
          and trial.earlier_failure == record.earlier_failure
          and trial.run is none
          and trial.silence == :running(0s)
      } else {
        not rollout.trials.has(id)
      }
    }
  } else {
    rollout.credit == 0 and rollout.trials.is_empty()
  }
}

spec fn is_set_aside_from(results: LeftOut, model: Str, saved: Records) -> Bool {
  saved.rollouts.get(model) == results.record
    and every id: Text { results.trials.get(id) == saved_trial(saved, model, id) }
}

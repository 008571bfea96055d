// What a restart keeps, from the gate that's saved to the one that resumes under any plan. The
// journal that carries the records between them is only tested.
part of gate

pub proof fn restart_keeps_its_promises(gate: Gate, plan: Plan, wall: Moment) {
  // A permission to install is still held, for its whole length again, even if its terminal is
  // retired. But a forgotten terminal's isn't, once it has ended. The versions that a terminal was
  // given are always kept.
  claim if Gate.new(plan, wall, gate.all_records()) returns resumed {
    every id, was in gate.fleet.terminals {
      resumed.fleet.terminals.get(id) is some(terminal)
        and terminal.shop == was.shop
        and terminal.is_forgotten == (was.is_forgotten or plan.retired.has(id))
        and terminal.given_version == was.given_version
        and terminal.earlier_versions == was.earlier_versions
        and if gate.kept_install(was) is some(install) {
          terminal.install == Install { since: resumed.now.uptime, length: install.length }
        }
    }
  }

  // So is a slot.
  claim if Gate.new(plan, wall, gate.all_records()) returns resumed {
    every id, was in gate.slots.holders {
      resumed.slots.holders.get(id) is some(slot)
        and slot.version == was.version
        and slot.length == was.length
        and slot.deadline == resumed.now.uptime + was.length
    }
  }

  // No terminal counts as working until it checks in.
  claim if Gate.new(plan, wall, gate.all_records()) returns resumed {
    every _, terminal in resumed.fleet.terminals { terminal.reading is none }
  }

  // A rollout of the same version neither gains nor loses a pass, a failure or a try, even if it
  // had been left out, and only gains the credit that it's due. Any other starts from nothing.
  claim if Gate.new(plan, wall, gate.all_records()) returns resumed {
    every model, update in plan.updates {
      resumed.rollouts.get(model) is some(rollout)
        and if gate.kept_rollout(model) is some(was) and was.version == update.version {
          has_due_credit(rollout, was.credit) and every id: Text {
            is_kept(resumed.kept_trial(model, id), gate.kept_trial(model, id), plan.retired.has(id))
          }
        } else {
          rollout.credit == 0 and rollout.trials.is_empty()
        }
    }
  }

  // Every observation starts again.
  claim if Gate.new(plan, wall, gate.all_records()) returns resumed {
    every _, rollout in resumed.rollouts {
      every _, trial in rollout.trials { trial.run is none }
    }
  }
}

// This goes from one run's records to the next's, so it holds over any number of restarts.
pub proof fn only_another_version_discards_results(saved: Records, plan: Plan, wall: Moment) {
  claim if Gate.new(plan, wall, saved) returns resumed and resumed.all_records() returns kept {
    every model, was in saved.rollouts {
      if (plan.updates.get(model)?.version else was.version) == was.version {
        kept.rollouts.get(model) is some(record)
          and record.version == was.version
          and (if resumed.rollouts.get(model) is some(rollout) {
            record.credit == rollout.credit and has_due_credit(rollout, was.credit)
          } else {
            record.credit == was.credit
          })
          and every id: Text {
            is_kept(
              saved_trial(kept, model, id),
              saved_trial(saved, model, id),
              plan.retired.has(id),
            )
          }
      }
    }
  }
}

// All of its standing passes count at once, unless it's still halted in the wave that it was in.
spec fn has_due_credit(rollout: Rollout, saved_credit: Int) -> Bool {
  if halts(rollout.update, saved_credit, rollout.failed) {
    rollout.credit == saved_credit
  } else {
    rollout.credit == max(saved_credit, rollout.passed)
  }
}

spec fn is_kept(trial: TrialRecord?, was: TrialRecord?, is_retired: Bool) -> Bool {
  if is_retired { is_withdrawn_from(trial, was) } else { trial == was }
}

spec fn Gate.kept_install(self, terminal: Terminal) -> Install? {
  if terminal.is_forgotten and not may_be_installing(terminal, @now) {
    none
  } else {
    terminal.install
  }
}

// Whether the records say just what the gate knows of this terminal.
spec fn Gate.is_recorded_as(self, id: Str, record: TerminalRecord) -> Bool {
  @fleet.terminals.get(id) is some(terminal)
    and record.model == terminal.model
    and record.shop == terminal.shop
    and record.version == terminal.version
    and record.given_version == terminal.given_version
    and record.earlier_versions == terminal.earlier_versions
    and record.is_forgotten == terminal.is_forgotten
    and record.is_installing == (@kept_install(terminal) is not none)
    and record.install_time == @kept_install(terminal)?.length
    and record.has_slot == @slots.holders.has(id)
    and record.download_version == @slots.holders.get(id)?.version
    and record.download_time == @slots.holders.get(id)?.length
    and every model: Text { record.trials.get(model) == @kept_trial(model, id) }
}

// These two are a model's results, whether it's in the plan or left out.
spec fn Gate.kept_rollout(self, model: Str) -> RolloutRecord? {
  rollout = @rollouts.get(model) else return @left_out.get(model)?.record
  RolloutRecord { version: rollout.update.version, credit: rollout.credit }
}

spec fn Gate.kept_trial(self, model: Str, id: Str) -> TrialRecord? {
  if @left_out.get(model) is some(results) { return results.trials.get(id) }
  trial = @trial_of(model, id) else return none
  TrialRecord { stage: trial.stage, tries: trial.tries, earlier_failure: trial.earlier_failure }
}

spec fn saved_trial(saved: Records, model: Str, id: Str) -> TrialRecord? {
  record = saved.terminals.get(id) else return none
  record.trials.get(model)
}

spec fn is_resumed_from(rollout: Rollout, model: Str, saved: Records) -> Bool {
  if saved.rollouts.get(model) is some(earlier) and earlier.version == rollout.update.version {
    has_due_credit(rollout, earlier.credit) and every id: Text {
      if saved_trial(saved, model, id) is some(record) {
        rollout.trials.get(id) is some(trial)
          and trial.stage == record.stage
          and trial.tries == record.tries
          and trial.earlier_failure == record.earlier_failure
          and trial.run is none
          and trial.silence == :running(0s)
      } else {
        not rollout.trials.has(id)
      }
    }
  } else {
    rollout.credit == 0 and rollout.trials.is_empty()
  }
}

spec fn is_set_aside_from(results: LeftOut, model: Str, saved: Records) -> Bool {
  saved.rollouts.get(model) == results.record
    and every id: Text { results.trials.get(id) == saved_trial(saved, model, id) }
}

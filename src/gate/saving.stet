// Makes the records that the next run resumes from.
part of gate

// The records of these terminals, and of every rollout, including those that are left out.
pub fn Gate.records_of(self, ids: [Text]) -> Records {
  claim every model: Text { result.rollouts.get(model) == @kept_rollout(model) }
  claim every id in ids { result.terminals.has(id) }
  claim every id, record in result.terminals { @is_recorded_as(id, record) }

  var records = Records {}
  for model, rollout in @rollouts {
    records.rollouts[model] = RolloutRecord {
      version: rollout.update.version,
      credit: rollout.credit,
    }
  }

  for model, results in @left_out { records.rollouts[model] = results.record }
  for id in ids { records.terminals[id] = @terminal_record(id) }
  records
}

pub fn Gate.all_records(self) -> Records { @records_of(@fleet.terminals.keys()) }

fn Gate.terminal_record(self, id: Str) -> TerminalRecord {
  claim @is_recorded_as(id, result)

  var trials = Map<Text, TrialRecord>()
  for model, rollout in @rollouts {
    invariant every other: Text {
      if not _rest.has(other) and @trial_of(other, id) is some(trial) {
        trials.get(other) == TrialRecord {
          stage: trial.stage,
          tries: trial.tries,
          earlier_failure: trial.earlier_failure,
        }
      } else {
        not trials.has(other)
      }
    }

    if rollout.trials.get(id) is some(trial) {
      trials[model] = TrialRecord {
        stage: trial.stage,
        tries: trial.tries,
        earlier_failure: trial.earlier_failure,
      }
    }
  }

  for model, results in @left_out {
    invariant every other: Text {
      trials.get(other) == if _rest.has(other) { none } else { @kept_trial(other, id) }
    }

    if results.trials.get(id) is some(record) { trials[model] = record }
  }

  terminal = @fleet.terminals[id]
  is_over = terminal.is_forgotten and not terminal.is_installing(@now.uptime)
  install = if is_over { none } else { terminal.install }
  slot = @slots.holders.get(id)
  TerminalRecord {
    model: terminal.model,
    shop: terminal.shop,
    version: terminal.version,
    given_version: terminal.given_version,
    earlier_versions: terminal.earlier_versions,
    is_forgotten: terminal.is_forgotten,
    is_installing: install is not none,
    install_time: install?.length,
    has_slot: slot is not none,
    download_version: slot?.version,
    download_time: slot?.length,
    trials,
  }
}

// Whether the records say just what the gate knows of this terminal.
spec fn Gate.is_recorded_as(self, id: Str, record: TerminalRecord) -> Bool {
  @fleet.terminals.get(id) is some(terminal)
    and record.model == terminal.model
    and record.shop == terminal.shop
    and record.version == terminal.version
    and record.given_version == terminal.given_version
    and record.earlier_versions == terminal.earlier_versions
    and record.is_forgotten == terminal.is_forgotten
    and record.is_installing == (@kept_install(terminal) is not none)
    and record.install_time == @kept_install(terminal)?.length
    and record.has_slot == @slots.holders.has(id)
    and record.download_version == @slots.holders.get(id)?.version
    and record.download_time == @slots.holders.get(id)?.length
    and every model: Text { record.trials.get(model) == @kept_trial(model, id) }
}

spec fn Gate.kept_install(self, terminal: Terminal) -> Install? {
  if terminal.is_forgotten and not may_be_installing(terminal, @now) {
    none
  } else {
    terminal.install
  }
}

// These two are a model's results, whether it's in the plan or left out.
spec fn Gate.kept_rollout(self, model: Str) -> RolloutRecord? {
  rollout = @rollouts.get(model) else return @left_out.get(model)?.record
  RolloutRecord { version: rollout.update.version, credit: rollout.credit }
}

spec fn Gate.kept_trial(self, model: Str, id: Str) -> TrialRecord? {
  if @left_out.get(model) is some(results) { return results.trials.get(id) }
  trial = @trial_of(model, id) else return none
  TrialRecord { stage: trial.stage, tries: trial.tries, earlier_failure: trial.earlier_failure }
}

// What has to outlast a restart. It says how long a permission lasts, but never when anything
// happened. Nobody watches the terminals while the worker is down, so that time counts neither as
// healthy nor as silent, and every wait starts again.
import json { Json }
import time
import ./trial { Failure, Stage }

pub data TrialRecord { stage: Stage, tries: Size, earlier_failure: Failure? = none }

pub data TerminalRecord {
  model: Text,
  shop: Text,
  version: Text,
  given_version: Text?,
  is_installing: Bool,
  has_slot: Bool,
  trials: Map<Text, TrialRecord>,  // by model, since an id may be reused for other hardware

  // The terms of the permissions that it holds. The first release didn't save these.
  install_time: time.Milliseconds? = none,
  download_time: time.Milliseconds? = none,
  download_version: Text? = none,

  earlier_versions: List<Text> = [],
  // It was retired, and hasn't been heard from since it came off the list.
  is_forgotten: Bool = false,
}

pub data RolloutRecord { version: Text, credit: Size }

pub data Records {
  rollouts: Map<Text, RolloutRecord> = Map(),
  terminals: Map<Text, TerminalRecord> = Map(),
}

pub Records is Json { is_saved = true }

// An earlier release left a pass withdrawn even once its terminal had returned healthy. Only that
// release forgot which version a terminal was given, so its records can be told by that.
pub fn Records.reinstate_returned(edit self) {
  for _, edit record in @terminals {
    if record.is_forgotten or record.given_version is not none { continue }
    if @rollouts.get(record.model)?.version != record.version { continue }
    if edit record.trials.get(record.model) is some(trial)
        and trial.stage is :withdrawn(has_passed: true) {
      trial.stage = :passed
    }
  }
}

// Forgets these terminals. The permissions that they hold are kept, since they may be using them.
// So are their tries and results, or retiring one could lift a halt or make room in a wave. And
// so are the versions that they were given, since one may return in need of a fix.
pub fn Records.retire(edit self, ids: Set<Text>) {
  claim identical(@rollouts, old @rollouts)
  claim every id: Text {
    if ids.has(id) and (old @terminals).get(id) is some(was) {
      @terminals.get(id) is some(record) and record.is_retired_from(was)
    } else {
      identical(@terminals.get(id), (old @terminals).get(id))
    }
  }

  for id in ids {
    if edit @terminals.get(id) is some(record) { record.retire() }
  }
}

fn TerminalRecord.retire(edit self) {
  claim @is_retired_from(old self)

  @is_forgotten = true
  for _, edit trial in @trials {
    if trial.stage is :failed(failure) { trial.earlier_failure = failure }
    has_passed = trial.stage is :passed | :withdrawn(has_passed: true)
    trial.stage = :withdrawn(has_passed)
  }
}

pub spec fn TerminalRecord.is_retired_from(self, was: TerminalRecord) -> Bool {
  @is_forgotten
    and @shop == was.shop
    and @is_installing == was.is_installing
    and @install_time == was.install_time
    and @given_version == was.given_version
    and @earlier_versions == was.earlier_versions
    and @has_slot == was.has_slot
    and @download_time == was.download_time
    and @download_version == was.download_version
    and every model: Text { is_withdrawn_from(@trials.get(model), was.trials.get(model)) }
}

// It neither gains nor loses a place, a try, a pass or a failure.
pub spec fn is_withdrawn_from(kept: TrialRecord?, earlier: TrialRecord?) -> Bool {
  was = earlier else return kept is none
  kept is some(trial)
    and trial.tries == was.tries
    and trial.stage is :withdrawn(has_passed)
    and has_passed == (was.stage is :passed | :withdrawn(has_passed: true))
    and (trial.earlier_failure is not none)
      == (was.stage is :failed(_) or was.earlier_failure is not none)
}

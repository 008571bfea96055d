// What has to outlast a restart. It says how long a permission lasts, but never when anything
// happened. Nobody watches the terminals while the worker is down, so that time counts neither as
// healthy nor as silent, and every wait starts again.
part retirement

import json { Json }
import time
import ./trial { Failure, Stage }

pub data TrialRecord { stage: Stage, tries: Size, earlier_failure: Failure? = none }

pub data TerminalRecord {
  model: Text,
  shop: Text,
  version: Text,
  given_version: Text?,
  is_installing: Bool,
  has_slot: Bool,
  trials: Map<Text, TrialRecord>,  // by model, since an id may be reused for other hardware

  // The terms of the permissions that it holds. The first release didn't save these.
  install_time: time.Milliseconds? = none,
  download_time: time.Milliseconds? = none,
  download_version: Text? = none,

  earlier_versions: List<Text> = [],
  is_forgotten: Bool = false,  // See retirement.stet.
}

pub data RolloutRecord { version: Text, credit: Size }

pub data Records {
  rollouts: Map<Text, RolloutRecord> = Map(),
  terminals: Map<Text, TerminalRecord> = Map(),
}

pub Records is Json { is_saved = true }
